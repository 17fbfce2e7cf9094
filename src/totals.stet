// Adds up the groups that a run has joined.
import ./report { Group }
import ./summary { Summary }

// `freed` is in bytes. If there's a summary, it divides the names and the bytes among the folders.
pub type Totals {
  pub readonly groups: Int = 0,
  pub readonly names: Int = 0,
  pub readonly freed: Int = 0,
  pub readonly summary: Summary?,
}
  // The folders add up to the total, so no link or space is counted twice or left out.
  claim if @summary is some(summary) { summary.names() == @names and summary.freed() == @freed }

pub fn Totals.new(take summary: Summary?) -> Totals {
  proved require if summary is some(given) { given.names() == 0 and given.freed() == 0 }

  Totals { summary }
}

pub fn Totals.add(edit self, group: Group) {
  @groups += 1
  @names += group.joined.sum(each => each.names.size)
  @freed += group.freed()
  if edit @summary is some(summary) {
    for index, joined in group.joined {
      invariant summary.names() == old @names + group.joined[..index].sum(each => each.names.size)
      invariant summary.freed() == old @freed + group.joined[..index].sum(each => each.freed else 0)

      summary.add(joined)
    }
  }
}
