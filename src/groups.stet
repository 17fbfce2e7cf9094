// Sorts a set of candidates into groups, each of which shares one survivor.
import io
import ./candidates
import ./compare { Opened }
import ./report { Group, Joined, Report }
import ./stored { StoredFile, stored_bytes }
import ./survivors

// Joins the identical files among `set`, and reports each group.
pub fn join(top: io.Folder, set: [StoredFile]) {
  var pending: List<List<StoredFile>> = [survivors.best_first(set)]
  while pending.pop() is some(ranked) {
    var queue = Deque.of(ranked)
    while queue.size > 1 {
      var different = fill_group(top, edit queue)
      different.reverse()
      if queue.is_empty() {
        pending.append(candidates.divide(top, different))
      } else {
        // The group ended early, and these may match the next survivor.
        for file in take different { queue.push_back(file) }
      }
    }
  }
}

// Makes the first of `queue` a survivor, and joins the others to it until there are none or it can
// take no more. Returns those that turned out to be different, in the order that they were taken.
//
// Copies come from the back, so that the best survivors are left for any later groups.
fn fill_group(top: io.Folder, edit queue: Deque<StoredFile>) -> List<StoredFile> {
  best = queue.pop_front() else return []
  survivor = compare.open(top, best) catch e {
    Report.problem(e.name, e.reason)
    return []
  }

  var group = Group { size: best.seen.size, kept: best.names }, different = List<StoredFile>()
  while queue.pop_back() is some(file) {
    is_copy = compare.are_identical(survivor, compare.open(top, file)) catch e {
      Report.problem(e.name, e.reason)
      if e.name != survivor.place.path { continue }
      queue.push_back(file)
      break
    }

    if is_copy { group.joined.push(forecast(file)) } else { different.push(file) }
  }

  if not group.joined.is_empty() { Report.group(group) }
  different
}

// What joining a copy would achieve.
fn forecast(file: StoredFile) -> Joined {
  freed = if file.has_outside_link() { none } else { some(stored_bytes(file.seen)) }
  Joined { names: file.names, freed }
}
