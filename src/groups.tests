import file_details
import system { FakeDisk }
import unix { FileControl, FileInfo }
import ./report { Reason }
import ./scan
import ./trees { link, marked, put, stat }

// The tests read the port's calls, so this needn't do anything.
type Silent {}

Silent is Report {
  fn group(self, _group: Group) {}
  fn problem(self, _name: Str, _reason: Reason) {}
}

with Fs, Disk, FileInfo, FileControl = FakeDisk.new(), Report = Silent {}

// Scans t, calls `meanwhile`, and joins what the scan found.
fn join_tree(meanwhile: fn() fails io.Error) {
  top = io.Folder.open_to_edit("t")
  sets = candidates.narrow(top, scan.scan(top))
  meanwhile()
  for set in sets { join(top, set, is_dry_run: false) }
}

// Each group that was reported, as in "a < c b" if a was kept.
fn groups_reported() -> List<Text> {
  Report.group.calls.map(call => {
    group = call.args.group
    "{group.kept.join(" ")} < {group.joined.flat_map(each => each.names).join(" ")}"
  })
}

fn problems_reported() -> List<Text> { Report.problem.calls.map(call => call.args.name) }

test "files that differ only outside their samples get groups of their own" {
  for name in ["t/a", "t/d"] { put(name, marked(50_000, 9000)) }
  for name in ["t/b", "t/e", "t/f"] { put(name, marked(50_000, 9001)) }
  put("t/c", marked(50_000, 9002))
  join_tree(() => {})
  expect groups_reported() == ["a < d", "b < f e"]
}

test "of two copies with outside links, neither counts as freed" {
  for name in ["a", "b"] {
    put("t/{name}", "x")
    link("t/{name}", "backup/{name}")
  }

  join_tree(() => {})
  expect Report.group.calls[0].args.group.joined == [Joined { names: ["b"], freed: none }]
}

test "a file that changes or vanishes after the scan doesn't hold up the others" {
  for name in ["t/a", "t/b", "t/c"] { put(name, "x") }
  (name, expected) = each(("a", "b < c"), ("b", "a < c"), ("c", "a < b"))
  is_removed = each(true, false)
  join_tree(() => if is_removed { io.remove("t/{name}") } else { put("t/{name}", "y") })
  expect groups_reported() == [expected]
  expect problems_reported() == [name]
}

test "a link that's made outside after the scan keeps the copy from counting" {
  for name in ["t/a", "t/b"] { put(name, "x") }
  join_tree(() => link("t/b", "backup"))
  expect Report.group.calls[0].args.group.joined == [Joined { names: ["b"], freed: none }]
}

test "a copy isn't freed while one of its names can't be replaced" {
  for name in ["a", "b"] {
    put("t/{name}", "x")
    link("t/{name}", "t/{name}_folder/{name}")
  }

  join_tree(() => file_details.chmod("t/b_folder", 0o555))
  expect Report.group.calls[0].args.group.joined == [Joined { names: ["b"], freed: none }]
  expect problems_reported() == ["b_folder/b"]
}

test "a survivor that can't be made durable isn't used" {
  for name in ["t/a", "t/b", "t/c"] { put(name, "x") }
  join_tree(() => { Fs.failing_syncs = 1 })
  expect groups_reported() == ["b < c"]
  expect problems_reported() == ["a"] and stat("t/a").links == 1
}
