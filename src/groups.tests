import file_details
import random
import system { FakeDisk }
import unix { FileControl, FileInfo }
import ./odd_disk { OddDisk }
import ./report { Reason }
import ./scan
import ./trees { link, marked, put, stat }

// The tests read the port's calls, so this needn't do anything.
type Silent {}

Silent is Report {
  fn group(self, _group: Group) {}
  fn problem(self, _name: Str, _reason: Reason) {}
}

with Fs, Disk, FileInfo, FileControl = FakeDisk.new(), Report = Silent {}

// Finds the sets of candidates in t, calls `meanwhile`, and joins each set. That's only the middle
// of a run: no leftover is removed, and no folder is synced at the end.
fn join_sets(meanwhile: fn() fails io.Error) {
  tops = trees.open_to_edit(["t"])
  sets = candidates.narrow(tops, scan.scan(tops).files)
  meanwhile()
  var joiner = Joiner.new(tops, is_dry_run: false)
  for set in sets { joiner.join(set) }
}

// Each group that was reported, as in "a < c b" if a was kept.
fn groups_reported() -> List<Text> {
  Report.group.calls.map(call => {
    group = call.args.group
    "{group.kept.join(" ")} < {group.joined.flat_map(each => each.names).join(" ")}"
  })
}

fn problems_reported() -> List<Text> { Report.problem.calls.map(call => call.args.name) }

test "files that differ only outside their samples get groups of their own" {
  for name in ["t/a", "t/d"] { put(name, marked(50_000, 9000)) }
  for name in ["t/b", "t/e", "t/f"] { put(name, marked(50_000, 9001)) }
  put("t/c", marked(50_000, 9002))
  join_sets(() => {})
  expect groups_reported() == ["a < d", "b < f e"]
}

test "of two copies with outside links, neither counts as freed" {
  for name in ["a", "b"] {
    put("t/{name}", "x")
    link("t/{name}", "backup/{name}")
  }

  join_sets(() => {})
  expect Report.group.calls[0].args.group.joined == [Joined { names: ["b"], freed: none }]
}

test "a file that changes or vanishes after the scan doesn't hold up the others" {
  for name in ["t/a", "t/b", "t/c"] { put(name, "x") }
  (name, expected) = each(("a", "b < c"), ("b", "a < c"), ("c", "a < b"))
  is_removed = each(true, false)
  join_sets(() => if is_removed { io.remove("t/{name}") } else { put("t/{name}", "y") })
  expect groups_reported() == [expected]
  expect problems_reported() == [name]
}

test "a link that's made outside after the scan keeps the copy from counting" {
  for name in ["t/a", "t/b"] { put(name, "x") }
  join_sets(() => link("t/b", "backup"))
  expect Report.group.calls[0].args.group.joined == [Joined { names: ["b"], freed: none }]
}

test "a copy isn't freed while one of its names can't be replaced" {
  for name in ["a", "b"] {
    put("t/{name}", "x")
    link("t/{name}", "t/{name}_folder/{name}")
  }

  join_sets(() => file_details.chmod("t/b_folder", 0o555))
  expect Report.group.calls[0].args.group.joined == [Joined { names: ["b"], freed: none }]
  expect problems_reported() == ["b_folder/b"]
}

test "a name that can't be replaced doesn't hold up the copy's later names" {
  for name in ["a", "b"] {
    put("t/{name}_folder/{name}", "x")
    link("t/{name}_folder/{name}", "t/later_{name}")
  }

  join_sets(() => file_details.chmod("t/b_folder", 0o555))
  expect Report.group.calls[0].args.group.joined == [Joined { names: ["later_b"], freed: none }]
  expect problems_reported() == ["b_folder/b"]
}

test "a survivor that was only in memory doesn't take the copies' bytes with it" {
  put("t/b", "precious")
  io.open_to_write("t/a").add("precious")
  file_details.chmod("t/a", 0o644)
  link("t/a", "t/a2")
  join_sets(() => {})
  expect groups_reported() == ["a a2 < b"]

  // The new names reach the disk, and then the power fails.
  io.sync("t")
  Disk.restart(each(0..10))
  expect trees.read("t/b") == "precious".bytes
}

test "a survivor that can't be made durable isn't used" {
  for name in ["t/a", "t/b", "t/c"] { put(name, "x") }
  join_sets(() => { Fs.failing_syncs = 1 })
  expect groups_reported() == ["b < c"]
  expect problems_reported() == ["a"] and stat("t/a").links == 1
}

test "the copies of a file that can't be linked to are joined to each other" {
  for name in ["t/a", "t/b", "t/c"] { put(name, "x") }
  join_sets(() => FileControl.link_in.answer_next(:failed(:unsupported)))
  expect groups_reported() == ["b < c"] and problems_reported() == ["a"]
}

test "a new group starts when the file system refuses more links" {
  for name in "abcdefg".chars { put("t/{name}", "x") }
  with FileControl = OddDisk { limit: 3 } {
    join_sets(() => {})
  }

  expect groups_reported() == ["a < g f", "b < e d"]
  expect Report.group.calls.all(call => call.args.group.is_full)
  expect problems_reported() == []
}

test "a copy whose names go to two groups is freed in the second" {
  for name in ["a", "b", "c"] {
    put("t/{name}1", "x")
    link("t/{name}1", "t/{name}2")
  }

  with FileControl = OddDisk { limit: 3 } {
    join_sets(() => {})
  }

  expect groups_reported() == ["a1 a2 < c1", "b1 b2 < c2"]
  expect Report.group.calls.map(call => call.args.group.freed()) == [0, 512]
}

test "a write after the comparison isn't lost, even if the modification time is put back" {
  for name in ["t/a", "t/b"] { put(name, "old") }
  with FileControl = OddDisk { overwritten: "t/b" } { join_sets(trees.wait_for_next_tick) }

  expect trees.read("t/b") == "new".bytes
  expect groups_reported() == [] and problems_reported() == ["b"]
}

test "a copy that turns out to have changed keeps all of its names" {
  for name in ["a", "b"] {
    put("t/{name}1", "old")
    for index in 2..=3 { link("t/{name}1", "t/{name}{index}") }
  }

  with FileControl = OddDisk { overwritten: "t/b1" } { join_sets(trees.wait_for_next_tick) }

  expect ["t/b1", "t/b2", "t/b3"].all(name => trees.read(name) == "new".bytes)
  expect groups_reported() == [] and problems_reported() == ["b1"]
}

// How many times a whole file was read. A small one takes two calls, and the second finds its end.
fn whole_reads() -> Int { Disk.read_at_yielding.calls.size / 2 }

test "near copies that can't be linked to aren't each compared with every other" {
  for folder in ["old", "new"] {
    for index in 0..50 { put("t/{folder}/{index}", marked(16_384, 4096 + index)) }
  }

  join_sets(() => { Fs.supports_links = false })
  expect problems_reported().size == 50
  expect whole_reads() <= 400
}

// Gives a file attributes that spell `number` in binary, but read the same when run together.
fn tag(name: Str, number: Int) {
  for bit in 0..6 {
    (suffix, value) = if (number >> bit) & 1 == 1 { ("x", "") } else { ("", "x") }
    trees.set_attribute(name, "user.{bit}{suffix}", value)
  }
}

test "files whose attributes have the same fingerprint aren't each compared with every other" {
  for index in 0..64 {
    put("t/{index}", "x")
    tag("t/{index}", index)
  }

  join_sets(() => {})
  expect groups_reported() == []
  expect FileInfo.read_attributes.calls.size <= 64 * 8
}

type Difference = in_bytes | in_attributes | in_both
type Obstacle = nothing | no_links | link_limit | failing_syncs
type CopyCount = Int where 1 <= it <= 4

// Each file can cost three comparisons of two files: one that finds it different, one that joins
// it, and one in which it drops out as a survivor. It's also hashed once, and sampled once.
test "the reading grows only in step with the files, however alike they are" (
  difference: Difference,
  obstacle: Obstacle,
  copies: CopyCount,
  seed: u32,
) {
  var kinds = List.filled_by(64, index => index / copies), rng = random.new(Int(seed))
  rng.shuffle(edit kinds)
  for index, kind in kinds {
    put("t/{index}", marked(16_384, if difference == :in_attributes { 0 } else { 4096 + kind }))
    if difference != :in_bytes { tag("t/{index}", kind) }
  }

  with FileControl = OddDisk { limit: if obstacle == :link_limit { 2 } else { 100 } } {
    join_sets(() => {
      Fs.supports_links = obstacle != :no_links
      if obstacle == :failing_syncs { Fs.failing_syncs = kinds.size }
    })
  }

  expect FileInfo.read_attributes.calls.size <= 8 * kinds.size
  expect whole_reads() <= 7 * kinds.size
}

// The large ones have the same samples.
type Contents = small | large | edited | edited_again
type Access = usual | other_mode | other_user
type NameCount = Int where 1 <= it <= 3
type Limit = Int where 4 <= it <= 12
data Planned { contents: Contents, access: Access, names: NameCount, is_backed_up: Bool }

fn Planned.bytes(self) -> List<u8> {
  if @contents == :small { [1] } else { marked(16_384, 4096 + Int(@contents)) }
}

fn Planned.mode(self) -> Int {
  if @access == :other_mode { 0o600 } else { 0o644 }
}

fn Planned.user(self) -> Int {
  if @access == :other_user { 7 } else { 0 }
}

fn bytes_on_disk(names: [Text]) -> Int {
  Map.of(names, name => (stat(name).inode, stat(name).blocks)).values().sum() * 512
}

// Checks the outcome against the spec's words, without choosing survivors itself.
test "any tree keeps its names, and ends up in the least space" (
  plan: List<Planned>,
  limit: Limit,
) {
  io.make_folders("t")
  var inside = Map<Text, Planned>(), outside = Map<Text, Planned>()
  for index, planned in plan.first_items(24) {
    first = "t/0/{index}"
    put(first, planned.bytes(), mode: planned.mode(), user: planned.user())
    for folder in 1..planned.names { link(first, "t/{folder}/{index}") }
    for folder in 0..planned.names { inside["t/{folder}/{index}"] = planned }
    if planned.is_backed_up {
      link(first, "backup/{index}")
      outside["backup/{index}"] = planned
    }
  }

  every_name = inside.keys() + outside.keys()
  bytes_before = bytes_on_disk(every_name)
  outside_inodes = outside.keys().map(name => stat(name).inode)
  with FileControl = OddDisk { limit } {
    join_sets(() => {})
  }

  expect problems_reported() == []
  expect io.walk("t", _ => true).count(entry => entry.stat.kind == :file) == inside.size
  expect outside.keys().map(name => stat(name).inode) == outside_inodes
  expect Report.group.calls.sum(call => call.args.group.freed())
    == bytes_before - bytes_on_disk(every_name)
  for name, planned in inside {
    expect trees.read(name) == planned.bytes()
    expect (stat(name).mode, stat(name).user) == (planned.mode(), planned.user())

    // The files that are backed up stay anyway. Only the names that don't fit there need others.
    alike = inside.filter(
      (_, other) => (other.contents, other.access) == (planned.contents, planned.access)
    )
    backups = outside.count(
      (_, other) => (other.contents, other.access) == (planned.contents, planned.access)
    )
    inodes = Set.of(alike.keys().map(other => stat(other).inode))
    needed = max(alike.size - backups * (limit - 1), 0).ceil_div(limit)
    expect inodes.count(inode => not outside_inodes.has(inode)) == needed
  }
}
