import system { FileTime }
import unix { Metadata }

fn file(
  name: Str,
  inside: Size = 1,
  outside: Size = 0,
  blocks: Int = 8,
  year: Int = 0,
) -> StoredFile {
  time = FileTime.from_seconds(year * 365 * 86_400)
  seen = Metadata {
    kind: :file,
    size: 4096,
    mode: 0o644,
    user: 0,
    group: 0,
    links: inside + outside,
    device: 1,
    inode: 1,
    blocks,
    modified: time,
    changed: time,
    accessed: time,
  }

  StoredFile { ..StoredFile.new(seen, name), names: List.filled(inside, copy name) }
}

fn order(files: [StoredFile]) -> List<Text> { best_first(files).map(each => each.names[0]) }

test "each reason outweighs the ones after it" {
  leftover = ".samefile-0123456789abcdef.spare"
  files = [
    file(leftover, outside: 9, blocks: 0),
    file("new", year: 9),
    file("old", year: 1),
    file("linked", inside: 3, year: 10),
    file("sparse", blocks: 0, year: 11),
    file("outside", outside: 1, blocks: 16, year: 12),
  ]

  expect order(files) == ["outside", "sparse", "linked", "old", "new", leftover]
}

test "a file with a real name can survive, even if its first name is a spare one" {
  spare = ".samefile-0123456789abcdef.spare"
  mixed = StoredFile { ..file("old", inside: 2), names: [spare, "old"] }
  expect best_first([file("new", year: 9), mixed]).map(each => copy each.name()) == ["old", "new"]
}

test "ties, and times before 1970 or far in the future" {
  expect order([file("b"), file("a")]) == ["b", "a"]
  expect order([file("future", year: 90_000), file("now", year: 57), file("past", year: -5)])
    == ["past", "now", "future"]
  expect order([]) == []
}
