import system { FakeDisk }
import unix { FileControl, FileIdentity, FileInfo }
import ./printer { Printer }
import ./scan
import ./trees { link, marked, put, set_attribute }

with Fs, Disk, FileInfo, FileControl = FakeDisk.new(), Report = Printer.new()

fn sets_found() -> List<List<Text>> {
  tops = trees.open_to_read(["t"])
  narrow(tops, scan.scan(tops).files).map(set => set.map(file => file.names[0]))
}

test "candidates agree on size, bytes, owner, group, mode and attributes" {
  put("t/a", "same")
  put("t/b", "same")
  put("t/bytes", "some")
  put("t/size", "same!")
  put("t/user", "same", user: 7)
  put("t/group", "same", group: 7)
  put("t/mode", "same", mode: 0o4644)
  put("t/attribute", "same")
  set_attribute("t/attribute", "user.tag", "x")
  expect sets_found() == [["a", "b"]]
}

test "the order of attributes doesn't matter" {
  for name in ["t/a", "t/b"] { put(name, "same") }
  for attribute in ["user.x", "user.y"] { set_attribute("t/a", attribute, "1") }
  for attribute in ["user.y", "user.x"] { set_attribute("t/b", attribute, "1") }
  expect sets_found() == [["a", "b"]]
}

test "the start, the middle and the end are sampled, and nothing else" {
  for at in [0, 10_000, 20_000, 50_000, 99_999] { put("t/{at}", marked(100_000, at)) }
  expect sets_found() == [["10000", "20000"]]
}

test "empty files, and names that already share a file, aren't candidates" {
  put("t/empty", "")
  put("t/empty2", "")
  put("t/a", "x")
  link("t/a", "t/b")
  expect sets_found() == []
}

test "files on different disks are kept apart" {
  io.make_folders("t/other")
  Fs.mount("t/other")
  for name in ["t/a", "t/b", "t/other/c", "t/other/d"] { put(name, "same") }
  expect sets_found() == [["a", "b"], ["other/c", "other/d"]]
}

test "two mounts of one disk give a file different fingerprints" {
  put("t/a", "same")
  for mount in [1, 1, 2] {
    FileInfo.id_of.answer_next(:ok(FileIdentity { mount, created: none }))
  }

  file = io.open("t/a")
  first = contents.fingerprint(file)
  expect contents.fingerprint(file) == first
  expect contents.fingerprint(file) != first
}

test "an unreadable candidate is reported, and a file of a unique size isn't opened" {
  put("t/a", "same", mode: 0)
  put("t/b", "same", mode: 0)
  put("t/c", "unique", mode: 0)
  expect sets_found() == []
  expect Report.problem.calls.map(call => call.args.name) == ["a", "b"]
}
