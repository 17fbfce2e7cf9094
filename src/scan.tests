import system { FakeDisk }
import unix { FileControl, FileInfo }
import ./printer { Printer }
import ./trees { link, put }

with Fs, Disk, FileInfo, FileControl = FakeDisk.new(), Report = Printer.new()

fn names_found() -> List<List<Text>> {
  scan(trees.open_to_read(["t"])).files.map(file => file.names)
}

test "the names of one stored file are gathered" {
  put("t/a", "x")
  put("t/b", "x")
  link("t/a", "t/sub/c")
  link("t/a", "outside")
  expect names_found() == [["a", "sub/c"], ["b"]]
}

test "symbolic links and pipes are left out" {
  put("t/a", "x")
  put("outside/b", "x")
  file_details.make_symlink("a", "t/to_file")
  file_details.make_symlink("../outside", "t/to_folder")
  file_details.make_pipe("t/pipe", 0o644)
  expect names_found() == [["a"]]
}

test "a folder that can't be read is reported, and the scan goes on" {
  put("t/locked/a", "x")
  put("t/z", "x")
  file_details.chmod("t/locked", 0)
  expect names_found() == [["z"]]
  expect Report.problem.calls.map(call => call.args.name) == ["locked"]
}

test "a folder that is mounted twice is entered once" {
  put("t/a", "x")
  var inventory = Inventory {}
  expect inventory.add("first", trees.stat("t")) == :enter
  expect inventory.add("second", trees.stat("t")) == :skip
}

test "each disk in the tree is found" {
  put("t/mounted/sub/a", "x")
  Fs.mount("t/mounted")
  disks = scan(trees.open_to_read(["t"])).folders.group_by(folder => folder.device).values()
  expect disks.map(disk => disk.map(folder => folder.path)) == [[""], ["mounted", "mounted/sub"]]
}

test "files on two disks aren't taken for one because they have the same inode number" {
  put("t/a", "x")
  seen = trees.stat("t/a")
  var inventory = Inventory {}
  _ = inventory.add("a", seen)
  _ = inventory.add("mounted/b", Metadata { ..seen, device: seen.device + 1 })
  expect inventory.files.values().map(file => file.names) == [["a"], ["mounted/b"]]
}

test "several folders make one tree, in the order given" {
  put("t/a/x", "x")
  put("t/b/y", "x")
  link("t/a/x", "t/b/z")
  tree = scan(trees.open_to_read(["t/b/", "t/a"]))
  expect tree.files.map(file => file.names) == [["t/b/y"], ["t/b/z", "t/a/x"]]
  expect tree.folders.map(folder => folder.path) == ["t/b", "t/a"]
}

test "a top that a mount shows a second time is an overlap" {
  put("t/sub/a", "x")
  inner = each("t", "t/./sub")
  expect scan(trees.open_to_read(["./t", inner])) fails Overlap { .. }
  expect scan(trees.open_to_read([inner, "./t"])) fails Overlap { .. }
}

test "what a mount also shows under an excluded name is linked elsewhere, or isn't entered" {
  for name in ["t/file", "t/view/a", "t/viewer", "t/later/b"] { put(name, "x") }
  var inventory = Inventory {}
  for name in ["file", "view", "view/a", "viewer"] {
    _ = inventory.add(name, trees.stat("t/{name}"))
  }

  for name in ["file", "view", "later"] { inventory.excluded.add(id_of(trees.stat("t/{name}"))) }
  expect inventory.add("later", trees.stat("t/later")) == :skip
  expect inventory.stored_files().map(file => file.has_outside_link()) == [true, true, false]
  expect inventory.stored_files().all(file => file.seen == trees.stat("t/{file.name()}"))
}
