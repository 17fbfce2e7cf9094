import file_details
import io
import system { FakeDisk }
import unix { FileInfo }
import ./stored { StoredFile }
import ./trees { are_joined, link, put, stat }

with Fs, Disk, FileInfo, FileControl = FakeDisk.new()

// Makes t/a and t/sub/b, calls `meanwhile`, and then gives b's name to a.
fn relink_b(meanwhile: fn() fails io.Error) -> Metadata {
  for name in ["t/a", "t/sub/b"] { put(name, "x") }
  tops = trees.open_to_edit(["t"])
  survivor = compare.open(tops, StoredFile.new(stat("t/a"), "a"))
  compared = stat("t/sub/b")
  meanwhile()
  relink(survivor, Place.find(tops, "sub/b"), compared, none)
}

fn expect_b_is_left(contents: Str) {
  expect io.read_text("t/sub/b") == contents
  expect not are_joined("t/sub/b", "t/a")
  expect io.list_names("t/sub") == ["b"]
}

test "the name moves to the survivor, with or without swaps" {
  Fs.supports_swaps = each(true, false)
  expect relink_b(() => {}).links == 1
  expect are_joined("t/sub/b", "t/a") and stat("t/a").links == 2
  expect io.list_names("t/sub") == ["b"]
}

test "a link that was made since the comparison is counted" {
  Fs.supports_swaps = each(true, false)
  expect relink_b(() => link("t/sub/b", "outside")).links == 2
}

test "a copy that was saved again is left" {
  Fs.supports_swaps = each(true, false)
  expect relink_b(() => put("t/sub/b", "y")) fails Problem { name: "sub/b", reason: :changed }
  expect_b_is_left("y")
}

test "a file that took the survivor's name isn't used" {
  expect relink_b(() => put("t/a", "y")) fails Problem { name: "a", reason: :changed }
  expect_b_is_left("x")
}

test "a file that took the survivor's name isn't used, even if only its inode differs" {
  Fs.supports_swaps = each(true, false)
  expect relink_b(() => put_lookalike("t/a")) fails Problem { name: "a", reason: :changed }
  expect_b_is_left("x")
}

test "a file that took the copy's name is left, even if only its inode differs" {
  Fs.supports_swaps = each(true, false)
  expect relink_b(() => put_lookalike("t/sub/b")) fails Problem { name: "sub/b", reason: :changed }
  expect_b_is_left("y")
}

// Replaces a file by one with other bytes, but the same size, owner, mode and modification time.
fn put_lookalike(path: Path) {
  before = file_details.metadata(path, follow: false) else panic("there's no file to replace")
  put("lookalike", "y")
  file_details.set_times("lookalike", before.modified, before.accessed)
  io.rename("lookalike", path)
}

type Edit = bytes | mode | user | group

test "a survivor that was edited since the comparison isn't used" {
  Fs.supports_swaps = each(true, false)
  edited = each(Edit.all)
  expect relink_b(() => match edited {
    :bytes => io.open_to_write("t/a").write_at(0, "y")
    :mode => file_details.chmod("t/a", 0o666)
    :user => file_details.chown("t/a", 7, none)
    :group => file_details.chown("t/a", none, 7)
  }) fails Problem { name: "a", reason: :changed }

  expect_b_is_left("x")
}

test "a survivor that has gone is blamed, so that the next can take over" {
  expect relink_b(() => io.remove("t/a")) fails Problem { name: "a", reason: :failed(:missing) }
  expect io.read_text("t/sub/b") == "x" and io.list_names("t/sub") == ["b"]
}

test "a survivor isn't blamed because the copy's folder has gone" {
  for name in ["t/a", "t/sub/b"] { put(name, "x") }
  tops = trees.open_to_edit(["t"])
  survivor = compare.open(tops, StoredFile.new(stat("t/a"), "a"))
  (target, compared) = (Place.find(tops, "sub/b"), stat("t/sub/b"))
  io.remove_tree("t/sub")
  expect relink(survivor, target, compared, none) fails Problem {
    name: "sub/b",
    reason: :failed(:missing),
  }
}

test "a symbolic link that took the survivor's name isn't used" {
  expect relink_b(() => {
    io.rename("t/a", "t/moved")
    file_details.make_symlink("moved", "t/a")
  }) fails Problem { name: "a", reason: :changed }

  expect_b_is_left("x")
}

test "a swap is undone if a writer opened the copy just before it" {
  FileInfo.has_writer_in.answer_next(:no)
  FileInfo.has_writer_in.answer_next(:yes)
  expect relink_b(() => {}) fails Problem { name: "sub/b", reason: :being_written }
  expect FileControl.swap_in.calls.size == 2
  expect_b_is_left("x")
}

test "a copy whose swap can't be undone is kept under the spare name, which is reported" {
  FileInfo.has_writer_in.answer_next(:no)
  FileInfo.has_writer_in.answer_next(:yes)

  // The link and the first swap go through.
  expect relink_b(() => { Fs.failing_changes = [2] }) fails Problem {
    name: "sub/b",
    reason: :spare_left(_),
  }

  expect FileControl.swap_in.calls.size == 2
  expect io.list_names("t/sub") is [spare, "b"]
    and io.read_text("t/sub/{spare}") == "x"
    and stat("t/sub/{spare}").links == 1
}

test "a folder with a spare name isn't taken for an extra link" {
  spare = spares.new_name()
  io.make_folders("t/{spare}")
  tops = trees.open_to_edit(["t"])
  expect remove_if_extra(Place.find(tops, spare), spare) == :kept
  expect io.exists("t/{spare}")
}

test "a refused link is blamed on the folder if that's read-only" {
  expect relink_b(() => file_details.chmod("t/sub", 0o555)) fails Problem {
    name: "sub/b",
    reason: :failed(:denied),
  }

  expect_b_is_left("x")
}

// Linux refuses a link to an immutable or protected file with EPERM, which arrives as :unsupported.
test "a refused link is blamed on the survivor otherwise" {
  FileControl.link_in.answer_next(:failed(each(:denied, :unsupported)))
  expect relink_b(() => {}) fails Problem { name: "a", reason: :unlinkable }
  expect_b_is_left("x")
}

test "a spare name that can't be removed is reported" {
  expect relink_b(() => FileControl.remove_in.answer_next(:failed(:other))) fails Stuck {
    problem: Problem { name: "sub/b", reason: :spare_left(_) },
  }

  expect io.read_text("t/sub/b") == "x"
}

test "a spare name that goes at the second try doesn't count against its folder" {
  FileControl.remove_in.answer_next(:failed(:other))
  expect relink_b(() => link("t/sub/b", "outside")) fails Problem {
    name: "sub/b",
    reason: :failed(:other),
  }

  expect io.list_names("t/sub") == ["b"]
}
