import system { FakeDisk }
import unix { FileControl, FileInfo }
import ./report { Problem }
import ./trees { marked, overwrite_quietly, put, set_attribute, stat }

with Fs, Disk, FileInfo, FileControl = FakeDisk.new()

fn scanned(name: Str) -> StoredFile { StoredFile.new(stat("t/{name}"), name) }

fn match_up(first: StoredFile, second: StoredFile) -> Bool {
  tops = trees.open_to_read(["t"])
  find_match(open(tops, first), open(tops, second)) is not none
}

test "files are identical just when their bytes are" (first: List<Bool>, second: List<Bool>) {
  put("t/a", first.map(bit => if bit { u8(1) } else { u8(0) }))
  put("t/sub/b", second.map(bit => if bit { u8(1) } else { u8(0) }))
  expect match_up(scanned("a"), scanned("sub/b")) == (first == second)
}

test "one byte makes a difference, on either side of a chunk's edge" {
  size = chunk_bytes + each(0, 1)
  put("t/a", List.filled(size, u8(0)))
  put("t/same", List.filled(size, u8(0)))
  put("t/other", marked(size, size - 1))
  expect match_up(scanned("a"), scanned("same"))
  expect not match_up(scanned("a"), scanned("other"))
}

test "an owner, a group, a mode or an attribute makes a difference" {
  put("t/a", "x")
  put("t/user", "x", user: 1)
  put("t/group", "x", group: 1)
  put("t/mode", "x", mode: 0o2644)
  put("t/attribute", "x")
  set_attribute("t/attribute", "user.tag", "")
  expect not match_up(scanned("a"), scanned(each("user", "group", "mode", "attribute")))
}

test "the value of any one attribute makes a difference" {
  attributes = ["user.a", "user.b", "user.c"]
  for name in ["t/a", "t/same", "t/other"] {
    put(name, "x")
    for attribute in attributes { set_attribute(name, attribute, "ann") }
  }

  set_attribute("t/other", attributes[each(0..3)], each("", "ana", "anna"))
  expect match_up(scanned("a"), scanned("same"))
  expect not match_up(scanned("a"), scanned("other"))
  expect not match_up(scanned("other"), scanned("a"))
}

test "attributes that can't be read aren't taken to match" {
  for name in ["t/a", "t/b"] {
    put(name, "x")
    set_attribute(name, "user.tag", "")
  }

  if each(true, false) {
    FileInfo.read_attributes.answer_next(:failed(:denied))
  } else {
    FileInfo.get_attribute.answer_next(:failed(:denied))
  }

  expect match_up(scanned("a"), scanned("b")) fails Problem { name: "a", reason: :failed(:denied) }
}

test "files can match on a disk that has no attributes" {
  for name in ["t/a", "t/b"] { put(name, "x") }
  for _ in 0..2 { FileInfo.read_attributes.answer_next(:failed(:unsupported)) }
  expect match_up(scanned("a"), scanned("b"))
}

test "a file that was replaced or changed since the scan is the one that's blamed" {
  for name in ["t/a", "t/b"] { put(name, "x") }
  (first, second) = (scanned("a"), scanned("b"))
  if each(true, false) { put("t/b", "x") } else { file_details.chmod("t/b", 0o600) }
  expect match_up(first, second) fails Problem { name: "b", reason: :changed }
  expect match_up(second, first) fails Problem { name: "b", reason: :changed }
}

test "a file that had the name only while it was opened isn't compared in the real one's place" {
  put("t/a", "x")
  put("t/b", "y")
  tops = trees.open_to_read(["t"])
  real = scanned("b")
  io.rename("t/b", "aside")
  put("t/b", "x")
  stranger = open(tops, real)
  io.rename("aside", "t/b")
  expect find_match(open(tops, scanned("a")), stranger) fails Problem {
    name: "b",
    reason: :changed,
  }
}

test "a file that is open for writing is refused" {
  for name in ["t/a", "t/b"] { put(name, "x") }
  _writer = io.open_to_write("t/b")
  expect match_up(scanned("a"), scanned("b")) fails Problem { name: "b", reason: :being_written }
}

// A disk on which `name` is overwritten just after the last of `reads_left` reads.
type QuietWriter { name: Text, reads_left: Int }

QuietWriter is Disk {
  fn read_at_yielding(
    edit self,
    file: system.OpenFile,
    at: Int,
    edit into: [u8],
  ) -> Disk.read_at_yielding {
    answer = Disk.read_at_yielding(file, at, edit into)
    @reads_left -= 1
    if @reads_left == 0 {
      trees.wait_for_next_tick()
      overwrite_quietly("t/{@name}", "y") catch e { panic("{e}") }
    }

    answer
  }

  forward open,
    open_like,
    open_to_change,
    open_above,
    save_target,
    draft,
    draft_in_turn,
    draft_like,
    create_to_replace,
    publish,
    copy_range,
    read_at,
    write_at,
    sync,
    sync_yielding,
    resize,
    reserve,
    truncate_and_reopen,
    size,
    stat_file,
    lock,
    is_locked,
    sync_parent,
    unlink,
    keep_open,
    free_space,
    close,
    real_path
}

test "a write during the comparison is noticed, even if the modification time is put back" {
  for name in ["t/a", "t/b"] { put(name, "x") }
  written = each("a", "b")
  with Disk = QuietWriter { name: written, reads_left: each(1, 2) } {
    expect match_up(scanned("a"), scanned("b")) fails Problem { name: written, reason: :changed }
  }
}
