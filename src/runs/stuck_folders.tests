// Folders that won't let a spare name be removed.
import file_details
import io
import system { FakeDisk }
import unix { FileControl, FileInfo }
import ../main { join_folders }
import ../odd_disk { OddDisk }
import ../printer { Printer }
import ../report { Report }
import ../trees { put, stat }
import ./helpers { spare_paths }

test "an append-only folder doesn't gain a spare name for each copy in each run"
    with Fs, Disk, FileInfo, FileControl = FakeDisk.new(), Report = Printer.new() {
  for name in ["t/a", "t/archive/b", "t/archive/c", "t/archive/d"] { put(name, "x") }
  file_details.chmod("t/archive", 0o1755)
  with FileControl = OddDisk { protected_users: [0] } {
    for _ in 0..2 { join_folders(["t"]) }
  }

  expect io.list_names("t/archive") is [_, "b", "c", "d"]
}

// A test's generated random numbers often repeat, which a spare name's 62 real bits don't.
type Counter { count: Int = 0 }

Counter is Random {
  fn below(edit self, n: Int) -> Int {
    @count += 1
    @count % n
  }

  forward bytes
}

type FolderNumber = Int where 0 <= it <= 3
data Planned { folder: FolderNumber, is_root: Bool, is_short: Bool }

fn Planned.user(self) -> Int {
  if @is_root { 0 } else { 7 }
}

fn expect_joined(planned: Map<Text, Planned>) {
  for name, file in planned {
    for other_name, other in planned {
      is_copy = (file.is_root, file.is_short) == (other.is_root, other.is_short)
      expect trees.are_joined(name, other_name) == is_copy
    }
  }
}

// Nothing says beforehand that a folder will keep a spare name, so the first can't be avoided.
test "reruns add no spare names, whichever can't be removed, and all that can be joined is" (
  plan: List<Planned>,
  is_append_only: Bool,
)
    with Fs, Disk, FileInfo, FileControl = FakeDisk.new(),
      Report = Printer.new(),
      Random = Counter {} {
  for folder in 0..=3 { io.make_folders("t/{folder}") }
  for folder in [0, 2] { file_details.chmod("t/{folder}", 0o1777) }
  var planned = Map<Text, Planned>()
  for index, file in plan.first_items(16) {
    planned["t/{file.folder}/{index}"] = file
    put("t/{file.folder}/{index}", if file.is_short { "x" } else { "xx" }, user: file.user())
  }

  protected: List<Int> = if is_append_only { [0, 7] } else { [7] }
  with FileControl = OddDisk { protected_users: protected } {
    join_folders(["t"])
    left = spare_paths()
    expect Set.of(left.map(path => (path.cut_last('/').0, stat(path).user))).size == left.size
    join_folders(["t"])
    expect spare_paths() == left
  }

  expect_joined(planned.filter((_, file) => file.folder % 2 == 1 or not protected.has(file.user())))

  // Now every name can be removed.
  join_folders(["t"])
  expect spare_paths() == []
  expect_joined(planned)
}
