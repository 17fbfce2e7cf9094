// That what a run did survives a power failure, and what the syncing costs.
import io
import system { FakeDisk }
import unix { FileControl, FileInfo }
import server/scenarios { main_host, run_command }
import ../main { join_folders, with_tool }
import ../patterns { Pattern }
import ../printer { Printer }
import ../report { Report }
import ../scope { ByteCount, Scope }
import ../trees { link, put, stat }
import ./helpers { are_joined, files_in_tree, leftover_name, on_disk, put_same, statuses_in_tree }
import ./pauses { at_each_pause }

// A kind of file system that can't be synced as a whole.
const fuse = 0x6573_5546

test "what a run reported survives a power failure, on every disk in the tree" with scenarios {
  // With files in 40 folders, the first disk is synced as a whole, which doesn't cover the other.
  (folders, whole_disks) = each((1, 0), (40, 1))
  with_tool(() => {
    on_disk(() => io.make_folders("t/other"))
    main_host().edit_disk(disk => disk.mount("t/other"))
    on_disk(() => {
      for name in ["t/a", "t/b", "t/other/a", "t/other/b"] { put(name, "x") }
      for index in 0..40 { put("t/empty/{index % folders}/{index}", "") }
    })

    expect run_command("t").exit_code == 0
    expect FileControl.sync_filesystem.calls.size == whole_disks
    seed = each(0..10)
    main_host().edit_disk(disk => disk.restart(seed))
    expect are_joined("t/b", "t/a")
    expect are_joined("t/other/b", "t/other/a")
    expect files_in_tree().filter(name => not name.starts_with("empty/"))
      == ["a", "b", "other/a", "other/b"]
  })
}

test "what a run reported survives a power failure, in every folder" with scenarios {
  with_tool(() => {
    put_same(["t/a/x", "t/b/x", "t/c/sub/x"])
    on_disk(() => put("t/a/small", "x"))
    expect run_command("{each("", "--min-size 2")} t/a t/b t/c").exit_code == 0
    seed = each(0..10)
    main_host().edit_disk(disk => disk.restart(seed))
    expect are_joined("t/a/x", "t/b/x") and are_joined("t/a/x", "t/c/sub/x")
    expect files_in_tree() == ["a/small", "a/x", "b/x", "c/sub/x"]
  })
}

test "a run that leaves files out is as durable, on every disk and in many folders" with scenarios {
  with_tool(() => {
    on_disk(() => io.make_folders("t/other"))
    main_host().edit_disk(disk => disk.mount("t/other"))
    folders = each(2, 40)
    for top in ["t", "t/other"] {
      put_same(List.filled_by(folders, index => "{top}/{index}/x"))
    }

    on_disk(() => put("t/small", "x"))
    expect run_command("--min-size 2 t").exit_code == 0
    seed = each(0..3)
    main_host().edit_disk(disk => disk.restart(seed))
    expect on_disk(() => (stat("t/0/x").links, stat("t/other/0/x").links)) == (folders, folders)
  })
}

test "what's left out isn't opened even to be synced, on a disk that can't be synced as a whole"
    with Fs, Disk, FileInfo, FileControl = FakeDisk.new(), Report = Printer.new() {
  for name in ["t/a", "t/b", "t/live/x"] { put(name, "same") }
  put("t/small", "x")
  Fs.file_system = fuse
  live = Pattern.read("live") else panic("the pattern isn't empty")
  scope = Scope { patterns: [live], min_size: ByteCount { bytes: 2 } }
  join_folders(["t"], scope, () => { Fs.denied = ["t/live", "t/live/x", "t/small"] })
  expect Report.problem never called
  expect trees.are_joined("t/a", "t/b")
}

// FakeDisk doesn't enforce other users' modes, so the file is denied once it's been scanned.
test "an unreadable file that's no candidate is no problem, and the new link is synced"
    with Fs, Disk, FileInfo, FileControl = FakeDisk.new(), Report = Printer.new() {
  for name in ["t/a", "t/b"] { put(name, "same") }
  put("t/c", "private", mode: 0o600, user: 5)
  if each(false, true) { Fs.file_system = fuse }
  join_folders(["t"], after_scan: () => { Fs.denied = ["t/c"] })
  expect Report.problem never called
  Disk.restart(0)
  expect trees.are_joined("t/a", "t/b")
}

fn inodes_in_tree() -> List<(Text, Int)> { statuses_in_tree().map(each => (each.0, each.1)) }

test "changes in a folder that's moved during a run are synced, or else that's reported"
    with scenarios {
  (is_replaced, is_fuse) = (each(false, true), each(false, true))
  at_each_pause(pause => {
    if is_fuse {
      main_host().edit_disk(disk => { disk.file_system = fuse })
    }

    put_same(["t/sub/a", "t/sub/b"])
    (result, _) = pause.run("t", () => on_disk(() => {
      io.rename("t/sub", "t/moved")
      if is_replaced { io.make_folders("t/sub") }
    })) else return

    done = on_disk(inodes_in_tree)
    main_host().edit_disk(disk => disk.restart(0))
    expect on_disk(inodes_in_tree) == done
      or (is_fuse and result.exit_code == 1 and result.stderr.contains("samefile: sub: "))
  })
}

test "a disk that was too busy to be synced is asked again for each folder that has moved"
    with Fs, Disk, FileInfo, FileControl = FakeDisk.new(), Report = Printer.new() {
  for index in 10..50 { put("t/{index}/x", "x".repeat(index)) }
  for _ in 0..2 { FileControl.sync_filesystem.answer_next(:failed(:busy)) }
  join_folders(
    ["t"],
    after_scan: () => for index in [20, 30, 40] { io.rename("t/{index}", "t/moved{index}") },
  )

  // The third request goes through, and covers the folders that are left.
  expect Report.problem.calls.map(call => call.args.name) == ["20"]
  expect FileControl.sync_filesystem.calls.size == 3
}

test "a sync that fails is blamed on the folder or the disk that refused it"
    with Fs, Disk, FileInfo, FileControl = FakeDisk.new(), Report = Printer.new() {
  (count, blamed) =
    each((2, ("0", report.Reason.failed(:other))), (40, ("", :unsynced_disk(:other))))
  for index in 0..count { put("t/{index}/x", "{index}") }
  join_folders(["t"], after_scan: () => { Fs.failing_syncs = 1 })
  expect Report.problem.calls.map(call => (call.args.name[..], call.args.reason)) == [blamed]
}

test "a disk that can't sync folders is no problem"
    with Fs, Disk, FileInfo, FileControl = FakeDisk.new(), Report = Printer.new() {
  for name in ["t/a", "t/b"] { put(name, "same") }
  join_folders(["t"], after_scan: () => { Fs.can_sync_folders = false })
  expect Report.problem never called
}

type ProjectNumber = Int where 0 <= it <= 3

// What a project may hold. `scattered` is a copy in each of 40 folders, and `clutter` is 40 files
// that have none.
type Holding = one_copy | extra_spare | unreadable | scattered | clutter

const projects: List<Text> = ["0", "1", "2", "mounted"]

// Fills the projects in `top`, and syncs them. Returns the files that are to be unreadable.
fn put_holdings(top: Str, plan: [(ProjectNumber, Holding)]) -> List<Text> {
  var unreadable = List<Text>()
  for index, (number, holding) in plan.first_items(8) {
    folder = "{top}/{projects[number]}"
    match holding {
      :one_copy => put("{folder}/{index}", "same")
      :extra_spare => {
        put("{folder}/{index}", "")
        link("{folder}/{index}", "{folder}/spare{index}/{leftover_name}")
      }
      :unreadable => {
        put("{folder}/{index}", "private".repeat(index + 1), mode: 0o600, user: 5)
        unreadable.push("{folder}/{index}")
      }
      :scattered => for at in 0..40 { put("{folder}/{index}/{at}/x", "same") }
      :clutter => for at in 0..40 { put("{folder}/{index}/{at}", "{index} {at}") }
    }
  }

  for project in projects { io.sync_tree(system.any_path("{top}/{project}")) }
  unreadable
}

test "on any tree, a power failure undoes nothing that a run did, and nothing is wrongly blamed" (
  plan: List<(ProjectNumber, Holding)>,
  is_one_by_one: Bool,
  is_fuse: Bool,
) with Fs, Disk, FileInfo, FileControl = FakeDisk.new(), Report = Printer.new() {
  for project in projects { io.make_folders("t/{project}") }
  Fs.mount("t/mounted")
  unreadable = put_holdings("t", plan)
  if is_fuse { Fs.file_system = fuse }
  folders: List<Text> = if is_one_by_one { projects.map(each => "t/{each}") } else { ["t"] }
  join_folders(folders, after_scan: () => { Fs.denied = unreadable })
  expect Report.problem never called

  Fs.denied = []
  done = inodes_in_tree()
  Disk.restart(0)
  expect inodes_in_tree() == done
}

// Joins the folders, and returns how many times that synced a whole disk, and a file or a folder.
// Beside a busy writer, each of those is a long wait.
fn count_syncs(folders: [Text]) -> (Int, Int) {
  (disks, names) = syncs_so_far()
  join_folders(folders)
  (syncs_so_far().0 - disks, syncs_so_far().1 - names)
}

fn syncs_so_far() -> (Int, Int) {
  (FileControl.sync_filesystem.calls.size, Disk.sync.calls.size + Disk.sync_yielding.calls.size)
}

test "many FOLDERs don't cost a sync each"
    with Fs, Disk, FileInfo, FileControl = FakeDisk.new(), Report = Printer.new() {
  has_copies = each(false, true)
  folders = List.filled_by(100, index => "p/{index}")
  for folder in folders {
    put("{folder}/x", if has_copies { "same" } else { folder })
  }

  // It syncs the disk, and any survivor.
  expect count_syncs(folders) == (1, if has_copies { 1 } else { 0 })
}

test "on any tree, a run syncs as often however its folders are given, and no disk twice" (
  plan: List<(ProjectNumber, Holding)>,
  is_fuse: Bool,
) with Fs, Disk, FileInfo, FileControl = FakeDisk.new(), Report = Printer.new() {
  for top in ["whole", "parts"] {
    for project in projects { io.make_folders("./{top}/{project}") }
    Fs.mount("{top}/mounted")
    _ = put_holdings(top, plan)
  }

  if is_fuse { Fs.file_system = fuse }
  counts = count_syncs(projects.map(project => "parts/{project}"))
  expect counts == count_syncs(["whole"]) and counts.0 <= 2
}
