// The watch that a run with --exclude keeps for new excluded names.
import io
import system { FakeDisk }
import unix { FileControl, FileInfo }
import server/scenarios
import ../main { join_folders, with_tool }
import ../odd_disk { OddDisk }
import ../patterns { Pattern }
import ../printer { Printer }
import ../report { Report }
import ../scope { Scope }
import ../trees { link, put, stat }
import ./helpers { are_joined, expect_report, leftover_name, on_disk, put_same }
import ./pauses { Pause, at_each_pause }

test "a pattern that never matches holds up no joining" with scenarios {
  with_tool(() => {
    put_same(["t/x", "t/y", "t/z"])
    expect_report(
      "--exclude live t",
      """
        group 1: size 5 bytes, freed 1,024 bytes (1.0 KiB)
          keep  x
          link  y
          link  z
        left out: 0 excluded, 0 too small, 0 too new, 0 linked elsewhere
        total: 3 files examined, 1 group, 2 new links, freed 1,024 bytes (1.0 KiB)

        """,
    )
  })
}

test "a file that gains the tree's first excluded name is left and reported" with scenarios {
  with_tool(() => {
    put_same(["t/x", "t/y"])
    var pause = Pause { operation: 20 }
    (result, _) = pause.run("--exclude live t", () => on_disk(() => {
      trees.wait_for_next_tick()
      link("t/x", "t/live/x")
    })) else panic("the run ended before the pause")

    expect (result.exit_code, result.stderr) == (1, "samefile: x: it changed during the run\n")
    expect not are_joined("t/x", "t/y")
  })
}

// It's tried at each file operation until an earlier group has been joined.
test "a file that gains an excluded name before its turn gains no other, and loses none"
    with scenarios {
  (file, is_moved, has_live) = (each("t/c", "t/d"), each(true, false), each(true, false))
  var tried = 0
  at_each_pause(pause => {
    put_same(["t/a", "t/b"], "first")
    if has_live { put_same(["t/live/x"], "first") }
    put_same(["t/c", "t/d"], "second")
    on_disk(() => for name in ["t/c", "t/d"] { link(name, "{name}2") })
    inode = on_disk(() => stat(file).inode)
    (_, was_early) = pause.run("--exclude live t", () => on_disk(() => {
      if stat("t/a").links > 1 { return false }
      trees.wait_for_next_tick()
      link("{file}2", "t/live/new")
      if is_moved { io.remove(system.any_path("{file}2")) }
      true
    })) else return

    if not was_early { return }
    tried += 1
    expect on_disk(() => (stat(file).inode, stat(file).links))
      == (inode, if is_moved { 2 } else { 3 })
  })

  expect tried > 20
}

// Joins t with `live` excluded.
fn join_watched(after_scan: fn()) {
  live = Pattern.read("live") else panic("the pattern isn't empty")
  join_folders(["t"], Scope { patterns: [live] }, () => {
    trees.wait_for_next_tick()
    after_scan()
  })
}

test "the run's own changes to a file aren't taken for a new excluded name"
    with Fs, Disk, FileInfo, FileControl = FakeDisk.new(), Report = Printer.new() {
  for name in ["a", "b", "c"] {
    put("t/{name}1", "x")
    link("t/{name}1", "t/{name}2")
  }

  // The run removes a name of a's, and gives one of c's to a before it gives the other to b.
  link("t/a1", "t/{leftover_name}")
  with FileControl = OddDisk { limit: 3 } {
    join_watched(() => {})
  }

  expect Report.problem never called
  expect trees.are_joined("t/a1", "t/c1") and trees.are_joined("t/b1", "t/c2")
}

// This is a limit that README.md gives.
test "a file that had a leftover name is joined even if it gains an excluded one"
    with Fs, Disk, FileInfo, FileControl = FakeDisk.new(), Report = Printer.new() {
  for name in ["t/a", "t/b"] { put(name, "x") }
  link("t/b", "t/{leftover_name}")
  join_watched(() => link("t/b", "t/live/b"))
  expect Report.problem never called
  expect trees.are_joined("t/a", "t/b") and trees.read("t/live/b") == "x".bytes
}
