// The watch that a run with --exclude keeps for new excluded names.
import io
import system
import server/scenarios
import ../main { with_tool }
import ../trees { link, stat }
import ./helpers { are_joined, expect_report, on_disk, put_same }
import ./pauses { Pause, at_each_pause }

test "a pattern that never matches holds up no joining" with scenarios {
  with_tool(() => {
    put_same(["t/x", "t/y", "t/z"])
    expect_report(
      "--exclude live t",
      """
        group 1: size 5 bytes, freed 1,024 bytes (1.0 KiB)
          keep  x
          link  y
          link  z
        left out: 0 excluded, 0 too small, 0 too new, 0 linked elsewhere
        total: 3 files examined, 1 group, 2 new links, freed 1,024 bytes (1.0 KiB)

        """,
    )
  })
}

test "a file that gains the tree's first excluded name is left and reported" with scenarios {
  with_tool(() => {
    put_same(["t/x", "t/y"])
    var pause = Pause { operation: 20 }
    (result, _) = pause.run("--exclude live t", () => on_disk(() => {
      trees.wait_for_next_tick()
      link("t/x", "t/live/x")
    })) else panic("the run ended before the pause")

    expect (result.exit_code, result.stderr) == (1, "samefile: x: it changed during the run\n")
    expect not are_joined("t/x", "t/y")
  })
}

// It's tried at each file operation until an earlier group has been joined.
test "a file that gains an excluded name before its turn gains no other, and loses none"
    with scenarios {
  (file, is_moved, has_live) = (each("t/c", "t/d"), each(true, false), each(true, false))
  var tried = 0
  at_each_pause(pause => {
    put_same(["t/a", "t/b"], "first")
    if has_live { put_same(["t/live/x"], "first") }
    put_same(["t/c", "t/d"], "second")
    on_disk(() => for name in ["t/c", "t/d"] { link(name, "{name}2") })
    inode = on_disk(() => stat(file).inode)
    (_, was_early) = pause.run("--exclude live t", () => on_disk(() => {
      if stat("t/a").links > 1 { return false }
      trees.wait_for_next_tick()
      link("{file}2", "t/live/new")
      if is_moved { io.remove(system.any_path("{file}2")) }
      true
    })) else return

    if not was_early { return }
    tried += 1
    expect on_disk(() => (stat(file).inode, stat(file).links))
      == (inode, if is_moved { 2 } else { 3 })
  })

  expect tried > 20
}
