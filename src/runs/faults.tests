// Runs that are cut short by a kill, a power failure, a failing disk or a signal.
import io
import unix
import server/scenarios { main_host, run_command }
import ../main { with_tool }
import ../trees { link, read, stat }
import ./helpers {
  are_joined, copies, expect_copies_are_intact, expect_copies_are_joined, files_in_tree, on_disk,
  put_copies, put_same,
}
import ./pauses { at_each_pause }

test "every name has its bytes at every moment" with scenarios {
  supports_swaps = each(true, false)
  at_each_pause(pause => {
    main_host().edit_disk(disk => { disk.supports_swaps = supports_swaps })
    on_disk(put_copies)
    _ = pause.run("t", expect_copies_are_intact)
    expect_copies_are_joined()
  })
}

test "after a kill, a power loss or a failing disk, no name is lost, and a rerun finishes"
    with scenarios {
  with_tool(() => {
    supports_swaps = each(true, false)
    main_host().edit_disk(disk => { disk.supports_swaps = supports_swaps })
    on_disk(put_copies)
    simulate(() => { _ = run_command("t") })
    expect_copies_are_intact()
    expect run_command("t").exit_code == 0
    expect_copies_are_joined()
  })
}

test "no fault loses a name in any of several folders, and a rerun finishes" with scenarios {
  with_tool(() => {
    names: List<Text> = ["t/a/x", "t/b/x", "t/c/x"]
    put_same(names[..2])
    on_disk(() => {
      link("t/b/x", "t/c/x")
      io.sync_tree("t")
    })

    simulate(() => { _ = run_command("t/a t/b t/c") })
    expect on_disk(() => names.all(name => read(name) == "same\n".bytes))
    expect run_command("t/a t/b t/c").exit_code == 0
    expect names.all(name => are_joined(name, "t/a/x")) and files_in_tree().size == 3
  })
}

test "a signal leaves no spare name, and a report of what was done" with scenarios {
  (signal, killed_code) = each((unix.SignalKind.term, 143), (:int, 130), (:hup, 129))
  at_each_pause(pause => {
    on_disk(put_copies)
    result = pause.send("t", signal)
    expect_copies_are_intact()
    expect files_in_tree().map(name => "t/{name}") == copies
    moved = on_disk(() => stat("t/a").links) - 2
    expect result.stdout.count("  link  ") == moved and result.stderr == ""
    expect result.exit_code == killed_code or (result.exit_code == 0 and moved == 2)

    // Only a signal that comes before the joining starts ends the run without a total.
    if moved < 2 and result.stdout != "" { expect result.stdout.ends_with(", stopped early\n") }
  })
}
