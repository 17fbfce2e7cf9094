// These tests run the real main on a simulated machine.
import server/scenarios { CommandResult, main_host, run_command }
import ./trees { link, put }

fn with_tool(scene: fn()) { scenarios.run(main, autostart: false, scene) }

// Runs `f` with the simulated machine's disk.
fn on_disk<R>(f: fn() -> R) -> R { main_host().run_function(f) }

test "stored files are counted, and not names" with scenarios {
  with_tool(() => {
    on_disk(() => {
      put("t/a", "one")
      put("t/b", "two")
      link("t/a", "t/c")
    })

    expect run_command("t") == CommandResult { stdout: "0 sets of candidates\nexamined 2 files\n" }
  })
}

test "a run that can't start exits with 2" with scenarios {
  with_tool(() => {
    expect run_command("t")
      == CommandResult { exit_code: 2, stderr: "samefile: \"t\": no such file or folder\n" }
    expect run_command("").exit_code == 2
    expect run_command("--help").stdout.contains("usage")
  })
}
