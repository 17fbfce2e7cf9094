// What a plain run prints, and its exit codes.
import server/scenarios { CommandResult, run_command }
import ../main { with_tool }
import ../trees { link, put }
import ./helpers { expect_report, on_disk, put_same }

fn put_projects() {
  for name in ["t/a", "t/b/b", "t/c", "t/d"] { put(name, List.filled(8192, u8(1))) }
  link("t/c", "t/c2")
  link("t/d", "backup/d")
  for name in ["t/x", "t/y\nz"] { put(name, "x") }
  put("t/unique", "y")
}

test "the report gives the savings for each group" with scenarios {
  with_tool(() => {
    on_disk(put_projects)
    stdout = """
      group 1: size 8,192 bytes (8.0 KiB), would free 24,576 bytes (24.0 KiB)
        keep  d
        link  a
        link  b/b
        link  c
        link  c2
      group 2: size 1 byte, would free 512 bytes
        keep  x
        link  y\u{fffd}z
      total: 7 files examined, 2 groups, 5 new links, would free 25,088 bytes (24.5 KiB)

      """

    expect run_command("--dry-run t") == CommandResult { stdout }
    expect run_command("t") == CommandResult { stdout: stdout.replace("would free", "freed") }
    expect run_command("t").stdout
      == "total: 3 files examined, 0 groups, 0 new links, freed 0 bytes\n"
  })
}

test "files of one size get a group for each contents, and empty ones get none" with scenarios {
  with_tool(() => {
    put_same(["t/a", "t/c"], "one\n")
    put_same(["t/b", "t/d"], "two\n")
    put_same(["t/e"], "six\n")
    put_same(["t/f", "t/g"], "")
    expect_report(
      "t",
      """
        group 1: size 4 bytes, freed 512 bytes
          keep  a
          link  c
        group 2: size 4 bytes, freed 512 bytes
          keep  b
          link  d
        total: 7 files examined, 2 groups, 2 new links, freed 1,024 bytes (1.0 KiB)

        """,
    )
  })
}

test "the report counts no copy with an outside link, and only the blocks of another"
    with scenarios {
  with_tool(() => {
    on_disk(() => {
      for name in ["a", "b", "c"] { put("t/{name}", "x") }
      for name in ["a", "b"] { link("t/{name}", "backup/{name}") }
    })

    stdout = """
      group 1: size 1 byte, would free 512 bytes
        keep  a
        link  b  (not freed: this copy has other links)
        link  c
      total: 3 files examined, 1 group, 2 new links, would free 512 bytes

      """

    expect run_command("--dry-run t") == CommandResult { stdout }
    expect run_command("t") == CommandResult { stdout: stdout.replace("would free", "freed") }
  })
}

test "a file that can't be read is named, and the run exits with 1" with scenarios {
  with_tool(() => {
    on_disk(() => for name in ["t/a", "t/b"] { put(name, "x", mode: 0) })
    expect run_command("t") == CommandResult {
      exit_code: 1,
      stdout: "total: 2 files examined, 0 groups, 0 new links, freed 0 bytes, 2 problems\n",
      stderr: "samefile: a: access is denied\nsamefile: b: access is denied\n",
    }
  })
}

test "a tab in a name is shown as a replacement character" with scenarios {
  with_tool(() => {
    put_same(["t/a", "t/b\tc"])
    expect_report(
      "t",
      """
        group 1: size 5 bytes, freed 512 bytes
          keep  a
          link  b\u{fffd}c
        total: 2 files examined, 1 group, 1 new link, freed 512 bytes

        """,
    )
  })
}

test "a file's name can't forge a line about another" with scenarios {
  with_tool(() => {
    on_disk(() => for name in ["t/a", "t/b\nsamefile: c"] { put(name, "x", mode: 0) })
    expect run_command("t").stderr
      == "samefile: a: access is denied\nsamefile: b\u{fffd}samefile: c: access is denied\n"
  })
}

test "a run that can't start exits with 2" with scenarios {
  with_tool(() => {
    expect run_command("t")
      == CommandResult { exit_code: 2, stderr: "samefile: \"t\": no such file or folder\n" }
    expect run_command("").exit_code == 2
    expect run_command("--help").stdout.contains("usage")
  })
}
