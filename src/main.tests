// These tests run the real main on a simulated machine.
import file_details
import server/scenarios { CommandResult, run_command }
import ./trees { link, put }
import ./runs/helpers { are_joined, expect_refusal, expect_report, on_disk, put_same }

// Plays `scene` on a simulated machine, where `run_command` runs the real main.
pub fn with_tool(scene: fn()) { scenarios.run(main, autostart: false, scene) }

fn put_projects() {
  for name in ["t/a", "t/b/b", "t/c", "t/d"] { put(name, List.filled(8192, u8(1))) }
  link("t/c", "t/c2")
  link("t/d", "backup/d")
  for name in ["t/x", "t/y\nz"] { put(name, "x") }
  put("t/unique", "y")
}

test "the report gives the savings for each group" with scenarios {
  with_tool(() => {
    on_disk(put_projects)
    stdout = """
      group 1: size 8,192 bytes (8.0 KiB), would free 24,576 bytes (24.0 KiB)
        keep  d
        link  a
        link  b/b
        link  c
        link  c2
      group 2: size 1 byte, would free 512 bytes
        keep  x
        link  y\u{fffd}z
      total: 7 files examined, 2 groups, 5 new links, would free 25,088 bytes (24.5 KiB)

      """

    expect run_command("--dry-run t") == CommandResult { stdout }
    expect run_command("t") == CommandResult { stdout: stdout.replace("would free", "freed") }
    expect run_command("t").stdout
      == "total: 3 files examined, 0 groups, 0 new links, freed 0 bytes\n"
  })
}

test "the report counts no copy with an outside link, and only the blocks of another"
    with scenarios {
  with_tool(() => {
    on_disk(() => {
      for name in ["a", "b", "c"] { put("t/{name}", "x") }
      for name in ["a", "b"] { link("t/{name}", "backup/{name}") }
    })

    stdout = """
      group 1: size 1 byte, would free 512 bytes
        keep  a
        link  b  (not freed: this copy has other links)
        link  c
      total: 3 files examined, 1 group, 2 new links, would free 512 bytes

      """

    expect run_command("--dry-run t") == CommandResult { stdout }
    expect run_command("t") == CommandResult { stdout: stdout.replace("would free", "freed") }
  })
}

test "a file that can't be read is named, and the run exits with 1" with scenarios {
  with_tool(() => {
    on_disk(() => for name in ["t/a", "t/b"] { put(name, "x", mode: 0) })
    expect run_command("t") == CommandResult {
      exit_code: 1,
      stdout: "total: 2 files examined, 0 groups, 0 new links, freed 0 bytes, 2 problems\n",
      stderr: "samefile: a: access is denied\nsamefile: b: access is denied\n",
    }
  })
}

test "a file's name can't forge a line about another" with scenarios {
  with_tool(() => {
    on_disk(() => for name in ["t/a", "t/b\nsamefile: c"] { put(name, "x", mode: 0) })
    expect run_command("t").stderr
      == "samefile: a: access is denied\nsamefile: b\u{fffd}samefile: c: access is denied\n"
  })
}

test "a run that can't start exits with 2" with scenarios {
  with_tool(() => {
    expect run_command("t")
      == CommandResult { exit_code: 2, stderr: "samefile: \"t\": no such file or folder\n" }
    expect run_command("").exit_code == 2
    expect run_command("--help").stdout.contains("usage")
  })
}

test "several folders make one tree, and each path starts with its folder" with scenarios {
  with_tool(() => {
    put_same(["t/a/x", "t/b/x", "t/c/x", "t/d/x"])
    expect_report(
      "t/a t/b/",
      """
        group 1: size 5 bytes, freed 512 bytes
          keep  t/a/x
          link  t/b/x
        total: 2 files examined, 1 group, 1 new link, freed 512 bytes

        """,
    )

    expect are_joined("t/a/x", "t/b/x") and not are_joined("t/a/x", "t/c/x")
  })
}

test "a link in any of the folders is inside the tree, and its copy is freed once" with scenarios {
  with_tool(() => {
    put_same(["t/a/x", "t/c/x"])
    on_disk(() => {
      link("t/a/x", "t/b/x")
      link("t/c/x", "t/d/x")
    })

    expect_report(
      "t/a t/b t/c",
      """
        group 1: size 5 bytes, freed 512 bytes
          keep  t/c/x
          link  t/a/x
          link  t/b/x
        total: 2 files examined, 1 group, 2 new links, freed 512 bytes

        """,
    )
  })
}

test "the order of the folders settles a tie, and one's name may start with another's"
    with scenarios {
  with_tool(() => {
    put_same(["t/a/x", "t/a-b/x", "t/ab/x"])
    on_disk(
      () => for name in ["a", "a-b", "ab"] { trees.set_modified("t/{name}/x", Moment.epoch()) }
    )
    expect_report(
      "t/a/../ab// t/a t/a-b",
      """
        group 1: size 5 bytes, freed 1,024 bytes (1.0 KiB)
          keep  t/a/../ab/x
          link  t/a-b/x
          link  t/a/x
        total: 3 files examined, 1 group, 2 new links, freed 1,024 bytes (1.0 KiB)

        """,
    )
  })
}

test "a problem is named with its folder" with scenarios {
  with_tool(() => {
    on_disk(() => for name in ["t/a/x", "t/b/x"] { put(name, "x", mode: 0) })
    expect run_command("t/b t/a").stderr
      == "samefile: t/b/x: access is denied\nsamefile: t/a/x: access is denied\n"
  })
}

test "folders that overlap are refused, however they're spelled" with scenarios {
  with_tool(() => {
    put_same(["t/a/deep/x", "t/a/x", "t/a-b/x", "t/b/x"])
    on_disk(() => file_details.make_symlink("t/a/deep", "shortcut"))
    other = each("t/a", "t/a/", "./t//a/.", "/here/t/a", "t/b/../a/deep", "shortcut", "t", ".", "/")
    expect_refusal("t/a {other}", "overlap")
    expect_refusal("{other} t/a-b t/a", "overlap")
  })
}

test "a run is refused if any folder can't be opened" with scenarios {
  with_tool(() => {
    put_same(["t/a/x", "t/a/y", "t/file"])
    expect_refusal("t/a t/missing", "t/missing")
    expect_refusal("t/a t/file", "t/file")
  })
}

// Does a real run's work on the test's own disk, so that the test can change what that disk answers
// and read its calls. It calls `after_scan` between the scan and the joining.
pub fn join_folders(folders: [Text], scope: Scope = Scope {}, after_scan: fn() = do_nothing) {
  tops = trees.open_to_edit(folders)
  tree = scan.scan(tops, scope)
  after_scan()
  join_tree(tops, tree, is_dry_run: false)
}

pub fn do_nothing() {}
