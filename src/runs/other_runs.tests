// Two runs at once, and the locks that keep them apart.
import server/scenarios { check_concurrent, main_host, read_file, run_command, write_file }
import ../main { with_tool }
import ../trees { link, put, read }
import ./helpers {
  are_joined, expect_copies_are_joined, files_in_tree, leftover_name, on_disk, put_copies, put_same,
  spare_paths, statuses_in_tree, total_freed,
}
import ./pauses { Pause, at_each_pause }

test "a disk that has no locks is joined all the same" with scenarios {
  with_tool(() => {
    on_disk(put_copies)
    main_host().edit_disk(disk => { disk.has_flock = false })
    expect run_command("t").exit_code == 0
    expect_copies_are_joined()
  })
}

test "two runs on one folder act as if one ran after the other" with scenarios {
  with_tool(() => {
    on_disk(put_copies)
    check_concurrent("t", "t", busy: ["busy"])
  })
}

test "two runs that share a folder act as if one ran after the other" with scenarios {
  with_tool(() => {
    put_same(["t/a/x", "t/b/x", "t/c/x"])
    check_concurrent("t/a t/b", "t/c t/b", busy: ["busy"])
  })
}

test "a run is refused if another holds any folder, but a dry run never is" with scenarios {
  with_tool(() => {
    put_same(["t/a/x", "t/a/y", "t/b/x", "t/c/x"])
    var pause = Pause { operation: 15 }
    _ = pause.run("t/b t/c", () => {
      statuses = on_disk(statuses_in_tree)
      result = run_command("t/a t/c")
      expect result.exit_code == 2 and result.stdout == "" and result.stderr.contains("busy")
      for folders in ["t/c", "t/a t/c", "t/b t/c"] {
        expect run_command("-n {folders}").exit_code == 0
      }

      expect on_disk(statuses_in_tree) == statuses
    })

    expect pause.was_reached
  })
}

test "a dry run on several folders never turns a real run away" with scenarios {
  at_each_pause(pause => {
    put_same(["t/a/x", "t/b/x"])
    (_, real) = pause.run("-n t/a t/b", () => run_command("t/a t/b")) else return
    expect (real.exit_code, real.stderr) == (0, "")
  })
}

test "runs on a folder and on its subfolder at once lose nothing" with scenarios {
  at_each_pause(pause => {
    names: List<Text> = ["t/sub/a", "t/sub/b"]
    put_same(names, "old")
    (outer, _) = pause.run("t", () => {
      write_file("freed", "{total_freed(run_command("t/sub"))}")
    }) else return

    expect read_file("freed")?.to_int() is some(inner) and inner + total_freed(outer) <= 512
    expect run_command("t").exit_code == 0
    expect on_disk(() => names.map(name => read(name))) == ["old".bytes, "old".bytes]
    expect files_in_tree() == ["sub/a", "sub/b"]
  })
}

// What another run does to the large pair. To replace both of their names between two of this run's
// calls, it has to have scanned earlier, so that's acted out.
type Rival = removes_leftover | replaces_names

test "another run doesn't get a folder blamed, or hold up the other copies in it" with scenarios {
  rival = each(Rival.all)
  at_each_pause(pause => {
    on_disk(() => {
      for name in ["a", "b"] { put("t/s/{name}", "large") }
      for name in ["c", "d"] { put("t/s/{name}", "x") }
      link("t/s/a", "t/s/{leftover_name}")
    })

    (result, _) = pause.run("t", () => match rival {
      :removes_leftover => { _ = run_command("--min-size 2 t/s") }
      :replaces_names => on_disk(() => for name in ["a", "b"] { put("t/s/{name}", "large") })
    }) else return

    expect not result.stderr.contains("won't let") and are_joined("t/s/c", "t/s/d")
    for path in on_disk(spare_paths) { expect result.stderr.contains(path.trim_prefix("t/s/")) }
  })
}
