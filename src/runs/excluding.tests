// What --exclude leaves out below a FOLDER.
import file_details
import server/scenarios { run_command }
import ../main { with_tool }
import ../trees { link }
import ./helpers { are_joined, expect_refusal, expect_report, on_disk, put_same }

test "a pattern matches a whole name at any depth, or with a slash a whole path" with scenarios {
  with_tool(() => {
    put_same(["t/2019/.lock", "t/2019/a.lock.txt", "t/2019/live/x", "t/2020/b.lock"])
    put_same(["t/2020/live/c.lock", "t/2020/live/x", "t/old/2021/live/x"])
    expect_report(
      "--exclude '*.lock' --exclude '202?/live/' --exclude .git t",
      """
        group 1: size 5 bytes, freed 1,024 bytes (1.0 KiB)
          keep  2019/a.lock.txt
          link  2019/live/x
          link  old/2021/live/x
        left out: 3 excluded, 0 too small, 0 too new, 0 linked elsewhere
        total: 3 files examined, 1 group, 2 new links, freed 1,024 bytes (1.0 KiB)

        """,
    )
  })
}

test "a pattern may start with a dash, and a later run joins what it left out" with scenarios {
  with_tool(() => {
    put_same(["t/a/x", "t/c/-old", "t/c/x", "t/d/x"])
    on_disk(() => link("t/a/x", "t/b/x"))
    expect_report(
      "--exclude=-old t/c t/d",
      """
        group 1: size 5 bytes, freed 512 bytes
          keep  t/c/x
          link  t/d/x
        left out: 1 excluded, 0 too small, 0 too new, 0 linked elsewhere
        total: 2 files examined, 1 group, 1 new link, freed 512 bytes

        """,
    )

    expect_report(
      "t/a t/c",
      """
        group 1: size 5 bytes, freed 512 bytes
          keep  t/a/x
          link  t/c/-old
          link  t/c/x  (not freed: this copy has other links)
        total: 3 files examined, 1 group, 2 new links, freed 512 bytes

        """,
    )
  })
}

test "a name meets every pattern that matches it, below any folder" with scenarios {
  with_tool(() => {
    put_same(["t/live/x", "t/2020/live/x"])
    expect_report(
      "--exclude live --exclude /live --exclude 'l*/' --exclude live/ t/live/. t/2020",
      """
        left out: 1 excluded, 0 too small, 0 too new, 0 linked elsewhere
        total: 1 file examined, 0 groups, 0 new links, freed 0 bytes

        """,
    )
  })
}

test "an empty pattern is refused, and so is one with a slash that the scan never matches"
    with scenarios {
  with_tool(() => {
    put_same(["t/2019/x", "t/2020/live/x"])
    on_disk(() => link("t/2019/x", "t/.samefile-0000000000000001.spare"))
    expect_refusal("--exclude '' t", "--exclude can't be empty")
    for pattern in ["2020/lvie", "live/", "t/2020", "./2020", "/"] {
      expect_refusal("--exclude /2019 --exclude {pattern} t", "--exclude {pattern} matches nothing")
    }

    expect_refusal("--exclude 2020 --exclude 2020/live t", "2020/live")
    expect_refusal("--exclude t/2020/live t/2019 t/2020", "t/2020/live")
    expect_refusal("--exclude live t/2020 t/2020/live", "overlap")
  })
}

test "excluded names of any kind are counted, and are no problem if they can't be read"
    with scenarios {
  with_tool(() => {
    put_same(["t/a", "t/b", "t/no_folder/x", "t/no_folder/no_more", "t/no_file"])
    on_disk(() => {
      for name in ["no_folder", "no_file"] { file_details.chmod("t/{name}", 0) }
      file_details.make_symlink("a", "t/no_link")
      file_details.make_pipe("t/no_pipe", 0o644)
    })

    result = run_command("--exclude 'no_*' t")
    expect result.exit_code == 0 and result.stderr == "" and are_joined("t/a", "t/b")
    expect result.stdout.contains("left out: 4 excluded,")
  })
}

test "a file that has a name in an excluded folder is left out" with scenarios {
  with_tool(() => {
    put_same(["t/a/x", "t/b/x", "t/c/x", "t/d/x"])
    expect run_command("t/a t/b/").exit_code == 0
    expect_report(
      "--exclude /a t",
      """
        group 1: size 5 bytes, freed 512 bytes
          keep  c/x
          link  d/x
        left out: 1 excluded, 0 too small, 0 too new, 1 linked elsewhere
        total: 2 files examined, 1 group, 1 new link, freed 512 bytes

        """,
    )

    expect_report(
      "t/a t/b t/c",
      """
        group 1: size 5 bytes, freed 512 bytes
          keep  t/c/x
          link  t/a/x
          link  t/b/x
        total: 2 files examined, 1 group, 2 new links, freed 512 bytes

        """,
    )
  })
}

test "a file with an outside link is only left out once something is excluded, in any folder"
    with scenarios {
  with_tool(() => {
    put_same(["t/a/x", "t/a/y", "t/b/last"])
    on_disk(() => link("t/a/x", "backup"))
    expect run_command("--exclude last t/a t/b").stdout.contains(" 1 linked elsewhere")
    expect not are_joined("t/a/x", "t/a/y")
    expect run_command("--exclude absent t/a t/b").stdout.contains(" 0 linked elsewhere")
    expect are_joined("t/a/x", "t/a/y")
  })
}
