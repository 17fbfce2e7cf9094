// Runs that are given several folders.
import file_details
import server/scenarios { run_command }
import ../main { with_tool }
import ../trees { link, put }
import ./helpers { are_joined, expect_refusal, expect_report, on_disk, put_same }

test "several folders make one tree, and each path starts with its folder" with scenarios {
  with_tool(() => {
    put_same(["t/a/x", "t/b/x", "t/c/x", "t/d/x"])
    expect_report(
      "t/a t/b/",
      """
        group 1: size 5 bytes, freed 512 bytes
          keep  t/a/x
          link  t/b/x
        total: 2 files examined, 1 group, 1 new link, freed 512 bytes

        """,
    )

    expect are_joined("t/a/x", "t/b/x") and not are_joined("t/a/x", "t/c/x")
  })
}

test "a link in any of the folders is inside the tree, and its copy is freed once" with scenarios {
  with_tool(() => {
    put_same(["t/a/x", "t/c/x"])
    on_disk(() => {
      link("t/a/x", "t/b/x")
      link("t/c/x", "t/d/x")
    })

    expect_report(
      "t/a t/b t/c",
      """
        group 1: size 5 bytes, freed 512 bytes
          keep  t/c/x
          link  t/a/x
          link  t/b/x
        total: 2 files examined, 1 group, 2 new links, freed 512 bytes

        """,
    )
  })
}

test "the order of the folders settles a tie, and one's name may start with another's"
    with scenarios {
  with_tool(() => {
    put_same(["t/a/x", "t/a-b/x", "t/ab/x"])
    on_disk(
      () => for name in ["a", "a-b", "ab"] { trees.set_modified("t/{name}/x", Moment.epoch()) }
    )
    expect_report(
      "t/a/../ab// t/a t/a-b",
      """
        group 1: size 5 bytes, freed 1,024 bytes (1.0 KiB)
          keep  t/a/../ab/x
          link  t/a-b/x
          link  t/a/x
        total: 3 files examined, 1 group, 2 new links, freed 1,024 bytes (1.0 KiB)

        """,
    )
  })
}

test "a problem is named with its folder" with scenarios {
  with_tool(() => {
    on_disk(() => for name in ["t/a/x", "t/b/x"] { put(name, "x", mode: 0) })
    expect run_command("t/b t/a").stderr
      == "samefile: t/b/x: access is denied\nsamefile: t/a/x: access is denied\n"
  })
}

test "folders that overlap are refused, however they're spelled" with scenarios {
  with_tool(() => {
    put_same(["t/a/deep/x", "t/a/x", "t/a-b/x", "t/b/x"])
    on_disk(() => file_details.make_symlink("t/a/deep", "shortcut"))
    other = each("t/a", "t/a/", "./t//a/.", "/here/t/a", "t/b/../a/deep", "shortcut", "t", ".", "/")
    expect_refusal("t/a {other}", "overlap")
    expect_refusal("{other} t/a-b t/a", "overlap")
  })
}

test "a run is refused if any folder can't be opened" with scenarios {
  with_tool(() => {
    put_same(["t/a/x", "t/a/y", "t/file"])
    expect_refusal("t gone", "gone")
    expect_refusal("t/a t/missing", "t/missing")
    expect_refusal("t/a t/file", "t/file")
  })
}
