// What a run does with the spare names that a killed run left behind.
import io
import server/scenarios { CommandResult, run_command }
import ../main { with_tool }
import ../trees { link, put, stat }
import ./helpers { are_joined, expect_report, files_in_tree, leftover_name, on_disk, put_same }

test "a leftover spare name is removed only if its bytes have another name" with scenarios {
  with_tool(() => {
    on_disk(() => {
      put("t/a", "x")
      link("t/a", "t/.samefile-0000000000000001.spare")
      put("t/sub/.samefile-0000000000000002.spare", "x")
      put("t/.samefile-0000000000000003.spare", "only here")
      link("t/a", "t/.samefile-mine.spare")
    })

    expect run_command("-n t").exit_code == 0 and files_in_tree().size == 5
    result = run_command("t")
    expect result.exit_code == 1 and result.stderr.contains("3.spare: an earlier run left this")
    expect files_in_tree() == [".samefile-0000000000000003.spare", ".samefile-mine.spare", "a"]
  })
}

test "a name that only looks like a spare one is real, so its file may survive" with scenarios {
  with_tool(() => {
    put_same(["t/.samefile-mine.spare", "t/x"])
    expect_report(
      "t",
      """
        group 1: size 5 bytes, freed 512 bytes
          keep  .samefile-mine.spare
          link  x
        total: 2 files examined, 1 group, 1 new link, freed 512 bytes

        """,
    )
  })
}

test "a leftover name of a file outside the tree is removed, and nothing is joined to it"
    with scenarios {
  with_tool(() => {
    put_same(["p/live/x", "p/2020/x"])
    on_disk(() => link("p/live/x", "p/2020/{leftover_name}"))
    expect_report("p/2020", "total: 2 files examined, 0 groups, 0 new links, freed 0 bytes\n")
    expect not are_joined("p/live/x", "p/2020/x")
    expect on_disk(() => io.list_names("p/2020")) == ["x"]
  })
}

test "a file with only a spare name is joined to a real one and removed, even if it's the older"
    with scenarios {
  with_tool(() => {
    put_same(["t/{leftover_name}", "t/x"])
    expect_report(
      "t",
      """
        group 1: size 5 bytes, freed 512 bytes
          keep  x
          link  {leftover_name}
        total: 2 files examined, 1 group, 1 new link, freed 512 bytes

        """,
    )

    expect_report(
      "--exclude '.samefile-*' t",
      """
        left out: 0 excluded, 0 too small, 0 too new, 0 linked elsewhere
        total: 1 file examined, 0 groups, 0 new links, freed 0 bytes

        """,
    )
  })
}

test "a summary gives the space of a file with only a spare name to its FOLDER" with scenarios {
  with_tool(() => {
    put_same(["p/2019/{leftover_name}", "p/2020/x", "p/2020/y"])
    expect_report(
      "--summary p/2019 p/2020",
      """
        folder p/2019: 1 new link, freed 512 bytes
        folder p/2020: 1 new link, freed 512 bytes
        total: 3 files examined, 1 group, 2 new links, freed 1,024 bytes (1.0 KiB)

        """,
    )
  })
}

fn kept_line(path: Str) -> Text {
  "samefile: {path}: an earlier run left this, and it was kept because it has no other name\n"
}

test "files with only spare names that match just each other are kept and reported" with scenarios {
  with_tool(() => {
    names: List<Text> = [leftover_name, ".samefile-1123456789abcdef.spare"]
    put_same(names.map(name => "t/{name}"))
    expect run_command("t") == CommandResult {
      exit_code: 1,
      stdout: "total: 2 files examined, 0 groups, 0 new links, freed 0 bytes, 2 problems\n",
      stderr: names.map(name => kept_line(name)).join(""),
    }

    expect files_in_tree() == names
  })
}

test "a file with only a spare name that matches nothing doesn't hold up the others"
    with scenarios {
  with_tool(() => {
    on_disk(() => put("t/{leftover_name}", "lone\n"))
    put_same(["t/x", "t/y"])
    stdout = """
      group 1: size 5 bytes, freed 512 bytes
        keep  x
        link  y
      total: 3 files examined, 1 group, 1 new link, freed 512 bytes, 1 problem

      """

    expect run_command("t")
      == CommandResult { exit_code: 1, stdout, stderr: kept_line(leftover_name) }
  })
}

// The names that a file has after some runs were killed. The two kinds have the same samples.
type SpareCount = Int where 0 <= it <= 2
data Remains { has_real_name: Bool, spares: SpareCount, has_outside_name: Bool, kind: Bool }

fn Remains.spare_names(self, index: Int) -> List<Text> {
  List.filled_by(@spares, number => ".samefile-{(index * 2 + number).hex(16)}.spare")
}

test "whatever kills left behind, only real files survive, and only unmatched leftovers stay" (
  plan: List<Remains>,
) with scenarios {
  with_tool(() => {
    files = plan.filter(file => file.has_real_name or file.spares > 0).first_items(6)
    inodes = on_disk(() => {
      io.make_folders("t")
      List.filled_by(files.size, index => {
        file = files[index]
        put("outside/{index}", trees.marked(16_384, if file.kind { 4096 } else { 4097 }))
        if file.has_real_name { link("outside/{index}", "t/{index}") }
        for name in file.spare_names(index) { link("outside/{index}", "t/{name}") }
        inode = stat("outside/{index}").inode
        if not file.has_outside_name { io.remove("outside/{index}") }
        inode
      })
    })

    forecast = run_command("-n t")
    result = run_command("t")
    expect forecast.stdout.replace("would free", "freed").cut_text("total: ").0
      == result.stdout.cut_text("total: ").0
    expect result.stdout.contains("total: {files.size.with_noun("file", "files")} examined")

    names = files_in_tree()
    var kept = List<Text>()
    for index, file in files {
      has_real_copy = files.any(other => other.has_real_name and other.kind == file.kind)
      is_only_here = not file.has_real_name and not file.has_outside_name
      left = file.spare_names(index).filter(name => names.has(name))
      expect left.size == if is_only_here and not has_real_copy { 1 } else { 0 }
      kept.append(left)
      for name in file.spare_names(index) {
        expect result.stdout.contains(name) == (is_only_here and has_real_copy)
      }

      if file.has_real_name {
        expect inodes.find(on_disk(() => stat("t/{index}").inode)) is some(survivor)
          and files[survivor].has_real_name
        for at, other in files {
          if other.has_real_name {
            expect are_joined("t/{index}", "t/{at}") == (other.kind == file.kind)
          }
        }
      }
    }

    expect result.stderr == kept.map(name => kept_line(name)).join("")
    expect result.exit_code == if kept.is_empty() { 0 } else { 1 }
  })
}
