// What --summary prints.
import io
import server/scenarios { CommandResult, run_command }
import ../main { with_tool }
import ../trees { link, put, stat }
import ./helpers { expect_refusal, expect_report, nothing_examined, on_disk, put_same }
import ./pauses { at_each_pause }
import ./projects { Project, put_in_projects }

test "--summary prints a line for each FOLDER in place of the groups" with scenarios {
  with_tool(() => {
    put_same(["p/2019/x", "p/2020/x", "p/2021/x"])
    put_same(["p/2020/y", "p/2021/sub/y"], "other\n")
    expect run_command("-n --summary p/2019 p/2020 p/2021") == CommandResult {
      stdout: """
        folder p/2019: 0 new links, would free 0 bytes
        folder p/2020: 1 new link, would free 512 bytes
        folder p/2021: 2 new links, would free 1,024 bytes (1.0 KiB)
        total: 5 files examined, 2 groups, 3 new links, would free 1,536 bytes (1.5 KiB)

        """,
    }

    expect_report(
      "--summary p/2019/ ./p/2020//",
      """
        folder p/2019: 0 new links, freed 0 bytes
        folder ./p/2020: 1 new link, freed 512 bytes
        total: 3 files examined, 1 group, 1 new link, freed 512 bytes

        """,
    )

    expect_report(
      "--summary p/2021 p/2019",
      """
        folder p/2021: 1 new link, freed 512 bytes
        folder p/2019: 0 new links, freed 0 bytes
        total: 3 files examined, 1 group, 1 new link, freed 512 bytes

        """,
    )

    expect_report(
      "p/2019 p/2020 p/2021",
      """
        group 1: size 6 bytes, freed 512 bytes
          keep  p/2020/y
          link  p/2021/sub/y
        total: 3 files examined, 1 group, 1 new link, freed 512 bytes

        """,
    )

    expect run_command("--help").stdout.contains("--summary")
  })
}

test "a summary has a line for an only FOLDER" with scenarios {
  with_tool(() => {
    put_same(["t/a", "t/b", "t/sub/c"])
    (typed, shown) = each(("t/", "t"), ("./", "."), ("/", "/"), ("//", "/"))
    expect_report(
      "--summary {typed}",
      """
        folder {shown}: 2 new links, freed 1,024 bytes (1.0 KiB)
        total: 3 files examined, 1 group, 2 new links, freed 1,024 bytes (1.0 KiB)

        """,
    )
  })
}

test "a summary has a line for an excluded FOLDER, and then says what was left out" with scenarios {
  with_tool(() => {
    put_same(["p/2019/x", "p/2020/x"])
    put_same(["p/2019/y", "p/2020/y", "p/live/y"], "other\n")
    expect_report(
      "--summary --exclude live --min-size 6 p/2019 p/live p/2020",
      """
        folder p/2019: 0 new links, freed 0 bytes
        folder p/live: 0 new links, freed 0 bytes
        folder p/2020: 1 new link, freed 512 bytes
        left out: 1 excluded, 2 too small, 0 too new, 0 linked elsewhere
        total: 2 files examined, 1 group, 1 new link, freed 512 bytes

        """,
    )
  })
}

test "a summary tells apart FOLDERs whose paths start alike" with scenarios {
  with_tool(() => {
    put_same(["t/a/x", "t/a2/x", "t/b/x", "t/b/y"])
    expect_report(
      "--summary t/a t/a2 t/a/../b",
      """
        folder t/a: 0 new links, freed 0 bytes
        folder t/a2: 1 new link, freed 512 bytes
        folder t/a/../b: 2 new links, freed 1,024 bytes (1.0 KiB)
        total: 4 files examined, 1 group, 3 new links, freed 1,536 bytes (1.5 KiB)

        """,
    )
  })
}

test "a summary counts a copy's space once, in its last FOLDER, and not if it has an outside link"
    with scenarios {
  with_tool(() => {
    put_same(["t/a/kept", "t/b/backed_up", "t/b/shared"])
    on_disk(() => {
      link("t/a/kept", "backup/kept")
      link("t/b/backed_up", "backup/backed_up")
      link("t/b/shared", "t/c/shared")
    })

    (folders, lines) = each(
      ("t/b t/c", "t/b: 2 new links, freed 0 bytes\nfolder t/c: 1 new link, freed 512 bytes"),
      ("t/c t/b", "t/c: 1 new link, freed 0 bytes\nfolder t/b: 2 new links, freed 512 bytes"),
    )
    expect_report(
      "--summary t/a {folders}",
      """
        folder t/a: 0 new links, freed 0 bytes
        folder {lines}
        total: 3 files examined, 1 group, 3 new links, freed 512 bytes

        """,
    )
  })
}

test "a FOLDER's name can't forge a line of a summary" with scenarios {
  with_tool(() => {
    on_disk(() => io.make_folders("t\nfolder u"))
    expect_report(
      "--summary 't\nfolder u'",
      "folder t\u{fffd}folder u: 0 new links, freed 0 bytes\n{nothing_examined}",
    )
  })
}

test "problems and refusals are the same with --summary" with scenarios {
  with_tool(() => {
    on_disk(() => for name in ["t/a/b", "t/a/c"] { put(name, "x", mode: 0) })
    full = run_command("t")
    expect full.exit_code == 1
    expect run_command("--summary t")
      == CommandResult { ..full, stdout: "folder t: 0 new links, freed 0 bytes\n{full.stdout}" }
    expect_refusal("--summary --exclude t --exclude a/b t", "a/b matches nothing")
    expect_refusal("--summary t t/a", "overlap")
  })
}

fn inodes_of(files: [List<Text>]) -> Map<Text, Int> {
  on_disk(() => Map.of(files.flat_map(names => names), name => (copy name, stat(name).inode)))
}

// What a summary should say, going by the disk alone. Each of `files` is the names of a file of one
// block, and `before` has the inodes that they had before the run.
fn summary_by_disk(folders: [Text], files: [List<Text>], before: Map<Text, Int>) -> Text {
  after = inodes_of(files)
  var lines = List<Text>(), counted = Set<Int>()

  // A copy's space goes to the last folder that had a name for it.
  for folder in folders.reversed() {
    moved = before.filter((name, inode) => name.starts_with("{folder}/") and after[name] != inode)
    var bytes = 0
    for _, inode in moved {
      if not after.values().has(inode) and counted.add(inode) { bytes += 512 }
    }

    links = moved.size.with_noun("new link", "new links")
    rounded = if bytes < 1024 { "" } else { " ({(F64(bytes) / 1024.0).to_fixed(1)} KiB)" }
    lines.push("folder {folder}: {links}, freed {bytes.with_commas()} bytes{rounded}\n")
  }

  lines.reversed().join("")
}

// For each name, the position of the first name that its file had before the run.
fn survivors_of(files: [List<Text>], before: Map<Text, Int>) -> List<Int?> {
  inodes_of(files).values().map(inode => before.values().find(inode))
}

test "on any tree, --summary changes only what's printed, and says what each FOLDER lost" (
  first: Project,
  others: List<Project>,
  plan: List<(Project, Project?)>,
) with scenarios {
  with_tool(() => {
    given = Set.of([first] + others).keys()
    [full, brief] = ["full", "brief"].map(top => {
      files = on_disk(() => put_in_projects(top, given, plan.first_items(8)))
      on_disk(() => for names in files { trees.set_modified(names[0], Moment.epoch()) })
      before = inodes_of(files)
      folders = given.map(project => "{top}/{project.folder}")
      result = run_command("{if top == "brief" { "--summary" } else { "" }} {folders.join(" ")}")
      total = result.stdout.lines().last() else ""
      if top == "brief" {
        expect result.stdout == "{summary_by_disk(folders, files, before)}{total}\n"
      }

      (result.exit_code, result.stderr, copy total, survivors_of(files, before))
    }) else panic("there are two runs")

    expect full.0 == 0 and brief == full
  })
}

test "a signal leaves a summary of what was done" with scenarios {
  folders: List<Text> = ["t/a", "t/b", "t/c"]
  files: List<List<Text>> = [["t/a/x", "t/a/x2"], ["t/b/y", "t/c/y"], ["t/b/z"]]
  var stopped_midway = 0
  at_each_pause(pause => {
    put_same(files.map(names => names[0]))
    on_disk(() => for names in files[..2] { link(names[0], names[1]) })
    before = inodes_of(files)
    result = pause.send("--summary {folders.join(" ")}", :int)
    moved = inodes_of(files).count((name, inode) => before[name] != inode)
    expect result.exit_code == 130 or (result.exit_code == 0 and moved == 3)

    // Only a signal that comes before the joining starts ends the run without a total.
    if moved == 0 and result.stdout == "" { return }
    (lines, total) = result.stdout.cut_text("total: ")
    expect lines == summary_by_disk(folders, files, before)
    expect total?.ends_with(", stopped early\n") == (result.exit_code == 130)
    if 0 < moved < 3 { stopped_midway += 1 }
  })

  expect stopped_midway > 0
}
