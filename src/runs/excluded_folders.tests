// What --exclude does to a FOLDER that it matches.
import file_details
import io
import server/scenarios { CommandResult, run_command }
import ../main { with_tool }
import ../trees { link, stat }
import ./helpers {
  expect_refusal, expect_report, nothing_examined, on_disk, put_same, statuses_in_tree,
}
import ./projects { Project, put_in_projects }

test "a pattern excludes a folder that the shell names" with scenarios {
  with_tool(() => {
    put_same(["projects/2019/x", "projects/2020/x", "projects/live/x"])
    expect_report(
      "--exclude live projects/2019 projects/2020 projects/live",
      """
        group 1: size 5 bytes, freed 512 bytes
          keep  projects/2019/x
          link  projects/2020/x
        left out: 1 excluded, 0 too small, 0 too new, 0 linked elsewhere
        total: 2 files examined, 1 group, 1 new link, freed 512 bytes

        """,
    )

    expect on_disk(() => stat("projects/live/x").links) == 1
    expect run_command("-n projects/2019 projects/2020 projects/live") == CommandResult {
      stdout: """
        group 1: size 5 bytes, would free 512 bytes
          keep  projects/2019/x
          keep  projects/2020/x
          link  projects/live/x
        total: 2 files examined, 1 group, 1 new link, would free 512 bytes

        """,
    }

    expect_report(
      "--exclude '20?9' projects/2019/ projects/2020 projects/live",
      """
        left out: 1 excluded, 0 too small, 0 too new, 1 linked elsewhere
        total: 1 file examined, 0 groups, 0 new links, freed 0 bytes

        """,
    )
  })
}

test "an excluded FOLDER counts once, and the other's paths keep their prefix" with scenarios {
  with_tool(() => {
    put_same(["t/a/b/x", "t/a/x", "t/a/y", "t/b/b", "t/b/x"])
    expect_report(
      "--exclude b {each("", "--exclude 'b*'")} t/a t/b",
      """
        group 1: size 5 bytes, freed 512 bytes
          keep  t/a/x
          link  t/a/y
        left out: 2 excluded, 0 too small, 0 too new, 0 linked elsewhere
        total: 2 files examined, 1 group, 1 new link, freed 512 bytes

        """,
    )
  })
}

test "if every FOLDER is excluded, nothing is examined or changed" with scenarios {
  with_tool(() => {
    put_same(["t/a", "t/b", "u/t/a"])
    on_disk(() => link("t/a", "t/.samefile-0000000000000001.spare"))
    statuses = on_disk(statuses_in_tree)
    (folders, count) = each(("t", 1), ("t u/t", 2))
    expect_report(
      "--exclude t {folders}",
      "left out: {count} excluded, 0 too small, 0 too new, 0 linked elsewhere\n{nothing_examined}",
    )
    expect on_disk(statuses_in_tree) == statuses
  })
}

test "a FOLDER that ends in a dot has no name to match" with scenarios {
  with_tool(() => {
    put_same(["t/.hidden/x", "t/a", "t/b"])
    expect_report(
      "--exclude '.*' --exclude t {each("t/.", "t/.hidden/..")}",
      """
        group 1: size 5 bytes, freed 512 bytes
          keep  a
          link  b
        left out: 1 excluded, 0 too small, 0 too new, 0 linked elsewhere
        total: 2 files examined, 1 group, 1 new link, freed 512 bytes

        """,
    )
  })
}

test "the parts of a FOLDER before its last are never matched" with scenarios {
  with_tool(() => {
    put_same(["live/a/x", "live/b/c/d/x", "live/b/x"])
    expect_report(
      "--exclude live --exclude c/d/x live/a live/b",
      """
        group 1: size 5 bytes, freed 512 bytes
          keep  live/a/x
          link  live/b/x
        left out: 1 excluded, 0 too small, 0 too new, 0 linked elsewhere
        total: 2 files examined, 1 group, 1 new link, freed 512 bytes

        """,
    )
  })
}

test "a FOLDER that's a symbolic link is matched by the name that was typed" with scenarios {
  with_tool(() => {
    put_same(["t/live/x"])
    on_disk(() => file_details.make_symlink("t/live", "current"))
    expect run_command("--exclude current current/").stdout.contains("left out: 1 excluded,")
    expect run_command("--exclude live current/").stdout.contains("left out: 0 excluded,")
  })
}

test "a pattern with a slash matches neither a FOLDER nor what's in an excluded one"
    with scenarios {
  with_tool(() => {
    put_same(["t/live/sub/x", "t/2020/x"])
    folders = each("t/live", "t/2020 t/live")
    pattern = each("live/", "/live", "t/live", "sub/x")
    expect_refusal("--exclude live --exclude {pattern} {folders}", "{pattern} matches nothing")
  })
}

test "an excluded FOLDER is still refused if it overlaps, can't be opened or is held"
    with scenarios {
  with_tool(() => {
    put_same(["t/live/sub/x", "t/live/sub/y", "t/a/live"])
    for folders in ["t/live t/live/sub", "t t/live", "t/live t/live/"] {
      expect_refusal("--exclude live {folders}", "overlap")
    }

    for folder in ["t/missing/live", "t/a/live"] {
      expect_refusal("--exclude live t/live {folder}", folder)
    }

    _lock = on_disk(() => io.lock("t/live/"))
    for folders in ["t/live", "t/a t/live"] {
      result = run_command("--exclude live {folders}")
      expect result.exit_code == 2 and result.stdout == "" and result.stderr.contains("busy")
    }
  })
}

table Wildcard | pattern: Str {
  word         | "live"
  ending       | "*ive"
  year         | "20?9"
  years        | "2*"
  dotted       | ".*"
  file         | "1"
  all          | "*"
}

// What's typed before and after a folder's path.
table Spelling | before: Str        | after: Str {
  plain        | ""                 | ""
  slashes      | "./"               | "//"
  absolute     | "/here/"           | "/"
  detour       | "2019/live/../../" | ""
}

test "folders that are given one by one are covered just as they are by way of their parent" (
  first: Project,
  others: List<Project>,
  files: List<(Project, Project?)>,
  wildcards: List<Wildcard>,
  spelling: Spelling,
) with scenarios {
  with_tool(() => {
    given = Project.all.filter(project => project == first or others.has(project))
    options = wildcards.first_items(2).map(each => "--exclude '{each.pattern}'").join(" ")
    folders = given.map(project => "{spelling.before}parts/{project.folder}{spelling.after}")
    on_disk(() => io.make_folders("2019/live"))

    outcomes = [("whole", "whole/."), ("parts", folders.join(" ")[..])].map(((top, operands)) => {
      names =
        on_disk(() => put_in_projects(top, given, files.first_items(8))).flat_map(each => each)
      result = run_command("{options} {operands}")
      summary = result.stdout.lines().filter(line => not line.starts_with("  ")).join("\n")
      (result.exit_code, summary, on_disk(() => names.map(name => stat(name).links)))
    })

    expect outcomes[0].0 == 0 and outcomes[1] == outcomes[0]
  })
}
