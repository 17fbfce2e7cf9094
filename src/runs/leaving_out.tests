// What --min-size and --older-than leave out, alone and together with --exclude.
import io
import system
import server/scenarios { run_command }
import ../main { with_tool }
import ../trees { link, put, read, stat }
import ./helpers {
  are_joined, expect_refusal, expect_report, nothing_examined, on_disk, put_same, statuses_in_tree,
}

test "--min-size leaves out shorter files" with scenarios {
  with_tool(() => {
    on_disk(
      () => for (name, size) in [("a", 1023), ("b", 1023), ("c", 1024), ("d", 1024), ("e", 0)] {
        put("t/{name}", "x".repeat(size))
      }
    )

    expect_report(
      "--min-size 1K t",
      """
        group 1: size 1,024 bytes (1.0 KiB), freed 1,024 bytes (1.0 KiB)
          keep  c
          link  d
        left out: 0 excluded, 3 too small, 0 too new, 0 linked elsewhere
        total: 2 files examined, 1 group, 1 new link, freed 1,024 bytes (1.0 KiB)

        """,
    )
  })
}

test "if --min-size is repeated, the last value counts" with scenarios {
  with_tool(() => {
    put_same(["t/a/x", "t/b/x"])
    expect_report(
      "--min-size 1K --min-size 5 t/a t/b",
      """
        group 1: size 5 bytes, freed 512 bytes
          keep  t/a/x
          link  t/b/x
        left out: 0 excluded, 0 too small, 0 too new, 0 linked elsewhere
        total: 2 files examined, 1 group, 1 new link, freed 512 bytes

        """,
    )
  })
}

test "with a size of 0, empty files are examined and still not joined" with scenarios {
  with_tool(() => {
    put_same(["t/a", "t/b"], "")
    expect_report(
      "--min-size 0 t",
      """
        left out: 0 excluded, 0 too small, 0 too new, 0 linked elsewhere
        total: 2 files examined, 0 groups, 0 new links, freed 0 bytes

        """,
    )
  })
}

test "--older-than leaves out newer files, and even 0 leaves out future ones" with scenarios {
  with_tool(() => {
    put_same(["t/a", "t/b", "t/recent", "t/future"])
    on_disk(
      () => for (name, age) in [("a", 49h), ("b", 48h), ("recent", 48h - 1m), ("future", -1m)] {
        trees.set_modified("t/{name}", Clock.now() - age)
      }
    )

    expect_report(
      "--older-than 2 t",
      """
        group 1: size 5 bytes, freed 512 bytes
          keep  a
          link  b
        left out: 0 excluded, 0 too small, 2 too new, 0 linked elsewhere
        total: 2 files examined, 1 group, 1 new link, freed 512 bytes

        """,
    )

    expect run_command("--older-than 0 t").stdout.contains(" 1 too new,")
    expect are_joined("t/a", "t/recent") and not are_joined("t/a", "t/future")
  })
}

test "a malformed or overflowing value is refused" with scenarios {
  with_tool(() => {
    put_same(["t/a", "t/b"])
    option = each("--min-size", "--older-than")
    value = each("''", "-1", "1.5", "1k", "9000000000G", "9223372036854775808")
    expect_refusal("{option} {value} t", option)
    expect_refusal("{option} {value} {option} 0 t", option)
  })
}

test "a file that's left out isn't read, keeps its spare names, and is no problem" with scenarios {
  with_tool(() => {
    on_disk(() => {
      for name in ["a", "b", ".samefile-0000000000000001.spare"] { put("t/{name}", "x") }
      link("t/a", "t/.samefile-0000000000000002.spare")
    })

    statuses = on_disk(statuses_in_tree)
    (option, counts) =
      each(("--min-size 2", "3 too small, 0 too new"), ("--older-than 1", "0 too small, 3 too new"))
    expect_report(
      "{option} t",
      "left out: 0 excluded, {counts}, 0 linked elsewhere\n{nothing_examined}",
    )
    expect on_disk(statuses_in_tree) == statuses
  })
}

test "each file is counted once, under the first reason that applies" with scenarios {
  with_tool(() => {
    put_same(["t/c", "t/d", "t/e"])
    put_same(["t/a", "t/b"], "x\n")
    for _ in 0..2 {
      expect_report(
        "--older-than 30 --min-size 3 --exclude e t",
        "left out: 1 excluded, 2 too small, 2 too new, 0 linked elsewhere\n{nothing_examined}",
      )
      on_disk(
        () => for name in ["a", "c"] {
          if not io.exists("t/{name}2") {
            for other in ["t/{name}2", "backup/{name}"] { link("t/{name}", other) }
          }
        }
      )
    }
  })
}

// A run is given the first three, with `live` excluded or not.
table Spot | folder: Str {
  first    | "t/a"
  second   | "t/b/sub"
  live     | "t/b/live"
  outside  | "t/c"
}

table Given  | folders: Str {
  by_parent  | "t/b t/a"
  one_by_one | "t/b/live t/b/sub t/a"
}

data Drawn { spot: Spot, more: Spot?, has_spare: Bool, is_small: Bool, is_new: Bool }
data Chosen { given: Given, excludes: Bool, has_min_size: Bool, has_age: Bool }

fn Drawn.names(self, index: Int) -> List<Text> {
  var names: List<Text> = ["{@spot.folder}/{index}"]
  if @more is some(spot) { names.push("{spot.folder}/{index}b") }
  names
}

fn Drawn.bytes(self) -> Text {
  if @is_small { "x" } else { "xx" }
}

fn Drawn.spare(self, index: Int) -> Text { "{@spot.folder}/.samefile-{index.hex(16)}.spare" }

// Whether a run should examine the file, or else why not. It shares no code with the program.
fn Drawn.fate(self, chosen: Chosen) -> Str {
  is_found = [@spot, @more else @spot].map(
    spot => spot != :outside and not (chosen.excludes and spot == :live)
  )
  if not is_found.has(true) { return "unseen" }
  if chosen.has_min_size and @is_small { return "too small" }
  if chosen.has_age and @is_new { return "too new" }
  if chosen.excludes and is_found.has(false) { "linked elsewhere" } else { "examined" }
}

test "on any tree, a run joins all that it covers and touches nothing else" (
  plan: List<Drawn>,
  chosen: Chosen,
) with scenarios {
  with_tool(() => {
    files = plan.first_items(10)
    on_disk(() => {
      for spot in Spot.all { io.make_folders(system.any_path(spot.folder)) }
      for index, file in files {
        names = file.names(index)
        put(names[0], file.bytes())
        for name in names[1..] { link(names[0], name) }
        if file.has_spare { link(names[0], file.spare(index)) }
        if not file.is_new { trees.set_modified(names[0], Clock.now() - 25h) }
      }
    })

    var arguments: Text = chosen.given.folders
    if chosen.excludes { arguments.add(" --exclude live") }
    if chosen.has_min_size { arguments.add(" --min-size 2") }
    if chosen.has_age { arguments.add(" --older-than 1") }
    before = on_disk(statuses_in_tree)
    forecast = run_command("-n {arguments}")
    expect on_disk(statuses_in_tree) == before
    result = run_command(arguments)
    after = on_disk(statuses_in_tree)
    expect result.exit_code == 0 and forecast.exit_code == 0

    fates = files.map(file => copy file.fate(chosen))
    counts = ["too small", "too new", "linked elsewhere"].map(
      reason => "{fates.count(fate => fate == reason)} {reason}"
    )
    left_out = "left out: {if chosen.excludes { 1 } else { 0 }} excluded, {counts.join(", ")}\n"
    total = "total: {fates.count(fate => fate == "examined").with_noun("file", "files")} examined"
    for stdout in [forecast.stdout, result.stdout] {
      expect stdout.contains(total)
      expect stdout.contains(left_out + total)
        == (chosen.excludes or chosen.has_min_size or chosen.has_age)
    }

    freed = 512 * (Set.of(before.map(each => each.1)).size - Set.of(after.map(each => each.1)).size)
    expect result.stdout.replace(",", "").cut_text("total").1?.contains("freed {freed} bytes")
      == true

    var survivors = Map<Bool, Int>()
    for index, file in files {
      for name in file.names(index) {
        expect on_disk(() => read(name)) == file.bytes().bytes
        inode = on_disk(() => stat(name).inode)
        if fates[index] == "examined" and not name.starts_with("t/c/") {
          expect survivors.get_or_insert(file.is_small, inode) == inode
        } else if fates[index] != "examined" {
          was = before.first_where(each => "t/{each.0}" == name) else panic("every name is in t")
          expect after.filter(each => each.1 == was.1) == before.filter(each => each.1 == was.1)
        }
      }
    }
  })
}
