// What the tests in this folder share. They try whole runs, most of them through the real main on
// a simulated machine. A test's tree is the folder t, unless it needs other names.
import io
import system
import server/scenarios { CommandResult, main_host, run_command }
import ../trees { link, put, read, stat }

// Runs `f` with the simulated machine's disk.
pub fn on_disk<R>(f: fn() -> R fails io.Error) -> R {
  main_host().run_function(() => f() catch e { panic("{e}") })
}

pub fn put_same(names: [Text], contents: Str = "same\n") {
  on_disk(() => for name in names { put(name, contents) })
}

pub fn are_joined(first: Str, second: Str) -> Bool {
  on_disk(() => trees.are_joined(first, second))
}

pub fn files_in_tree() -> List<Text> {
  on_disk(() => {
    io.walk("t", _ => true).filter(entry => entry.stat.kind == :file).map(entry => entry.name)
  })
}

pub fn statuses_in_tree() -> List<(Text, Int, Int, system.FileTime)> {
  io.walk("t", _ => true).map(entry => {
    seen = stat("t/{entry.name}")
    (entry.name, seen.inode, seen.links, seen.changed)
  })
}

// Expects this report from a dry run, and then from a real one.
pub fn expect_report(arguments: Str, stdout: Str) {
  forecast = stdout.replace(", freed", ", would free")
  expect run_command("-n {arguments}") == CommandResult { stdout: forecast }
  expect run_command(arguments) == CommandResult { stdout }
}

pub fn expect_refusal(arguments: Str, reason: Str) {
  statuses = on_disk(statuses_in_tree)
  for option in ["", "-n"] {
    result = run_command("{option} {arguments}")
    expect result.exit_code == 2 and result.stdout == "" and result.stderr.contains(reason)
  }

  expect on_disk(statuses_in_tree) == statuses
}

pub const nothing_examined = "total: 0 files examined, 0 groups, 0 new links, freed 0 bytes\n"

pub fn total_freed(result: CommandResult) -> Int {
  words = (result.stdout.lines().last() else "").words().list()
  at = words.find("freed") else panic("the report has no total")
  words[at + 1].to_int() else panic("the total isn't a small number")
}

pub const leftover_name = ".samefile-0123456789abcdef.spare"

pub fn spare_paths() -> List<Text> {
  io.walk("t", _ => true).map(entry => "t/{entry.name}").filter(path => path.ends_with(".spare"))
}

pub const copies: List<Text> = ["t/a", "t/a2", "t/sub/b", "t/sub/b2"]

pub fn put_copies() {
  for name in ["t/a", "t/sub/b"] {
    put(name, "precious")
    link(name, "{name}2")
  }

  io.sync_tree("t")
}

pub fn expect_copies_are_intact() {
  expect on_disk(() => copies.map(name => read(name))).all(bytes => bytes == "precious".bytes)
}

pub fn expect_copies_are_joined() {
  expect_copies_are_intact()
  expect copies.all(name => are_joined(name, "t/a"))
  expect files_in_tree().map(name => "t/{name}") == copies
}
