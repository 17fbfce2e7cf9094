// What other programs do to the files while a run is under way.
import file_details
import io
import system
import server/scenarios
import ../trees { link, put, read, stat }
import ./helpers { are_joined, files_in_tree, on_disk, put_same, total_freed }
import ./pauses { at_each_pause }

test "a file that's saved during a run keeps its new bytes, and the other its old" with scenarios {
  (saved, other) = each(("t/a", "t/b"), ("t/b", "t/a"))
  at_each_pause(pause => {
    put_same(["t/a", "t/b"], "old")
    _ = pause.run("t", () => on_disk(() => put(saved, "new"))) else return
    expect on_disk(() => (read(saved), read(other))) == ("new".bytes, "old".bytes)
    expect files_in_tree() == ["a", "b"]
  })
}

test "a write in place during a run isn't lost" with scenarios {
  at_each_pause(pause => {
    put_same(["t/a", "t/b"], "old")
    _ = pause.run("t", () => on_disk(() => io.open_to_write("t/b").write_at(0, "new"))) else return
    expect on_disk(() => read("t/b")) == "new".bytes
    expect files_in_tree() == ["a", "b"]
  })
}

// An edit that leaves a file's size, owner, mode and modification time as they were.
type QuietEdit = bytes | attribute

fn QuietEdit.make(self, name: Str) {
  trees.wait_for_next_tick()
  match self {
    :bytes => trees.overwrite_quietly(name, "new")
    :attribute => trees.set_attribute(name, "user.tag", "new")
  }
}

fn QuietEdit.shows_in(self, name: Str) -> Bool {
  match self {
    :bytes => read(name) == "new".bytes
    :attribute => not file_details.attributes(io.open(system.any_path(name))).is_empty()
  }
}

// Makes a survivor t/a0 and a copy t/b0. Each has this many names, as in t/b1 and t/b2.
fn put_survivor_and_copy(names: Int) {
  put_same(["t/a0", "t/b0"], "old")
  on_disk(
    () => for index in 1..names {
      for file in ["a", "b"] { link("t/{file}0", "t/{file}{index}") }
    }
  )
}

// No program can look and swap in one step, so the very last moment is left out.
test "no edit to a copy is lost, unless it comes just as its last name is swapped" with scenarios {
  (kind, names) = (each(QuietEdit.all), each(1..=3))
  name = "t/b{names - 1}"
  var lost = List<Int>(), last_moment = 0
  at_each_pause(pause => {
    put_survivor_and_copy(names)
    (_, was_swapped) = pause.run("t", () => {
      on_disk(() => kind.make(name))
      are_joined(name, "t/a0")
    }) else return

    if not was_swapped { last_moment = pause.operation }
    if not on_disk(() => kind.shows_in(name)) { lost.push(pause.operation) }
  })

  expect last_moment > 0 and lost.filter(operation => operation != last_moment) == []
}

test "no edit to a survivor reaches a copy, unless it comes as they're being joined"
    with scenarios {
  kind = each(QuietEdit.all)
  var spread = List<Int>(), last_moment = 0
  at_each_pause(pause => {
    put_survivor_and_copy(1)
    (_, was_linked) = pause.run("t", () => on_disk(() => {
      kind.make("t/a0")
      stat("t/a0").links > 1
    })) else return

    if not was_linked { last_moment = pause.operation }
    if on_disk(() => kind.shows_in("t/b0")) { spread.push(pause.operation) }
  })

  expect last_moment > 0 and spread.filter(operation => operation < last_moment) == []
}

test "a file that's removed during a run doesn't come back" with scenarios {
  at_each_pause(pause => {
    put_same(["t/a", "t/b"], "old")
    _ = pause.run("t", () => on_disk(() => io.remove("t/b"))) else return
    expect files_in_tree() == ["a"]
  })
}

type Mishap = removed | saved | new_mode | folder_removed | folder_moved | folder_read_only

test "whatever happens to one copy, the others are joined and aren't blamed" with scenarios {
  mishap = each(Mishap.all)
  at_each_pause(pause => {
    put_same(["t/a", "t/b", "t/sub/c"], "old")
    (result, _) = pause.run("t", () => on_disk(() => {
      // Once it's joined, what happens to it happens to the survivor too.
      if trees.are_joined("t/sub/c", "t/a") { return }
      match mishap {
        :removed => io.remove("t/sub/c")
        :saved => put("t/sub/c", "new")
        :new_mode => file_details.chmod("t/sub/c", 0o600)
        :folder_removed => io.remove_tree("t/sub")
        :folder_moved => io.rename("t/sub", "t/moved")
        :folder_read_only => file_details.chmod("t/sub", 0o555)
      }
    })) else return

    expect result.stderr.lines().filter(line => not line.starts_with("samefile: sub")) == []
    expect are_joined("t/b", "t/a")
  })
}

test "a copy that gets an outside link during a run isn't counted" with scenarios {
  at_each_pause(pause => {
    put_same(["t/a", "t/b"], "old")
    (result, _) = pause.run("t", () => on_disk(() => link("t/b", "backup"))) else return
    is_one_left = are_joined("backup", "t/a")
    expect total_freed(result) == if is_one_left { 512 } else { 0 }
  })
}

test "a symbolic link that takes a folder's place doesn't lead a run out of the tree"
    with scenarios {
  at_each_pause(pause => {
    on_disk(() => {
      for name in ["a", "b"] {
        put("t/sub/{name}", "old")
        link("t/sub/{name}", "backup/{name}")
      }
    })

    // The names in backup lead to the very files that were scanned, so they'd pass any comparison.
    _ = pause.run("t", () => on_disk(() => {
      io.rename("t/sub", "t/moved")
      file_details.make_symlink("../backup", "t/sub")
    })) else return

    expect on_disk(() => io.list_names("backup")) == ["a", "b"]
    expect not are_joined("backup/a", "backup/b")
  })
}
