// Finds the stored files in a tree, and the names that each has there.
import file_details
import file_trees
import system
import unix { Metadata }
import ./patterns { Exclusions }
import ./report { Report }
import ./scope { LeftOut, Scope }
import ./stored { StoredFile }
import ./tops { Overlap, Top, Tops }

// `files` are in the order of their first names. `folders` are those that the scan entered.
pub data Tree { files: List<StoredFile>, folders: List<ScannedFolder>, left_out: LeftOut }

pub data ScannedFolder { path: Text, device: Int, inode: Int }

type Inventory {
  exclusions: Exclusions = Exclusions.new([]),
  files: Map<(Int, Int), StoredFile> = Map(),  // by device and inode
  folders: Map<(Int, Int), Text> = Map(),
  excluded: Set<(Int, Int)> = Set(),
  top_paths: Map<(Int, Int), Text> = Map(),
}

// Finds the regular files below `tops` that `scope` covers. It follows no symbolic link, and
// reports and leaves out what it can't examine. Fails if it comes to one top from another, or if a
// pattern with a slash matches nothing.
pub fn scan(tops: Tops, scope: Scope = Scope {}) -> Tree {
  claim if succeeds {
    every file in result.files { scope.covers(file, result.left_out.excluded) }
  }

  var inventory = Inventory { exclusions: Exclusions.new(scope.patterns) }
  for top in tops.all {
    inventory.note_top(top.path(), file_details.metadata_of(top.folder))
  }

  for top in tops.all { inventory.add_top(top) }
  inventory.exclusions.refuse_unmatched()
  var files = inventory.stored_files()
  left_out = scope.leave_out(edit files, inventory.exclusions.count)
  scanned = Clock.now()
  for edit file in files { file.watch = scope.watch_for(file, scanned) }
  folders = inventory.folders.map(((device, inode), path) => ScannedFolder { path, device, inode })
  Tree { files, folders, left_out }
}

fn id_of(seen: Metadata) -> (Int, Int) { (seen.device, seen.inode) }

fn Inventory.note_top(edit self, path: Str, seen: Metadata) {
  @refuse_other_top(path, seen)
  @top_paths[id_of(seen)] = path
}

// A bind mount can show a top somewhere that its real path says nothing of.
fn Inventory.refuse_other_top(self, current: Str, seen: Metadata) {
  if @top_paths.get(id_of(seen)) is some(inner) and inner != current {
    fail Overlap { outer: current, inner }
  }
}

fn Inventory.add_top(edit self, top: Top) {
  if top.name is some(name) and @exclusions.meet_top(name) { return }

  _ = @add(top.path(), file_details.metadata_of(top.folder))
  file_trees.walk_in(top.folder, entry => {
    below = system.decode_file_name(entry.relative_path)
    if entry.event is :found(_) | :failed(_) and below != "" and @exclusions.meet(below) {
      // It's no problem if what's excluded can't be examined.
      if (file_trees.metadata_of(entry) catch _ { none }) is some(seen) {
        @refuse_other_top(top.path(), seen)
        @excluded.add(id_of(seen))
      }

      return :skip
    }

    name = top.prefix + below
    if entry.event is :failed(cause) { Report.problem(name, :failed(cause)) }
    if entry.event is not :found(_) { return :skip }

    found = file_trees.metadata_of(entry) catch e {
      Report.problem(name, :failed(e.reason))
      return :skip
    }

    seen = found else return :skip
    @refuse_other_top(top.path(), seen)
    @add(name, seen)
  })
}

fn Inventory.add(edit self, name: Str, seen: Metadata) -> file_trees.WalkAction {
  id = id_of(seen)

  // A bind mount can show one folder twice. Counting its names twice would hide outside links.
  if seen.kind == :folder and not @folders.has(id) and not @excluded.has(id) {
    @folders[id] = name
    return :enter
  }

  if seen.kind == :file {
    if edit @files.get(id) is some(file) {
      file.names.push(name)
    } else {
      @files[id] = StoredFile.new(seen, name)
    }
  }

  :skip
}

// A bind mount can give a file an excluded name that its count of links doesn't show. That's added
// to `links` here, so that the file is left out like any other that has one.
fn Inventory.stored_files(self) -> List<StoredFile> {
  mounted_twice = @excluded.filter_map(id => @folders.get(id))
  var files = @files.values()
  for edit file in files {
    has_excluded_name = @excluded.has(id_of(file.seen))
      or mounted_twice.any(
        folder => file.names.any(name => folder == "" or name.starts_with("{folder}/"))
      )
    if has_excluded_name { file.links = max(file.links, file.names.size + 1) }
  }

  files
}
