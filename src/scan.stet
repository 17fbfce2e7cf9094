// Finds the stored files in a tree, and the names that each has there.
import file_details
import file_trees
import io
import system
import unix { Metadata }
import ./report { Report }
import ./stored { StoredFile }

// `files` are in the order of their first names. `disks` has the first folder found on each disk.
pub data Tree { files: List<StoredFile>, disks: List<Text> }

type Inventory {
  files: Map<(Int, Int), StoredFile> = Map(),  // by device and inode
  folders: Set<(Int, Int)> = Set(),
  disks: Map<Int, Text> = Map(),  // by device
}

// Finds the regular files below `top`. It follows no symbolic link, and reports and leaves out what
// it can't examine.
pub fn scan(top: io.Folder) -> Tree {
  var inventory = Inventory {}
  _ = inventory.add("", file_details.metadata_of(top))
  file_trees.walk_in(top, entry => {
    name = system.decode_file_name(entry.relative_path)
    if entry.event is :failed(cause) { Report.problem(name, :failed(cause)) }
    if entry.event is not :found(_) { return :skip }

    found = file_trees.metadata_of(entry) catch e {
      Report.problem(name, :failed(e.reason))
      return :skip
    }

    if found is some(seen) { inventory.add(name, seen) } else { :skip }
  })

  Tree { files: inventory.files.values(), disks: inventory.disks.values() }
}

fn Inventory.add(edit self, name: Str, seen: Metadata) -> file_trees.WalkAction {
  id = (seen.device, seen.inode)

  // A bind mount can show one folder twice. Counting its names twice would hide outside links.
  if seen.kind == :folder and not @folders.has(id) {
    @folders.add(id)
    if not @disks.has(seen.device) { @disks[seen.device] = name }
    return :enter
  }

  if seen.kind == :file {
    if edit @files.get(id) is some(file) {
      file.names.push(name)
    } else {
      @files[id] = StoredFile { seen, names: [name] }
    }
  }

  :skip
}
