// Finds the stored files in a tree, and the names that each has there.
import file_details
import file_trees
import io
import system
import unix { Metadata }
import ./report { Report }
import ./stored { StoredFile }

type Inventory {
  files: Map<(Int, Int), StoredFile> = Map(),  // by device and inode
  folders: Set<(Int, Int)> = Set(),
}

// Returns the regular files below `top`, in the order of their first names. It follows no symbolic
// link, and reports and leaves out what it can't examine.
pub fn scan(top: io.Folder) -> List<StoredFile> {
  var inventory = Inventory {}
  _ = inventory.add("", file_details.metadata_of(top))
  file_trees.walk_in(top, entry => {
    name = system.decode_file_name(entry.relative_path)
    if entry.event is :failed(cause) { Report.problem(name, :failed(cause)) }
    if entry.event is not :found(_) { return :skip }

    found = file_trees.metadata_of(entry) catch e {
      Report.problem(name, :failed(e.reason))
      return :skip
    }

    if found is some(seen) { inventory.add(name, seen) } else { :skip }
  })

  inventory.files.values()
}

fn Inventory.add(edit self, name: Str, seen: Metadata) -> file_trees.WalkAction {
  id = (seen.device, seen.inode)

  // A bind mount can show one folder twice. Counting its names twice would hide outside links.
  if seen.kind == :folder and not @folders.has(id) {
    @folders.add(id)
    return :enter
  }

  if seen.kind == :file {
    if edit @files.get(id) is some(file) {
      file.names.push(name)
    } else {
      @files[id] = StoredFile { seen, names: [name] }
    }
  }

  :skip
}
