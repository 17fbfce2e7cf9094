// A name in an open folder. Every step on a name goes through the same folder handle, so moving a
// folder or planting a symbolic link can't send a later step somewhere else.
import file_details
import io
import system { FsError }
import unix { Metadata }
import ./report { Problem, Reason }
import ./stored { is_unchanged }
import ./tops { Tops }

pub type Place {
  top: read io.Folder,
  subfolder: io.Folder?,    // none for a name that's directly in the top
  pub readonly name: Text,  // the last part of the path
  pub readonly path: Text,  // as the report gives it
}

pub fn Place.find(tops: Tops, path: Str) -> Place {
  claim if succeeds { result.path == path }

  (top, below) = tops.locate(path)
  (parent, some(name)) = below.cut_last('/')
    else return Place { top: top.folder, subfolder: none, name: below, path }

  folder = top.folder.subfolder(parent) catch e {
    fail Problem { name: path, reason: :failed(e.reason) }
  }

  Place { top: top.folder, subfolder: folder, name, path }
}

pub fn Place.folder(self) -> read io.Folder { @subfolder else @top }

pub fn Place.problem(self, reason: Reason) -> Problem { Problem { name: @path, reason } }

pub fn Place.failure(self, cause: FsError) -> Problem { @problem(:failed(cause)) }

// Returns the metadata of `name` in this place's folder, or none if nothing has that name.
pub fn Place.stat(self, name: Str) -> Metadata? {
  file_details.metadata_in(@folder(), name) catch e { fail @failure(e.reason) }
}

// Returns the current metadata of `name` in this place's folder. Fails unless that's still the file
// that was `seen`, and nobody is writing it. A writer's later bytes would go to a file with no
// name.
pub fn Place.confirm(self, name: Str, seen: Metadata) -> Metadata {
  claim if succeeds {
    (result.device, result.inode, result.size, result.modified)
        == (seen.device, seen.inode, seen.size, seen.modified)
      and (result.user, result.group, result.mode) == (seen.user, seen.group, seen.mode)
  }

  // This comes first, so that a writer who closes the file in between shows up as a change.
  is_open = @folder().is_open_for_writing(name) catch e { fail @failure(e.reason) }
  if is_open == true { fail @problem(:being_written) }

  now = @stat(name) else fail @problem(:changed)
  if not is_unchanged(now, seen) { fail @problem(:changed) }
  now
}
