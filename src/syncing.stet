// Makes a run's changes durable. Until then, a power failure could bring back the copies that were
// reported as freed. A run only changes names, so no file has to be opened for this.
import file_details
import io
import system { FsError }
import unix { FileControl }
import ./report { Report }
import ./scan { ScannedFolder }
import ./stored { StoredFile }
import ./tops { Tops, folder_of }

// Beside a busy writer, each sync is a long wait. So beyond this many folders on one disk,
// whichever tops they're in, the whole disk is synced at once.
const most_single_syncs = 32

// The paths of the folders that a run may change. They're synced even if it doesn't, since an
// earlier run may have changed them and been killed.
pub type Plan { paths: Set<Text> }

pub fn Plan.of(files: [StoredFile]) -> Plan {
  var paths = Set<Text>()
  for file in files {
    for name in file.names { _ = paths.add(folder_of(name)) }
  }

  Plan { paths }
}

pub fn Plan.sync(self, tops: Tops, folders: [ScannedFolder]) {
  for _, on_disk in folders.group_by(folder => folder.device) {
    planned = on_disk.filter(folder => @paths.has(folder.path))
    if planned.size > most_single_syncs and sync_disk(tops, on_disk) { continue }
    for folder in planned {
      sync_folder(tops, folder) catch e {
        // A folder that has been moved can still be synced with its disk.
        if sync_disk(tops, on_disk) { break }
        Report.problem(folder.path, :failed(e.reason))
      }
    }
  }
}

// Syncs `folder`, and reports it if that fails. Fails if the folder can't be reached.
fn sync_folder(tops: Tops, folder: ScannedFolder) {
  with_open(tops, folder, opened => {
    opened.sync() catch e { Report.problem(folder.path, :failed(e.reason)) }
  })
}

// Syncs the disk that holds `folders`, and reports it if that fails. Returns false if there's no
// way to ask for that, as on FUSE.
fn sync_disk(tops: Tops, folders: [ScannedFolder]) -> Bool {
  for folder in folders {
    answer = with_open(tops, folder, opened => FileControl.sync_filesystem(opened.handle)) catch _ {
      continue
    }

    cause: FsError = match answer {
      :done => return true
      :failed(:invalid | :unsupported | :busy) => return false
      :failed(failure) => failure
      :canceled => :canceled
      :timed_out => :busy
      :malformed => :other
    }

    Report.problem(folder.path, :unsynced_disk(cause))
    return true
  }

  false
}

// Fails unless the folder that the scan entered is still at its path.
fn with_open<R: Owned>(
  tops: Tops,
  folder: ScannedFolder,
  use: fn(io.Folder) -> R fails io.Error,
) -> R {
  (top, below) = tops.locate(folder.path)
  if below == "" { return use(top.folder) }

  opened = top.folder.subfolder(below)
  now = file_details.metadata_of(opened)
  if (now.device, now.inode) != (folder.device, folder.inode) { fail opened.error("", :changed) }
  use(opened)
}
