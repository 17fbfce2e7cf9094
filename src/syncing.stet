// Makes a run's changes durable. Until then, a power failure could bring back the copies that were
// reported as freed. A run only changes names, so no file has to be opened for this.
import file_details
import io
import system { FsError }
import unix { FileControl }
import ./report { Problem }
import ./scan { ScannedFolder }
import ./stored { StoredFile }
import ./tops { Tops, folder_of }

// Beside a busy writer, each sync is a long wait. So beyond this many folders on one disk,
// whichever tops they're in, the whole disk is synced at once.
const most_single_syncs = 32

// The paths of the folders that a run may change. They're synced even if it doesn't, since an
// earlier run may have changed them and been killed.
pub type Plan { paths: Set<Text> }

pub fn Plan.of(files: [StoredFile]) -> Plan {
  var paths = Set<Text>()
  for file in files {
    for name in file.names { _ = paths.add(folder_of(name)) }
  }

  Plan { paths }
}

// Syncs the planned ones among `folders`, and reports what it couldn't.
pub fn Plan.sync(self, tops: Tops, folders: [ScannedFolder]) {
  for _, on_disk in folders.group_by(folder => folder.device) { @sync_on_one_disk(tops, on_disk) }
}

// Why some folders can't simply be synced one by one. A folder that's out of reach, as it is once
// it's been moved, can still be synced with its disk.
type Obstacle = too_many | out_of_reach(Problem)

fn Plan.sync_on_one_disk(self, tops: Tops, on_disk: [ScannedFolder]) {
  var pending = Deque.of(on_disk.filter(folder => @paths.has(folder.path)))
  var next: Obstacle? = if pending.size > most_single_syncs {
    :too_many
  } else {
    sync_one_by_one(tops, edit pending)
  }

  // A disk may only have been busy, so it's asked again at each obstacle.
  while next is some(obstacle) {
    match sync_disk(tops, on_disk) {
      :synced => return
      :failed(problem) => return problem.report()
      :unavailable => {
        if obstacle is :out_of_reach(problem) { problem.report() }
        next = sync_one_by_one(tops, edit pending)
      }
    }
  }
}

// Takes folders from `pending` and syncs them, until there are none or one is out of reach.
fn sync_one_by_one(tops: Tops, edit pending: Deque<ScannedFolder>) -> Obstacle? {
  while pending.pop_front() is some(folder) {
    match sync_folder(tops, folder) {
      :synced => {}
      :failed(problem) => problem.report()
      :out_of_reach(problem) => return :out_of_reach(problem)
    }
  }

  none
}

type FolderSync = synced | failed(Problem) | out_of_reach(Problem)

fn sync_folder(tops: Tops, folder: ScannedFolder) -> FolderSync {
  with_open(tops, folder, opened => {
    opened.sync() catch e { return FolderSync.failed(problem_with(folder, e)) }
    FolderSync.synced
  }) catch e {
    :out_of_reach(problem_with(folder, e))
  }
}

fn problem_with(folder: ScannedFolder, error: io.Error) -> Problem {
  Problem { name: folder.path, reason: :failed(error.reason) }
}

// With `unavailable`, there was no way to ask for the sync, as on FUSE.
type DiskSync = synced | failed(Problem) | unavailable

// Syncs the disk that holds `folders`, by way of the first that's within reach.
fn sync_disk(tops: Tops, folders: [ScannedFolder]) -> DiskSync {
  for folder in folders {
    answer = with_open(tops, folder, opened => FileControl.sync_filesystem(opened.handle)) catch _ {
      continue
    }

    cause: FsError = match answer {
      :done => return :synced
      :failed(:invalid | :unsupported | :busy) => return :unavailable
      :failed(failure) => failure
      :canceled => :canceled
      :timed_out => :busy
      :malformed => :other
    }

    return :failed(Problem { name: folder.path, reason: :unsynced_disk(cause) })
  }

  :unavailable
}

// Fails unless the folder that the scan entered is still at its path.
fn with_open<R: Owned>(
  tops: Tops,
  folder: ScannedFolder,
  use: fn(io.Folder) -> R fails io.Error,
) -> R {
  (top, below) = tops.locate(folder.path)
  if below == "" { return use(top.folder) }

  opened = top.folder.subfolder(below)
  now = file_details.metadata_of(opened)
  if (now.device, now.inode) != (folder.device, folder.inode) { fail opened.error("", :changed) }
  use(opened)
}
