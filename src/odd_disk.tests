// What real disks do and FakeDisk doesn't, for the other tests.
import system
import unix { FileControl, FileInfo, SystemError }
import ./trees { overwrite_quietly }

pub data OddDisk {
  limit: Int = 65_000,        // how many links a file can have
  overwritten: Text? = none,  // a file that another program writes just before a link is made

  // In a folder with the sticky bit, these users' files can gain names but not lose them. Linux
  // does that to other users' files there, and to everyone's in an append-only folder.
  protected_users: List<Int> = [],
}

fn OddDisk.is_protected(self, folder: system.OpenFile, name: [u8]) -> Bool {
  FileInfo.stat_of(folder) is :ok(parent)
    and parent.mode & 0o1000 != 0
    and FileInfo.stat(:below(folder.id(), name), false) is :ok(file)
    and @protected_users.has(file.user)
}

pub OddDisk is FileControl {
  fn link_in(
    self,
    from_folder: system.OpenFile,
    from: [u8],
    to_folder: system.OpenFile,
    to: [u8],
  ) -> FileControl.link_in {
    if @overwritten is some(name) {
      overwrite_quietly(name, "new") catch e { panic("{e}") }
    }

    if FileInfo.stat(:below(from_folder.id(), from), false) is :ok(file) and file.links >= @limit {
      FileInfo.take_cause.answer_next(SystemError { number: 31 })
      return :failed(:invalid)
    }

    FileControl.link_in(from_folder, from, to_folder, to)
  }

  fn swap_in(
    self,
    from_folder: system.OpenFile,
    from: [u8],
    to_folder: system.OpenFile,
    to: [u8],
  ) -> FileControl.swap_in {
    if @is_protected(to_folder, to) { return :failed(:denied) }
    FileControl.swap_in(from_folder, from, to_folder, to)
  }

  fn remove_in(self, folder: system.OpenFile, name: [u8]) -> FileControl.remove_in {
    if @is_protected(folder, name) { return :failed(:denied) }
    FileControl.remove_in(folder, name)
  }

  forward check_write_access_in,
    reopen,
    open_append,
    append,
    set_crash_log,
    set_crash_file,
    make_pipe_in,
    remove_folder_in,
    rename_new_in,
    symlink_in,
    any_link_in,
    chmod_in,
    chown_in,
    set_times_in,
    flock,
    sync_filesystem,
    send_to_drive,
    set_attribute,
    clone_file
}
