// Helpers that build and inspect a tree of files, for the other tests.
import file_details
import io
import system
import tasks
import unix { FileControl, Metadata }
import ./stored { is_unchanged }
import ./tops { Tops }

fn path_of(name: Str) -> Path { system.any_path(name) }

pub fn open_to_read(names: [Text]) -> Tops {
  Tops.of(names.map(name => (copy name, io.Folder.open_to_read(path_of(name)))))
}

pub fn open_to_edit(names: [Text]) -> Tops {
  Tops.of(names.map(name => (copy name, io.Folder.open_to_edit(path_of(name)))))
}

fn make_parent(name: Str) {
  if name.cut_last('/') is (folder, some(_)) { io.make_folders(path_of(folder)) }
}

pub fn put(name: Str, contents: [u8], mode: Int = 0o644, user: Int = 0, group: Int = 0) {
  make_parent(name)
  io.save(path_of(name), contents)
  file_details.chown(path_of(name), user, group)
  file_details.chmod(path_of(name), mode)
}

pub fn link(existing: Str, name: Str) {
  make_parent(name)
  file_details.make_hard_link(path_of(existing), path_of(name))
}

pub fn stat(name: Str) -> Metadata {
  file_details.metadata(path_of(name), follow: false) else panic("{name} is missing")
}

pub fn are_joined(first: Str, second: Str) -> Bool { stat(first).is_same_file(stat(second)) }

pub fn set_attribute(name: Str, attribute: Str, value: [u8]) {
  file = io.open_to_write(path_of(name))
  expect FileControl.set_attribute(file.handle, attribute, value) is :done
}

pub fn set_modified(name: Str, time: Moment) {
  file_details.set_times(path_of(name), system.FileTime.of(time), system.FileTime.of(time))
}

// A disk's clock moves in ticks, and two changes in the same tick get the same time.
pub fn wait_for_next_tick() { _ = tasks.sleep(1s) }

// Writes a file in place and puts its modification time back, as `rsync --inplace --times` does.
pub fn overwrite_quietly(name: Str, contents: [u8]) {
  before = stat(name)
  io.Folder.open_to_edit(".").open_to_write(name).write_at(0, contents)
  file_details.set_times(path_of(name), before.modified, before.accessed)
  expect is_unchanged(stat(name), before) and stat(name).changed > before.changed
}

// Returns `size` zeros, but with a one at `at`.
pub fn marked(size: Size, at: Size) -> List<u8> {
  List.filled_by(size, index => if index == at { u8(1) } else { u8(0) })
}

pub fn read(name: Str) -> List<u8> { io.read(path_of(name)) }
