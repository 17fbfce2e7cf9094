// Helpers that build and inspect a tree of files, for the other tests.
import file_details
import io
import system
import unix { FileControl, Metadata }

fn path_of(name: Str) -> Path { system.any_path(name) }

fn make_parent(name: Str) {
  if name.cut_last('/') is (folder, some(_)) { io.make_folders(path_of(folder)) }
}

pub fn put(name: Str, contents: [u8], mode: Int = 0o644, user: Int = 0, group: Int = 0) {
  make_parent(name)
  io.save(path_of(name), contents)
  file_details.chown(path_of(name), user, group)
  file_details.chmod(path_of(name), mode)
}

pub fn link(existing: Str, name: Str) {
  make_parent(name)
  file_details.make_hard_link(path_of(existing), path_of(name))
}

pub fn stat(name: Str) -> Metadata {
  file_details.metadata(path_of(name), follow: false) else panic("{name} is missing")
}

pub fn set_attribute(name: Str, attribute: Str, value: [u8]) {
  file = io.open_to_write(path_of(name))
  expect FileControl.set_attribute(file.handle, attribute, value) is :done
}

// Returns `size` zeros, but with a one at `at`.
pub fn marked(size: Size, at: Size) -> List<u8> {
  List.filled_by(size, index => if index == at { u8(1) } else { u8(0) })
}

pub fn read(name: Str) -> List<u8> { io.read(path_of(name)) }
