// A stored file is an inode: one set of contents, with one or more names.
import unix { Metadata }
import ./spares { is_spare_path }

// How a file is watched for an excluded name that it might gain during the run.
pub type Watch =
  | off      // The run has no pattern, or has begun to change the file itself.
  | on       // It's joined only if its change time hasn't moved, as a link or a rename moves it.
  | tripped  // It may have gained such a name during the scan itself, so it's never joined.

pub data StoredFile {
  seen: Metadata,     // what the scan saw, which is never changed
  names: List<Text>,  // its paths in the tree, as the report gives them

  // The count of links that the run goes by. It starts as the one that was seen, but also counts an
  // excluded name that a bind mount gives the file, and leaves out the names that the run takes.
  links: Int,
  watch: Watch,
} where names.size > 0

// A file as the scan first meets it.
pub fn StoredFile.new(seen: Metadata, name: Str) -> StoredFile {
  StoredFile { seen, names: [name], links: seen.links, watch: :off }
}

// What remains of the file for the run to deal with, once it's done with all but these names.
//
// This ends the watch. Taking a name from a file moves its change time just as a new link does, so
// the watch could no longer tell another program's changes from the run's own.
pub fn StoredFile.left_with(self, take names: List<Text>) -> StoredFile {
  StoredFile { seen: @seen, links: @links - (@names.size - names.size), names, watch: :off }
}

pub fn StoredFile.has_real_name(self) -> Bool { @names.any(path => not is_spare_path(path)) }

// The name that the file is opened by, which is its first real one if it has any.
pub fn StoredFile.name(self) -> Str {
  claim @names.has(result)
  claim if not is_spare_path(@names[0]) or not @has_real_name() { result == @names[0] }

  @names.first_where(path => not is_spare_path(path)) else @names[0]
}

// All the names of a stored file share these, so files can be joined only if they agree on them.
pub data Traits { device: Int, size: Int, user: Int, group: Int, mode: Int }

pub fn traits_of(file: Metadata) -> Traits {
  Traits {
    device: file.device,
    size: file.size,
    user: file.user,
    group: file.group,
    mode: file.mode,
  }
}

// Whether the file has a name that the scan didn't find. Such a file can't be freed.
pub fn StoredFile.has_outside_link(self) -> Bool { @links > @names.size }

// Whether `now` is the file that `before` was, with no sign of a change. It ignores the link count
// and the time of the last status change, since our own links move those.
pub fn is_unchanged(now: Metadata, before: Metadata) -> Bool {
  now.kind == before.kind
    and now.inode == before.inode
    and now.modified == before.modified
    and traits_of(now) == traits_of(before)
}

// What claims mean by the same file, unchanged. It's written apart from `is_unchanged`, so that one
// slip can't change both.
pub spec fn is_still(now: Metadata, before: Metadata) -> Bool {
  (now.device, now.inode, now.kind) == (before.device, before.inode, before.kind)
    and (now.size, now.modified) == (before.size, before.modified)
    and (now.user, now.group, now.mode) == (before.user, before.group, before.mode)
}

// The space that the file takes on the disk, which is less than its size if it's sparse.
pub fn stored_bytes(file: Metadata) -> Int { file.blocks * 512 }

// The bytes that are freed when `file` loses one link, or none if it has others.
pub fn freed_by_unlinking(file: Metadata) -> Int? {
  if file.links == 1 { stored_bytes(file) } else { none }
}
