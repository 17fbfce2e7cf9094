// A stored file is an inode: one set of contents, with one or more names.
import unix { Metadata }
import ./spares { is_spare_path }

// `seen` is what the scan saw. `names` are its paths in the tree, as the report gives them.
//
// A file is pinned if it could gain an excluded name during the run. It's then only joined if its
// status hasn't changed at all since the scan, as a new link or a rename changes it. It has a late
// link if it may have gained such a name during the scan itself, and is then never joined.
pub data StoredFile {
  seen: Metadata,
  names: List<Text>,
  is_pinned: Bool = false,
  has_late_link: Bool = false,
} where names.size > 0

pub fn StoredFile.has_real_name(self) -> Bool { @names.any(path => not is_spare_path(path)) }

// The name that the file is opened by, which is its first real one if it has any.
pub fn StoredFile.name(self) -> Str {
  @names.first_where(path => not is_spare_path(path)) else @names[0]
}

// All the names of a stored file share these, so files can be joined only if they agree on them.
pub data Traits { device: Int, size: Int, user: Int, group: Int, mode: Int }

pub fn traits_of(file: Metadata) -> Traits {
  Traits {
    device: file.device,
    size: file.size,
    user: file.user,
    group: file.group,
    mode: file.mode,
  }
}

// Whether the file has a name that the scan didn't find. Such a file can't be freed.
pub fn StoredFile.has_outside_link(self) -> Bool { @seen.links > @names.size }

// Whether `now` is the file that `before` was, with no sign of a change. It ignores the link count
// and the time of the last status change, since our own links move those.
pub fn is_unchanged(now: Metadata, before: Metadata) -> Bool {
  now.kind == before.kind
    and now.inode == before.inode
    and now.modified == before.modified
    and traits_of(now) == traits_of(before)
}

// What claims mean by the same file, unchanged. It's written apart from `is_unchanged`, so that one
// slip can't change both.
pub spec fn is_still(now: Metadata, before: Metadata) -> Bool {
  (now.device, now.inode, now.kind) == (before.device, before.inode, before.kind)
    and (now.size, now.modified) == (before.size, before.modified)
    and (now.user, now.group, now.mode) == (before.user, before.group, before.mode)
}

// The space that the file takes on the disk, which is less than its size if it's sparse.
pub fn stored_bytes(file: Metadata) -> Int { file.blocks * 512 }

// The bytes that are freed when `file` loses one link, or none if it has others.
pub fn freed_by_unlinking(file: Metadata) -> Int? {
  if file.links == 1 { stored_bytes(file) } else { none }
}
