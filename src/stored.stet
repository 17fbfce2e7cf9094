// A stored file is an inode: one set of contents, with one or more names.
import unix { Metadata }

// `seen` is what the scan saw. `names` are its paths below the top of the tree.
pub data StoredFile { seen: Metadata, names: List<Text> } where names.size > 0

pub fn StoredFile.name(self) -> Str { @names[0] }
