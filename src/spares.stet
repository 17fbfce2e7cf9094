// A spare name holds a file for the instant that it takes to replace a real name. It's what the
// messages, README.md and NOTES.md call a temporary name. Every other name is a real one.
import ./tops { folder_of }

const prefix = ".samefile-"
const suffix = ".spare"
const digit_count = 16

pub type SpareName = Text where is_spare(it)

pub fn is_spare(name: Str) -> Bool {
  rest = name.strip_prefix(prefix) else return false
  digits = rest.strip_suffix(suffix) else return false
  digits.size == digit_count and digits.bytes.all(byte => byte is '0'..='9' | 'a'..='f')
}

pub fn is_spare_path(path: Str) -> Bool { is_spare(path.cut_last('/').1 else path) }

pub fn new_name() -> SpareName { "{prefix}{Random.below(1 << 62).hex(digit_count)}{suffix}" }

// The folders in which a spare name couldn't be removed, so that no more are made there. An
// append-only folder keeps every name, but a sticky one only other users', so the owner counts too.
pub type StuckFolders { entries: Set<(Text, Int)> }

pub fn StuckFolders.new() -> StuckFolders { StuckFolders { entries: Set() } }

// For both of these, `path` is that of any name in the folder.
pub fn StuckFolders.add(edit self, path: Str, owner: Int) {
  _ = @entries.add((folder_of(path), owner))
}

pub fn StuckFolders.has(self, path: Str, owner: Int) -> Bool {
  @entries.has((folder_of(path), owner))
}

expect is_spare(new_name())
expect not is_spare(each("", ".samefile-.spare", ".samefile-my-own-long-name.spare", "a.spare"))
expect not is_spare(".samefile-{"0".repeat(each(15, 17))}.spare")
