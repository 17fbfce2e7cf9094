// A spare name holds a file for the instant that it takes to replace a real name. It's what the
// messages, README.md and NOTES.md call a temporary name. Every other name is a real one.

const prefix = ".samefile-"
const suffix = ".spare"
const digit_count = 16

pub type SpareName = Text where is_spare(it)

pub fn is_spare(name: Str) -> Bool {
  rest = name.strip_prefix(prefix) else return false
  digits = rest.strip_suffix(suffix) else return false
  digits.size == digit_count and digits.bytes.all(byte => byte is '0'..='9' | 'a'..='f')
}

pub fn is_spare_path(path: Str) -> Bool { is_spare(path.cut_last('/').1 else path) }

pub fn new_name() -> SpareName { "{prefix}{Random.below(1 << 62).hex(digit_count)}{suffix}" }

expect is_spare(new_name())
expect not is_spare(each("", ".samefile-.spare", ".samefile-my-own-long-name.spare", "a.spare"))
expect not is_spare(".samefile-{"0".repeat(each(15, 17))}.spare")
