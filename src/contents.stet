// Reads what is in a file. A hash only narrows the search, and never shows that two files match.
import file_details
import io
import sha256
import unix { FileInfo }
import xxh

const sample_bytes = 4096

pub data Attribute { name: List<u8>, value: List<u8> }

// Returns the extended attributes, which include any access list, in the order of their names.
pub fn attributes_of(file: io.File) -> List<Attribute> {
  claim if succeeds { are_attributes_of(file, result) }

  names = file_details.attributes(file) catch io.Error { reason: :unsupported, .. } { return [] }
  names.sorted().map(name => {
    // Unlike a file's name, an attribute's can only be asked for as plain text.
    text = name.utf8() else fail file.error(:not_utf8)
    match FileInfo.get_attribute(file.handle, text) {
      :ok(value) => Attribute { name, value }
      :failed(cause) => fail file.error(cause)
    }
  })
}

// Whether these are all the attributes that the system listed for `file`, with the values it gave.
pub spec fn are_attributes_of(file: io.File, attributes: [Attribute]) -> Bool {
  is_complete = (any FileInfo.read_attributes(handle) returned :ok(names) {
    handle == file.handle and attributes.map(each => each.name) == names.sorted()
  })
    or (attributes.is_empty()
      and FileInfo.read_attributes(file.handle) returned :failed(:unsupported))

  is_complete and every attribute in attributes {
    any FileInfo.get_attribute(handle, name) returned :ok(value) {
      handle == file.handle and name.bytes == attribute.name and value == attribute.value
    }
  }
}

// Hashes what is cheap to read: the first, middle and last bytes, and the attributes. It includes
// the mount, since a link can't cross from one mount to another, even on the same disk.
pub fn fingerprint(file: io.File) -> u64 {
  var hash = xxh.Xxh64.new()
  if FileInfo.id_of(file.handle) is :ok(identity) { hash.add("{identity.mount}") }
  for attribute in attributes_of(file) {
    hash.add(attribute.name)
    hash.add(attribute.value)
  }

  size = file.size()
  length = min(size, sample_bytes)
  for at in sample_offsets(size - length) {
    hash.add(file.read_exact(at, length) else fail file.error(:changed))
  }

  hash.digest()
}

fn sample_offsets(last: Int) -> List<Int> {
  if last == 0 { [0] } else { [0, last / 2, last] }
}

// Hashes all of a file's attributes and bytes. Unlike with a fingerprint, nobody can slow a run
// down by making many different files that have the same one.
pub fn digest(file: io.File) -> u64 {
  var hash = sha256.Sha256.new()
  attributes = attributes_of(file)

  // The sizes keep one name or value from running into the next.
  hash.add("{attributes.map(each => (each.name.size, each.value.size))}")
  for attribute in attributes {
    hash.add(attribute.name)
    hash.add(attribute.value)
  }

  file.read_with(chunk => hash.add(chunk))
  hash.digest().be64(0) else panic("a SHA-256 digest has 32 bytes")
}
