// Decides whether two files are identical, by reading all of both.
import file_details
import io
import system { FileTime }
import unix { Metadata }
import ./contents
import ./places { Place }
import ./stored { StoredFile, is_still, is_unchanged, traits_of }
import ./tops { Tops }

const chunk_bytes = 1 << 20

// A stored file that's open for reading. `seen` is what the scan saw.
pub data Opened { place: Place, file: io.File, seen: Metadata }

pub fn open(tops: Tops, stored: StoredFile) -> Opened {
  claim if succeeds { result.seen == stored.seen and stored.watch != :tripped }
  claim if succeeds { result.place.path == stored.name() }
  claim if succeeds and stored.watch != :off { had_change_time(result, stored.seen.changed) }

  place = Place.find(tops, stored.name())
  file = place.folder().open(place.name) catch e { fail place.failure(e.reason) }
  opened = Opened { place, file, seen: stored.seen }
  may_have_new_name = match stored.watch {
    :off => false
    :on => opened.confirm().changed != stored.seen.changed
    :tripped => true
  }

  if may_have_new_name { fail opened.place.problem(:changed) }
  opened
}

pub fn Opened.sync(self) {
  @file.sync() catch e { fail @place.failure(e.reason) }
}

// The times of last status change that two files had while they were found to match. A writer can
// put the modification time back, but not this one.
pub data Match { first: FileTime, second: FileTime }

// Returns none unless the files have the same traits, attributes and bytes. Fails with a Problem
// that names one of them if it can't be read, has changed since the scan, or is being written.
pub fn find_match(first: Opened, second: Opened) -> Match? {
  claim never uses files except [files.read]
  claim if succeeds and result is not none {
    first.seen.user == second.seen.user
      and first.seen.group == second.seen.group
      and first.seen.mode == second.seen.mode
  }

  claim if succeeds and result is not none {
    any contents.attributes_of(_) returned attributes {
      contents.are_attributes_of(first.file, attributes)
        and contents.are_attributes_of(second.file, attributes)
    }
  }

  claim every left: List<u8>, right: List<u8> {
    if succeeds
        and result is not none
        and io.holds(first.file.name, left)
        and io.holds(second.file.name, right) {
      left == right
    }
  }

  // Each open file is the one that the scan saw, and its time of last status change is the same
  // before the first read as after the last.
  claim before io.File.read_at { were_examined(first, second) }
  claim before contents.attributes_of { were_examined(first, second) }
  claim if succeeds {
    after io.File.read_at returned _ { were_examined(first, second) }
  }

  claim if succeeds {
    after contents.attributes_of returned _ { were_examined(first, second) }
  }

  claim if succeeds and not first.seen.is_same_file(second.seen) { has_one_change_time_per_file() }
  claim if succeeds and result is some(matched) {
    had_change_time(first, matched.first) and had_change_time(second, matched.second)
  }

  first_before = first.confirm()
  second_before = second.confirm()
  is_match = traits_of(first.seen) == traits_of(second.seen)
    and first.attributes() == second.attributes()
    and have_same_bytes(first, second)

  if first.confirm().changed != first_before.changed { fail first.place.problem(:changed) }
  if second.confirm().changed != second_before.changed { fail second.place.problem(:changed) }
  if is_match {
    Match { first: first_before.changed, second: second_before.changed }
  } else {
    none
  }
}

spec fn were_examined(first: Opened, second: Opened) -> Bool {
  was_examined(first) and was_examined(second)
}

spec fn was_examined(opened: Opened) -> Bool {
  any Opened.confirm(examined) returned now {
    examined.file.handle == opened.file.handle and is_still(now, opened.seen)
  }
}

spec fn had_change_time(opened: Opened, time: FileTime) -> Bool {
  any Opened.confirm(examined) returned now {
    examined.file.handle == opened.file.handle and now.changed == time
  }
}

spec fn has_one_change_time_per_file() -> Bool {
  every Opened.confirm(_) returned one {
    every Opened.confirm(_) returned other {
      if one.is_same_file(other) { one.changed == other.changed }
    }
  }
}

fn have_same_bytes(first: Opened, second: Opened) -> Bool {
  claim never uses files except [files.read]
  claim every a: List<u8>, b: List<u8> {
    if succeeds and io.holds(first.file.name, a) and io.holds(second.file.name, b) {
      result == (a == b)
    }
  }

  // The extra byte lets one read find the end of a small file.
  size = first.seen.size.clamp(0, chunk_bytes - 1) + 1
  var left = List.filled(size, u8(0)), right = List.filled(size, u8(0)), at = 0
  loop {
    invariant every a: List<u8>, b: List<u8> {
      if io.holds(first.file.name, a) and io.holds(second.file.name, b) {
        at <= a.size and at <= b.size and a[..at] == b[..at]
      }
    }

    left_count = first.read_at(at, edit left)
    right_count = second.read_at(at, edit right)
    if left[..left_count] != right[..right_count] { return false }
    if left_count < size { return true }
    at += size
  }
}

// Returns the current metadata, if both the name and the open file are what the scan saw.
pub fn Opened.confirm(self) -> Metadata {
  claim if succeeds {
    FileInfo.stat_of(@file.handle) returned :ok(result) and is_still(result, @seen)
  }

  _ = @place.confirm(@place.name, @seen)
  now = file_details.metadata_of(@file) catch e { fail @place.failure(e.reason) }
  if not is_unchanged(now, @seen) { fail @place.problem(:changed) }
  now
}

fn Opened.attributes(self) -> List<contents.Attribute> {
  contents.attributes_of(@file) catch e { fail @place.failure(e.reason) }
}

fn Opened.read_at(self, at: Int, edit into: [u8]) -> Int {
  @file.read_at(at, edit into) catch e { fail @place.failure(e.reason) }
}
