// Decides which of the files that a scan found a run covers.
import system { FileTime }
import ./patterns { Pattern }
import ./stored { StoredFile, Watch }

const seconds_per_day = 86_400

// The value of --min-size.
pub data ByteCount { bytes: Int }

pub ByteCount is Shown, FromText {
  misfit = "has to be a whole number with an optional K, M or G, under 2^63 bytes"

  fn text(self) -> Text { "{@bytes}" }

  fn read(text: Str) -> ByteCount? {
    (digits, unit) = match text.bytes.last() {
      some('K') => (text[..text.size - 1], 1 << 10)
      some('M') => (text[..text.size - 1], 1 << 20)
      some('G') => (text[..text.size - 1], 1 << 30)
      else => (text, 1)
    }

    ByteCount { bytes: try (try digits.parse_digits(10)).checked_mul(unit) }
  }
}

// The value of --older-than.
pub data DayCount { days: Int } where 0 <= days <= Int.max_value() / seconds_per_day

pub DayCount is Shown, FromText {
  misfit = "has to be a whole number of days, under 2^63 seconds"

  fn text(self) -> Text { "{@days}" }

  fn read(text: Str) -> DayCount? {
    days = try text.parse_digits(10)
    if days <= Int.max_value() / seconds_per_day { DayCount { days } } else { none }
  }
}

// `began` is when the run did.
pub data Scope {
  patterns: List<Pattern> = [],
  min_size: ByteCount? = none,
  older_than: DayCount? = none,
  began: Moment = Moment.epoch(),
}

pub fn Scope.has_options(self) -> Bool {
  not @patterns.is_empty() or @min_size is not none or @older_than is not none
}

pub data LeftOut {
  excluded: Int = 0,
  too_small: Int = 0,
  too_new: Int = 0,
  linked_elsewhere: Int = 0,
}

type Omission = too_small | too_new | linked_elsewhere

// The first reason to leave `file` out, or none if the run covers it.
fn Scope.omission(self, file: StoredFile, excluded: Int) -> Omission? {
  claim (result is none) == @covers(file, excluded)

  if @min_size is some(least) and file.seen.size < least.bytes { return :too_small }
  if @older_than is some(age) and not is_as_old(file.seen.modified, age, @began) { return :too_new }

  // The names that the scan didn't find may be excluded ones.
  if excluded > 0 and file.has_outside_link() { return :linked_elsewhere }
  none
}

// A disk can store times far beyond a Moment's range, and finer than its microseconds.
fn is_as_old(time: FileTime, age: DayCount, now: Moment) -> Bool {
  seconds = i128(time.seconds) + age.days * seconds_per_day
  seconds * 1_000_000_000 + time.subsecond_nanos <= i128(now.micros()) * 1000
}

// What claims mean by a file that a run covers. It's written apart from `omission`, so that one
// slip can't change both.
pub spec fn Scope.covers(self, file: StoredFile, excluded: Int) -> Bool {
  modified = file.seen.modified
  age_in_nanos =
    @began.micros() * 1000 - (modified.seconds * 1_000_000_000 + modified.subsecond_nanos)
  (if @min_size is some(least) { file.seen.size >= least.bytes })
    and (if @older_than is some(age) { age_in_nanos >= age.days * 24 * 3600 * 1_000_000_000 })
    and (if excluded > 0 { file.links <= file.names.size })
}

// Removes the files that the run doesn't cover, and counts them. `excluded` is how many names were.
pub fn Scope.leave_out(self, edit files: List<StoredFile>, excluded: Int) -> LeftOut {
  claim result.excluded == excluded
  claim every file in files { @covers(file, excluded) }

  // No file is dropped without a reason, and each that's dropped is counted once.
  claim files.size == (old files).count(file => @covers(file, excluded))
  claim files.size + result.too_small + result.too_new + result.linked_elsewhere == (old files).size

  left_out = LeftOut {
    excluded,
    too_small: files.count(file => @omission(file, excluded) == :too_small),
    too_new: files.count(file => @omission(file, excluded) == :too_new),
    linked_elsewhere: files.count(file => @omission(file, excluded) == :linked_elsewhere),
  }

  files.retain(file => @omission(file, excluded) is none)
  left_out
}

// How `file` is to be watched for a new excluded name. `scanned` is when the scan ended.
pub fn Scope.watch_for(self, file: StoredFile, scanned: Moment) -> Watch {
  claim (result != :off) == (@patterns.size > 0)

  if @patterns.is_empty() { return :off }

  // An excluded name that's made where the scan has already been looks like any outside link, but
  // for the time of the change.
  changed_during_scan = FileTime.of(@began) < file.seen.changed <= FileTime.of(scanned)
  if file.has_outside_link() and changed_during_scan { :tripped } else { :on }
}
