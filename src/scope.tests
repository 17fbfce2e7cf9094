import system { FakeDisk }
import unix { FileControl, FileInfo }
import ./trees { link, put, stat }

fn bytes_in(text: Str) -> Int? { ByteCount.read(text)?.bytes }

test bytes_in {
  "0"                   => 0
  "007"                 => 7
  "4K"                  => 4096
  "3M"                  => 3_145_728
  "2G"                  => 2_147_483_648
  "9223372036854775807" => Int.max_value()
  "9223372036854775808" => none
  "8589934591G"         => 0x7fff_ffff_c000_0000
  "8589934592G"         => none
}

expect bytes_in(
  each("", "K", "1k", "1KB", "1KK", "1T", "1.5K", "-1", "+1", " 1", "1 K", "1,024", "1é")
) is none

fn days_in(text: Str) -> Int? { DayCount.read(text)?.days }

test days_in {
  "0"                    => 0
  "30"                   => 30
  "106751991167300"      => 106_751_991_167_300
  "106751991167301"      => none
  "99999999999999999999" => none
}

expect days_in(each("", "-1", "-0", "+1", "1.5", "1d", "1K")) is none

test "a file is old enough from the very nanosecond, whatever its date" {
  now = Moment.from_ms(1_000_000_500)
  two_days = DayCount { days: 2 }
  expect is_as_old(FileTime.from_seconds(827_200, 500_000_000), two_days, now)
  expect not is_as_old(FileTime.from_seconds(827_200, 500_000_001), two_days, now)
  expect not is_as_old(FileTime.from_seconds(Int.max_value()), DayCount { days: each(0, 2) }, now)

  longest = DayCount { days: 106_751_991_167_300 }
  expect is_as_old(FileTime.from_seconds(Int.min_value()), longest, now)
  expect not is_as_old(FileTime.from_seconds(-(1 << 62)), longest, now)
}

test "a watch is tripped only in a run with a pattern, by an unfound link that came during the scan"
    with Fs, Disk, FileInfo, FileControl = FakeDisk.new() {
  put("t/a", "x")
  link("t/a", "t/b")
  var file = StoredFile.new(stat("t/a"), "a")
  (has_pattern, is_found) = (each(true, false), each(true, false))
  if is_found { file.names.push("b") }

  // The last is a change that's dated in the future, as after the clock has been set back.
  (start, is_during) = each((-1s, true), (1s, false), (-100_000h, false))
  began = file.seen.changed.moment() + start
  live = Pattern.read("live") else panic("the pattern isn't empty")
  scope = Scope { patterns: if has_pattern { [live] } else { [] }, began }
  expect (scope.watch_for(file, began + 2s) == :tripped)
    == (has_pattern and not is_found and is_during)
}
