fn bytes_in(text: Str) -> Int? { ByteCount.read(text)?.bytes }

test bytes_in {
  "0"                   => 0
  "007"                 => 7
  "4K"                  => 4096
  "3M"                  => 3_145_728
  "2G"                  => 2_147_483_648
  "9223372036854775807" => Int.max_value()
  "9223372036854775808" => none
  "8589934591G"         => 0x7fff_ffff_c000_0000
  "8589934592G"         => none
}

expect bytes_in(
  each("", "K", "1k", "1KB", "1KK", "1T", "1.5K", "-1", "+1", " 1", "1 K", "1,024", "1é")
) is none

fn days_in(text: Str) -> Int? { DayCount.read(text)?.days }

test days_in {
  "0"                    => 0
  "30"                   => 30
  "106751991167300"      => 106_751_991_167_300
  "106751991167301"      => none
  "99999999999999999999" => none
}

expect days_in(each("", "-1", "-0", "+1", "1.5", "1d", "1K")) is none

test "a file is old enough from the very nanosecond, whatever its date" {
  now = Moment.from_ms(1_000_000_500)
  two_days = DayCount { days: 2 }
  expect is_as_old(FileTime.from_seconds(827_200, 500_000_000), two_days, now)
  expect not is_as_old(FileTime.from_seconds(827_200, 500_000_001), two_days, now)
  expect not is_as_old(FileTime.from_seconds(Int.max_value()), DayCount { days: each(0, 2) }, now)

  longest = DayCount { days: 106_751_991_167_300 }
  expect is_as_old(FileTime.from_seconds(Int.min_value()), longest, now)
  expect not is_as_old(FileTime.from_seconds(-(1 << 62)), longest, now)
}
