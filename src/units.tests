test parse_size {
  "0"                   => 0
  "512"                 => 512
  "512B"                => 512
  "2k"                  => 2048
  "1.5G"                => 1_610_612_736
  "10GB"                => 10_737_418_240
  "1g"                  => 1_073_741_824
  "1e3"                 => 1_000
  "1.1K"                => 1_126
  "1.9999K"             => 2_047
  "0.0001K"             => none
  "1.5"                 => none
  "1.5B"                => none
  "9223372036854775807" => 9_223_372_036_854_775_807
  "9223372036854775808" => none
  "8192P"               => none
  "-1"                  => none
  "0.5"                 => none
  "5X"                  => none
  "1,000"               => none
  ""                    => none
}

test exact_size {
  0             => "0"
  100           => "100B"
  1_024         => "1K"
  1_049_600     => "1025K"
  1_610_612_736 => "1.5G"
  1_073_741_825 => "1073741825B"
}

test parse_period {
  "7d"           => 168h
  "90m"          => 90m
  "45s"          => 45s
  "36h"          => 36h
  "0s"           => 0s
  "7"            => none
  "d"            => none
  "-1d"          => none
  "1.5d"         => none
  "99999999999d" => none
}

expect Resource.files.parse_level("2k") is none
expect Resource.files.parse_level("9223372036854775808") is none
expect Resource.space.usage_text(1 << 30) == "1G"
expect Resource.space.usage_text((1 << 30) + 1) == "about 1.01G"
expect time_text(Moment.from_seconds(86_400)) == "1970-01-02T00:00:00Z"

test "a grace period says when it ends" {
  start = Moment.epoch()
  began = "began 1970-01-01T00:00:00Z"
  expect grace_text(start, 2h, start + 1h) == "{began}, ends 1970-01-01T02:00:00Z"
  expect grace_text(start, 1h, start + 1h) == "{began}, ran out 1970-01-01T01:00:00Z"
  expect grace_text(start, 24h * 9_000_000, start) == "{began}, ends after the year 9999"
}

test "a level reads back exactly" (resource: Resource, level: Level) {
  expect resource.parse_level(resource.level_text(level)) == level
}

test "a size near a multiple of a unit reads back exactly" (count: u8, unit: SizeUnit) {
  bytes = Int(count) * unit.bytes + each(0, 1, unit.bytes / 10, unit.bytes - 1)
  expect parse_size(exact_size(bytes)) == bytes
  expect parse_size(rounded_size(bytes)) is some(rounded) and rounded >= bytes
}

test "a period reads back exactly" (count: u16, unit: PeriodUnit) {
  period = unit.length * count
  expect parse_period(period_text(period)) == period
}
