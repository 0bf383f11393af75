// How sizes, counts, periods and times are written, in the files and in the editor.
import settings
import time
import ./lines { unexpected }
import ./quota { Amount, GracePeriod, HardBelowSoft, Level, has_run_out }

pub table Resource | example: Str {
  space            | "a size such as 500M or 1.5G"
  files            | "a whole number of files"
}

pub fn Resource.read(word: Str) -> Resource {
  Resource.from_name(word) else fail unexpected(word, "\"space\" or \"files\"")
}

// One value for each resource.
pub data ByResource<T> { space: T, files: T }

pub fn ByResource.of(self, resource: Resource) -> edit T {
  match resource {
    :space => @space
    :files => @files
  }
}

table SizeUnit | symbol: Str | bytes: Amount {
  pebibyte     | "P"         | 1 << 50
  tebibyte     | "T"         | 1 << 40
  gibibyte     | "G"         | 1 << 30
  mebibyte     | "M"         | 1 << 20
  kibibyte     | "K"         | 1 << 10
  byte         | "B"         | 1
}

table PeriodUnit | symbol: Str | length: Duration {
  day            | "d"         | 24h
  hour           | "h"         | 1h
  minute         | "m"         | 1m
  second         | "s"         | 1s
}

fn parse_size(word: Str) -> Amount? { settings.SizeBase.binary.parse_size(word) }

// It rounds up, so that a limit that's copied from a user's usage doesn't leave them over it.
fn rounded_size(bytes: Amount) -> Text {
  unit = SizeUnit.all.first_where(unit => unit.bytes <= bytes) else return "0"
  hundredths = bytes.mul_div(100, unit.bytes, :up) else panic("the unit is close to the size")
  number = "{hundredths / 100}.{(hundredths % 100).zero_pad(2)}"
  "{number.without_trailing_zeros()}{unit.symbol}"
}

fn exact_size(bytes: Amount) -> Text {
  rounded = rounded_size(bytes)
  if parse_size(rounded) == bytes { return rounded }
  unit = SizeUnit.all.first_where(unit => bytes % unit.bytes == 0) else panic("a byte divides all")
  "{bytes / unit.bytes}{unit.symbol}"
}

pub fn Resource.parse_amount(self, word: Str) -> Amount? {
  match self {
    :space => parse_size(word)
    :files => Amount.of(try word.parse_digits(10))
  }
}

// An amount that's only for people to read, and may be rounded.
pub fn Resource.usage_text(self, used: Amount) -> Text {
  if self is :files { return "{used}" }
  rounded = rounded_size(used)
  if parse_size(rounded) == used { rounded } else { "about {rounded}" }
}

fn Resource.parse_level(self, word: Str) -> Level? {
  if word == "unlimited" { :unlimited } else { :at(try @parse_amount(word)) }
}

pub fn Resource.read_level(self, word: Str) -> Level {
  @parse_level(word) else fail unexpected(word, "{@example}, or unlimited")
}

// The text is exact, so it reads back as the same level.
pub fn Resource.level_text(self, level: Level) -> Text {
  claim not result.has('\n')

  :at(amount) = level else return "unlimited"
  match self {
    :space => exact_size(amount)
    :files => "{amount}"
  }
}

pub fn Resource.hard_below_soft_text(self, levels: HardBelowSoft) -> Text {
  hard = @level_text(levels.hard)
  "{@name} hard ({hard}) is below {@name} soft ({@level_text(levels.soft)})"
}

fn parse_period(word: Str) -> GracePeriod? {
  unit = try PeriodUnit.all.first_where(unit => word.ends_with(unit.symbol))
  count = try Amount.of(try word.trim_suffix(unit.symbol).parse_digits(10))
  GracePeriod.of(try Duration.checked_from_micros(try count.checked_mul(unit.length.micros())))
}

pub fn read_period(word: Str) -> GracePeriod {
  parse_period(word) else fail unexpected(word, "a period such as 7d, 12h, 30m or 0s")
}

pub fn period_text(period: GracePeriod) -> Text {
  claim not result.has('\n')

  if period == 0s { return "0s" }
  unit = PeriodUnit.all.first_where(unit => period.round_down(unit.length) == period)
    else panic("a grace period is in whole seconds")
  "{period / unit.length}{unit.symbol}"
}

pub fn time_text(moment: Moment) -> Text {
  claim not result.has('\n')

  time.Timestamp.of(moment).text()
}

// Says when a grace period began, and when it ends or ended.
pub fn grace_text(start: Moment, period: GracePeriod, now: Moment) -> Text {
  end = start + period
  ending = if has_run_out(start, period, now) {
    "ran out {time_text(end)}"
  } else if end.ms() > time.max_millis {
    "ends after the year 9999"
  } else {
    "ends {time_text(end)}"
  }

  "began {time_text(start)}, {ending}"
}
