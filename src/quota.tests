const earlier = Moment.from_seconds(1_000)
const now = Moment.from_seconds(2_000)
const far_future = Moment.from_seconds(200_000_000_000)

fn soft_limit(soft: Level) -> Limit { Limit(soft, :unlimited, 1h) }

fn start_after(old_soft: Level, start: Moment?, new_soft: Level, used: Amount) -> Moment? {
  quota = Quota { limit: soft_limit(old_soft), grace_start: start }
  quota.with_limit(soft_limit(new_soft), used, now).grace_start
}

test "the hard level is at or above the soft level" {
  expect Limit(:at(5), :at(5), 0s) succeeds
  expect Limit(:at(5), :unlimited, 0s) succeeds
  expect Limit(:unlimited, :unlimited, 0s) succeeds
  expect Limit(:at(6), :at(5), 0s) fails HardBelowSoft { .. }
  expect Limit(:unlimited, :at(5), 0s) fails HardBelowSoft { .. }
}

test "lowering the soft level below usage begins grace now" {
  expect start_after(:at(10), none, :at(6), used: 7) == now
  expect start_after(:unlimited, none, :at(0), used: 1) == now
}

test "a start that's left from an earlier excess isn't reused" {
  expect start_after(:at(10), earlier, :at(6), used: 7) == now
  expect start_after(:at(10), earlier, :at(6), used: 10) == now
}

test "someone who was already over keeps their start" {
  expect start_after(:at(6), earlier, each(Level.at(1), :at(7)), used: 8) == earlier
  expect start_after(:at(6), far_future, :at(1), used: 8) == far_future
}

test "someone who was over with no start on record gets one now" {
  expect start_after(:at(6), none, :at(5), used: 8) == now
}

test "being at the soft level isn't being over it" {
  expect start_after(:at(10), none, :at(7), used: 7) is none
  expect start_after(:at(6), earlier, :at(7), used: 7) is none
}

test "the same limit leaves the start alone" (soft: Level, start: Moment?, used: Amount) {
  expect start_after(soft, start, soft, used) == start
}
