// Limits, and the rules for when a grace period begins and ends.

// A number of bytes or of files.
pub type Amount = Int where it >= 0

pub type GracePeriod = Duration where it >= 0s and it.micros() % 1_000_000 == 0  // whole seconds

pub type Level = at(Amount) | unlimited

pub fn Level.is_exceeded_by(self, used: Amount) -> Bool { self is :at(most) and used > most }

pub fn Level.is_above(self, other: Level) -> Bool {
  match self {
    :at(amount) => other.is_exceeded_by(amount)
    :unlimited => other is :at(_)
  }
}

pub type Limit {
  pub readonly soft: Level,
  pub readonly hard: Level,
  pub readonly grace: GracePeriod,
}
  // The hard level is at or above the soft level.
  claim if @hard is :at(hard) { @soft is :at(soft) and soft <= hard }

pub data HardBelowSoft { soft: Level, hard: Level }

pub fn Limit.new(soft: Level, hard: Level, grace: GracePeriod) -> Limit {
  claim succeeds == (hard is :unlimited or (hard is :at(high) and soft is :at(low) and low <= high))
  claim if succeeds {
    result.soft == soft and result.hard == hard and result.grace == grace
  }

  if soft.is_above(hard) { fail HardBelowSoft { soft, hard } }
  Limit { soft, hard, grace }
}

// One account's limit on one resource, and when its grace period began, if one is running.
pub data Quota { limit: Limit, grace_start: Moment? = none }

pub fn has_run_out(start: Moment, period: GracePeriod, now: Moment) -> Bool {
  now - start >= period
}

// What a change of limit does to the grace period.
pub type GraceEffect = untouched | begins | continues(start: Moment) | ends

pub fn Quota.grace_effect(self, limit: Limit, used: Amount) -> GraceEffect {
  if limit == @limit { return :untouched }
  if not limit.soft.is_exceeded_by(used) {
    return if @grace_start is none { :untouched } else { :ends }
  }

  // A start on record only counts if the account is over the old level. Otherwise it's left from an
  // earlier excess, and keeping it would backdate the grace.
  if @grace_start is some(start) and @limit.soft.is_exceeded_by(used) {
    :continues(start)
  } else {
    :begins
  }
}

// The claims have their own word for this, so that a slip in `is_exceeded_by` can't change both.
spec fn is_over(limit: Limit, used: Int) -> Bool {
  match limit.soft {
    :at(soft) => soft < used
    :unlimited => false
  }
}

// The rules for grace, as the spec gives them, for a change that's made at `now`.
pub spec fn follows_grace_rules(was: Quota, next: Quota, used: Int, now: Moment) -> Bool {
  was_over = is_over(was.limit, used)
  if next.limit == was.limit {
    next.grace_start == was.grace_start
  } else if not is_over(next.limit, used) {
    next.grace_start is none
  } else if was_over and was.grace_start is not none {
    next.grace_start == was.grace_start
  } else {
    next.grace_start == now
  }
}

pub fn Quota.with_limit(self, limit: Limit, used: Amount, now: Moment) -> Quota {
  claim result.limit == limit
  claim follows_grace_rules(self, result, used, now)

  // Nobody who was within their limit loses any of their grace to the past.
  claim if not is_over(@limit, used) and is_over(limit, used) {
    result.grace_start is some(start) and start >= now
  }

  // Nobody gets a fresh grace period, or an endless one, by having their limit edited.
  claim if is_over(@limit, used) and is_over(limit, used) and @grace_start is some(start) {
    result.grace_start == start
  }

  grace_start: Moment? = match @grace_effect(limit, used) {
    :untouched | :continues(_) => @grace_start
    :begins => now
    :ends => none
  }

  Quota { limit, grace_start }
}
