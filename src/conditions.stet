// The tests that --where takes, such as `space soft = 5G`, `files used >= 90%` or `expired`.
import ./accounts { Account }
import ./changes { State }
import ./lines { BadLine, unexpected }
import ./quota { Amount, GracePeriod, Level, Quota, has_run_out }
import ./units { Resource }

table Operator | symbol: Str {
  equal        | "="
  not_equal    | "!="
  below        | "<"
  at_most      | "<="
  above        | ">"
  at_least     | ">="
}

// What's asked about one resource.
type Check =
  | soft(Operator, Level)
  | hard(Operator, Level)
  | grace(Operator, GracePeriod)
  | used(Operator, Level)
  | percent_used(Operator, Amount)
  | over
  | expired

// `resource` is none if either will do.
pub type Condition { resource: Resource?, check: Check }

fn read_operator(word: Str) -> Operator {
  Operator.all.first_where(operator => operator.symbol == word)
    else fail unexpected(word, "=, !=, <, <=, > or >=")
}

fn read_percent(word: Str) -> Amount {
  word.trim_suffix("%").parse_digits(10) else fail unexpected(word, "a whole percentage")
}

fn read_comparison(resource: Resource, field: Str, operator: Operator, value: Str) -> Check {
  match field {
    "soft" => :soft(operator, resource.read_level(value))
    "hard" => :hard(operator, resource.read_level(value))
    "grace" => :grace(operator, units.read_period(value))
    "used" if value.ends_with("%") => :percent_used(operator, read_percent(value))
    "used" => :used(operator, resource.read_level(value))
    else => fail unexpected(field, "\"soft\", \"hard\", \"grace\" or \"used\"")
  }
}

pub fn Condition.read(text: Str) -> Condition {
  match text.words().list() {
    ["over"] => Condition { resource: none, check: :over }
    ["expired"] => Condition { resource: none, check: :expired }
    [first, "over"] => Condition { resource: Resource.read(first), check: :over }
    [first, "expired"] => Condition { resource: Resource.read(first), check: :expired }
    [first, field, operator, value] => {
      resource = Resource.read(first)
      Condition {
        resource,
        check: read_comparison(resource, field, read_operator(operator), value),
      }
    }
    else => fail BadLine {
      message: "expected \"over\", \"expired\", or four words such as \"space soft = 5G\"",
    }
  }
}

fn Operator.holds(self, left: i128, right: i128) -> Bool {
  match self {
    :equal => left == right
    :not_equal => left != right
    :below => left < right
    :at_most => left <= right
    :above => left > right
    :at_least => left >= right
  }
}

// A number that puts the level in order, with `unlimited` above every amount.
fn rank(level: Level) -> i128 {
  if level is :at(amount) { amount } else { i128.max_value() }
}

// `used` is none if the usage file has no line for the account.
fn Check.is_met_by(self, quota: Quota, used: Amount?, now: Moment) -> Bool {
  limit = quota.limit
  is_over = used is some(amount) and limit.soft.is_exceeded_by(amount)
  match self {
    :soft(operator, level) => operator.holds(rank(limit.soft), rank(level))
    :hard(operator, level) => operator.holds(rank(limit.hard), rank(level))
    :grace(operator, period) => operator.holds(limit.grace.micros(), period.micros())
    :used(operator, level) => used is some(amount) and operator.holds(amount, rank(level))
    :percent_used(operator, percent) => used is some(amount)
      and limit.soft is :at(soft)
      and operator.holds(i128(amount) * 100, i128(soft) * percent)
    :over => is_over
    :expired =>
      is_over and quota.grace_start is some(start) and has_run_out(start, limit.grace, now)
  }
}

// The claims have their own words for all of this, so that one slip can't change both.
spec fn Operator.accepts(self, is_below: Bool, is_above: Bool) -> Bool {
  if is_below {
    self is :below | :at_most | :not_equal
  } else if is_above {
    self is :above | :at_least | :not_equal
  } else {
    self is :equal | :at_most | :at_least
  }
}

spec fn is_lower(left: Level, right: Level) -> Bool {
  left is :at(low) and (right is :unlimited or (right is :at(high) and low < high))
}

spec fn Operator.relates(self, left: Level, right: Level) -> Bool {
  @accepts(is_lower(left, right), is_lower(right, left))
}

spec fn Check.holds(self, quota: Quota, used: Amount?, now: Moment) -> Bool {
  limit = quota.limit
  match self {
    :soft(operator, level) => operator.relates(limit.soft, level)
    :hard(operator, level) => operator.relates(limit.hard, level)
    :grace(operator, period) => operator.accepts(limit.grace < period, limit.grace > period)
    :used(operator, level) => used is some(amount) and operator.relates(:at(amount), level)
    :percent_used(operator, percent) => used is some(amount)
      and limit.soft is :at(soft)
      and operator.accepts(amount * 100 < soft * percent, amount * 100 > soft * percent)
    :over => used is some(amount) and is_lower(limit.soft, :at(amount))
    :expired => used is some(amount)
      and is_lower(limit.soft, :at(amount))
      and quota.grace_start is some(start)
      and start.micros() + limit.grace.micros() <= now.micros()
  }
}

// What it means for an account to pass the test.
pub spec fn Condition.holds(self, state: State, account: Account, now: Moment) -> Bool {
  (record, used) = (state.record(account), state.usage.get(account))
  match @resource {
    some(:space) => @check.holds(record.space, used?.space, now)
    some(:files) => @check.holds(record.files, used?.files, now)
    none =>
      @check.holds(record.space, used?.space, now) or @check.holds(record.files, used?.files, now)
  }
}

pub fn Condition.is_met_by(self, state: State, account: Account, now: Moment) -> Bool {
  claim result == @holds(state, account, now)

  // Nobody is picked out for what they keep unless that was measured.
  claim if result and not state.usage.has(account) {
    @check is :soft(_, _) | :hard(_, _) | :grace(_, _)
  }

  (record, used) = (state.record(account), state.usage.get(account))
  (@resource != :files and @check.is_met_by(record.space, used?.space, now))
    or (@resource != :space and @check.is_met_by(record.files, used?.files, now))
}
