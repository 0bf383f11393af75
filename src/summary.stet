// Tells the administrator what new limits will do.
import ./changes { State, Wanted }
import ./quota { Amount, Limit, Quota, has_run_out }
import ./units { Resource }

fn setting_lines(resource: Resource, was: Limit, next: Limit) -> List<Text> {
  settings = [
    ("soft", resource.level_text(was.soft), resource.level_text(next.soft)),
    ("hard", resource.level_text(was.hard), resource.level_text(next.hard)),
    ("grace", units.period_text(was.grace), units.period_text(next.grace)),
  ]

  settings
    .filter(((_, from, to)) => from != to)
    .map(((field, from, to)) => "{resource.name} {field}: {from} -> {to}")
}

fn quota_lines(
  resource: Resource,
  was: Quota,
  next: Limit,
  used: Amount,
  now: Moment,
) -> List<Text> {
  if next == was.limit { return [] }
  var report = setting_lines(resource, was.limit, next)
  usage = "{resource.name}: {resource.usage_text(used)} in use"
  match was.grace_effect(next, used) {
    :untouched => {}
    :begins =>
      report.push("{usage}, so grace begins now, and lasts {units.period_text(next.grace)}")
    :continues(start) => {
      report.push("{usage}, still over; grace {units.grace_text(start, next.grace, now)}")
    }
    :ends => report.push("{usage}, within the soft level, so grace is cleared")
  }

  if next.hard.is_exceeded_by(used) {
    report.push("warning: {usage}, above the hard level, so no more can be added")
  }

  report
}

// A paragraph for each account whose limits change.
pub fn text(state: State, wanted: Wanted, now: Moment) -> Text {
  var summary = ""
  for account, limits in wanted {
    was = state.record(account)
    used = state.used(account)
    report = Resource.all.flat_map(resource => {
      quota_lines(resource, was.of(resource), limits.of(resource), used.of(resource), now)
    })

    if report.is_empty() { continue }
    summary.add("{account}\n")
    for line in report { summary.add("  {line}\n") }
    if state.file.records.has(account) and not state.usage.has(account) {
      summary.add("  warning: no line in usage, so it counts as keeping nothing\n")
    }
  }

  summary
}

// How many accounts have a limit that changes, and for which `is_counted(was, next, used)`.
fn count_accounts(
  state: State,
  wanted: Wanted,
  is_counted: fn(Quota, Limit, Amount) -> Bool,
) -> Int {
  wanted.count((account, limits) => {
    (record, used) = (state.record(account), state.used(account))
    Resource.all.any(resource => {
      (was, next) = (record.of(resource), limits.of(resource))
      next != was.limit and is_counted(was, next, used.of(resource))
    })
  })
}

// Counts the paragraphs of `text`, and those that say each thing that may hurt.
pub fn total_line(state: State, wanted: Wanted, chosen_count: Size, now: Moment) -> Text {
  changed = count_accounts(state, wanted, (_, _, _) => true)
  begun =
    count_accounts(state, wanted, (was, next, used) => was.grace_effect(next, used) is :begins)
  ran_out = count_accounts(state, wanted, (was, next, used) => {
    was.grace_effect(next, used) is :continues(start) and has_run_out(start, next.grace, now)
  })

  above_hard = count_accounts(state, wanted, (_, next, used) => next.hard.is_exceeded_by(used))
  "Total: chosen {chosen_count}, changed {changed}, "
    + "grace begins {begun}, grace ran out {ran_out}, above hard {above_hard}\n"
}
