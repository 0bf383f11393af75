// An edit is a list of settings such as `space soft 5G`, one on each line. A template holds one,
// and so does each block of the editor's text.
import ./changes { Limits }
import ./lines { BadLine, Problem, Problems, unexpected }
import ./quota { GracePeriod, Level, Limit }
import ./units { ByResource, Resource }

// `level_line` is the last line that sets a level, which is where two that don't fit are reported.
data LimitEdit {
  soft: Level? = none,
  hard: Level? = none,
  grace: GracePeriod? = none,
  level_line: Int? = none,
}

pub type Edit { limits: ByResource<LimitEdit> }

pub fn Edit.new() -> Edit {
  Edit { limits: ByResource { space: LimitEdit {}, files: LimitEdit {} } }
}

pub fn Edit.add_setting(edit self, words: [Str], line_number: Int) {
  [resource_word, field, value] = words
    else fail BadLine { message: "expected three words, such as \"space soft 5G\"" }
  resource = Resource.read(resource_word)
  edit limit = @limits.of(resource)
  was_set = match field {
    "soft" => replace(edit limit.soft, resource.read_level(value)) is not none
    "hard" => replace(edit limit.hard, resource.read_level(value)) is not none
    "grace" => replace(edit limit.grace, units.read_period(value)) is not none
    else => fail unexpected(field, "\"soft\", \"hard\" or \"grace\"")
  }

  if was_set {
    fail BadLine { message: "{resource.name} {field} is set twice" }
  }

  if field != "grace" { limit.level_line = line_number }
}

fn LimitEdit.applied_to(self, limit: Limit) -> Limit {
  Limit(@soft else limit.soft, @hard else limit.hard, @grace else limit.grace)
}

// `next` has each value that the edit sets, and the rest of `was`.
spec fn LimitEdit.leads_to(self, was: Limit, next: Limit) -> Bool {
  (if @soft is some(soft) { next.soft == soft } else { next.soft == was.soft })
    and (if @hard is some(hard) { next.hard == hard } else { next.hard == was.hard })
    and (if @grace is some(grace) { next.grace == grace } else { next.grace == was.grace })
}

pub spec fn Edit.leads_to(self, was: Limits, next: Limits) -> Bool {
  @limits.space.leads_to(was.space, next.space) and @limits.files.leads_to(was.files, next.files)
}

// What the edit leaves out stays as it was. Fails with a Problem for each limit whose hard level
// would be below its soft one.
pub fn Edit.applied_to(self, limits: Limits) -> Limits {
  claim if succeeds { @leads_to(limits, result) }

  // It's only refused if there are no such limits, which means that a pair of levels doesn't fit.
  claim every allowed: Limits {
    if @leads_to(limits, allowed) { succeeds }
  }

  claim if fails Problems(refused) { refused.all.size > 0 }

  var next = limits, problems = List<Problem>()
  for resource in Resource.all {
    change = @limits.of(resource)
    next.of(resource) = change.applied_to(limits.of(resource)) catch levels {
      line_number = change.level_line else panic("the levels were in order before the edit")
      problems.push(Problem { line_number, message: resource.hard_below_soft_text(levels) })
      continue
    }
  }

  if not problems.is_empty() { fail Problems { all: problems } }
  next
}
