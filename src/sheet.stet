// The text that the administrator edits. It has a block for each account: a heading such as
// `user ann`, and then its settings. Usage and grace starts are in comments, so they can't be
// edited.
import ./accounts { Account, Kind }
import ./changes { State, Wanted }
import ./edits { Edit }
import ./lines { BadLine, Problem, Problems }
import ./quota { Amount, Level, Quota }
import ./units { Resource }

const help = """
  # Change the values, save, and close the editor. To change nothing, delete all of the text.
  # A level is "unlimited", a number of files, or a size such as 500M or 1.5G (bytes if it has
  # no unit). A grace period is written like 7d, 12h or 30m. Whatever follows a # is ignored.

  """

fn grace_note(quota: Quota, used: Amount?, now: Moment) -> Text {
  start = quota.grace_start else return "not begun"
  match used {
    none => "began {units.time_text(start)}"
    some(amount) if quota.limit.soft.is_exceeded_by(amount) =>
      units.grace_text(start, quota.limit.grace, now)
    some(_) => "began {units.time_text(start)}, but usage is back within the soft level"
  }
}

fn usage_note(resource: Resource, level: Level, used: Amount?) -> Text {
  amount = used else return "no line in usage"
  in_use = "{resource.usage_text(amount)} in use"
  if level.is_exceeded_by(amount) { "{in_use}, which is over" } else { in_use }
}

// `used` is none if the usage file has no line for the account.
fn quota_lines(resource: Resource, quota: Quota, used: Amount?, now: Moment) -> Text {
  limit = quota.limit
  levels = [("soft", limit.soft), ("hard", limit.hard)].map(((field, level)) => {
    setting_line(resource, field, resource.level_text(level), usage_note(resource, level, used))
  })

  levels.join("")
    + setting_line(resource, "grace", units.period_text(limit.grace), grace_note(quota, used, now))
}

fn setting_line(resource: Resource, field: Str, value: Str, note: Str) -> Text {
  "  {resource.name} {field.pad_end(5)}  {value.pad_end(10)}  # {note}\n"
}

pub fn render(state: State, accounts: [Account], now: Moment) -> Text {
  var text = copy help
  for account in accounts {
    text.add("\n{account}\n")
    record = state.record(account)
    used = state.usage.get(account)
    for resource in Resource.all {
      text.add(quota_lines(resource, record.of(resource), used?.of(resource), now))
    }
  }

  text
}

// `account` is none if the heading is wrong. Its settings are still checked.
data Block { account: Account?, settings: Edit = Edit(), has_bad_line: Bool = false }

// `seen` has the opened accounts whose headings have come so far.
type Reader { opened: Set<Account>, seen: Set<Account> = Set(), blocks: List<Block> = [] }
  claim every block in @blocks {
    if block.account is some(account) { @opened.has(account) }
  }

fn Reader.add_heading(edit self, words: [Str]) {
  @blocks.push(Block { account: none })
  [kind, name] = words else fail BadLine { message: "expected one name after \"{words[0]}\"" }
  account = Account.read(kind, name)
  if not @opened.has(account) { fail BadLine { message: "{account} isn't being edited" } }
  if not @seen.add(account) { fail BadLine { message: "{account} is listed twice" } }
  @blocks[@blocks.size - 1].account = account
}

fn Reader.add_setting(edit self, words: [Str], line_number: Int) {
  edit block = @blocks.last()
    else fail BadLine { message: "expected a heading, such as \"user NAME\"" }
  block.settings.add_setting(words, line_number) catch bad {
    block.has_bad_line = true
    fail bad
  }
}

// Returns the limits that differ from the `shown` ones, or fails with every Problem in the text.
// A setting or a block that was deleted stays as it was.
pub fn read(text: Str, shown: State, accounts: [Account]) -> Wanted {
  // Whatever is typed, it can only change the accounts that were opened.
  claim if succeeds {
    every account, limits in result { accounts.has(account) and limits != shown.limits(account) }
  }

  var reader = Reader { opened: Set.of(accounts) }, problems = List<Problem>()
  for index, line in text.lines() {
    words = lines.words_of(line)
    first = words.first() else continue
    {
      if Kind.from_name(first) is none {
        reader.add_setting(words, index + 1)
      } else {
        reader.add_heading(words)
      }
    } catch bad {
      problems.push(bad.at_index(index))
    }
  }

  var wanted: Wanted = Map()
  for block in reader.blocks {
    // With a line unread, comparing the block's levels could report a mistake that isn't there.
    if block.has_bad_line { continue }
    account = block.account else continue
    limits = block.settings.applied_to(shown.limits(account)) catch refused {
      problems.extend(refused.all)
      continue
    }

    if limits != shown.limits(account) { wanted[account] = limits }
  }

  if not problems.is_empty() {
    fail Problems { all: problems.sorted_by(problem => problem.line_number) }
  }

  wanted
}
