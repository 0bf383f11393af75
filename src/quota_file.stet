// The quota file, which has a line for each account:
//
//     user ann  space 5G 6G 7d 2027-01-03T09:00:00Z  files 1000 unlimited 7d -
import time
import ./accounts { Account }
import ./lines { BadLine, unexpected }
import ./quota { Limit, Quota }
import ./units { ByResource, Resource }

pub type Record = ByResource<Quota>

// `account` is none for a comment or a blank line.
data Line { text: Text, account: Account? }

// It keeps the text of each line, so that a record that isn't changed is never rewritten.
pub type QuotaFile { lines: List<Line>, pub readonly records: Map<Account, Record> }

const layout = "user|group NAME space SOFT HARD GRACE START files SOFT HARD GRACE START"
const no_start = "-"

fn parse_quota(resource: Resource, words: [Str]) -> Quota {
  [label, soft, hard, grace, start] = words else panic("a quota has five words")
  if label != resource.name { fail unexpected(label, "\"{resource.name}\"") }
  limit = Limit(
    resource.read_level(soft),
    resource.read_level(hard),
    units.read_period(grace),
  ) catch quota.HardBelowSoft(levels) {
    fail BadLine { message: resource.hard_below_soft_text(levels) }
  }

  if start == no_start { return Quota { limit } }
  grace_start = time.parse(start)
    else fail unexpected(start, "a time such as 2027-01-03T09:00:00Z, or {no_start}")
  Quota { limit, grace_start }
}

fn parse_record(words: [Str]) -> (Account, Record) {
  if words.size != 12 { fail BadLine { message: "expected {layout}" } }
  account = Account.read(words[0], words[1])
  space = parse_quota(:space, words[2..7])
  files = parse_quota(:files, words[7..])
  (account, Record { space, files })
}

fn QuotaFile.add_line(edit self, text: Str) {
  words = lines.words_of(text)
  if words.is_empty() {
    @lines.push(Line { text, account: none })
    return
  }

  (account, record) = parse_record(words)
  if @records.has(account) { fail BadLine { message: "{account} is listed twice" } }
  @records[account] = record
  @lines.push(Line { text, account })
}

// Fails with the first line's Problem.
pub fn QuotaFile.parse(text: Str) -> QuotaFile {
  var file = QuotaFile { lines: [], records: Map() }
  for index, line in text.split('\n').list() {
    file.add_line(line) catch bad { fail bad.at_index(index) }
  }

  file
}

fn quota_text(resource: Resource, record: Record) -> Text {
  Quota { limit, grace_start } = record.of(resource)
  levels = "{resource.level_text(limit.soft)} {resource.level_text(limit.hard)}"
  start = grace_start.map(start => units.time_text(start)) else no_start
  "{resource.name} {levels} {units.period_text(limit.grace)} {start}"
}

fn record_text(account: Account, record: Record) -> Text {
  "{account}  {quota_text(:space, record)}  {quota_text(:files, record)}"
}

fn Line.text_with(self, changed: Map<Account, Record>) -> Text {
  account = @account else return @text
  record = changed.get(account) else return @text
  lines.with_words(@text, record_text(account, record))
}

fn QuotaFile.lines_with(self, changed: Map<Account, Record>) -> List<Text> {
  // Every line stays in its place, and is the same as before unless its account was changed.
  claim result.size == @lines.size
  claim every index, line in @lines {
    result[index] == line.text or (line.account is some(account) and changed.has(account))
  }

  @lines.map(line => line.text_with(changed))
}

// The whole file, with these records in place of the old ones. New accounts go at the end.
pub fn QuotaFile.text_with(self, changed: Map<Account, Record>) -> Text {
  var text = @lines_with(changed).join("\n")
  for account, record in changed {
    if @records.has(account) { continue }
    if not text.is_empty() and not text.ends_with("\n") { text.add("\n") }
    text.add("{record_text(account, record)}\n")
  }

  text
}
