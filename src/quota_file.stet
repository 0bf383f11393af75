// The quota file, which has a line for each account:
//
//     user ann  space 5G 6G 7d 2027-01-03T09:00:00Z  files 1000 unlimited 7d -
part proofs/quota_file

import time
import ./accounts { Account }
import ./lines { BadLine, byte_order_mark, unexpected }
import ./quota { Limit, Quota }
import ./units { ByResource, Resource }

pub type Record = ByResource<Quota>

// `account` is none for a comment or a blank line.
type Line { text: Text, account: Account? }
  claim not @text.has('\n')
  claim if @account is some(account) { is_line_of(@text, account) }

// It keeps the text of each line, so that a record that isn't changed is never rewritten.
pub type QuotaFile { lines: List<Line>, pub readonly records: Map<Account, Record> }
  claim every account, _ in @records {
    any line in @lines { line.account == account }
  }

// The lines that were read, without their line feeds.
pub spec fn QuotaFile.source_lines(self) -> [[u8]] { @lines.map(line => line.text.bytes) }

// Whether the line begins with this account's kind and name.
pub spec fn is_line_of(line: [u8], account: Account) -> Bool {
  words = (line.strip_prefix(byte_order_mark) else line).cut('#').0.word_list()
  words.size >= 2 and words[0] == account.kind.name and words[1] == account.name
}

// Every line is in `written`, byte for byte and with the same line number, unless it's the line of
// a changed account. An empty last line is just the end of the file, where new accounts go.
pub spec fn keeps_other_lines(was: [[u8]], written: [u8], changed: Map<Account, Record>) -> Bool {
  next = written.parts('\n')
  next.size >= was.size and every index, line in was {
    next[index] == line
      or (line.size == 0 and index == was.size - 1)
      or any account, _ in changed { is_line_of(line, account) }
  }
}

spec fn begins_with(line: [u8], start: [u8]) -> Bool {
  line.starts_with(start) or line.starts_with(byte_order_mark.bytes + start)
}

spec fn has_line_starting(text: [u8], start: [u8]) -> Bool {
  any line in text.parts('\n') { begins_with(line, start) }
}

const layout = "user|group NAME space SOFT HARD GRACE START files SOFT HARD GRACE START"
const no_start = "-"

fn parse_quota(resource: Resource, words: [Str]) -> Quota {
  [label, soft, hard, grace, start] = words else panic("a quota has five words")
  if label != resource.name { fail unexpected(label, "\"{resource.name}\"") }
  limit = Limit(
    resource.read_level(soft),
    resource.read_level(hard),
    units.read_period(grace),
  ) catch quota.HardBelowSoft(levels) {
    fail BadLine { message: resource.hard_below_soft_text(levels) }
  }

  if start == no_start { return Quota { limit } }
  grace_start = time.parse(start)
    else fail unexpected(start, "a time such as 2027-01-03T09:00:00Z, or {no_start}")
  Quota { limit, grace_start }
}

fn parse_record(words: [Str]) -> (Account, Record) {
  if words.size != 12 { fail BadLine { message: "expected {layout}" } }
  account = Account.read(words[0], words[1])
  space = parse_quota(:space, words[2..7])
  files = parse_quota(:files, words[7..])
  (account, Record { space, files })
}

fn QuotaFile.add_line(edit self, text: Str) {
  proved require not text.has('\n')
  claim if succeeds { @source_lines() == (old self).source_lines() + [text.bytes] }

  words = lines.words_of(text)
  if words.is_empty() {
    @lines.push(Line { text, account: none })
    return
  }

  (account, record) = parse_record(words)
  if @records.has(account) { fail BadLine { message: "{account} is listed twice" } }
  @records[account] = record
  @lines.push(Line { text, account })
}

// Fails with the first line's Problem.
pub fn QuotaFile.parse(text: Str) -> QuotaFile {
  claim if succeeds { result.source_lines() == text.parts('\n') }

  var file = QuotaFile { lines: [], records: Map() }
  for index, line in text.split('\n').list() {
    file.add_line(line) catch bad { fail bad.at_index(index) }
  }

  file
}

fn quota_text(resource: Resource, record: Record) -> Text {
  claim not result.has('\n')

  Quota { limit, grace_start } = record.of(resource)
  levels = "{resource.level_text(limit.soft)} {resource.level_text(limit.hard)}"
  start = grace_start.map(start => units.time_text(start)) else no_start
  "{resource.name} {levels} {units.period_text(limit.grace)} {start}"
}

fn record_text(account: Account, record: Record) -> Text {
  claim not result.has('\n')

  proof accounts.name_is_on_one_line(account.name)
  "{account}  {quota_text(:space, record)}  {quota_text(:files, record)}"
}

fn Line.text_with(self, changed: Map<Account, Record>) -> Text {
  account = @account else return @text
  record = changed.get(account) else return @text
  lines.with_words(@text, record_text(account, record))
}

fn QuotaFile.lines_with(self, changed: Map<Account, Record>) -> List<Text> {
  // Every line stays in its place, and is the same as before unless its account was changed.
  claim result.size == @lines.size
  claim every text in result { not text.has('\n') }
  claim every index, line in @lines {
    result[index] == line.text or (line.account is some(account) and changed.has(account))
  }

  // A changed account's line begins with its new record.
  claim every index, line in @lines {
    if line.account is some(account) and changed.get(account) is some(record) {
      begins_with(result[index], record_text(account, record))
    }
  }

  @lines.map(line => line.text_with(changed))
}

spec fn QuotaFile.is_new_record(self, line: [u8], changed: Map<Account, Record>) -> Bool {
  any account, record in changed {
    not @records.has(account) and line == record_text(account, record)
  }
}

// The whole file, with these records in place of the old ones. New accounts go at the end.
pub fn QuotaFile.text_with(self, changed: Map<Account, Record>) -> Text {
  claim keeps_other_lines(@source_lines(), result, changed)

  // No changed record is left out.
  claim every account, record in changed { has_line_starting(result, record_text(account, record)) }

  // No line is added but the record of an account that had none.
  claim every index, line in result.parts('\n') {
    index < @lines.size or line.size == 0 or @is_new_record(line, changed)
  }

  new_lines = @lines_with(changed)
  var text = new_lines.join("\n")
  spec rows = new_lines.map(line => line.bytes)
  proof join_splits_back(rows)
  for account, record in changed {
    invariant begins_with_lines(text, rows)
    invariant every done, written in changed {
      if @records.has(done) or not _rest.has(done) {
        has_line_starting(text, record_text(done, written))
      }
    }

    invariant every index, row in text.parts('\n') {
      index < @lines.size or row.size == 0 or @is_new_record(row, changed)
    }

    if @records.has(account) { continue }
    line = record_text(account, record)
    proof added_line_keeps_lines(text, line, rows)
    if not text.is_empty() and not text.ends_with("\n") { text.add("\n") }
    text.add("{line}\n")
  }

  text
}
