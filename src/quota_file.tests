import ./helpers { user }
import ./lines { Problem }
import ./quota { Level }

const ann_line = "user\tann space 5120M 6g 168h 2027-01-03T10:00:00+01:00 files 10 unlimited 7d -"
const staff_line = "group ann space 0 0 0s - files 1 2 1h -"
const sample = "# Quotas\r\n\n{ann_line}  # the boss\r\n{staff_line}"

fn small_record() -> Record {
  quota = Quota { limit: Limit(:at(1), :at(2), 1h) }
  Record { space: quota, files: quota }
}

const small_text = "space 1B 2B 1h -  files 1 2 1h -"

test "reads each account's record" {
  file = QuotaFile.parse(sample)
  expect file.records.size == 2
  expect file.records[user("ann")] == Record {
    space: Quota {
      limit: Limit(:at(5 << 30), :at(6 << 30), 168h),
      grace_start: time.parse("2027-01-03T09:00:00Z"),
    },
    files: Quota { limit: Limit(:at(10), :unlimited, 168h) },
  }
}

test "with no changes, the file is the same" {
  text = each("", "\n", sample, "{sample}\n")
  expect QuotaFile.parse(text).text_with(Map()) == text
}

test "a changed record keeps its place and its comment" {
  changed = Map.of_pairs([(user("ann"), small_record())])
  expect QuotaFile.parse(sample).text_with(changed)
    == "# Quotas\r\n\nuser ann  {small_text}  # the boss\r\n{staff_line}"
}

test "an untouched line keeps its white space" {
  body = each("", "# a comment", staff_line, "{staff_line}\t#  a comment")
  untouched = each("", "  ", "\t") + body + each("", " \t", "\r")
  changed = Map.of_pairs([(user("ann"), small_record()), (user("bo"), small_record())])
  ann = "user ann  {small_text}"
  bo = "user bo  {small_text}"
  expect QuotaFile.parse("{untouched}\n{ann_line}").text_with(changed)
    == "{untouched}\n{ann}\n{bo}\n"
  expect QuotaFile.parse("{ann_line}\n{untouched}\n").text_with(changed)
    == "{ann}\n{untouched}\n{bo}\n"
}

test "a byte-order mark is skipped, and stays in the file" {
  changed = Map.of_pairs([(user("ann"), small_record())])
  above = each("", "\n", "# Quotas\n", "{staff_line}\n")
  expect QuotaFile.parse("\u{feff}{above}{ann_line}").text_with(changed)
    == "\u{feff}{above}user ann  {small_text}"
}

test "a rewritten line keeps a grace start, to the microsecond" {
  start = each("0000-01-01T00:00:00Z", "1969-12-31T23:59:59.5Z", "9999-12-31T23:59:59.999999Z")
  line = "user ann  space 1B 2B 1h {start}  files 3 4 2h 2027-01-03T09:00:00Z"
  file = QuotaFile.parse(line)
  expect file.text_with(file.records) == line
}

test "a new account gets a line of its own at the end" {
  changed = Map.of_pairs([(user("bo"), small_record())])
  expect QuotaFile.parse("").text_with(changed) == "user bo  {small_text}\n"
  expect QuotaFile.parse(sample + each("", "\n")).text_with(changed)
    == "{sample}\nuser bo  {small_text}\n"
}

test "every new account gets a line" {
  changed = Map.of(["cy", "ann", "bo"], name => (user(name), small_record()))
  expect QuotaFile.parse(ann_line).text_with(changed)
    == "user ann  {small_text}\nuser cy  {small_text}\nuser bo  {small_text}\n"
}

test "what's written reads back" (account: Account, a: Level, b: Level, hours: u16, start: u32?) {
  limit = if a.is_above(b) { Limit(b, a, 1h * hours) } else { Limit(a, b, 1h * hours) }
  quota = Quota { limit, grace_start: start.map(seconds => Moment.from_seconds(seconds)) }
  record = small_record()
  changed = Map.of_pairs([
    (account, each(Record { ..record, space: quota }, Record { ..record, files: quota })),
  ])
  expect QuotaFile.parse(QuotaFile.parse("").text_with(changed)).records == changed
}

fn second_line_problem(line: Str) -> Text {
  _ = QuotaFile.parse("{staff_line}\n{line}\n") catch Problem { line_number: 2, message } {
    return message
  }

  "accepted"
}

test second_line_problem {
  staff_line                                    => "group ann is listed twice"
  "user bo space 1 2 1h -"                      => "expected {layout}"
  "{staff_line} 7d"                             => "expected {layout}"
  "user b\u{7f}o space 1 2 1h - files 1 2 1h -" => "expected a name, but found \"b\u{7f}o\""
  "person bo space 1 2 1h - files 1 2 1h -"     => `expected "user" or "group", but found "person"`
  "user bo files 1 2 1h - space 1 2 1h -"       => `expected "space", but found "files"`
  "user bo space 1 2 1h - space 1 2 1h -"       => `expected "files", but found "space"`
  "user bo space 2K 1K 1h - files 1 2 1h -"     => "space hard (1K) is below space soft (2K)"
  "user bo space 1 2 1h - files 1K 2 1h -"      => `expected a whole number of files, or unlimited, but found "1K"`
  "user bo space 1 2 1 - files 1 2 1h -"        => `expected a period such as 7d, 12h, 30m or 0s, but found "1"`
  "user bo space 1 2 1h now files 1 2 1h -"     => `expected a time such as 2027-01-03T09:00:00Z, or -, but found "now"`
}
