import time
import ./changes { Limits }
import ./helpers { problems_of, sample_now, sample_state, user }
import ./quota { Limit }
import ./quota_file { QuotaFile, Record }
import ./usage

fn read_for_ann_and_bo(text: Str) -> Wanted {
  read(text, sample_state(), [user("ann"), user("bo")])
}

fn sheet_problems(text: Str) -> List<Text> { problems_of(() => read_for_ann_and_bo(text)) }

test "the text shows usage beside each limit, and when grace began" {
  expect render(sample_state(), [user("bo")], sample_now) == """
    {help}
    user bo
      space soft   1G          # 2G in use, which is over
      space hard   3G          # 2G in use
      space grace  7d          # began 2027-02-27T12:00:00Z, ends 2027-03-06T12:00:00Z
      files soft   1000        # 10 in use
      files hard   2000        # 10 in use
      files grace  7d          # not begun

    """
}

test "the text says that a grace period ran out, from the moment that it did" {
  end = time.parse("2027-03-06T12:00:00Z") else panic("it's a valid time")
  (now, verb) = each((end - 1s, "ends"), (end, "ran out"), (end + 1s, "ran out"))
  expect render(sample_state(), [user("bo")], now)
    .contains("# began 2027-02-27T12:00:00Z, {verb} 2027-03-06T12:00:00Z\n")
}

test "each resource has its own notes, and being at a level isn't being over it" {
  state = State {
    file: QuotaFile.parse("group lab space 1K 2K 1d - files 5 9 2h 2027-03-01T06:00:00Z"),
    usage: usage.parse("group lab 2K 10"),
  }

  expect render(state, [Account.read("group", "lab")], sample_now) == """
    {help}
    group lab
      space soft   1K          # 2K in use, which is over
      space hard   2K          # 2K in use
      space grace  1d          # not begun
      files soft   5           # 10 in use, which is over
      files hard   9           # 10 in use, which is over
      files grace  2h          # began 2027-03-01T06:00:00Z, ran out 2027-03-01T08:00:00Z

    """
}

test "a start that no longer counts is shown as such" {
  state = State { ..sample_state(), usage: usage.parse(each("user bo 0 0", "user bo 1G 10")) }
  expect render(state, [user("bo")], sample_now)
    .contains("# began 2027-02-27T12:00:00Z, but usage is back within the soft level\n")
}

test "with no line in usage, the text says so, and doesn't judge a start" {
  state = State { ..sample_state(), usage: usage.parse("group bo 1 1") }
  expect render(state, [user("bo")], sample_now) == """
    {help}
    user bo
      space soft   1G          # no line in usage
      space hard   3G          # no line in usage
      space grace  7d          # began 2027-02-27T12:00:00Z
      files soft   1000        # no line in usage
      files hard   2000        # no line in usage
      files grace  7d          # not begun

    """

  expect render(state, [user("nobody")], sample_now).count("# no line in usage\n") == 4
}

test "only the accounts whose values were changed are returned" {
  state = sample_state()
  text = render(state, [user("ann"), user("bo")], sample_now)
  edited = text.replace("soft   1G", "soft 512M").replace("5G", "5120M").replace("began", "x")
  space = Limit(:at(512 << 20), :at(3 << 30), 168h)
  expect read_for_ann_and_bo(edited)
    == Map.of_pairs([(user("bo"), Limits { ..state.limits(user("bo")), space })])
}

test "text that's deleted changes nothing" {
  expect read_for_ann_and_bo(each("", "user bo", "user ann\nspace hard 6G")).is_empty()
}

test "text that isn't changed changes nothing" (account: Account, a: Level, b: Level, hours: u16) {
  limit = if a.is_above(b) { Limit(b, a, 1h * hours) } else { Limit(a, b, 1h * hours) }
  record = Record { space: Quota { limit }, files: Quota { limit } }
  file = QuotaFile.parse(QuotaFile.parse("").text_with(Map.of_pairs([(account, record)])))
  state = State { file, usage: Map() }
  expect read(render(state, [account], sample_now), state, [account]).is_empty()
}

test sheet_problems {
  "space soft 1G"                            => [`1: expected a heading, such as "user NAME"`]
  "user\nuser ann bo"                        => [`1: expected one name after "user"`, `2: expected one name after "user"`]
  "user cy\nspace soft 9G"                   => ["1: user cy isn't being edited"]
  "group ann"                                => ["1: group ann isn't being edited"]
  "user ann\nuser bo\nuser ann"              => ["3: user ann is listed twice"]
  "user ann\nfiles grace 1d\nfiles grace 2d" => ["3: files grace is set twice"]
  "user ann\nspace soft unlimited"           => ["2: space hard (6G) is below space soft (unlimited)"]
}

test "a mistake in one block doesn't hide those in the next" {
  first = each("user cy\nspace soft 1G", "user ann\nspace soft")
  expect sheet_problems("{first}\nuser bo\nspace soft 7G\nfiles hard 1")[1..] == [
    "4: space hard (3G) is below space soft (7G)",
    "5: files hard (1) is below files soft (1000)",
  ]
}

test "mistakes are reported in the order of their lines" {
  expect sheet_problems("user ann\nspace soft 7G\nuser bo\nspace soft 7G\nspace hard 8GG") == [
    "2: space hard (6G) is below space soft (7G)",
    `5: expected a size such as 500M or 1.5G, or unlimited, but found "8GG"`,
  ]
}
