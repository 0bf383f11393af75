import ./helpers { problems_of, sample_state, user }
import ./quota { Limit }

fn template_problems(text: Str) -> List<Text> {
  problems_of(() => apply(parse(text), sample_state(), [user("ann"), user("bo")]))
}

test "a template sets what it names, and leaves the rest" {
  state = sample_state()
  template = parse("# Students\nspace soft 2G  # was 5G\n\n  files grace 1h\r\n")
  wanted = apply(template, state, [user("ann"), user("bo")])
  expect wanted[user("ann")].space == Limit(:at(2 << 30), :at(6 << 30), 168h)
  expect wanted[user("bo")].space == Limit(:at(2 << 30), :at(3 << 30), 168h)
  expect wanted[user("bo")].files == Limit(:at(1000), :at(2000), 1h)
}

test "the order of the settings doesn't matter" {
  expect template_problems(each("space soft 9G\nspace hard 9G", "space hard 9G\nspace soft 9G"))
    == []
}

test "each limit that it would break is reported" {
  expect template_problems("space soft 4G\nspace grace 1d\nfiles hard 999") == [
    "3: for user ann, files hard (999) is below files soft (1000)",
    "1: for user bo, space hard (3G) is below space soft (4G)",
    "3: for user bo, files hard (999) is below files soft (1000)",
  ]
}

test "a unit that's set apart isn't dropped, which would leave a size in bytes" {
  expect template_problems("space soft 1 G") == [`1: expected three words, such as "space soft 5G"`]
}

test "no setting may be given twice" {
  (field, value) = each(("soft", "1000"), ("hard", "2000"), ("grace", "1d"))
  expect template_problems("files {field} {value}\n".repeat(2)) == ["2: files {field} is set twice"]
}

test "each line with a mistake is reported" {
  text = "user ann\ndisk soft 1G\nspace limit 1G\nfiles soft many\nspace soft 1G\nspace soft 1G"
  expect template_problems(text) == [
    `1: expected three words, such as "space soft 5G"`,
    `2: expected "space" or "files", but found "disk"`,
    `3: expected "soft", "hard" or "grace", but found "limit"`,
    `4: expected a whole number of files, or unlimited, but found "many"`,
    "6: space soft is set twice",
  ]
}
