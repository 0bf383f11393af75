import ./helpers { sample_now, sample_state, user }
import ./template
import ./usage

fn summary_for(name: Str, settings: Str) -> Text {
  state = sample_state()
  text(state, template.apply(template.parse(settings), state, [user(name)]), sample_now)
}

expect summary_for("ann", "space soft 5120M") == ""
expect summary_for("bo", "files hard unlimited") == "user bo\n  files hard: 2000 -> unlimited\n"

test "it says when grace begins, and warns of a hard level below usage" {
  expect summary_for("ann", "space soft 3G\nspace grace 36h\nfiles soft 0\nfiles hard 799") == """
    user ann
      space soft: 5G -> 3G
      space grace: 7d -> 36h
      space: 4G in use, so grace begins now, and lasts 36h
      files soft: 1000 -> 0
      files hard: 2000 -> 799
      files: 800 in use, so grace begins now, and lasts 7d
      warning: files: 800 in use, above the hard level, so no more can be added

    """
}

// The warnings for ann, whose hard level is 2000 files, when she keeps this many.
fn warnings_for(files: Int, settings: Str) -> List<Text> {
  state = State { ..sample_state(), usage: usage.parse("user ann 0 {files}") }
  summary = text(state, template.apply(template.parse(settings), state, [user("ann")]), sample_now)
  summary.lines().filter(line => line.contains("warning")).map(line => copy line.trim())
}

test "it warns of usage above the hard level, whichever part of that limit changes" {
  settings = each("files soft 900", "files grace 1d", "files hard 1500", "files hard 2500")
  expect warnings_for(2501, settings)
    == ["warning: files: 2501 in use, above the hard level, so no more can be added"]
}

test "it doesn't warn at the hard level, or of a limit that isn't changed" {
  expect warnings_for(2000, "files soft 900") == []
  expect warnings_for(2501, each("files hard 2501", "files hard unlimited", "space soft 1G")) == []
}

test "it says when a shorter period has already run out" {
  expect summary_for("bo", "space grace 1d") == """
    user bo
      space grace: 7d -> 1d
      space: 2G in use, still over; grace began 2027-02-27T12:00:00Z, ran out 2027-02-28T12:00:00Z

    """
}

test "it says when grace is cleared" {
  expect summary_for("bo", "space soft 2G") == """
    user bo
      space soft: 1G -> 2G
      space: 2G in use, within the soft level, so grace is cleared

    """
}

fn total_for(settings: Str) -> Text {
  state = sample_state()
  wanted = template.apply(template.parse(settings), state, [user("ann"), user("bo"), user("cy")])
  total_line(state, wanted, 3, sample_now)
}

test "the total counts accounts, and not limits" {
  expect total_for("space soft 0\nspace hard 0\nfiles soft 0\nfiles hard 0")
    == "Total: chosen 3, changed 3, grace begins 3, grace ran out 0, above hard 3\n"
}

test "the total goes by the new grace period, and only by limits that change" {
  expect total_for("space grace 1d")
    == "Total: chosen 3, changed 3, grace begins 0, grace ran out 1, above hard 0\n"
  expect total_for("space grace 7d\nfiles soft 1000")
    == "Total: chosen 3, changed 1, grace begins 0, grace ran out 0, above hard 0\n"
}

test "grace of no length is counted as beginning, as its paragraph says" {
  expect total_for("files soft 10\nfiles grace 0s")
    == "Total: chosen 3, changed 3, grace begins 1, grace ran out 0, above hard 0\n"
}
