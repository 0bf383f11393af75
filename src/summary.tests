import ./helpers { sample_now, sample_state, user }
import ./template

fn summary_for(name: Str, settings: Str) -> Text {
  state = sample_state()
  text(state, template.apply(template.parse(settings), state, [user(name)]), sample_now)
}

expect summary_for("ann", "space soft 5120M") == ""
expect summary_for("bo", "files hard unlimited") == "user bo\n  files hard: 2000 -> unlimited\n"

test "it says when grace begins, and warns of a hard level below usage" {
  expect summary_for("ann", "space soft 3G\nspace grace 36h\nfiles soft 0\nfiles hard 799") == """
    user ann
      space soft: 5G -> 3G
      space grace: 7d -> 36h
      space: 4G in use, so grace begins now, and lasts 36h
      files soft: 1000 -> 0
      files hard: 2000 -> 799
      files: 800 in use, so grace begins now, and lasts 7d
      warning: files: 800 in use, above the hard level, so no more can be added

    """
}

test "it says when a shorter period has already run out" {
  expect summary_for("bo", "space grace 1d") == """
    user bo
      space grace: 7d -> 1d
      space: 2G in use, still over; grace began 2027-02-27T12:00:00Z, ran out 2027-02-28T12:00:00Z

    """
}

test "it says when grace is cleared" {
  expect summary_for("bo", "space soft 2G") == """
    user bo
      space soft: 1G -> 2G
      space: 2G in use, within the soft level, so grace is cleared

    """
}
