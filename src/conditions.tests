import ./helpers { sample_now, user }
import ./quota_file { QuotaFile }
import ./usage

// Which of ann, bo, cy and di pass the test, at 2027-03-01T09:00:01Z.
fn passing(text: Str, quotas: Str, usage_text: Str) -> Text {
  state = State { file: QuotaFile.parse(quotas), usage: usage.parse(usage_text) }
  condition = Condition.read(text)
  names: List<Text> = ["ann", "bo", "cy", "di"]
  names.filter(name => condition.is_met_by(state, user(name), sample_now)).join(" ")
}

// cy has no record, and di has no usage.
fn compared(text: Str) -> Text {
  quotas = """
    user ann space 5120M 9G        168h - files 1000 2000 1d -
    user bo  space 10G   unlimited 1d   - files 3    3    2d -
    user di  space 0     1G        8d   - files 0    0    3d -
    """
  passing(text, quotas, "user ann 4608M 899\nuser bo 10G 1\nuser cy 1G 0")
}

test compared {
  "space soft = 5G"        => "ann"
  "space soft != 5G"       => "bo cy di"
  "space soft < 5G"        => "di"
  "space soft <= 5G"       => "ann di"
  "space soft > 5G"        => "bo cy"
  " space  soft\t>= 5g "   => "ann bo cy"
  "space hard = unlimited" => "bo cy"
  "space hard < unlimited" => "ann di"
  "space hard > unlimited" => ""
  "files hard = 2000"      => "ann"
  "space grace = 7d"       => "ann cy"
  "files grace < 49h"      => "ann bo"
  "space used = 4.5G"      => "ann"
  "files used = 0"         => "cy"
  "files used != 1"        => "ann cy"
  "space used < unlimited" => "ann bo cy"
  "space used = 90%"       => "ann"
  "space used >= 90%"      => "ann bo"
  "space used != 100%"     => "ann"
  "space used < 150%"      => "ann bo"
  "files used >= 90%"      => ""
  "files used > 33%"       => "ann bo"
  "files used = 33%"       => ""
}

test "the largest numbers are compared exactly" {
  most = Int.max_value()
  quotas = "user ann space 0 0 7d - files {most} {most} 7d -"
  used = "user ann 0 {most - 1}"
  expect passing("files soft > {most}", quotas, used) == "bo cy di"
  expect passing("files used < {each(100, most)}%", quotas, used) == "ann"
  expect passing("files used > 99%", quotas, used) == "ann"
  expect passing("space used = {each(0, most)}%", quotas, used) == "ann"
}

// ann's grace for space ends just now, and bo's for files in a second. bo's other start is left
// from an earlier excess. cy is over with no start on record, and di has no usage.
fn in_excess(text: Str) -> Text {
  quotas = """
    user ann space 5 9 1d 2027-02-28T09:00:01Z files 5 9 1d -
    user bo  space 5 9 1d 2020-01-01T00:00:00Z files 5 9 1d 2027-02-28T09:00:02Z
    user cy  space 5 9 0s -                    files 5 9 0s -
    user di  space 0 0 1d 2020-01-01T00:00:00Z files 0 0 1d 2020-01-01T00:00:00Z
    """
  passing(text, quotas, "user ann 6 5\nuser bo 5 6\nuser cy 6 6")
}

test in_excess {
  "over"          => "ann bo cy"
  "space over"    => "ann cy"
  "files over"    => "bo cy"
  "expired"       => "ann"
  "space expired" => "ann"
  "files expired" => ""
}

test "a grace period that begins or ends far in the future hasn't expired" {
  grace = each("0s 9999-12-31T23:59:59Z", "13000000d 2020-01-01T00:00:00Z")
  expect passing("expired", "user ann space 0 0 {grace} files 0 0 7d -", "user ann 1 0") == ""
}

test "anything else is a bad test" {
  text = each(
    "",
    "space",
    "soft over",
    "over space",
    "Over",
    "over # now",
    "over expired",
    "soft = 5G",
    "space soft 5G",
    "space soft=5G",
    "space soft == 5G",
    "space soft = 5 G",
    "disk soft = 5G",
    "space size = 5G",
    "space soft > 90%",
    "files hard > 90%",
    "space grace > 90%",
    "space grace = unlimited",
    "space grace = 7",
    "files soft = 1K",
    "files used > -1",
    "space used > 90.5%",
    "space used > -1%",
    "space used > +1%",
    "space used > %",
    "space used > 9%%",
    "space used > 9223372036854775808%",
  )

  expect Condition.read(text) fails BadLine { .. }
}
