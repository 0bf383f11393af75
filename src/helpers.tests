// What the tests of several modules start from.
import time
import ./accounts { Account }
import ./changes { State, Wanted }
import ./lines { Problems }
import ./quota_file { QuotaFile }
import ./usage

// ann is within her limits, bo is over his soft level for space, and cy has no record.
pub const sample_quotas = """
  # The storage box
  user ann     space 5G 6G 7d -                     files 1000 2000 7d -
  user bo      space 1G 3G 7d 2027-02-27T12:00:00Z  files 1000 2000 7d -  # warned
  group staff  space 50G 60G 14d -                  files unlimited unlimited 7d -

  """

pub const sample_usage = "user ann 4G 800\nuser bo 2G 10\nuser cy 1G 5\ngroup staff 7G 815\n"

pub const sample_now = time.parse("2027-03-01T09:00:01Z") else panic("it's a valid time")

pub fn sample_state() -> State {
  State { file: QuotaFile.parse(sample_quotas), usage: usage.parse(sample_usage) }
}

pub fn user(name: Str) -> Account { Account.read("user", name) }

// Each problem that `attempt` fails with, after its line number.
pub fn problems_of<E>(attempt: fn() -> Wanted fails E | Problems) -> List<Text> {
  _ = attempt() catch Problems(problems) {
    return problems.all.map(problem => "{problem.line_number}: {problem.message}")
  }

  []
}
