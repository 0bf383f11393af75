import ./helpers { sample_now, sample_state, user }
import ./usage

const everyone = Choice { kind: :user, names: [], conditions: [], excepted: [], accepts_new: false }

fn names_of(choice: Choice) -> Text {
  usage = usage.parse("user ed 0 0\ngroup ann 0 0\nuser bo 2G 10\nuser cy 1G 5")
  chosen = choice.accounts(State { ..sample_state(), usage }, sample_now)
  chosen.map(account => "{account.name}").join(" ")
}

test "with no names, it's everyone of that kind, in the order of quotas and then of usage" {
  expect names_of(everyone) == "ann bo ed cy"
  expect names_of(Choice { ..everyone, kind: :group }) == "staff ann"
}

test "names keep their order, and count once" {
  expect names_of(Choice { ..everyone, names: ["cy", "ann", "cy"] }) == "cy ann"
}

test "whoever is excepted is left out, named or not" {
  expect names_of(Choice { ..everyone, excepted: ["cy", "ann", "cy"] }) == "bo ed"
  expect names_of(Choice { ..everyone, names: ["cy", "ann"], excepted: ["cy", "bo"] }) == "ann"
}

test "an excepted name has to be in a file as that kind, even if new names are accepted" {
  choice = Choice { ..everyone, names: ["di"], excepted: ["di", "staff", "di"], accepts_new: true }
  expect names_of(choice) fails UnknownExcepted { accounts: [user("di"), user("staff")] }
}

fn passing(tests: [Str]) -> Choice {
  Choice { ..everyone, conditions: tests.map(text => Condition.read(text)) }
}

test "every test has to pass, and tests narrow the names in their order" {
  expect names_of(passing(["space used > 0"])) == "bo cy"
  expect names_of(passing(["space used > 0", "files used < 10"])) == "cy"
  expect names_of(Choice { ..passing(["space used > 0"]), names: ["cy", "ed", "bo"] }) == "cy bo"
}

test "a name that's in neither file is refused, whether or not it would pass the tests" {
  (condition, chosen) = each(("over", "bo"), ("space soft = unlimited", "di"))
  choice = Choice { ..passing([condition]), names: ["di", "bo", "di"] }
  expect names_of(choice) fails Unknown { accounts: [user("di")] }
  expect names_of(Choice { ..choice, accepts_new: true }) == chosen
}
