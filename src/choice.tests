import ./helpers { sample_state, user }
import ./usage

const everyone = Choice { kind: :user, names: [], excepted: [], accepts_new: false }

fn names_of(choice: Choice) -> Text {
  usage = usage.parse("user ed 0 0\ngroup ann 0 0\nuser bo 2G 10\nuser cy 1G 5")
  choice.accounts(State { ..sample_state(), usage }).map(account => "{account.name}").join(" ")
}

test "with no names, it's everyone of that kind, in the order of quotas and then of usage" {
  expect names_of(everyone) == "ann bo ed cy"
  expect names_of(Choice { ..everyone, kind: :group }) == "staff ann"
}

test "names keep their order, and count once" {
  expect names_of(Choice { ..everyone, names: ["cy", "ann", "cy"] }) == "cy ann"
}

test "whoever is excepted is left out, named or not" {
  expect names_of(Choice { ..everyone, excepted: ["cy", "ann", "cy"] }) == "bo ed"
  expect names_of(Choice { ..everyone, names: ["cy", "ann"], excepted: ["cy", "bo"] }) == "ann"
}

test "an excepted name has to be in a file as that kind, even if new names are accepted" {
  choice = Choice { kind: :user, names: ["di"], excepted: ["di", "staff", "di"], accepts_new: true }
  expect names_of(choice) fails UnknownExcepted { accounts: [user("di"), user("staff")] }
}
