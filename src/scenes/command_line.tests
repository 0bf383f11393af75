// Command lines that are wrong, or only look it.
import server/scenarios { CommandResult, read_file, run_command, write_file }
import ../main { with_tool }
import ./set_ups { Small, all_on_5g, saved, set_up_three }

// Expects an exit with 2, although reading any of the files would have failed with 1.
fn expect_wrong_command_line(arguments: Str, message: Str) {
  outcome = run_command("-d nowhere {arguments}")
  expect outcome.exit_code == 2 and outcome.stdout == "" and outcome.stderr.contains(message)
}

test "options that don't go together are refused before any file is read" with scenarios {
  with_tool(() => {
    expect_wrong_command_line("--all ann", "--all can't be used with names")
    expect_wrong_command_line("{each("--all", "--where over")} --new", "--new needs a NAME")
    expect_wrong_command_line("--all --list {each("-t missing", "--dry-run")}", "--list can't be")
    expect_wrong_command_line(each("", "-t missing", "--list", "--except ann"), "expected a NAME")
    expect_wrong_command_line("--undo", "expected a NAME")
    for other in ["-t missing", "--list", "--list --dry-run"] {
      expect_wrong_command_line("--undo {other} staff", "--undo can't be used with")
    }
  })
}

test "a bad test is quoted before any file is read" with scenarios {
  with_tool(() => {
    expect_wrong_command_line(
      "--where over --where 'space soft > 90%' -t missing",
      `bad test "space soft > 90%": expected a size such as 500M or 1.5G, or unlimited, but found`,
    )

    expect_wrong_command_line("--where ''", `bad test "": expected "over", "expired", or four`)
  })
}

test "a name that couldn't be read back is refused" with scenarios {
  with_tool(() => {
    expect run_command(
      "--new -t tight {each("", "''", "'a b'", "'a#b'", "'a\nb'", "'a\u{a0}b'")}"
    ).exit_code == 2
  })
}

const repeat_except = "Repeat --except for each name to leave out, or put the names first"

test "a name straight after --except NAME is a wrong command line" with scenarios {
  with_tool(() => {
    set_up_three(all_on_5g)
    outcome = run_command("--where 'space soft = 5G' -t lower --except bo cy")
    expect read_file("quotas") == all_on_5g
    expect outcome.exit_code == 2
      and outcome.stdout == ""
      and outcome.stderr.contains(repeat_except)
    expect_wrong_command_line("--list ann --except=bo cy", repeat_except)
    expect_wrong_command_line("--all --except bo cy", repeat_except)
  })
}

test "--except can be repeated, and names can follow --" with scenarios {
  with_tool(() => {
    set_up_three(all_on_5g)
    expect run_command("--list ann --except bo -- bo cy") == CommandResult { stdout: "ann\ncy\n" }
    expect run_command("--where 'space soft = 5G' -t lower --except bo --except cy")
      == CommandResult {
        stdout: """
          user ann
            space soft: 5G -> 3G
            space: 4G in use, so grace begins now, and lasts 7d
          Total: chosen 1, changed 1, grace begins 1, grace ran out 0, above hard 0
          {saved}
          """,
      }
  })
}

// Some of these look a little like options.
const odd_names: List<Text> = ["ann", "bo", "-", "-3", "+x"]

type Piece = name(Small) | except(Small, is_joined: Bool) | flag | option_and_value
type Pieces = List<Piece> where it.size <= 6

test "wherever the names and exceptions come, the choice is the one that they seem to make" (
  pieces: Pieces,
  after_dashes: List<Small>,
) with scenarios {
  with_tool(() => {
    write_file("quotas", "")
    write_file("usage", odd_names.map(name => "user {name} 0 0\n").join(""))
    var arguments = "--list --where 'space used = 0'", is_ambiguous = false
    var named = List<Text>(), spared = List<Text>()
    for index, piece in pieces {
      match piece {
        :name(at) => {
          arguments.add(" {odd_names[at]}")
          named.push_unique(odd_names[at])
          if index > 0 and pieces[index - 1] is :except(_, _) { is_ambiguous = true }
        }
        :except(at, is_joined) => {
          arguments.add(" --except{if is_joined { "=" } else { " " }}{odd_names[at]}")
          spared.push(odd_names[at])
        }
        :flag => arguments.add(" --list")
        :option_and_value => arguments.add(" -d .")
      }
    }

    if not after_dashes.is_empty() { arguments.add(" --") }
    for at in after_dashes {
      arguments.add(" {odd_names[at]}")
      named.push_unique(odd_names[at])
    }

    if is_ambiguous {
      expect_wrong_command_line(arguments, repeat_except)
    } else {
      if named.is_empty() { named = odd_names }
      stdout = named.filter(name => not spared.has(name)).map(name => "{name}\n").join("")
      expect run_command(arguments) == CommandResult { stdout }
    }
  })
}

test "after --, even --except is a name" with scenarios {
  with_tool(() => {
    expect run_command("--list --new -- --except bo cy --except=bo ann")
      == CommandResult { stdout: "--except\nbo\ncy\n--except=bo\nann\n" }
  })
}
