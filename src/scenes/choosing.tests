// Who is chosen by names, --all, --where and --except, and the list and the total that show it.
import io
import server/scenarios { CommandResult, read_file, run_command, start_command, write_file }
import ../main { expect_refusal, line_of, run_with_editor_open, type_in_editor, with_tool }
import ./set_ups { dry, no_match, saved }

test "--all edits everyone who isn't excepted, and only they can refuse it" with scenarios {
  with_tool(() => {
    write_file("loose", "space soft 4G")
    expect_refusal("--all -t loose", [
      "loose:1: for user bo, space hard (3G) is below space soft (4G)",
    ])

    bo = line_of("user bo")
    expect run_command("--all --except bo -t loose").exit_code == 0
    expect line_of("user ann").contains("space 4G 6G") and line_of("user cy").contains("space 4G")
    expect line_of("user bo") == bo and line_of("group staff").contains("space 50G")
  })
}

test "an excepted name that's in neither file is refused before any editor" with scenarios {
  with_tool(() => {
    expect_refusal("{each("--all", "--all -t tight", "--new edd")} --except edd --except staff", [
      "user edd has no quota and no usage, so --except can't leave it out",
      "user staff has no quota and no usage, so --except can't leave it out",
    ])

    expect read_file("seen/1") is none
  })
}

test "if nobody is chosen, it says only that, and opens no editor" with scenarios {
  with_tool(() => {
    nobody = each("ann --except ann", "-g --all --except staff", "--where expired")
    expect run_command("{nobody} {each("", "-t tight")} {each("", "--dry-run")}") == no_match
    expect read_file("seen/1") is none and read_file("quotas.bak") is none

    expect_refusal("{nobody} -t missing", ["missing: no such file or folder"])
    write_file("bad", "space soft")
    expect_refusal("{nobody} -t bad", [`bad:1: expected three words, such as "space soft 5G"`])
  })
}

test "a name that's in neither file is refused even if it would fail a test" with scenarios {
  with_tool(() => {
    expect_refusal("{each("", "-t tight", "--list")} -g --where over staff labb", [
      "group labb has no quota and no usage. If the name is right, add --new",
    ])

    expect read_file("seen/1") is none
  })
}

test "the editor chooses when it opens, and saves for someone who no longer passes" with scenarios {
  with_tool(() => {
    type_in_editor(["soft   1000 => soft 900"])
    outcome = run_with_editor_open("--where over", () => {
      write_file("usage", "user ann 5.5G 800\nuser bo 1G 10\n")
    })

    expect outcome.exit_code == 0
    expect read_file("seen/1") is some(seen) and not seen.contains("user ann")
    expect line_of("user ann").contains("files 1000") and line_of("user bo").contains("files 900")
  })
}

const varied_quotas = """
  user cy space 5120M 9G 7d - files 1000 2000 7d -
  user ann space 5G 9G 7d 2020-01-03T09:00:00Z files 1000 2000 7d -
  group staff space 5G 9G 7d - files 1000 2000 7d -
  user bo space 10G 20G 7d - files 1000 2000 90000d 2020-01-03T09:00:00Z
  user di space 5G 9G 7d - files 1000 2000 7d -
  user ed space 5G 9G 7d - files 1000 2000 7d 2020-01-03T09:00:00Z

  """

const varied_usage = """
  user flo 50G 10
  user ann 6G 10
  user bo 9G 1500
  user cy 4608M 800
  user ed 1G 1000
  group staff 6G 10

  """

fn set_up_varied() {
  write_file("quotas", varied_quotas)
  write_file("usage", varied_usage)
  write_file("shrink", "space soft 3G\nspace hard 5G\nfiles soft 500\n")
}

test "--list prints the chosen names and nothing else" with scenarios {
  with_tool(() => {
    set_up_varied()
    (arguments, stdout) = each(
      ("--all", "cy\nann\nbo\ndi\ned\nflo\n"),
      ("--where 'space used >= 90%' --where 'files used < 1500'", "cy\nann\n"),
      ("--where expired ed bo ann", "ann\n"),
      ("--all --where over --except bo", "ann\n"),
      ("-g --where over", "staff\n"),
      ("--new zed cy", "zed\ncy\n"),
      ("--where 'files expired'", ""),
    )

    names = io.list_names(".")
    expect run_command("--list {arguments}") == CommandResult { stdout }
    expect io.list_names(".") == names and read_file("quotas") == varied_quotas
  })
}

test "a test of one resource ignores the other, and unlimited is above every size" with scenarios {
  with_tool(() => {
    write_file(
      "quotas",
      """
        user ann space 1G 6G 7d 2020-01-03T09:00:00Z files 1000 2000 7d -
        user bo space 5G 6G 7d - files 1000 2000 7d 2020-01-03T09:00:00Z
        user cy space 5G unlimited 7d - files 1000 2000 7d 2020-01-03T09:00:00Z
        user di space 5G 6G 7d - files 1000 2000 7d 2020-01-03T09:00:00Z

        """,
    )
    write_file("usage", "user ann 2G 1500\nuser bo 1G 1001\nuser cy 1G 1001\nuser di 1G 1000\n")
    expect run_command("--list --where 'files expired' --where 'space hard < unlimited'")
      == CommandResult { stdout: "bo\n" }
  })
}

test "a list refuses a name that's in neither file" with scenarios {
  with_tool(() => {
    expect_refusal("--list ann edd", [
      "user edd has no quota and no usage. If the name is right, add --new",
    ])

    expect_refusal("--list --all --except edd", [
      "user edd has no quota and no usage, so --except can't leave it out",
    ])
  })
}

test "a list ends quietly if nobody reads it" with scenarios {
  with_tool(() => {
    process = start_command("--list --all", has_piped_output: true)
    process.close_output()
    expect process.wait_for_exit(5m) == 0 and process.stderr() == ""
  })
}

const move_5g = "--where 'space soft = 5G' --except ed -t shrink"

const move_5g_summary = """
  user cy
    space soft: 5G -> 3G
    space hard: 9G -> 5G
    space: 4.5G in use, so grace begins now, and lasts 7d
    files soft: 1000 -> 500
    files: 800 in use, so grace begins now, and lasts 7d
  user ann
    space soft: 5G -> 3G
    space hard: 9G -> 5G
    space: 6G in use, still over; grace began 2020-01-03T09:00:00Z, ran out 2020-01-10T09:00:00Z
    warning: space: 6G in use, above the hard level, so no more can be added
    files soft: 1000 -> 500
  user di
    space soft: 5G -> 3G
    space hard: 9G -> 5G
    files soft: 1000 -> 500
    warning: no line in usage, so it counts as keeping nothing
  Total: chosen 3, changed 3, grace begins 1, grace ran out 1, above hard 1

  """

test "everyone on 5G is moved to 3G, with a total before the save" with scenarios {
  with_tool(() => {
    set_up_varied()
    expect_refusal("--all --except edd -t shrink", [
      "user edd has no quota and no usage, so --except can't leave it out",
    ])

    expect run_command("{move_5g} --dry-run") == CommandResult { stdout: move_5g_summary + dry }
    expect run_command(move_5g) == CommandResult { stdout: move_5g_summary + saved }
    expect run_command(move_5g) == no_match
    expect read_file("quotas.bak") == varied_quotas
  })
}

test "an empty summary has a total too, unless names alone chose the accounts" with scenarios {
  with_tool(() => {
    write_file("same", "space grace 7d")
    how = "{each("", "-t same")} {each("", "--dry-run")}"
    total = "Total: chosen 2, changed 0, grace begins 0, grace ran out 0, above hard 0\n"
    expect run_command("{how} {each("--all --except cy", "ann bo cy --where 'files soft = 1000'")}")
      == CommandResult { stdout: "{total}No changes.\n" }
    expect run_command("{how} ann bo cy --except cy") == CommandResult { stdout: "No changes.\n" }
  })
}

test "with the editor, the total counts everyone who was opened" with scenarios {
  with_tool(() => {
    type_in_editor(["soft   5G => soft 3G"])
    total = "Total: chosen 3, changed 1, grace begins 1, grace ran out 0, above hard 0\n"
    expect run_command("--all").stdout.ends_with("lasts 7d\n{total}{saved}")
  })
}
