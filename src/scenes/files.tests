// Which files are read, and what happens if one is missing or malformed.
import server/scenarios { CommandResult, read_file, remove_file, run_command, write_file }
import ../helpers { sample_quotas, sample_usage }
import ../main { draft_of, expect_refusal, lower_ann_during, with_tool }
import ./set_ups { all_on_5g, ann_on_1k, ann_on_6g, dry }

test "a file that's missing or isn't UTF-8 stops the command before any editor" with scenarios {
  with_tool(() => {
    name = each("quotas", "usage")
    arguments = each("--new ann", "--new -t tight ann")
    write_file(name, concat(["# caf", [0xe9]]))
    expect_refusal(arguments, ["./{name}: it isn't UTF-8 text"])
    remove_file(name)
    expect_refusal(arguments, ["./{name}: no such file or folder"])
    expect read_file("seen/1") is none
  })
}

test "a folder that can't be locked stops every command" with scenarios {
  with_tool(() => {
    expect_refusal("-d nowhere {each("", "--list", "--dry-run", "-t tight", "--undo")} ann", [
      "nowhere/: no such file or folder, so nothing was changed",
    ])
  })
}

test "a repeated line stops the command, even if its account isn't chosen" with scenarios {
  with_tool(() => {
    write_file(
      "quotas",
      """
        user ann space 1G 6G 7d - files 1000 2000 7d -
        user bo space 5G 6G 7d - files 1000 2000 7d -

        user ann space 2G 6G 7d - files 1000 2000 7d -

        """,
    )
    write_file("usage", "user bo 1G 1\n")
    expect_refusal("--list bo", ["./quotas:4: user ann is listed twice"])
  })
}

// The same text, as other systems' editors may save it.
fn in_any_style(text: Str) -> Text {
  each("", "\u{feff}") + text.replace("\n", each("\n", "\r\n"))
}

test "every file means the same with a byte-order mark, or with CR LF" with scenarios {
  with_tool(() => {
    quotas = in_any_style("user ann  space 5G 6G 7d -  files 1 2 7d -\n# The end\n")
    write_file("quotas", quotas)
    write_file("usage", in_any_style(sample_usage))
    write_file("tight", in_any_style("space soft 3G\n"))
    expect run_command("-t tight ann").exit_code == 0
    expect read_file("quotas") == quotas.replace("5G 6G 7d -", "3G 6G 7d 2027-03-01T09:00:01Z")
    expect read_file("quotas.bak") == quotas
  })
}

test "if a file goes bad while the editor is open, nothing is changed" with scenarios {
  with_tool(() => {
    (usage, problem) = each(
      (some("user ann"), "./usage:1: expected user|group NAME SPACE FILES"),
      (none, "./usage: no such file or folder"),
    )

    outcome = lower_ann_during(() => {
      if usage is some(text) { write_file("usage", text) } else { remove_file("usage") }
    })

    expect outcome.stderr.starts_with("editquota: {problem}, so nothing was changed\n")
    expect draft_of(outcome).contains("soft 3G") and read_file("quotas") == sample_quotas
  })
}

test "groups, new accounts and other folders" with scenarios {
  with_tool(() => {
    write_file("box/quotas", "")
    write_file("box/usage", "user ann 2G 1")
    outcome = run_command("-d box -g --new -t tight ann")
    expect outcome.exit_code == 0 and outcome.stdout.ends_with(" is in box/quotas.bak.\n")
    expect read_file("box/quotas")
      == "group ann  space 1.5G unlimited 7d -  files unlimited unlimited 7d -\n"
    expect read_file("quotas") == sample_quotas
  })
}

// The current folder has files of the same names as those in box/, with other contents.
fn set_up_namesakes() {
  write_file("box/quotas", all_on_5g)
  write_file("box/usage", "user ann 4G 800\nuser bo 4G 800\n")
  write_file("quotas", ann_on_1k.replace("bo", "secret"))
  write_file("usage", "user secret 1 1\nuser ann 5.5G 1\n")
  for name in ["quotas.bak", "quotas.bak.undo"] { write_file(name, ann_on_1k) }
}

test "with --dir, no file of the same name in the current folder is used" with scenarios {
  with_tool(() => {
    set_up_namesakes()
    write_file("box/quotas.bak", ann_on_6g)
    expect run_command("--dir box --list --all") == CommandResult { stdout: "ann\nbo\ncy\n" }
    expect run_command("--dir box --undo ann") == CommandResult {
      stdout: "user ann\n  space soft: 5G -> 6G\nSaved. The old quota file is in box/quotas.bak.\n",
    }

    expect run_command("--dir box/../box/ --list --where 'space soft = 6G'")
      == CommandResult { stdout: "ann\n" }

    set_up_namesakes()
    expect run_command("--dir box --undo ann") == CommandResult { stdout: "No changes.\n" }
    write_file("other/lower", "space soft 3G\n")
    expect run_command("--dir box -t other/lower --dry-run ann") == CommandResult {
      stdout: """
        user ann
          space soft: 5G -> 3G
          space: 4G in use, so grace begins now, and lasts 7d
        {dry}
        """,
    }
  })
}

test "with --dir, the current folder doesn't stand in for a file that can't be read"
    with scenarios {
  with_tool(() => {
    set_up_namesakes()
    expect run_command("--dir box --undo --all") == CommandResult {
      exit_code: 1,
      stderr: "editquota: box/quotas.bak: no such file or folder\n",
    }

    remove_file("box/usage")
    write_file("box/usage/note", "user ann 4G 800\n")
    expect run_command("--dir box --list --all")
      == CommandResult { exit_code: 1, stderr: "editquota: box/usage: it's a folder\n" }
  })
}
