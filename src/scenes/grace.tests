// When grace begins and runs out, and what happens to an account with no line in usage.
import time
import server/scenarios { CommandResult, read_file, run_command, start_command, write_file }
import ../helpers { sample_quotas, sample_usage }
import ../main {
  draft_of, expect_refusal, line_of, lower_ann_during, run_behind_lock, type_in_editor, with_tool,
}
import ./set_ups { ann_in_grace, bo_within, no_match, no_usage_message, saved }

test "the editor and the summary go by the clock to say that grace ran out" with scenarios {
  with_tool(() => {
    scenarios.move_clock(24h * 6)
    type_in_editor(["soft   1G => soft 1.5G"])
    grace = "began 2027-02-27T12:00:00Z, ran out 2027-03-06T12:00:00Z\n"
    expect run_command("bo").stdout.contains("still over; grace {grace}")
    expect read_file("seen/1") is some(seen) and seen.contains("# {grace}")
  })
}

test "a shorter grace may have run out already, and a soft level of 0 allows nothing"
    with scenarios {
  with_tool(() => {
    write_file(
      "quotas",
      """
        user ann space 1G 6G 36500d 2020-01-03T09:00:00Z files 1000 2000 7d -
        user bo space 5G 6G 7d 2020-01-03T09:00:00Z files 1000 2000 7d -
        user cy space 5G 6G 7d - files 1000 2000 7d -

        """,
    )
    write_file("usage", "user ann 2G 1\nuser bo 2G 1\nuser cy 0 1\n")
    write_file("none", "space soft 0\nspace grace 36h\n")
    expect run_command("--all -t none") == CommandResult {
      stdout: """
        user ann
          space soft: 1G -> 0
          space grace: 36500d -> 36h
          space: 2G in use, still over; grace began 2020-01-03T09:00:00Z, ran out 2020-01-04T21:00:00Z
        user bo
          space soft: 5G -> 0
          space grace: 7d -> 36h
          space: 2G in use, so grace begins now, and lasts 36h
        user cy
          space soft: 5G -> 0
          space grace: 7d -> 36h
        Total: chosen 3, changed 3, grace begins 1, grace ran out 1, above hard 0
        {saved}
        """,
    }

    expect run_command("--list --where expired") == CommandResult { stdout: "ann\n" }
  })
}

test "grace goes by the usage when the editor closes" with scenarios {
  with_tool(() => {
    expect lower_ann_during(() => write_file("usage", "user ann 3G 800")).exit_code == 0
    expect line_of("user ann").contains("space 3G 6G 7d -")
  })
}

test "a grace period that began while the editor was open keeps its start" with scenarios {
  with_tool(() => {
    outcome = lower_ann_during(() => {
      write_file("usage", "user ann 5.5G 800")
      write_file("quotas", sample_quotas.replace("6G 7d -", "6G 7d 2027-03-01T09:00:20Z"))
    })

    expect outcome.exit_code == 0
    expect line_of("user ann").contains("space 3G 6G 7d 2027-03-01T09:00:20Z")
  })
}

test "neither a slow backup nor a wait for the lock is spent from the grace" with scenarios {
  with_tool(() => {
    scenarios.set_disk_fault(:slow(1m))
    first = start_command("-t tight bo")
    scenarios.wait(1s)
    second = start_command("-t tight ann")
    expect first.wait_for_exit(1h) == 0

    // The second run's backup is the file that the first run saved.
    expect scenarios.becomes_true(1h, () => read_file("quotas.bak") != sample_quotas)
    backed_up = Clock.now()
    expect second.wait_for_exit(1h) == 0
    expect line_of("user ann").words().get(6) is some(word)
      and time.parse(word) is some(start)
      and backed_up <= start <= Clock.now()
  })
}

test "grace that runs out during a wait for the lock has expired" with scenarios {
  with_tool(() => {
    write_file("quotas", "user bo space 1G 3G 30s 2027-03-01T09:00:00Z files 1000 2000 7d -\n")
    expect run_command("--where expired -t tight") == no_match
    outcome = run_behind_lock("--where expired -t tight", 1m, () => {})
    expect outcome.exit_code == 0 and outcome.stdout.contains("ran out 2027-03-01T09:00:30Z")
    expect line_of("user bo").contains("space 1.5G")
  })
}

test "a limit with a grace start can't be changed without a line in usage" with scenarios {
  with_tool(() => {
    write_file("quotas", ann_in_grace + bo_within)
    write_file("usage", "user bo 4G 10\n")
    write_file("lower", "space soft 3G\n")
    expect_refusal("-t lower {each("bo ann", "ann", "--new ann ann")}", [
      no_usage_message("user ann"),
    ])
  })
}

test "a line of zeros is a line, and a limit that's only respelled isn't changed" with scenarios {
  with_tool(() => {
    write_file("quotas", ann_in_grace + bo_within)
    write_file("usage", "user bo 4G 10\n")
    write_file("same", "space soft 5120M\n")
    expect run_command("-t same bo ann") == CommandResult { stdout: "No changes.\n" }

    write_file("usage", "user ann 0 0\n")
    write_file("lower", "space soft 3G\n")
    expect run_command("-t lower ann") == CommandResult {
      stdout: """
        user ann
          space soft: 5G -> 3G
          space: 0 in use, within the soft level, so grace is cleared
        {saved}
        """,
    }
  })
}

test "each account with a start and no usage is named once, whichever part changes" with scenarios {
  with_tool(() => {
    in_grace = "50G 90G 7d 2020-01-03T09:00:00Z files 1000 2000 7d 2020-01-03T09:00:00Z"
    write_file("quotas", "group staff space {in_grace}\ngroup lab space {in_grace}\n")
    write_file("usage", "user staff 1G 1500\n")
    setting = each("soft 900", "hard unlimited", "grace 14d")
    write_file("t", each("space {setting}", "files {setting}", "space {setting}\nfiles {setting}"))
    expect_refusal("-g --new -t t staff lab", [
      no_usage_message("group staff"),
      no_usage_message("group lab"),
    ])
  })
}

test "without a line in usage, a change to the other limit goes ahead" with scenarios {
  with_tool(() => {
    write_file("quotas", ann_in_grace + bo_within)
    write_file("usage", "user bo 4G 10\n")
    write_file("fewer", "files soft 500\n")
    expect run_command("-t fewer ann bo") == CommandResult {
      stdout: """
        user ann
          files soft: 1000 -> 500
          warning: no line in usage, so it counts as keeping nothing
        user bo
          files soft: 1000 -> 500
        {saved}
        """,
    }

    expect line_of("user ann")
      == "user ann  space 5G 9G 7d 2020-01-03T09:00:00Z  files 500 2000 7d -"
    expect run_command("-t fewer ann bo") == CommandResult { stdout: "No changes.\n" }
  })
}

test "an account that's in neither file gets no warning about usage" with scenarios {
  with_tool(() => {
    write_file("quotas", bo_within)
    write_file("usage", "")
    write_file("lower", "space soft 3G\n")
    expect run_command("--new -t lower bo cy") == CommandResult {
      stdout: """
        user bo
          space soft: 5G -> 3G
          warning: no line in usage, so it counts as keeping nothing
        user cy
          space soft: unlimited -> 3G
        {saved}
        """,
    }
  })
}

test "whether a start has a line in usage goes by the files at the save" with scenarios {
  with_tool(() => {
    has_line_at_save = each(true, false)
    write_file("usage", if has_line_at_save { "" } else { sample_usage })
    outcome = lower_ann_during(() => {
      write_file("quotas", sample_quotas.replace("6G 7d -", "6G 7d 2020-01-03T09:00:00Z"))
      write_file("usage", if has_line_at_save { "user ann 6G 1\n" } else { "" })
    })

    expect line_of("user ann").contains("2020-01-03T09:00:00Z")
    if has_line_at_save {
      expect outcome.exit_code == 0 and line_of("user ann").contains("space 3G 6G")
    } else {
      expect outcome.stderr.lines() is [refusal, _]
        and refusal == "editquota: {no_usage_message("user ann")}"
      expect outcome.stdout == "" and draft_of(outcome).contains("soft 3G")
      expect line_of("user ann").contains("space 5G 6G") and read_file("quotas.bak") is none
    }
  })
}

test "a start without usage only refuses the edit if that account is chosen" with scenarios {
  with_tool(() => {
    write_file("quotas", ann_in_grace + bo_within)
    write_file("usage", "user bo 4G 10\n")
    expect_refusal("--where 'space soft = 5G' -t tight", [no_usage_message("user ann")])
    expect run_command("--where 'space used >= 0' -t tight").exit_code == 0
    expect read_file("quotas") is some(quotas) and quotas.starts_with(ann_in_grace)
  })
}
