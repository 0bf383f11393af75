// What an undo puts back.
import server/scenarios { CommandResult, check_concurrent, read_file, run_command, write_file }
import ../helpers { sample_quotas }
import ../main { expect_refusal, line_of, run_behind_lock, with_tool }
import ./set_ups { ann_put_back, ann_summary, dry, no_match, saved }

const di_put_back = "user di\n  space soft: 3G -> unlimited\n"
const di_lowered = "user di\n  space soft: unlimited -> 3G\n"
const bo_ran_out = "still over; grace began 2020-01-03T09:00:00Z, ran out 2020-01-10T09:00:00Z"

test "a wrong template is undone for some, and a second undo reverses the first" with scenarios {
  with_tool(() => {
    write_file(
      "quotas",
      """
        user ann space 5G 6G 7d - files 1000 2000 7d -
        user bo space 5G 6G 7d 2020-01-03T09:00:00Z files 1000 2000 7d -
        user cy space 10G 12G 7d - files 1000 2000 7d -

        """,
    )
    write_file("usage", "user ann 4G 800\nuser bo 5.5G 10\nuser cy 1G 10\nuser di 2G 1\n")
    write_file("lower", "space soft 3G\n")
    expect_refusal("--undo --where 'space soft = 1K'", ["./quotas.bak: no such file or folder"])
    expect run_command("-t lower ann bo di") == CommandResult {
      stdout: """
        user ann
          space soft: 5G -> 3G
          space: 4G in use, so grace begins now, and lasts 7d
        user bo
          space soft: 5G -> 3G
          space: 5.5G in use, {bo_ran_out}
        {di_lowered}{saved}
        """,
    }

    lowered = read_file("quotas")
    bo_put_back = "user bo\n  space soft: 3G -> 5G\n  space: 5.5G in use, {bo_ran_out}\n"
    expect run_command("--undo --all --dry-run") == CommandResult {
      stdout: ann_put_back
        + bo_put_back
        + di_put_back
        + "Total: chosen 4, changed 3, grace begins 0, grace ran out 1, above hard 0\n{dry}",
    }

    expect run_command("--undo --all --except bo") == CommandResult {
      stdout: ann_put_back
        + di_put_back
        + "Total: chosen 3, changed 2, grace begins 0, grace ran out 0, above hard 0\n{saved}",
    }

    expect read_file("quotas.bak") == lowered
    expect read_file("quotas") == """
      user ann  space 5G 6G 7d -  files 1000 2000 7d -
      user bo  space 3G 6G 7d 2020-01-03T09:00:00Z  files 1000 2000 7d -
      user cy space 10G 12G 7d - files 1000 2000 7d -
      user di  space unlimited unlimited 7d -  files unlimited unlimited 7d -

      """

    expect run_command("--undo bo di") == CommandResult { stdout: di_lowered + saved }
  })
}

test "an undo's tests look at quotas, and a limit that's only respelled is left" with scenarios {
  with_tool(() => {
    quotas = """
      user staff space 1G 2G 7d - files 400 500 7d -
      group staff space 50G 60G 3d - files 400 500 7d -
      group lab space 5G 6G 7d - files 400 500 7d -
      group web space 5G 6G 7d - files 400 900 7d -

      """
    backup = """
      user staff space 3G 4G 7d - files 400 500 7d -
      group web space 5G 6G 7d - files 400 500 7d -
      group lab space 5120M 6G 168h - files 400 500 7d -
      group staff space 50G 60G 7d - files 400 unlimited 7d -

      """
    write_file("quotas", quotas)
    write_file("quotas.bak", backup)
    write_file("usage", "user staff 1M 1\ngroup staff 6G 300\ngroup lab 1G 10\ngroup web 1G 10\n")
    expect run_command("--undo -g lab") == CommandResult { stdout: "No changes.\n" }
    expect run_command("--undo -g --where over") == no_match
    expect read_file("quotas.bak") == backup

    expect run_command("--undo -g --where 'files hard = 500'") == CommandResult {
      stdout: """
        group staff
          space grace: 3d -> 7d
          files hard: 500 -> unlimited
        Total: chosen 2, changed 1, grace begins 0, grace ran out 0, above hard 0
        {saved}
        """,
    }

    expect read_file("quotas") == quotas.replace(
      "staff space 50G 60G 3d - files 400 500",
      "staff  space 50G 60G 7d -  files 400 unlimited",
    )
  })
}

test "an account that's only in the backup is put back by name, with --new" with scenarios {
  with_tool(() => {
    write_file("quotas.bak", sample_quotas + "user zed space 1G 2G 7d - files 1 2 7d -\n")
    expect run_command("--undo --all").stdout.ends_with("No changes.\n")
    expect run_command("--undo zed") == CommandResult {
      exit_code: 1,
      stderr: "editquota: user zed has no quota and no usage. If the name is right, add --new\n",
    }

    expect run_command("--undo --new zed").exit_code == 0
    expect line_of("user zed") == "user zed  space 1G 2G 7d -  files 1 2 7d -"
  })
}

test "an account that's put back by name doesn't get the backup's grace start" with scenarios {
  with_tool(() => {
    write_file("quotas", "user ann space 5G 6G 7d - files 1000 2000 7d -\n")
    write_file("usage", "user ann 2G 800\n")
    write_file(
      "quotas.bak",
      """
        user ann space 1G 6G 7d - files 1000 2000 7d -
        user bo space 2G 3G 14d 2020-01-03T09:00:00Z files unlimited unlimited 7d -

        """,
    )
    expect run_command("--undo --new bo") == CommandResult {
      stdout: """
        user bo
          space soft: unlimited -> 2G
          space hard: unlimited -> 3G
          space grace: 7d -> 14d
        {saved}
        """,
    }

    expect line_of("user bo") == "user bo  space 2G 3G 14d -  files unlimited unlimited 7d -"
  })
}

test "an empty backup makes whoever is chosen unlimited" with scenarios {
  with_tool(() => {
    write_file("quotas", "user ann space 1G 6G 3d 2020-01-03T09:00:00Z files 1000 2000 7d -\n")
    write_file("usage", "user ann 2G 800\n")
    write_file("quotas.bak", "")
    expect run_command("--undo --dry-run ann") == CommandResult {
      stdout: """
        user ann
          space soft: 1G -> unlimited
          space hard: 6G -> unlimited
          space grace: 3d -> 7d
          space: 2G in use, within the soft level, so grace is cleared
          files soft: 1000 -> unlimited
          files hard: 2000 -> unlimited
        {dry}
        """,
    }
  })
}

test "an undo that lowers a soft level begins grace now, not at the backup's start" with scenarios {
  with_tool(() => {
    write_file("roomy", "space soft 3G")
    expect run_command("-t roomy bo").stdout.contains("grace is cleared")
    scenarios.wait(1h)
    expect run_command("--undo bo") == CommandResult {
      stdout: """
        user bo
          space soft: 3G -> 1G
          space: 2G in use, so grace begins now, and lasts 7d
        {saved}
        """,
    }

    expect line_of("user bo")
      == "user bo  space 1G 3G 7d 2027-03-01T10:00:01Z  files 1000 2000 7d -  # warned"
  })
}

test "someone who's still over after an undo keeps the start that they have" with scenarios {
  with_tool(() => {
    expect run_command("-t tight ann").exit_code == 0
    scenarios.wait(1h)
    write_file("usage", "user ann 5.5G 800")
    expect run_command("--undo ann").stdout.contains("still over")
    expect line_of("user ann").contains("space 5G 6G 7d 2027-03-01T09:00:01Z")
  })
}

test "an undo reads the backup once it has the lock" with scenarios {
  with_tool(() => {
    (option, last_line) = each(("", saved), ("--dry-run", dry))
    if each(true, false) {
      write_file("quotas.bak", sample_quotas.replace("5G 6G", "6G 6G"))
    }

    outcome = run_behind_lock("--undo ann {option}", 1m, () => {
      write_file("quotas.bak", sample_quotas.replace("5G 6G", "4.5G 6G"))
    })

    expect outcome.exit_code == 0 and outcome.stdout == ann_summary + last_line
  })
}

// It has other limits for ann and bo. Going back to them begins no grace period.
const older_backup = sample_quotas.replace("files 1000 2000", "files 900 2000")

test "an undo and another save at once act as if one ran after the other" with scenarios {
  set_time_limit(120s)
  with_tool(() => {
    write_file("quotas.bak", older_backup)
    write_file("patient", "files grace 30d")
    (first, second) = each(
      ("--undo --all", "--undo ann"),
      ("--undo --all", "-t patient ann"),
      ("-t patient ann", "--undo --all"),
      ("--undo --all --dry-run", "-t patient ann"),
    )

    check_concurrent(first, second, busy: ["somebody else saved meanwhile"])
  })
}

test "an undo on a full disk can be tried again" with scenarios {
  with_tool(() => {
    write_file("quotas.bak", older_backup)
    scenarios.main_host().edit_disk(disk => { disk.free_bytes = each(0, sample_quotas.size + 10) })
    expect run_command("--undo --all").stderr.contains("the disk is full, so nothing was changed")
    expect read_file("quotas") == sample_quotas and read_file("quotas.bak") == older_backup

    scenarios.main_host().edit_disk(disk => { disk.free_bytes = 1_000_000 })
    expect run_command("--undo --all").exit_code == 0 and line_of("user bo").contains("files 900")
  })
}
