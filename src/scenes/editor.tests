// Editing by hand: reopening on errors, an editor that fails, and keeping the text.
import exec { Script }
import server/scenarios { CommandResult, read_file, run_command, start_command }
import ../helpers { sample_quotas }
import ../main {
  draft_of, expect_refusal, kept_text, line_of, lock_once_editor_opens, type_in_editor, with_tool,
}
import ./set_ups { saved }

test "an edit changes one user, and leaves the other's line alone" with scenarios {
  with_tool(() => {
    type_in_editor(["soft   5G => soft 3G"])
    expect run_command("ann bo") == CommandResult {
      stdout: """
        user ann
          space soft: 5G -> 3G
          space: 4G in use, so grace begins now, and lasts 7d
        {saved}
        """,
    }

    // Grace begins when the editor has closed, a minute after the command started.
    expect read_file("quotas") == sample_quotas.replace(
      "user ann     space 5G 6G 7d -                     files",
      "user ann  space 3G 6G 7d 2027-03-01T09:01:01Z  files",
    )

    expect read_file("quotas.bak") == sample_quotas
    expect read_file("seen/2") is none
  })
}

test "closing the editor with no change writes nothing" with scenarios {
  with_tool(() => {
    expect run_command(each("ann bo cy", "ann bo ann", "-g staff"))
      == CommandResult { stdout: "No changes.\n" }
    expect read_file("quotas") == sample_quotas and read_file("quotas.bak") is none
  })
}

fn marked_lines(round: Int) -> List<Text> {
  seen = read_file("seen/{round}") else panic("the editor wasn't opened {round} times")
  rows = seen.lines()
  var marked = List<Text>()
  for at in 1..rows.size {
    if rows[at].starts_with("#!") { marked.push("{rows[at - 1].cut('#').0.trim()} {rows[at]}") }
  }

  marked
}

test "the editor reopens with the errors marked, until none is left" with scenarios {
  with_tool(() => {
    type_in_editor([
      "soft   5G => soft 7G\nsoft   1G => soft 2.5G\nhard   3G => hard lots",
      "hard lots => hard 4G",
      "hard   6G => hard 8G",
    ])

    expect run_command("ann bo").exit_code == 0
    too_low = "space hard   6G #! ERROR: space hard (6G) is below space soft (7G)"
    expect marked_lines(2) == [
      too_low,
      `space hard lots #! ERROR: expected a size such as 500M or 1.5G, or unlimited, but found "lots"`,
    ]

    expect marked_lines(3) == [too_low]
    expect read_file("seen/3") is some(seen)
      and seen.starts_with("#! Nothing is saved yet. Fix the 1 error below")
    expect line_of("user ann") == "user ann  space 7G 8G 7d -  files 1000 2000 7d -"
    expect line_of("user bo") == "user bo  space 2.5G 4G 7d -  files 1000 2000 7d -  # warned"
  })
}

test "leaving the errors as they are gives up" with scenarios {
  with_tool(() => {
    type_in_editor(["soft   5G => soft 7G\nsoft   1G => soft 2G"])
    outcome = run_command("ann bo")
    expect outcome.stderr.lines()[..2] == [
      "editquota: line 7: space hard (6G) is below space soft (7G)",
      "editquota: the text still has errors, so nothing was changed",
    ]

    expect draft_of(outcome).contains("soft 7G")
    expect read_file("quotas") == sample_quotas and read_file("quotas.bak") is none
    expect read_file("seen/2") is not none and read_file("seen/3") is none
  })
}

test "giving up lists every error that's left, and keeps the latest text" with scenarios {
  with_tool(() => {
    type_in_editor(["soft   5G => soft 7G", "soft   1G => soft 4G  #! too much?"])
    outcome = run_command("ann bo")
    expect outcome.stderr.lines()[..3] == [
      "editquota: line 7: space hard (6G) is below space soft (7G)",
      "editquota: line 15: space hard (3G) is below space soft (4G)",
      "editquota: the text still has errors, so nothing was changed",
    ]

    expect draft_of(outcome).contains("soft 4G  #! too much?")
    expect read_file("seen/3") is not none and read_file("seen/4") is none
  })
}

test "after giving up, the line numbers are those of the text that's kept" with scenarios {
  with_tool(() => {
    type_in_editor(["soft   5G => soft 7G\nsoft   1G => soft 4G", "soft 7G => soft 5G"])
    outcome = run_command("ann bo")
    expect outcome.stderr.starts_with("editquota: line 15: space hard (3G) is below space soft")
    expect draft_of(outcome).lines()[14].trim().starts_with("space hard   3G")
  })
}

test "an editor that fails, or isn't set, changes nothing" with scenarios {
  with_tool(() => {
    expect_refusal("EDITOR= ann", ["set VISUAL or EDITOR to the editor that you want"])
    type_in_editor(["quit with an error", "soft   5G => soft 3G\nquit with an error"])
    expect_refusal("ann", ["the editor exited with code 1, so nothing was changed"])
    expect draft_of(run_command("ann")).contains("soft 3G")
    expect read_file("quotas") == sample_quotas
  })
}

test "an editor that's killed changes nothing" with scenarios {
  with_tool(() => {
    type_in_editor(["be killed", "soft   5G => soft 3G\nbe killed"])
    expect_refusal("ann", ["the editor was killed by signal 9, so nothing was changed"])
    expect draft_of(run_command("ann")).contains("soft 3G")
    expect read_file("quotas") == sample_quotas
  })
}

test "Ctrl-C is left to an open editor, but a hang-up stops it" with scenarios {
  with_tool(() => {
    process = start_command("ann")
    scenarios.wait(10s)
    process.signal(:int)
    expect process.wait_for_exit(10s) is none
    process.signal(:hup)
    expect process.wait_for_exit(10s) == 129
    expect process.stderr() == "editquota: the editor was stopped, so nothing was changed\n"
  })
}

test "an editor that can't be started changes nothing" with scenarios {
  with_tool(() => {
    Exec.only_scripts = true
    expect_refusal("ann", [
      "the editor couldn't be run (no such file or folder), so nothing was changed",
    ])

    Exec.register("sh", Script { runnable: false })
    expect_refusal("ann", ["the editor couldn't be run (not_runnable), so nothing was changed"])
  })
}

test "if the reopened editor fails, the text that it last saved is kept" with scenarios {
  with_tool(() => {
    (keys, latest) = each(("", "soft 7G"), ("soft 7G => soft 4G\n", "soft 4G"))
    type_in_editor(["soft   5G => soft 7G", "{keys}quit with an error"])
    expect draft_of(run_command("ann")).contains(latest)
    expect read_file("quotas") == sample_quotas
  })
}

test "if the text can't be kept, the message says why" with scenarios {
  with_tool(() => {
    type_in_editor(["soft   5G => soft 7G"])
    process = start_command("ann")
    scenarios.wait(90s)  // The editor is open for the second time.
    scenarios.set_disk_fault(:full)
    expect process.wait_for_exit(5m) == 1
    expect process.stderr().lines() is [_, gave_up, not_kept]
      and gave_up == "editquota: the text still has errors, so nothing was changed"
      and not_kept.starts_with("editquota: your text couldn't be kept: /tmp/")
      and not_kept.ends_with(": the disk is full")
    expect read_file("quotas") == sample_quotas
  })
}

test "Ctrl-C while waiting for the lock keeps the text" with scenarios {
  with_tool(() => {
    type_in_editor(["soft   5G => soft 3G"])
    (process, _lock) = lock_once_editor_opens("ann")
    scenarios.wait(2m)
    process.signal(:int)
    expect process.wait_for_exit(1h) == 130 and process.stderr().contains("nothing was changed")
    expect kept_text(process.stderr()).contains("soft 3G")
    expect read_file("quotas") == sample_quotas
  })
}

test "whenever a signal stops the command, what was typed is saved or kept" with scenarios {
  set_time_limit(120s)
  with_tool(() => {
    type_in_editor(["soft   5G => soft 7G", "hard   6G => hard 8G"])
    (process, lock) = lock_once_editor_opens("ann")

    // The steps cover the reopened editor, the wait for the lock, and each part of a slow save.
    scenarios.wait(118s)
    scenarios.set_disk_fault(:slow(200ms), optional: true)
    steps = each(0..=40)
    scenarios.wait(100ms * min(steps, 20))
    _ = take lock
    scenarios.wait(100ms * max(steps - 20, 0))
    if steps == 40 { expect process.exit_code() == 0 }  // So no part was left out.
    process.signal(each(:int, :quit, :term, :hup))

    expect process.wait_for_exit(5m) is not none
    scenarios.set_disk_fault(:ok)
    expect line_of("user ann").contains("space 7G 8G")
      or (read_file("quotas") == sample_quotas and kept_text(process.stderr()).contains("soft 7G"))
  })
}
