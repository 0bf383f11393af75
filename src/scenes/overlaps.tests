// Runs that overlap: waiting for the lock, and saving while somebody has the editor open.
import io
import server/scenarios { CommandResult, check_concurrent, read_file, run_command, write_file }
import ../helpers { sample_quotas }
import ../main {
  draft_of, line_of, lower_ann_during, outcome_of, run_behind_lock, run_with_editor_open,
  start_behind_lock, type_in_editor, with_tool,
}
import ./set_ups { all_on_5g, saved, set_up_three }

// None of these begins a grace period, whose time would depend on the order.
table Concurrent | arguments: Str {
  raise_ann      | "-t roomy ann"
  raise_both     | "-t roomy bo cy"
  lengthen       | "-t patient ann bo"
  lengthen_some  | "-t patient --where 'space soft < 10G'"
}

test "two commands at once act as if one ran after the other" with scenarios {
  set_time_limit(120s)
  with_tool(() => {
    write_file("roomy", "space soft 10G\nspace hard 12G")
    write_file("patient", "files grace 30d")
    check_concurrent(each(Concurrent.all).arguments, each(Concurrent.all).arguments)
  })
}

test "a template chooses by the files as they are once it has the lock" with scenarios {
  with_tool(() => {
    outcome = run_behind_lock("--where over -t tight", 1m, () => {
      write_file("usage", "user ann 5.5G 800\nuser bo 1G 10\n")
    })

    expect outcome.exit_code == 0
    expect line_of("user ann").contains("space 1.5G") and line_of("user bo").contains("space 1G")
  })
}

test "a list waits for a program that's writing the quota file" with scenarios {
  with_tool(() => {
    write_file("quotas", "")
    outcome = run_behind_lock("--list --where over", 5s, () => write_file("quotas", sample_quotas))
    expect outcome.exit_code == 0 and outcome.stdout == "bo\n"
  })
}

test "the editor opens everyone once the lock's holder has finished writing" with scenarios {
  with_tool(() => {
    set_up_three(all_on_5g.lines()[0] + "\n")
    type_in_editor(["soft   5G => soft 3G"])
    outcome =
      run_behind_lock("--where 'space soft = 5G'", 5s, () => { write_file("quotas", all_on_5g) })

    total = "Total: chosen 3, changed 3, grace begins 3, grace ran out 0, above hard 0\n"
    expect outcome.stdout.ends_with(total + saved)
    expect ["ann", "bo", "cy"].all(name => line_of("user {name}").contains("space 3G 6G"))
  })
}

table Method   | arguments: Str {
  by_hand      | ""
  try_by_hand  | "--dry-run"
  template     | "-t lower"
  try_template | "-t lower --dry-run"
  list         | "--list"
}

type Written = Int where 0 <= it < all_on_5g.size

test "no command goes by a half-written quota file, or holds the lock in the editor" (
  method: Method,
  is_by_name: Bool,
  written: Written,
) with scenarios {
  with_tool(() => {
    arguments = "{method.arguments} {if is_by_name { "bo" } else { "--where 'space soft = 5G'" }}"
    type_in_editor(["soft   5G => soft 3G", "soft   5G => soft 3G"])
    set_up_three(all_on_5g)
    undisturbed = run_command(arguments)

    set_up_three(all_on_5g[..written])
    process = start_behind_lock(arguments, 5s, () => write_file("quotas", all_on_5g))
    scenarios.wait(30s)
    expect read_file("seen/2") == read_file("seen/1") and io.lock("./", 0s) succeeds
    expect outcome_of(process).stdout == undisturbed.stdout and process.exit_code() == 0
  })
}

test "a change to another user while the editor is open is kept" with scenarios {
  with_tool(() => {
    expect lower_ann_during(() => { expect run_command("-t tight bo").exit_code == 0 }).exit_code
      == 0
    expect line_of("user ann").contains("space 3G 6G")
    expect line_of("user bo").contains("space 1.5G 3G")
  })
}

test "a change to the same user isn't overwritten, and the text is kept" with scenarios {
  with_tool(() => {
    outcome = lower_ann_during(() => { expect run_command("-t tight ann").exit_code == 0 })
    expect outcome.stderr.starts_with("editquota: somebody else changed the limits of user ann")
    expect draft_of(outcome).contains("soft 3G")
    expect line_of("user ann").contains("space 1.5G 6G")
  })
}

test "somebody else's change to any of the user's settings is kept" with scenarios {
  with_tool(() => {
    resource = each("space", "files")
    write_file("theirs", "{resource} {each("soft 900", "hard unlimited", "grace 1d")}")
    var theirs: Text? = none
    outcome = lower_ann_during(() => {
      expect run_command("-t theirs ann").exit_code == 0
      theirs = read_file("quotas")
    })

    expect outcome.stderr.starts_with("editquota: somebody else changed the limits of user ann")
    expect outcome.exit_code == 1 and outcome.stdout == ""
    expect read_file("quotas") == theirs and read_file("quotas.bak") == sample_quotas
  })
}

test "two people who make the same change both succeed" with scenarios {
  with_tool(() => {
    write_file("theirs", "space soft 3G")
    outcome = lower_ann_during(() => { expect run_command("-t theirs ann").exit_code == 0 })
    expect outcome == CommandResult { stdout: "No changes.\n" }
    expect line_of("user ann").contains("space 3G 6G 7d 2027-03-01T09:00:31Z")
    expect read_file("quotas.bak") == sample_quotas
  })
}

test "a conflict over one user saves nothing for the others" with scenarios {
  with_tool(() => {
    type_in_editor(["soft   5G => soft 3G\nhard   3G => hard 4G"])
    var theirs: Text? = none
    outcome = run_with_editor_open("ann bo", () => {
      expect run_command("-t tight {each("ann", "bo")}").exit_code == 0
      theirs = read_file("quotas")
    })

    expect outcome.exit_code == 1 and read_file("quotas") == theirs
  })
}

test "every user who's in conflict is named" with scenarios {
  with_tool(() => {
    type_in_editor(["soft   1000 => soft 900"])
    outcome =
      run_with_editor_open("ann bo", () => { expect run_command("-t tight ann bo").exit_code == 0 })

    expect outcome.exit_code == 1
    expect ["ann", "bo"].all(name => outcome.stderr.contains("limits of user {name} meanwhile"))
  })
}
