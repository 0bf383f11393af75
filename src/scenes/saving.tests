// A save that fails or is stopped.
import server/scenarios {
  CommandResult, check_all_or_nothing, read_file, run_command, start_command, write_file,
}
import ../helpers { sample_quotas }
import ../main { draft_of, outcome_of, type_in_editor, with_tool }
import ./set_ups { ann_summary, box_files, names_in_box, set_up_box, trim_ann }

test "if the summary can't be printed, nothing is saved" with scenarios {
  with_tool(() => {
    type_in_editor(["soft   5G => soft 3G"])
    process = start_command("ann", has_piped_output: true)
    process.close_output()
    expect process.wait_for_exit(5m) == 1 and process.stderr().contains("nothing was changed")
    expect read_file("quotas") == sample_quotas and read_file("quotas.bak") is none
    expect draft_of(CommandResult { exit_code: 1, stderr: process.stderr() }).contains("soft 3G")
  })
}

test "with room for the backup but not for the new file, the older backup stays" with scenarios {
  with_tool(() => {
    set_up_box()
    older: Text? = each(some("older"), none)
    if older is some(text) { write_file("box/quotas.bak", text) }
    names = names_in_box()
    scenarios.main_host().edit_disk(disk => { disk.free_bytes = sample_quotas.size + 10 })
    outcome = run_command(trim_ann)
    expect read_file("box/quotas") == sample_quotas and read_file("box/quotas.bak") == older
    expect names_in_box() == names
    expect outcome == CommandResult {
      exit_code: 1,
      stdout: ann_summary,
      stderr: "editquota: box/quotas: the disk is full, so nothing was changed\n",
    }
  })
}

test "if the backup is a folder, nothing is changed or left behind" with scenarios {
  with_tool(() => {
    set_up_box()
    write_file("box/quotas.bak/note", "kept\n")
    outcome = run_command(trim_ann)
    expect names_in_box() == ["quotas", "quotas.bak", "usage"]
    expect read_file("box/quotas") == sample_quotas and read_file("box/quotas.bak/note") == "kept\n"
    expect outcome == CommandResult {
      exit_code: 1,
      stdout: ann_summary,
      stderr: "editquota: box/quotas.bak: it's a folder, so nothing was changed\n",
    }
  })
}

// Expects `trim_ann` to have made its edit and a backup, or else to have left
// box/ as it was `before`, and to say which.
fn expect_saved_or_untouched(before: Map<Text, Text?>, outcome: CommandResult) {
  if read_file("box/quotas") == sample_quotas {
    expect box_files() == before and outcome.exit_code != 0
    if outcome.stdout == ann_summary { expect outcome.stderr.contains("nothing was changed") }
  } else {
    expect read_file("box/quotas") is some(quotas) and quotas.contains("space 4.5G 6G")
    expect read_file("box/quotas.bak") == sample_quotas
    expect not outcome.stderr.contains("nothing was changed")
  }
}

table Fault      | last_step: Int {
  one_call_fails | 120
  syncs_fail     | 12
  space_runs_out | 12
}

test "wherever the disk fails, the edit is saved or the folder is as it was" with scenarios {
  set_time_limit(120s)
  with_tool(() => {
    set_up_box()
    if each(true, false) { write_file("box/quotas.bak", "older") }
    before = box_files()
    fault = each(Fault.all)
    step = each(0..=fault.last_step)
    has_links = each(true, false)
    scenarios.main_host().edit_disk(disk => {
      disk.supports_links = has_links
      match fault {
        :one_call_fails => disk.failing_calls = [step]
        :syncs_fail => disk.syncs_before_failure = step
        :space_runs_out => disk.free_bytes = step * 50
      }
    })

    outcome = run_command(trim_ann)
    scenarios.main_host().edit_disk(disk => { disk.failing_calls = [] })
    expect_saved_or_untouched(before, outcome)
    if step == fault.last_step {  // So no step was left out.
      expect outcome.exit_code == 0 and names_in_box() == ["quotas", "quotas.bak", "usage"]
    }
  })
}

test "whenever a signal stops a save, it's made or the folder is as it was" with scenarios {
  with_tool(() => {
    set_up_box()
    if each(true, false) { write_file("box/quotas.bak", "older") }
    before = box_files()
    scenarios.set_disk_fault(:slow(200ms), optional: true)
    process = start_command(trim_ann)
    steps = each(1..=20)
    scenarios.wait(100ms * steps)
    if steps == 20 { expect process.exit_code() == 0 }  // So no part was left out.
    process.signal(:int)

    expect_saved_or_untouched(before, outcome_of(process))
    expect names_in_box().all(name => name is "quotas" | "quotas.bak" | "usage")
  })
}

test "whatever fails, the quota file is the old one or the new one" with scenarios {
  with_tool(() => {
    write_file("roomy", "space soft 10G\nspace hard 12G")
    check_all_or_nothing("-t roomy ann bo cy", ignored_files: ["quotas.bak", "quotas.bak.new"])
  })
}
