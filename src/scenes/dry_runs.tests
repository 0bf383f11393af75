// A dry run shows what the real run would do, and changes nothing.
import file_details
import io
import server/scenarios { CommandResult, read_file, run_command, write_file }
import ../helpers { sample_quotas }
import ../main {
  draft_of, expect_refusal, kept_text, lock_once_editor_opens, run_with_editor_open, type_in_editor,
  with_tool,
}
import ./set_ups {
  ann_in_grace, ann_summary, box_files, dry, move_out_of_box, no_match, set_up_box, trim_ann,
}

table Trouble   | exit_code: Int {
  no_trouble    | 0
  no_change     | 0
  unknown_name  | 1
  misfit        | 1
  no_usage      | 1
  bad_usage     | 1
  no_folder     | 1
  link_out      | 1
  linked_backup | 1
}

// Returns a command that meets the trouble in box/.
fn set_up_trouble(trouble: Trouble) -> Text {
  set_up_box()
  write_file("box/quotas.bak", sample_quotas + "# older\n")
  write_file("box/quotas.bak.new", "left by a crash")
  match trouble {
    :no_trouble => {}
    :no_change => {
      write_file("same", "space soft 5G")
      return "-d box -t same ann"
    }
    :unknown_name => return "{trim_ann} di"
    :misfit => return "{trim_ann} bo"
    :no_usage => {
      write_file("box/quotas", ann_in_grace)
      write_file("box/usage", "")
    }
    :bad_usage => write_file("box/usage", "user ann")
    :no_folder => return "-d nowhere -t trim ann"
    :link_out => move_out_of_box("quotas")
    :linked_backup => {
      io.remove("box/quotas")
      file_details.make_symlink("quotas.bak", "box/quotas")
    }
  }

  trim_ann
}

test "a dry run changes nothing, and says and refuses what the real run does" with scenarios {
  with_tool(() => {
    trouble = each(Trouble.all)
    command = set_up_trouble(trouble)
    before = box_files()
    preview = run_command("{command} --dry-run")
    expect box_files() == before

    real = run_command(command)
    expect real.exit_code == trouble.exit_code
    stdout = real.stdout.replace("Saved. The old quota file is in box/quotas.bak.\n", dry)
    expect preview == CommandResult { ..real, stdout }
  })
}

test "a dry run and a list only need permission to read" with scenarios {
  with_tool(() => {
    set_up_box()
    for name in ["quotas", "usage"] { file_details.chmod("box/{name}", 0o444) }
    file_details.chmod("box", 0o555)
    scenarios.main_host().edit_disk(disk => { disk.syncs_before_failure = 0 })
    expect run_command("{trim_ann} --dry-run") == CommandResult { stdout: ann_summary + dry }
    expect run_command("-d box -t trim --dry-run ann --except ann") == no_match
    expect run_command("-d box --list --where over") == CommandResult { stdout: "bo\n" }

    // The modes do stop a real run.
    scenarios.main_host().edit_disk(disk => { disk.syncs_before_failure = none })
    expect run_command(trim_ann).stderr.contains("access is denied")
  })
}

test "a dry run with the editor keeps the text" with scenarios {
  with_tool(() => {
    type_in_editor(["soft   5G => soft 4.5G"])
    outcome = run_command("--dry-run ann bo")
    expect outcome.exit_code == 0 and outcome.stdout == ann_summary + dry
    expect outcome.stderr.lines().size == 1 and kept_text(outcome.stderr).contains("soft 4.5G")
    expect read_file("quotas") == sample_quotas and read_file("quotas.bak") is none
  })
}

test "a dry run with the editor goes by the files once that has closed" with scenarios {
  with_tool(() => {
    type_in_editor(["soft   5G => soft 3G"])
    outcome = run_with_editor_open("--dry-run ann", () => {
      expect run_command("-t tight ann").exit_code == 0
    })

    expect outcome.stdout == "" and draft_of(outcome).contains("soft 3G")
    expect outcome.stderr.starts_with("editquota: somebody else changed the limits of user ann")
  })
}

test "a dry run fails if it can't keep the text" with scenarios {
  with_tool(() => {
    type_in_editor(["soft   5G => soft 4.5G"])
    (process, lock) = lock_once_editor_opens("--dry-run ann")
    scenarios.wait(2m)
    scenarios.set_disk_fault(:full)
    _ = take lock
    expect process.wait_for_exit(5m) == 1 and process.stdout() == ann_summary + dry
    expect process.stderr().contains("editquota: your text couldn't be kept: /tmp/")
  })
}

test "a dry run doesn't put the editor's text in the quota folder" with scenarios {
  with_tool(() => {
    for name in ["quotas", "usage"] { io.copy_file("./{name}", "/tmp/{name}") }
    expect_refusal("-d /tmp --dry-run ann", [
      "a dry run can't keep your text in the quota folder. Set TMPDIR to another one",
    ])

    expect io.list_names("/tmp") == ["quotas", "usage"] and read_file("seen/1") is none
    expect run_command("-d /tmp --dry-run -t tight ann").exit_code == 0
    expect run_command("-d /tmp ann") == CommandResult { stdout: "No changes.\n" }
  })
}
