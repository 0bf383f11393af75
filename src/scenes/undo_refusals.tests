// An undo is refused if the backup is unsound, if somebody saves meanwhile, or if a save was cut
// off.
import file_details
import io
import server/scenarios { CommandResult, read_file, run_command, start_command, write_file }
import ../helpers { sample_quotas }
import ../main { expect_refusal, line_of, outcome_of, run_behind_lock, with_tool }
import ./set_ups {
  all_on_5g, ann_on_3g, ann_put_back, ann_summary, bo_within, dry, move_out_of_box, names_in_box,
  saved, set_up_box, set_up_three, trim_ann,
}

table Damage | message: Str {
  missing    | ": no such file or folder"
  malformed  | ":5: user ann is listed twice"
  misfit     | ":1: space hard (1G) is below space soft (2G)"
  not_utf8   | ": it isn't UTF-8 text"
  link_out   | " is a link to a file outside its folder"
  folder     | ": it's a folder"
}

fn damage_backup(damage: Damage) {
  match damage {
    :missing => {}
    :malformed => write_file("box/quotas.bak", sample_quotas + bo_within.replace("bo", "ann"))
    :misfit => write_file("box/quotas.bak", "group other space 2G 1G 7d - files 1 2 7d -")
    :not_utf8 => write_file("box/quotas.bak", concat(["# caf", [0xe9]]))
    :link_out => {
      write_file("box/quotas.bak", sample_quotas)
      move_out_of_box("quotas.bak")
    }
    :folder => io.make_folders("box/quotas.bak")
  }
}

test "only an undo needs a sound backup, and does even if nobody is chosen" with scenarios {
  with_tool(() => {
    set_up_box()
    damage = each(Damage.all)
    damage_backup(damage)
    names = names_in_box()
    for arguments in ["ann", "ann --except ann", "--all --dry-run", "--where expired --dry-run"] {
      expect_refusal("-d box --undo {arguments}", ["box/quotas.bak{damage.message}"])
    }

    expect read_file("box/quotas") == sample_quotas and names_in_box() == names
    expect run_command("-d box --list ann") == CommandResult { stdout: "ann\n" }
    expect run_command("-d box ann") == CommandResult { stdout: "No changes.\n" }
    expect run_command("{trim_ann} --dry-run") == CommandResult { stdout: ann_summary + dry }
    if damage != :folder { expect run_command(trim_ann).exit_code == 0 }
  })
}

const saved_meanwhile = CommandResult {
  exit_code: 1,
  stderr: "editquota: somebody else saved meanwhile, so nothing was changed\n",
}

test "an undo that waits for somebody else's save doesn't take it back" with scenarios {
  with_tool(() => {
    set_up_three(ann_on_3g)
    write_file("quotas.bak", all_on_5g)
    theirs = ann_on_3g.replace("bo space 5G", "bo space 6G")
    outcome = run_behind_lock("--undo --all", 5s, () => {
      io.save("quotas.bak", ann_on_3g)
      io.save("quotas", theirs)
    })

    expect outcome == saved_meanwhile
    expect read_file("quotas") == theirs and read_file("quotas.bak") == ann_on_3g
  })
}

// What the lock's holder may do.
table Deed         | writes_quotas: Bool {
  save             | true
  undo             | true
  rewrite_in_place | true
  hide_a_rewrite   | true
  fail_to_save     | false
  replace_usage    | false
  change_mode      | false
}

type Deeds = List<Deed> where it.size <= 4

// `turn` makes each new text differ from the others, though it has the same size.
fn Deed.perform(self, turn: Int) {
  (quotas, backup) = (io.read_text("quotas"), io.read_text("quotas.bak"))
  edited = ann_on_3g.replace("bo space 5G", "bo space {turn}G")
  match self {
    :save | :undo => {
      io.save("quotas.bak", quotas)
      io.save("quotas", if self is :save { edited } else { backup })
    }
    :rewrite_in_place | :hide_a_rewrite => {
      was = file_details.metadata("quotas", follow: true) else panic("it was just read")
      io.open_to_write("quotas").write_at(0, edited)
      if self is :hide_a_rewrite { file_details.set_times("quotas", was.modified, was.accessed) }
    }
    :fail_to_save => for text in [quotas, backup] { io.save("quotas.bak", text) }
    :replace_usage => io.save("usage", io.read("usage"))
    :change_mode => file_details.chmod("quotas", 0o640)
  }
}

// Runs the command while the lock's holder does these things. If it's refused, it has to leave the
// files as the holder did.
fn run_behind_deeds(deeds: [Deed], arguments: Str) -> CommandResult {
  set_up_three(ann_on_3g)
  write_file("quotas.bak", all_on_5g)
  var theirs: (Text?, Text?) = (none, none)
  outcome = run_behind_lock(arguments, 1s, () => {
    for turn, deed in deeds {
      deed.perform(turn)
      scenarios.wait(1s)
    }

    theirs = (read_file("quotas"), read_file("quotas.bak"))
  })

  if outcome.exit_code != 0 {
    expect (read_file("quotas"), read_file("quotas.bak")) == theirs
  }

  outcome
}

table Whom | arguments: Str {
  everyone | "--all"
  mine     | "ann"
  others   | "cy"
  nobody   | "--where 'space soft = 1K'"
  unknown  | "zed"
}

test "an undo is refused if quotas is written while it waits, and otherwise acts as if it hadn't" (
  deeds: Deeds,
  whom: Whom,
  is_dry_run: Bool,
) with scenarios {
  with_tool(() => {
    arguments = "--undo {whom.arguments} {if is_dry_run { "--dry-run" } else { "" }}"
    set_up_three(ann_on_3g)
    write_file("quotas.bak", all_on_5g)
    at_once = run_command(arguments)
    expect run_behind_deeds(deeds, arguments)
      == if deeds.any(deed => deed.writes_quotas) { saved_meanwhile } else { at_once }
  })
}

test "an undo is refused after two saves that leave both files with the same bytes" with scenarios {
  with_tool(() => {
    expect run_behind_deeds([:undo, :undo], "--undo --all") == saved_meanwhile
    expect read_file("quotas") == ann_on_3g and read_file("quotas.bak") == all_on_5g
  })
}

test "whenever an undo starts during a save, that stays unless it was already made" with scenarios {
  with_tool(() => {
    set_up_three(ann_on_3g)
    write_file("quotas.bak", all_on_5g)
    scenarios.set_disk_fault(:slow(200ms), optional: true)
    theirs = start_command("-t lower bo")
    steps = each(1..=20)
    scenarios.wait(100ms * steps)
    is_made = line_of("user bo").contains("space 3G")
    if steps == 20 { expect is_made }  // So no part was left out.

    outcome = outcome_of(start_command("--undo --all"))
    expect theirs.wait_for_exit(5m) == 0
    expect if is_made { outcome.exit_code == 0 } else { outcome == saved_meanwhile }
    expect line_of("user bo").contains(if is_made { "space 5G" } else { "space 3G" })
  })
}

const cut_off = CommandResult {
  exit_code: 1,
  stderr: "editquota: a save was cut off, so nothing was changed. In the quota folder, "
    + "renaming quotas.bak.undo to quotas.bak brings the backup back\n",
}

fn three_files() -> [Text?; 3] {
  [read_file("quotas"), read_file("quotas.bak"), read_file("quotas.bak.undo")]
}

test "after a save is cut off, an undo is refused, but other commands go ahead" with scenarios {
  with_tool(() => {
    set_up_three(ann_on_3g)
    write_file("quotas.bak", ann_on_3g)
    write_file("quotas.bak.undo", all_on_5g)
    before = three_files()
    expect run_command("--undo --all") == cut_off
    expect run_command("--undo --where 'space soft = 1K' --dry-run") == cut_off
    expect run_command("--list --all") == CommandResult { stdout: "ann\nbo\ncy\n" }
    expect run_command("ann") == CommandResult { stdout: "No changes.\n" }
    expect three_files() == before

    expect run_command("-t lower bo") == CommandResult {
      stdout: """
        user bo
          space soft: 5G -> 3G
          space: 4G in use, so grace begins now, and lasts 7d
        {saved}
        """,
    }
  })
}

test "a working file that's left from a finished save doesn't stop an undo" with scenarios {
  with_tool(() => {
    set_up_three(ann_on_3g)
    write_file("quotas.bak", all_on_5g)
    write_file("quotas.bak.undo", all_on_5g.replace("bo space 5G", "bo space 2G"))
    total = "Total: chosen 3, changed 1, grace begins 0, grace ran out 0, above hard 0\n"
    expect run_command("--undo --all") == CommandResult { stdout: ann_put_back + total + saved }
  })
}

test "wherever a save is killed, an undo takes back the last one that was made" with scenarios {
  with_tool(() => {
    set_up_three(ann_on_3g)
    write_file("quotas.bak", all_on_5g)
    has_links = each(true, false)
    scenarios.main_host().edit_disk(disk => { disk.supports_links = has_links })
    scenarios.set_disk_fault(:slow(200ms), optional: true)
    process = start_command(each("--undo --all", "-t lower bo"))
    steps = each(1..=20)
    scenarios.wait(100ms * steps)
    if steps == 20 { expect process.exit_code() == 0 }  // So no part was left out.
    process.signal(:kill)
    expect process.wait_for_exit(5m) is not none
    scenarios.set_disk_fault(:ok)

    is_made = read_file("quotas") != ann_on_3g
    var outcome = run_command("--undo --all")
    if outcome == cut_off {
      io.rename("quotas.bak.undo", "quotas.bak")
      outcome = run_command("--undo --all")
    }

    expect outcome.exit_code == 0 and line_of("user bo").contains("space 5G")
    expect line_of("user ann").contains(if is_made { "space 3G" } else { "space 5G" })
  })
}

test "an undo is refused just if the backup is a copy and the older one isn't" with scenarios {
  with_tool(() => {
    arguments = "--undo {each(Whom.all).arguments} {each("", "--dry-run")}"
    for backup in [ann_on_3g, ann_on_3g + "\n", all_on_5g] {
      set_up_three(ann_on_3g)
      write_file("quotas.bak", backup)
      io.remove("quotas.bak.undo")
      without_older = run_command(arguments)
      expect without_older != cut_off

      for older in [concat([ann_on_3g]), concat([all_on_5g]), [], concat(["# caf", [0xe9]])] {
        set_up_three(ann_on_3g)
        write_file("quotas.bak", backup)
        write_file("quotas.bak.undo", older)
        if backup == ann_on_3g and older != ann_on_3g.bytes {
          expect run_command(arguments) == cut_off
          expect read_file("quotas") == ann_on_3g and read_file("quotas.bak") == backup
          expect io.read("quotas.bak.undo") == older
        } else {
          expect run_command(arguments) == without_older
        }
      }
    }
  })
}
