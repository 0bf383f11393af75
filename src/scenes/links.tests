// Symbolic links in the quota folder, whether they're there from the start or made during a run.
import file_details
import io
import sim
import system
import server/scenarios { CommandResult, read_file, run_command, write_file }
import ../helpers { sample_quotas }
import ../main { expect_refusal, type_in_editor, with_tool }
import ./set_ups {
  all_on_5g, ann_on_1k, ann_on_6g, ann_summary, dry, move_out_of_box, names_in_box, set_up_box,
  trim_ann,
}

// Puts a link in the place of whatever has this name.
fn swap_in_link(path: Str, target: Str) {
  here = io.Folder.open_to_edit(".")
  here.remove_tree(path)
  file_details.make_symlink_below(here, path, target)
}

// Runs the command, and calls `meddle` just before its nth file operation, if it gets that far.
fn run_with_meddling<T>(
  arguments: Str,
  n: Int,
  meddle: concurrent fn() -> T,
) -> (CommandResult, T?) {
  sim.pause_at_file_operation(n, 1m, () => run_command(arguments), _ => meddle())
}

test "a link out of the folder is refused, even from the folder above" with scenarios {
  with_tool(() => {
    set_up_box()
    command = each(trim_ann, "-d box ann", "-d box --list --all")
    name = each("quotas", "usage")
    move_out_of_box(name)
    before = read_file("other/{name}")
    expect_refusal(command, ["box/{name} is a link to a file outside its folder"])
    expect read_file("other/{name}") == before and names_in_box() == ["quotas", "usage"]
    expect read_file("seen/1") is none
  })
}

test "an undo doesn't read the older backup through a link out of the folder" with scenarios {
  with_tool(() => {
    set_up_box()
    for name in ["quotas.bak", "quotas.bak.undo"] { write_file("box/{name}", sample_quotas) }
    move_out_of_box("quotas.bak.undo")
    expect_refusal("-d box --undo --all", [
      "box/quotas.bak.undo is a link to a file outside its folder",
    ])
  })
}

test "a link that stays inside, but leads to no file, is refused by its own name" with scenarios {
  with_tool(() => {
    set_up_box()
    (target, message) = each(
      ("nothing", "no such file or folder"),
      ("usage", "the path or the operation is invalid"),
      ("quotas/below", "it isn't a folder"),
      ("../box", "it's a folder"),
    )

    swap_in_link("box/usage", target)
    expect_refusal("-d box --list --all", ["box/usage: {message}"])
  })
}

test "a link that's swapped in is followed if it stays inside the folder" with scenarios {
  with_tool(() => {
    set_up_box()
    name = each("quotas", "usage")
    write_file("box/real", io.read("box/{name}"))
    (outcome, _) = run_with_meddling("-d box --list --all", each(1..=30), () => {
      swap_in_link("box/{name}", "real")
    })

    expect outcome == CommandResult { stdout: "ann\nbo\ncy\n" }
  })
}

test "an undo doesn't save the limits of an outside file that's swapped in" with scenarios {
  with_tool(() => {
    set_up_box()
    write_file("box/quotas", all_on_5g)
    write_file("box/quotas.bak", ann_on_6g)
    write_file("secret", ann_on_1k)
    (outcome, _) = run_with_meddling("-d box --undo ann", each(1..=60), () => {
      swap_in_link("box/quotas.bak", "../secret")
    })

    if outcome.exit_code == 0 {
      expect read_file("box/quotas") is some(quotas) and quotas.starts_with("user ann  space 6G")
    } else {
      stderr = "editquota: box/quotas.bak is a link to a file outside its folder\n"
      expect outcome == CommandResult { exit_code: 1, stderr }
      expect read_file("box/quotas") == all_on_5g
    }
  })
}

test "a list doesn't print the names in an outside file that's swapped in" with scenarios {
  with_tool(() => {
    set_up_box()
    name = each("quotas", "usage")
    write_file("secret", io.read_text("box/{name}").replace("ann", "secret"))
    (outcome, _) = run_with_meddling("-d box --list --all", each(1..=30), () => {
      swap_in_link("box/{name}", "../secret")
    })

    stderr = "editquota: box/{name} is a link to a file outside its folder\n"
    expect outcome == CommandResult { stdout: "ann\nbo\ncy\n" }
      or outcome == CommandResult { exit_code: 1, stderr }
  })
}

// Each of these reads the files in box/, and begins no grace period.
table Reader   | arguments: Str          | is_undo: Bool | saves: Bool {
  list         | "--list --all"          | false         | false
  by_hand      | "ann"                   | false         | true
  try_by_hand  | "--dry-run ann"         | false         | false
  template     | "-t trim ann"           | false         | true
  try_template | "-t trim --dry-run ann" | false         | false
  undo         | "--undo ann"            | true          | true
  try_undo     | "--undo --dry-run ann"  | true          | false
}

// What's replaced by a link out of the folder. Except with `file`, the file is in box/sub/, and is
// reached by two links that stay inside.
type Swap = file | second_link | subfolder | linked_file

// Fills box/ afresh. Any use of a file in other/ shows in what a command prints.
fn set_up_swap(name: Str, swap: Swap) {
  for folder in ["box", "seen"] { io.remove_tree("./{folder}", durable: false) }
  type_in_editor(["soft   5G => soft 4.5G"])
  set_up_box()
  write_file("box/quotas", all_on_5g)
  write_file("box/quotas.bak", if name == "quotas.bak.undo" { all_on_5g } else { ann_on_6g })
  write_file("box/quotas.bak.undo", all_on_5g)
  secret = if name == "usage" { "user ann 5.5G 1\nuser secret 1 1\n" } else { ann_on_1k }
  write_file("other/real", secret.replace("bo", "secret"))
  if swap == :file { return }

  write_file("box/sub/real", io.read("box/{name}"))
  swap_in_link("box/{name}", "hop")
  swap_in_link("box/hop", "sub/real")
}

fn Swap.perform(self, name: Str) {
  match self {
    :file => swap_in_link("box/{name}", "../other/real")
    :second_link => swap_in_link("box/hop", "../other/real")
    :subfolder => swap_in_link("box/sub", "../other")
    :linked_file => swap_in_link("box/sub/real", "../../other/real")
  }
}

fn stats_in_box() -> List<(Text, system.Stat?)> {
  box = io.Folder.open_to_read("box")
  names_in_box().map(name => (name, box.stat(name)))
}

test "whenever a link is made, a command goes by the folder's files or names it" with scenarios {
  set_time_limit(120s)
  with_tool(() => {
    (reader, swap) = (each(Reader.all), each(Swap.all))
    name = each("quotas", "usage", "quotas.bak", "quotas.bak.undo")
    if name.starts_with("quotas.bak") and not reader.is_undo { return }
    arguments = "-d box {reader.arguments}"
    set_up_swap(name, swap)
    undisturbed = run_command(arguments)
    (shown, saved_quotas) = (read_file("seen/1"), read_file("box/quotas"))
    expect undisturbed.exit_code == 0

    var n = 1
    loop {
      set_up_swap(name, swap)
      (outcome, left) = run_with_meddling(arguments, n, () => {
        swap.perform(name)
        stats_in_box()
      })

      stats = left else break  // So no operation was left out.
      expect read_file("seen/1") is none or read_file("seen/1") == shown
      if outcome.stdout == "" {
        refusal = "editquota: box/{name} is a link to a file outside its folder\n"
        expect outcome.exit_code == 1 and outcome.stderr.starts_with(refusal)
        expect stats_in_box() == stats
      } else if reader.saves and name == "quotas" {
        // The link may be in the way of the save, but that's after the true summary.
        expect undisturbed.stdout.starts_with(outcome.stdout)
        expect read_file("box/quotas.bak") is some(backup) and not backup.contains("secret")
      } else {
        expect outcome.exit_code == 0 and outcome.stdout == undisturbed.stdout
        if name != "quotas" { expect read_file("box/quotas") == saved_quotas }
      }

      n += 1
    }

    expect n > 1
  })
}

test "a failed save never puts back a copy of an outside file as the backup" with scenarios {
  with_tool(() => {
    set_up_box()
    write_file("box/quotas.bak", "older")
    write_file("secret", "secret")
    scenarios.main_host().edit_disk(disk => {
      disk.supports_links = false  // So the older backup is copied.
      disk.free_bytes = sample_quotas.size + 10
    })

    n = each(1..=100)
    (outcome, meddled) = run_with_meddling(trim_ann, n, () => {
      scenarios.main_host().edit_disk(disk => { disk.supports_links = true })
      if io.exists("box/quotas.bak") { io.rename("box/quotas.bak", "moved") }  // It frees no room.
      swap_in_link("box/quotas.bak", "../secret")
      scenarios.main_host().edit_disk(disk => { disk.supports_links = false })
      true
    })

    if n == 100 { expect meddled is none }  // So no operation was left out.
    expect outcome.exit_code == 1 and read_file("box/quotas") == sample_quotas
    for (name, stat) in stats_in_box() {
      expect stat?.kind == :link or read_file("box/{name}") != "secret"
    }
  })
}

fn template_link_message(path: Str) -> Text {
  "{path} goes by a link out of the quota folder, so nothing was changed. "
    + "Name the template by its own path, or keep the link in another folder"
}

test "a template in the folder can't be a link out of it" with scenarios {
  with_tool(() => {
    set_up_box()
    write_file("secret", "space soft 1K\n")
    swap_in_link("box/trim", "../secret")
    expect_refusal("-d box -t box/trim ann", [template_link_message("box/trim")])
    expect read_file("box/quotas") == sample_quotas
  })
}

// Ways to name a template, each with a name in box/ that a link can replace to lead it into far/.
table Naming      | path: Str            | swapped: Str   | target: Str {
  in_folder       | "box/trim"           | "box/trim"     | "../far/trim"
  in_subfolder    | "box/sub/trim"       | "box/sub"      | "../far/sub"
  by_inner_link   | "box/inner"          | "box/sub/trim" | "../../far/trim"
  by_link_to_box  | "via/trim"           | "box/trim"     | "../far/trim"
  by_outside_link | "students"           | "box/trim"     | "../far/trim"
  up_from_sub     | "box/sub/../trim"    | "box/sub"      | "../far/sub"
  out_through_sub | "box/sub/../../trim" | "box/sub"      | "../far/sub/sub"
}

test "whenever a link is made in the folder, it leads to no outside template" with scenarios {
  with_tool(() => {
    set_up_box()
    for folder in ["box", "box/sub"] { write_file("{folder}/trim", io.read("trim")) }
    for folder in ["far", "far/sub", "far/sub/sub"] { write_file("{folder}/trim", "space soft 1K") }

    for (path, target) in [("via", "box"), ("students", "box/trim"), ("box/inner", "sub/trim")] {
      swap_in_link(path, target)
    }

    naming = each(Naming.all)
    n = each(1..=40)
    (outcome, meddled) = run_with_meddling("-d box -t {naming.path} --dry-run ann", n, () => {
      swap_in_link(naming.swapped, naming.target)
      true
    })

    if n == 40 { expect meddled is none }  // So no operation was left out.
    stderr = "editquota: {template_link_message(naming.path)}\n"
    expect outcome == CommandResult { stdout: ann_summary + dry }
      or (meddled is not none and outcome == CommandResult { exit_code: 1, stderr })
  })
}
