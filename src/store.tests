import file_details
import system { FakeDisk }
import tasks
import ./changes { Limits }
import ./confined { LinkedOutside }
import ./helpers { sample_quotas, sample_usage, user }
import ./lines { BadFile }
import ./quota { Limit }
import ./saving { LinkedToBackup, NotSaved }

pub fn sample_disk() -> FakeDisk {
  var disk = FakeDisk.new()
  disk.files["box/quotas"] = copy sample_quotas.bytes
  disk.files["box/usage"] = copy sample_usage.bytes
  disk
}

with Fs, Disk, FileInfo, FileControl = sample_disk()

pub fn lowered_for_ann(state: State) -> Wanted {
  space = Limit(:at(1), :at(2), 1h) catch _ { panic("2 is above 1") }
  Map.of_pairs([(user("ann"), Limits { ..state.limits(user("ann")), space })])
}

fn update_box<E>(decide: fn(State) -> Wanted fails E) -> Bool {
  locked = lock_to_save("box")
  state = locked.read_state()
  update(locked, state, decide(state))
}

pub fn lower_ann() -> Bool { update_box(lowered_for_ann) }

fn quotas() -> Text { io.read_text("box/quotas") }

test "the backup is written before the quota file is replaced" {
  expect lower_ann()

  // The backup gets its name by a rename, and the new quota file is the only draft that's
  // published.
  expect Disk.publish.calls.size == 1
  expect before Disk.publish(_, _, _) {
    any Fs.rename(_, to) returned :done {
      to is :in_parent(_, path) and path.display() == "box/quotas.bak"
    }
  }

  expect io.read_text("box/quotas.bak") == sample_quotas
  expect quotas().contains("user ann  space 1B 2B 1h 2027")
}

test "if the backup fails, the quota file isn't replaced" {
  Fs.rename.answer_next(:failed(each(system.FsError.full, :denied, :other)))
  expect lower_ann() fails NotSaved { restore_error: none, .. }
  expect Disk.publish never called
  expect quotas() == sample_quotas
}

test "if the older backup can't be put back either, that's reported, and it's kept" {
  io.save("box/quotas.bak", "older")
  var reported = 0
  for step in 0..20 {
    Fs.free_bytes = sample_quotas.size + 10
    Fs.failing_changes = [step]
    _ = lower_ann() catch NotSaved(failed) {
      Fs.failing_changes = []
      if failed.restore_error is not none {
        reported += 1
        io.rename("box/quotas.bak.undo", "box/quotas.bak")
      }
    }

    expect quotas() == sample_quotas and io.read_text("box/quotas.bak") == "older"
  }

  expect reported > 0
}

// The sample files are saved again, so that they outlast a power cut.
fn set_up_durably(backup: Str?) {
  for name in ["quotas", "usage"] { io.save("box/{name}", io.read("box/{name}")) }
  if backup is some(text) { io.save("box/quotas.bak", text) }
}

const last_cut = 30

// Cuts the power after that many steps of a save, and restarts with each amount of loss. Returns
// whether the save said that it was made.
fn update_with_power_cut(cut_after: Int) -> Bool {
  Disk.power_loss_after = cut_after
  is_saved = lower_ann() catch _ { false }
  if cut_after == last_cut { expect Disk.power_loss_after > 0 }  // So no step was left out.
  Disk.restart(each(0..10))
  is_saved
}

test "after a power cut, the quota file is the old one, or else the backup is" {
  set_up_durably(backup: none)
  cut_after = each(0..=20)
  is_saved = update_with_power_cut(cut_after)
  if cut_after == 0 { expect not is_saved }
  if cut_after == 20 { expect is_saved }  // So no step was left out.

  if is_saved or quotas() != sample_quotas {
    expect load("box").limits(user("ann")).space.soft == :at(1)
    expect io.read_text("box/quotas.bak") == sample_quotas
  }
}

test "after a power cut, the backup is the older one or the new one" {
  set_up_durably(backup: "older")
  has_room = each(true, false)
  if not has_room { Fs.free_bytes = sample_quotas.size + 10 }
  _ = update_with_power_cut(each(0..=last_cut))

  backup = io.read_text("box/quotas.bak")
  expect backup == sample_quotas or (backup == "older" and quotas() == sample_quotas)

  // Nothing that's left over gets in the way of the next save.
  Disk.power_loss_after = -1
  Fs.free_bytes = 1_000_000
  if lower_ann() {
    expect io.list_names("box") == ["quotas", "quotas.bak", "usage"]
  }
}

test "wherever the power is cut, the older backup is somewhere until the save is made" {
  set_up_durably(backup: "older")
  Fs.supports_links = each(true, false)
  _ = update_with_power_cut(each(0..=last_cut))

  expect quotas() != sample_quotas
    or io.read_text("box/quotas.bak") == "older"
    or io.read_text("box/quotas.bak.undo") == "older"
}

test "the backup is no easier to read than the quota file" {
  io.save("box/quotas.bak", "older")
  file_details.chmod("box/quotas", 0o640)
  expect lower_ann()
  for name in ["quotas", "quotas.bak"] {
    expect file_details.metadata("box/{name}", follow: true)?.mode == 0o640
  }
}

test "a quota file that's a link to its backup isn't replaced" {
  io.rename("box/quotas", "box/quotas.bak")
  file_details.make_symlink("quotas.bak", "box/quotas")
  expect lower_ann() fails LinkedToBackup { .. }
  expect quotas() == sample_quotas
}

test "where the backup has to be copied, it isn't read through a link out of the folder" {
  io.save("secret", "not a quota file")
  file_details.make_symlink_below(io.Folder.open_to_edit("."), "box/quotas.bak", "../secret")
  Fs.supports_links = false
  expect lower_ann() fails LinkedOutside { path: "box/quotas.bak" }
  expect quotas() == sample_quotas and io.list_names("box") == ["quotas", "quotas.bak", "usage"]
}

test "a backup that's replaced just as it's given its second name doesn't stop the save" {
  io.save("secret", "not a quota file")
  file_details.make_symlink_below(io.Folder.open_to_edit("."), "box/quotas.bak", "../secret")
  for _ in 0..each(1..=3) { FileControl.link_in.answer_next(:failed(:missing)) }
  expect lower_ann()
  expect io.read_text("box/quotas.bak") == sample_quotas
}

test "a link that can't be followed isn't taken for one to the backup" {
  io.rename("box/quotas", "box/real")
  file_details.make_symlink("real", "box/quotas")
  io.make_folders("private")
  file_details.make_symlink_below(io.Folder.open_to_edit("."), "box/quotas.bak", "../private/file")
  file_details.chmod("private", 0)
  state = load("box")
  expect rehearse("box", state, lowered_for_ann(state)) and lower_ann()
}

test "however the folder's names are linked, the old quota file is never lost" {
  names: List<Text> = ["quotas", "quotas.bak", each("quotas.bak.new", "quotas.bak.undo"), "other"]
  real = each(names)
  io.rename("box/quotas", "box/{real}")

  // Each of the other names is missing, a hard link, or a symbolic link to any name.
  for name in names.filter(name => name != real) {
    match each(["missing", "hard"] + names) {
      "missing" => {}
      "hard" => file_details.make_hard_link("box/{real}", "box/{name}")
      target => file_details.make_symlink_below(io.Folder.open_to_edit("box"), name, target)
    }
  }

  before = quotas() catch _ { return }  // The links lead nowhere, so there's nothing to lose.
  is_link = file_details.metadata("box/quotas", follow: false)?.kind == :link
  has_backup = io.exists("box/quotas.bak") or io.exists("box/{names[2]}")
  is_saved = lower_ann() catch _ { false }
  if is_saved {
    expect io.read_text("box/quotas.bak") == before
    expect load("box").limits(user("ann")).space.soft == :at(1)
  } else {
    expect quotas() == before and is_link and has_backup
  }
}

test "with nothing to change, the last backup is kept" {
  io.save("box/quotas.bak", "older")
  expect not update_box(state => Map.of_pairs([(user("ann"), state.limits(user("ann")))]))
  expect io.read_text("box/quotas.bak") == "older"
}

test "grace doesn't begin before the change, however long it took to decide" {
  var decided_at = Clock.now()
  expect update_box(state => {
    expect tasks.sleep(1h + 300ms) is :woke
    decided_at = Clock.now()
    lowered_for_ann(state)
  })

  expect load("box").record(user("ann")).space.grace_start is some(start)
    and decided_at <= start <= Clock.now() + 1s
}

test "a write by a program that ignores the lock isn't undone" {
  expect update_box(state => {
    io.save("box/quotas", "# restored\n")
    lowered_for_ann(state)
  }) fails NotSaved { reason: "box/quotas: it has changed since it was read", restore_error: none }

  expect quotas() == "# restored\n" and io.list_names("box") == ["quotas", "usage"]
}

test "a mistake in either file is reported with the file's name" {
  name = each("quotas", "usage")
  io.save("box/{name}", "\nnonsense")
  var reported = List<BadFile>()
  _ = load("box") catch BadFile(bad) { reported.push(bad) }
  expect reported is [bad] and bad.path.ends_with(name) and bad.problems[0].line_number == 2
}
