import system { FakeStdout }
import ./helpers { sample_quotas }
import ./store { lowered_for_ann, sample_disk }

with Fs, Disk, FileInfo, FileControl = sample_disk(), Stdout = FakeStdout.new()

// It chooses ann, in box/.
pub fn sample_job(is_dry_run: Bool) -> Job {
  choice = Choice { kind: :user, names: ["ann"], conditions: [], excepted: [], accepts_new: false }
  Job { choice, folder: "box", is_dry_run }
}

fn lowering_ann(state: State) -> Plan { Plan { wanted: lowered_for_ann(state), chosen_count: 1 } }

test "the quota file's folder is locked while the change is decided" {
  expect lock_and_commit(sample_job(is_dry_run: false), (state, _) => {
    expect io.lock("box/", 0s, shared: true) fails io.Error { reason: :busy, .. }
    lowering_ann(state)
  }) == :saved

  expect io.lock("box/", 0s) succeeds
}

test "a dry run holds no lock while the change is decided" {
  expect lock_and_commit(sample_job(is_dry_run: true), (state, _) => {
    expect io.lock("box/", 0s) succeeds
    lowering_ann(state)
  }) == :previewed

  expect io.read_text("box/quotas") == sample_quotas and io.list_names("box") == ["quotas", "usage"]
}
