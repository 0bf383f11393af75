import system { FakeStdout }
import ./helpers { sample_quotas, sample_state, user }
import ./jobs { sample_job }
import ./lines { BadFile }
import ./store { lower_ann, sample_disk }

with Fs, Disk, FileInfo, FileControl = sample_disk(), Stdout = FakeStdout.new()

test "an undo goes by the backup, and not by the quota file" {
  expect lower_ann()
  is_dry_run = each(true, false)
  expect apply_backup(sample_job(is_dry_run)) == if is_dry_run { :previewed } else { :saved }
  is_put_back = store.load("box").limits(user("ann")) == sample_state().limits(user("ann"))
  expect is_put_back != is_dry_run
}

test "a bad backup only matters to an undo" {
  io.save("box/quotas.bak", "\nnonsense")
  job = sample_job(is_dry_run: each(true, false))
  expect apply_backup(job) fails BadFile { path: "box/quotas.bak", .. }
  expect store.load("box").file == QuotaFile.parse(sample_quotas)
  io.save("lower", "space soft 3G")
  expect jobs.apply_template(job, "lower") == if job.is_dry_run { :previewed } else { :saved }
}
