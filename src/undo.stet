// An undo is an edit whose limits come from the backup.
import ./accounts { Account }
import ./changes { Limits, Wanted, limits_in }
import ./quota { Limit }
import ./quota_file { QuotaFile }

spec fn is_unlimited_for_a_week(limit: Limit) -> Bool {
  limit.soft is :unlimited and limit.hard is :unlimited and limit.grace == 168h
}

// Whether these are the soft levels, hard levels and grace periods that the backup has for the
// account.
pub spec fn is_as_in(backup: QuotaFile, account: Account, limits: Limits) -> Bool {
  match backup.records.get(account) {
    some(record) => limits.space == record.space.limit and limits.files == record.files.limit
    none => is_unlimited_for_a_week(limits.space) and is_unlimited_for_a_week(limits.files)
  }
}

// The backup's grace starts are left out. Bringing one back could backdate somebody's grace, or
// replace a start that they have to keep.
pub fn apply(backup: QuotaFile, accounts: [Account]) -> Wanted {
  claim every account: Account { result.has(account) == accounts.has(account) }
  claim every account, limits in result { is_as_in(backup, account, limits) }

  Map.of(accounts, account => (account, limits_in(backup, account)))
}
