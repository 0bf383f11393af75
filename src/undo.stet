// An undo is an edit whose limits come from the backup.
import ./accounts { Account }
import ./changes { Wanted, limits_in }
import ./quota_file { QuotaFile }

// The backup's grace starts are left out. Bringing one back could backdate somebody's grace, or
// replace a start that they have to keep.
pub fn apply(backup: QuotaFile, accounts: [Account]) -> Wanted {
  Map.of(accounts, account => (account, limits_in(backup, account)))
}
