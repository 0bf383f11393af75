// Works out which records change, and how, when accounts are given new limits.
import ./accounts { Account, Kind }
import ./quota { Limit, Quota, follows_grace_rules }
import ./quota_file { QuotaFile, Record }
import ./units { ByResource }
import ./usage { Usage, Used }

pub type Limits = ByResource<Limit>

// The limits that the administrator wants each account to have.
pub type Wanted = Map<Account, Limits>

// The quota file and the usage, as they were read.
pub data State { file: QuotaFile, usage: Usage }

const no_quota = Quota { limit: Limit(:unlimited, :unlimited, 24h * 7) }

pub fn State.knows(self, account: Account) -> Bool {
  @file.records.has(account) or @usage.has(account)
}

// Everyone in either file, in the order of the quota file and then of the usage.
pub fn State.accounts_of(self, kind: Kind) -> List<Account> {
  claim every account: Account {
    result.has(account) == (account.kind == kind and @knows(account))
  }

  recorded = @file.records.keys().filter(account => account.kind == kind)
  unrecorded =
    @usage.keys().filter(account => account.kind == kind and not @file.records.has(account))
  recorded + unrecorded
}

// An account with no record has no limits.
fn record_in(file: QuotaFile, account: Account) -> Record {
  file.records.get(account) else Record { space: no_quota, files: no_quota }
}

pub fn limits_in(file: QuotaFile, account: Account) -> Limits {
  record = record_in(file, account)
  Limits { space: record.space.limit, files: record.files.limit }
}

pub fn State.record(self, account: Account) -> Record { record_in(@file, account) }

pub fn State.limits(self, account: Account) -> Limits { limits_in(@file, account) }

// An account that the usage file leaves out counts as keeping nothing.
pub fn State.used(self, account: Account) -> Used {
  @usage.get(account) else Used { space: 0, files: 0 }
}

pub fn State.is_changed_by(self, wanted: Wanted) -> Bool {
  claim result == any account, limits in wanted {
    limits.space != @record(account).space.limit or limits.files != @record(account).files.limit
  }

  wanted.any((account, limits) => limits != @limits(account))
}

// Whether somebody else has changed any of the account's limits since `shown` was read, and to
// something other than `limits`.
pub spec fn would_undo(latest: State, shown: State, account: Account, limits: Limits) -> Bool {
  (was, current) = (shown.record(account), latest.record(account))
  (current.space.limit != was.space.limit or current.files.limit != was.files.limit)
    and (current.space.limit != limits.space or current.files.limit != limits.files)
}

// The accounts for which saving `wanted`, which was chosen while looking at `shown`, would undo a
// change of limits that somebody else has made since.
pub fn State.conflicts(self, shown: State, wanted: Wanted) -> List<Account> {
  claim every account: Account {
    result.has(account)
      == (wanted.get(account) is some(limits) and would_undo(self, shown, account, limits))
  }

  wanted.keys().filter(account => {
    @limits(account) != shown.limits(account) and @limits(account) != wanted[account]
  })
}

fn changes_limit_with_start(was: Quota, next: Limit) -> Bool {
  was.grace_start is not none and next != was.limit
}

// The accounts with no line in the usage file, for which `wanted` changes a limit that has a grace
// start. There's no telling whether that start should be kept.
pub fn State.starts_without_usage(self, wanted: Wanted) -> List<Account> {
  claim every account: Account {
    was = @record(account)
    result.has(account)
      == (not @usage.has(account)
        and wanted.get(account) is some(limits)
        and ((was.space.grace_start is not none and limits.space != was.space.limit)
          or (was.files.grace_start is not none and limits.files != was.files.limit)))
  }

  wanted.keys().filter(account => {
    (was, limits) = (@record(account), wanted[account])
    not @usage.has(account)
      and (changes_limit_with_start(was.space, limits.space)
        or changes_limit_with_start(was.files, limits.files))
  })
}

// The records that differ once the wanted limits are set at `now`.
pub fn State.changed_records(self, wanted: Wanted, now: Moment) -> Map<Account, Record> {
  // A record changes if, and only if, its account is given other limits.
  claim every account: Account {
    result.has(account)
      == (wanted.get(account) is some(limits)
        and (limits.space != @record(account).space.limit
          or limits.files != @record(account).files.limit))
  }

  // It gets those limits, and each resource's grace is judged by that resource's usage.
  claim every account, next in result {
    was = @record(account)
    wanted.get(account) == Limits { space: next.space.limit, files: next.files.limit }
      and follows_grace_rules(was.space, next.space, @used(account).space, now)
      and follows_grace_rules(was.files, next.files, @used(account).files, now)
  }

  var changed = Map<Account, Record>()
  for account, limits in wanted {
    if limits == @limits(account) { continue }
    was = @record(account)
    used = @used(account)
    changed[account] = Record {
      space: was.space.with_limit(limits.space, used.space, now),
      files: was.files.with_limit(limits.files, used.files, now),
    }
  }

  changed
}
