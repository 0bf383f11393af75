// Works out which accounts the command line chooses.
import ./accounts { Account, Kind, Name }
import ./changes { State }
import ./conditions { Condition }

// With no names, it starts from every account of its kind.
pub data Choice {
  kind: Kind,
  names: List<Name>,
  conditions: List<Condition>,
  excepted: List<Name>,
  accepts_new: Bool,
}

// A name that's in neither file is most likely a typo.
pub data Unknown { accounts: List<Account> }
pub data UnknownExcepted { accounts: List<Account> }

// Whether it's made by --all or --where, and not just by names.
pub fn Choice.is_by_rule(self) -> Bool { @names.is_empty() or not @conditions.is_empty() }

fn Choice.accounts_named(self, names: [Name]) -> Set<Account> {
  claim every account: Account {
    result.has(account) == (account.kind == @kind and names.has(account.name))
  }

  Set.of(names.map(name => Account { kind: @kind, name }))
}

fn Choice.candidates(self, state: State) -> List<Account> {
  if @names.is_empty() { state.accounts_of(@kind) } else { @accounts_named(@names).keys() }
}

// Whether the account is named, or in either file if nobody is, isn't excepted, and passes every
// test.
pub spec fn Choice.includes(self, state: State, account: Account, now: Moment) -> Bool {
  is_listed = state.file.records.has(account) or state.usage.has(account)
  account.kind == @kind
    and (if @names.size == 0 { is_listed } else { @names.has(account.name) })
    and not @excepted.has(account.name)
    and every condition in @conditions { condition.holds(state, account, now) }
}

// The chosen accounts, each once.
pub fn Choice.accounts(self, state: State, now: Moment) -> List<Account> {
  claim if succeeds {
    every account: Account { result.has(account) == @includes(state, account, now) }
  }

  // A typo never includes the person who was meant to be spared.
  claim if succeeds {
    every name in @excepted { state.knows(Account { kind: @kind, name }) }
  }

  // Nor does a test hide a mistyped name.
  claim if succeeds and not @accepts_new {
    every name in @names { state.knows(Account { kind: @kind, name }) }
  }

  spared = @accounts_named(@excepted)
  mistyped = spared.keys().filter(account => not state.knows(account))
  if not mistyped.is_empty() { fail UnknownExcepted { accounts: mistyped } }

  unknown = @accounts_named(@names).keys().filter(account => not state.knows(account))
  if not @accepts_new and not unknown.is_empty() { fail Unknown { accounts: unknown } }

  @candidates(state).filter(account => {
    not spared.has(account)
      and @conditions.all(condition => condition.is_met_by(state, account, now))
  })
}
