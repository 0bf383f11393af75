// Works out which accounts the command line chooses.
import ./accounts { Account, Kind, Name }
import ./changes { State }
import ./conditions { Condition }

// With no names, it starts from every account of its kind.
pub data Choice {
  kind: Kind,
  names: List<Name>,
  conditions: List<Condition>,
  excepted: List<Name>,
  accepts_new: Bool,
}

// A name that's in neither file is most likely a typo.
pub data Unknown { accounts: List<Account> }
pub data UnknownExcepted { accounts: List<Account> }

// Whether it's made by --all or --where, and not just by names.
pub fn Choice.is_by_rule(self) -> Bool { @names.is_empty() or not @conditions.is_empty() }

fn Choice.accounts_named(self, names: [Name]) -> Set<Account> {
  Set.of(names.map(name => Account { kind: @kind, name }))
}

fn Choice.candidates(self, state: State) -> List<Account> {
  if @names.is_empty() { state.accounts_of(@kind) } else { @accounts_named(@names).keys() }
}

// The chosen accounts, each once.
pub fn Choice.accounts(self, state: State, now: Moment) -> List<Account> {
  spared = @accounts_named(@excepted)
  mistyped = spared.keys().filter(account => not state.knows(account))
  if not mistyped.is_empty() { fail UnknownExcepted { accounts: mistyped } }

  chosen = @candidates(state).filter(account => {
    not spared.has(account)
      and @conditions.all(condition => condition.is_met_by(state, account, now))
  })

  unknown = chosen.filter(account => not state.knows(account))
  if not @accepts_new and not unknown.is_empty() { fail Unknown { accounts: unknown } }
  chosen
}
