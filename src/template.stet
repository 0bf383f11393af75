// A template is a file that holds one edit, to be made to many accounts.
import ./accounts { Account }
import ./changes { State, Wanted }
import ./edits { Edit }
import ./lines { Problem, Problems }

pub fn parse(text: Str) -> Edit {
  var template = Edit(), problems = List<Problem>()
  for index, line in text.lines() {
    words = lines.words_of(line)
    if words.is_empty() { continue }
    template.add_setting(words, index + 1) catch bad { problems.push(bad.at_index(index)) }
  }

  if not problems.is_empty() { fail Problems { all: problems } }
  template
}

// Fails unless the template suits every one of the accounts.
pub fn apply(template: Edit, state: State, accounts: [Account]) -> Wanted {
  // Everyone who's named gets the edit, made to their own limits, and nobody else does.
  claim if succeeds {
    (every account: Account { result.has(account) == accounts.has(account) })
      and every account, limits in result { template.leads_to(state.limits(account), limits) }
  }

  var wanted: Wanted = Map(), problems = List<Problem>()
  for index, account in accounts {
    invariant every done, limits in wanted {
      accounts.has(done) and template.leads_to(state.limits(done), limits)
    }

    invariant problems.size > 0 or every done in accounts[..index] { wanted.has(done) }

    wanted[account] = template.applied_to(state.limits(account)) catch refused {
      for problem in refused.all {
        problems.push(Problem { ..problem, message: "for {account}, {problem.message}" })
      }

      continue
    }
  }

  if not problems.is_empty() { fail Problems { all: problems } }
  wanted
}
