import cli
import io
import system
import ./accounts { Account, Kind, Name }
import ./changes { State, Wanted }
import ./lines { Problems }
import ./store { BadFile }
import ./summary
import ./template

// Edits the disk quotas of users or groups.
data Options {
  names: Names,
  dir: cli.File?,      // the folder with the files "quotas" and "usage" (default: this one)
  group: Bool,         // the names are groups, and not users
  new: Bool,           // accept names that are in neither file
  template: cli.File,  // apply the settings in this file
}

type Names = List<Name> where it.size > 0

Options is cli.Cli {
  names as "NAME", dir as "-d --dir DIR", group as "-g --group", template as "-t --template FILE"
}

data Unknown { accounts: List<Account> }

// The accounts that were named, each once. A name that's in neither file is most likely a typo.
fn chosen_accounts(options: Options, state: State) -> List<Account> {
  kind: Kind = if options.group { :group } else { :user }
  chosen = Set.of(options.names.map(name => Account { kind, name })).keys()
  unknown = chosen.filter(account => not state.knows(account))
  if not options.new and not unknown.is_empty() { fail Unknown { accounts: unknown } }
  chosen
}

// Shows a summary of the limits that `decide` chooses, and then saves them.
fn commit<E>(folder: Path, decide: fn(State) -> Wanted fails E) {
  now = Clock.now()  // This is only for the summary. The store times the change itself.
  is_saved = store.update(folder, state => {
    wanted = decide(state)
    io.write_stdout(summary.text(state, wanted, now))
    wanted
  })

  if is_saved {
    Console.print("Saved. The old quota file is in {store.backup_path(folder).display()}.")
  } else {
    Console.print("No changes.")
  }
}

fn apply_template(options: Options, folder: Path, path: Path) {
  {
    settings = template.parse(io.read_text(path))
    commit(folder, state => template.apply(settings, state, chosen_accounts(options, state)))
  } catch Problems(problems) {
    fail BadFile { path: path.display(), problems: problems.all }
  }
}

fn complain(message: Str) { Log.line("editquota: {system.unquoted_line(message)}") }

fn main() -> u8 {
  options = cli.read<Options>("editquota") catch e { return cli.report(e) }
  folder = options.dir?.path() else "."
  apply_template(options, folder, options.template.path()) catch failure {
    match failure {
      io.Error(e) => complain(e.unquoted())
      BadFile(file) => for problem in file.problems {
        complain("{file.path}:{problem.line_number}: {problem.message}")
      }
      Unknown(unknown) => for account in unknown.accounts {
        complain("{account} has no quota and no usage. If the name is right, add --new")
      }
    }

    return 1
  }

  0
}
