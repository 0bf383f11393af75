// Reads the command line. The comments on Options are what --help prints.
import cli
import system
import ./accounts { Name }
import ./choice { Choice }
import ./conditions { Condition }

// Edits the disk quotas of users or groups, in the editor that VISUAL or EDITOR names.
pub data Options {
  names: List<Name>,
  all: Bool,             // choose everyone in either file
  tests: List<Text>,     // keep those who pass, as in "space soft = 5G" or "over"
  excepted: List<Name>,  // leave this one out
  dir: cli.File?,        // the folder with the files "quotas" and "usage" (default: this one)
  group: Bool,           // choose groups, and not users
  new: Bool,             // accept names that are in neither file
  template: cli.File?,   // apply the settings in this file, and open no editor
  undo: Bool,            // put back the limits in "quotas.bak", and open no editor
  dry_run: Bool,         // show what would change, and save nothing
  list: Bool,            // only print the chosen names
}
  where not undo or (template is none and not list),
    "--undo can't be used with --template or --list",
    all or not names.is_empty() or not tests.is_empty(), "expected a NAME, --all or --where",
    not all or names.is_empty(), "--all can't be used with names",
    not new or not names.is_empty(), "--new needs a NAME",
    not list or (template is none and not dry_run),
    "--list can't be used with --template or --dry-run"

Options is cli.Cli {
  names as "NAME",
  tests as "--where TEST",
  excepted as "--except NAME",
  dir as "-d --dir DIR",
  group as "-g --group",
  template as "-t --template FILE"
}

data Operand { word: Text }

Operand is cli.Cli { word as "WORD" }

// A dash doesn't always make an option, as in -3, so it's the parser that decides.
fn is_operand(word: Str) -> Bool {
  _ = cli.parse<Operand>("editquota", [word]) catch _ { return false }
  true
}

// In `--except bo cy`, cy seems to be spared, but would be the only one who's chosen.
fn refuse_name_after_except(arguments: [Setting]) {
  for index, argument in arguments {
    if argument == "--" { return }
    next = match arguments[index + 1..] {
      [name, next, ..] if argument == "--except" and is_operand(name) => next
      [next, ..] if argument.starts_with("--except=") => next
      else => continue
    }

    if is_operand(next) {
      advice = "Repeat --except for each name to leave out, or put the names first"
      message = "\"{next}\" can't come straight after --except NAME. {advice}"
      fail cli.invalid("editquota", system.unquoted_line(message))
    }
  }
}

pub fn read_options() -> Options {
  options = cli.read<Options>("editquota") catch e {
    refuse_name_after_except(Env.args())  // That may be why it failed, as it does with --all.
    fail e
  }

  refuse_name_after_except(Env.args())
  options
}

fn read_test(text: Str) -> Condition {
  Condition.read(text) catch bad {
    fail cli.invalid("editquota", system.unquoted_line("bad test \"{text}\": {bad.message}"))
  }
}

pub fn Options.folder(self) -> Path { @dir?.path() else "." }

pub fn Options.choice(self) -> Choice {
  Choice {
    kind: if @group { :group } else { :user },
    names: @names,
    conditions: @tests.map(text => read_test(text)),
    excepted: @excepted,
    accepts_new: @new,
  }
}
