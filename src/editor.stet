// Runs the administrator's editor until the text is valid, or they give up.
import exec { ExitStatus }
import file_changes
import io
import user
import ./accounts { Account }
import ./changes { State, Wanted }
import ./lines { Problem, Problems }
import ./sheet

pub type Stopped = no_editor | editor_failed(ExitStatus) | gave_up(List<Problem>)

// The latest text that the administrator saved, which they shouldn't have to type again.
pub type Draft = nothing | in_memory(Text) | in_file(Path)

const mark = "#!"

fn without_marks(text: Str) -> Text {
  text.lines().filter(line => not line.starts_with(mark)).map(line => "{line}\n").join("")
}

// Puts each problem below its line, and a notice at the top.
fn with_marks(text: Str, problems: [Problem]) -> Text {
  by_line = problems.group_by(problem => problem.line_number)
  count = problems.size.with_noun("error", "errors")
  var marked =
    "{mark} Nothing is saved yet. Fix the {count} below, or close unchanged to give up.\n"
  for index, line in text.lines() {
    marked.add("{line}\n")
    here = by_line.get(index + 1) else continue
    for problem in here { marked.add("{mark} ERROR: {problem.message}\n") }
  }

  marked
}

// Returns the edited text, without its marks.
fn run_editor(text: Str, edit draft: Draft) -> Text {
  claim never uses files except [user.any_editor]

  match user.any_editor(text, io.temp_folder(), ".quota") {
    :saved(edited) => {
      // Errors are reported by their lines in this text, so it's also the one to keep.
      unmarked = without_marks(edited)
      if edited != text { draft = :in_memory(unmarked) }
      unmarked
    }
    :no_editor => fail Stopped.no_editor
    :failed(status) => fail Stopped.editor_failed(status)
    :draft_left(path, status) => {
      draft = :in_file(path)
      fail Stopped.editor_failed(status)
    }
  }
}

// Returns the limits that the administrator changed.
pub fn ask(shown: State, accounts: [Account], edit draft: Draft) -> Wanted {
  claim if succeeds {
    every account, limits in result { accounts.has(account) and limits != shown.limits(account) }
  }

  var text = run_editor(sheet.render(shown, accounts, Clock.now()), edit draft)
  loop {
    return sheet.read(text, shown, accounts) catch Problems(problems) {
      // Without this way out, an editor that's a script would be run for ever.
      corrected = run_editor(with_marks(text, problems.all), edit draft)
      if corrected == text { fail Stopped.gave_up(problems.all) }
      text = corrected
      continue
    }
  }
}

// Makes sure that the draft, if there is one, is in a file, and returns that file's name.
pub fn Draft.keep(self) -> Text? {
  claim never uses files except [file_changes.create_temp, io.File.add]

  match self {
    :nothing => none
    :in_file(path) => path.display()
    :in_memory(text) => {
      folder = io.temp_folder()
      (name, file) = file_changes.create_temp(folder)
      file.add(text)
      "{folder.display()}/{name}"
    }
  }
}
