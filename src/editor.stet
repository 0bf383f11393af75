// Runs the administrator's editor until the text is valid, or they give up.
import exec { ExitStatus }
import io
import user
import ./accounts { Account }
import ./changes { State, Wanted }
import ./lines { Problem, Problems }
import ./sheet

// `draft` is the file that holds what was saved before the editor failed.
pub type Stopped =
  | no_editor
  | editor_failed(status: ExitStatus, draft: Path?)
  | gave_up(problems: List<Problem>)

const mark = "#!"

fn without_marks(text: Str) -> Text {
  text.lines().filter(line => not line.starts_with(mark)).map(line => "{line}\n").join("")
}

// Puts each problem below its line, and a notice at the top.
fn with_marks(text: Str, problems: [Problem]) -> Text {
  by_line = problems.group_by(problem => problem.line_number)
  count = problems.size.with_noun("error", "errors")
  var marked =
    "{mark} Nothing is saved yet. Fix the {count} below, or close unchanged to give up.\n"
  for index, line in text.lines() {
    marked.add("{line}\n")
    here = by_line.get(index + 1) else continue
    for problem in here { marked.add("{mark} ERROR: {problem.message}\n") }
  }

  marked
}

fn run_editor(text: Str) -> Text {
  match user.any_editor(text, io.temp_folder(), ".quota") {
    :saved(edited) => edited
    :no_editor => fail Stopped.no_editor
    :failed(status) => fail Stopped.editor_failed(status, none)
    :draft_left(draft, status) => fail Stopped.editor_failed(status, draft)
  }
}

// Returns the limits that the administrator changed.
pub fn ask(shown: State, accounts: [Account]) -> Wanted {
  var text = without_marks(run_editor(sheet.render(shown, accounts, Clock.now())))
  loop {
    return sheet.read(text, shown, accounts) catch Problems(problems) {
      // Without this way out, an editor that's a script would be run for ever.
      corrected = without_marks(run_editor(with_marks(text, problems.all)))
      if corrected == text { fail Stopped.gave_up(problems.all) }
      text = corrected
      continue
    }
  }
}
