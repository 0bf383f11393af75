// Runs the real main on a simulated machine, for the tests in scenes/, which has a file for each
// subject.
import io
import tasks
import unix
import server/scenarios { CommandResult, read_file, run_command, start_command, write_file }
import ./helpers { sample_quotas, sample_usage }

// Plays the editor, which takes a minute. When it's opened for the nth time, it copies the text to
// seen/n, and follows the lines of keys/n, which are `OLD => NEW`, `quit with an error` or
// `be killed`.
fn fake_editor(_program: Str) -> u8 {
  file = Env.get("APP_FILE") else panic("the editor wasn't given a file")
  path: Path = "{file}"
  {
    var text = io.read_text(path)
    io.make_folders("seen")
    round = io.list_names("seen").size + 1
    io.save("seen/{round}", text)
    _ = tasks.sleep(1m)
    keys = io.read_text("keys/{round}") catch io.Error { reason: :missing, .. } { "" }
    for line in keys.lines() {
      if line == "quit with an error" { return 1 }
      if line == "be killed" {
        scenarios.process_with_pid(unix.Process.pid()).signal(:kill)
        _ = tasks.sleep(1h)
        panic("the editor outlived its kill")
      }

      (from, some(to)) = line.cut_text(" => ") else panic("unknown keys: {line}")
      text = text.replace(from, to)
      io.save(path, text)
    }
  } catch e {
    panic("the fake editor failed: {e}")
  }

  0
}

pub fn type_in_editor(rounds: [Str]) {
  for index, keys in rounds { write_file("keys/{index + 1}", keys) }
}

// The machine starts with the sample files, and the template `tight`.
pub fn with_tool(scene: fn()) {
  scenarios.run(
    main,
    autostart: false,
    settings: ["EDITOR=fake"],
    other_programs: fake_editor,
    files: [("quotas", sample_quotas), ("usage", sample_usage), ("tight", "space soft 1.5G\n")],
    scene,
  )
}

pub fn line_of(account: Str) -> Text {
  quotas = read_file("quotas") else panic("the quota file is gone")
  quotas.lines().first_where(line => line.starts_with("{account} ")) else ""
}

// Expects the command to fail with these messages, and to write nothing.
pub fn expect_refusal(arguments: Str, messages: [Str]) {
  before = read_file("quotas")
  stderr = messages.map(message => "editquota: {message}\n").join("")
  expect run_command(arguments) == CommandResult { exit_code: 1, stderr }
  expect read_file("quotas") == before and read_file("quotas.bak") is none
}

pub fn outcome_of(process: scenarios.HostProcess) -> CommandResult {
  exit_code = process.wait_for_exit(5m) else panic("the command didn't end")
  CommandResult { exit_code, stdout: process.stdout(), stderr: process.stderr() }
}

// The text that these messages say has been kept.
pub fn kept_text(stderr: Str) -> Text {
  (_, some(path)) = stderr.cut_text("editquota: your text is in ") else return ""
  read_file(path.trim()) else ""
}

pub fn draft_of(outcome: CommandResult) -> Text {
  expect outcome.exit_code == 1
  kept_text(outcome.stderr)
}

// Starts the command while the test holds the lock. It calls `meanwhile` after `delay`, and then
// lets go.
pub fn start_behind_lock(
  arguments: Str,
  delay: Duration,
  meanwhile: fn(),
) -> scenarios.HostProcess {
  _lock = io.lock("./")
  process = start_command(arguments)
  scenarios.wait(delay)
  meanwhile()
  process
}

pub fn run_behind_lock(arguments: Str, delay: Duration, meanwhile: fn()) -> CommandResult {
  outcome_of(start_behind_lock(arguments, delay, meanwhile))
}

// Runs the command, and calls `meanwhile` while its editor is open for the first time.
pub fn run_with_editor_open(arguments: Str, meanwhile: fn()) -> CommandResult {
  process = start_command(arguments)
  scenarios.wait(30s)
  meanwhile()
  outcome_of(process)
}

// Lowers ann's soft level to 3G in the editor, and calls `meanwhile` while that's open.
pub fn lower_ann_during(meanwhile: fn()) -> CommandResult {
  type_in_editor(["soft   5G => soft 3G"])
  run_with_editor_open("ann bo", meanwhile)
}

// Starts the command, and takes the lock a second later.
pub fn lock_once_editor_opens(arguments: Str) -> (scenarios.HostProcess, io.Lock) {
  process = start_command(arguments)
  scenarios.wait(1s)
  expect read_file("seen/1") is not none
  (process, io.lock("./", 0s))
}
