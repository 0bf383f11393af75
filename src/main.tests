// Runs the real main on a simulated machine, for the tests in scenes/, which has a file for each
// subject.
import io
import tasks
import time
import unix
import server/scenarios {
  CommandResult, read_file, remove_file, run_command, start_command, write_file,
}
import ./helpers { sample_quotas, sample_usage }
import ./scenes/set_ups { ann_in_grace, bo_within, no_match, no_usage_message, saved }

// Plays the editor, which takes a minute. When it's opened for the nth time, it copies the text to
// seen/n, and follows the lines of keys/n, which are `OLD => NEW`, `quit with an error` or
// `be killed`.
fn fake_editor(_program: Str) -> u8 {
  file = Env.get("APP_FILE") else panic("the editor wasn't given a file")
  path: Path = "{file}"
  {
    var text = io.read_text(path)
    io.make_folders("seen")
    round = io.list_names("seen").size + 1
    io.save("seen/{round}", text)
    _ = tasks.sleep(1m)
    keys = io.read_text("keys/{round}") catch io.Error { reason: :missing, .. } { "" }
    for line in keys.lines() {
      if line == "quit with an error" { return 1 }
      if line == "be killed" {
        scenarios.process_with_pid(unix.Process.pid()).signal(:kill)
        _ = tasks.sleep(1h)
        panic("the editor outlived its kill")
      }

      (from, some(to)) = line.cut_text(" => ") else panic("unknown keys: {line}")
      text = text.replace(from, to)
      io.save(path, text)
    }
  } catch e {
    panic("the fake editor failed: {e}")
  }

  0
}

pub fn type_in_editor(rounds: [Str]) {
  for index, keys in rounds { write_file("keys/{index + 1}", keys) }
}

// The machine starts with the sample files, and the template `tight`.
pub fn with_tool(scene: fn()) {
  scenarios.run(
    main,
    autostart: false,
    settings: ["EDITOR=fake"],
    other_programs: fake_editor,
    files: [("quotas", sample_quotas), ("usage", sample_usage), ("tight", "space soft 1.5G\n")],
    scene,
  )
}

pub fn line_of(account: Str) -> Text {
  quotas = read_file("quotas") else panic("the quota file is gone")
  quotas.lines().first_where(line => line.starts_with("{account} ")) else ""
}

// Expects the command to fail with these messages, and to write nothing.
pub fn expect_refusal(arguments: Str, messages: [Str]) {
  before = read_file("quotas")
  stderr = messages.map(message => "editquota: {message}\n").join("")
  expect run_command(arguments) == CommandResult { exit_code: 1, stderr }
  expect read_file("quotas") == before and read_file("quotas.bak") is none
}

pub fn outcome_of(process: scenarios.HostProcess) -> CommandResult {
  exit_code = process.wait_for_exit(5m) else panic("the command didn't end")
  CommandResult { exit_code, stdout: process.stdout(), stderr: process.stderr() }
}

// The text that these messages say has been kept.
pub fn kept_text(stderr: Str) -> Text {
  (_, some(path)) = stderr.cut_text("editquota: your text is in ") else return ""
  read_file(path.trim()) else ""
}

pub fn draft_of(outcome: CommandResult) -> Text {
  expect outcome.exit_code == 1
  kept_text(outcome.stderr)
}

// Starts the command while the test holds the lock. It calls `meanwhile` after `delay`, and then
// lets go.
pub fn start_behind_lock(
  arguments: Str,
  delay: Duration,
  meanwhile: fn(),
) -> scenarios.HostProcess {
  _lock = io.lock("./")
  process = start_command(arguments)
  scenarios.wait(delay)
  meanwhile()
  process
}

pub fn run_behind_lock(arguments: Str, delay: Duration, meanwhile: fn()) -> CommandResult {
  outcome_of(start_behind_lock(arguments, delay, meanwhile))
}

// Runs the command, and calls `meanwhile` while its editor is open for the first time.
pub fn run_with_editor_open(arguments: Str, meanwhile: fn()) -> CommandResult {
  process = start_command(arguments)
  scenarios.wait(30s)
  meanwhile()
  outcome_of(process)
}

// Lowers ann's soft level to 3G in the editor, and calls `meanwhile` while that's open.
pub fn lower_ann_during(meanwhile: fn()) -> CommandResult {
  type_in_editor(["soft   5G => soft 3G"])
  run_with_editor_open("ann bo", meanwhile)
}

// Starts the command, and takes the lock a second later.
pub fn lock_once_editor_opens(arguments: Str) -> (scenarios.HostProcess, io.Lock) {
  process = start_command(arguments)
  scenarios.wait(1s)
  expect read_file("seen/1") is not none
  (process, io.lock("./", 0s))
}

test "a template changes each user that's named" with scenarios {
  with_tool(() => {
    expect run_command("--template tight ann bo cy ann") == CommandResult {
      stdout: """
        user ann
          space soft: 5G -> 1.5G
          space: 4G in use, so grace begins now, and lasts 7d
        user bo
          space soft: 1G -> 1.5G
          space: 2G in use, still over; grace began 2027-02-27T12:00:00Z, ends 2027-03-06T12:00:00Z
        user cy
          space soft: unlimited -> 1.5G
        {saved}
        """,
    }

    expect read_file("quotas") == """
      # The storage box
      user ann  space 1.5G 6G 7d 2027-03-01T09:00:01Z  files 1000 2000 7d -
      user bo  space 1.5G 3G 7d 2027-02-27T12:00:00Z  files 1000 2000 7d -  # warned
      group staff  space 50G 60G 14d -                  files unlimited unlimited 7d -
      user cy  space 1.5G unlimited 7d -  files unlimited unlimited 7d -

      """

    expect run_command("-t tight ann bo cy") == CommandResult { stdout: "No changes.\n" }
    expect read_file("quotas.bak") == sample_quotas
  })
}

test "if anything is wrong, nobody's quota changes" with scenarios {
  with_tool(() => {
    expect_refusal("-t tight ann staff", [
      "user staff has no quota and no usage. If the name is right, add --new",
    ])

    expect_refusal("-t missing ann", ["missing: no such file or folder"])
    write_file("loose", "space soft 4G")
    expect_refusal("-t loose ann bo", [
      "loose:1: for user bo, space hard (3G) is below space soft (4G)",
    ])

    write_file("usage", "user ann")
    expect_refusal("-t tight ann", ["./usage:1: expected user|group NAME SPACE FILES"])
    remove_file("usage")
    expect_refusal("-t tight ann", ["./usage: no such file or folder"])
  })
}

test "every unknown name and every bad line of a template is reported" with scenarios {
  with_tool(() => {
    expect_refusal(each("di ann ed", "-t tight di ann ed"), [
      "user di has no quota and no usage. If the name is right, add --new",
      "user ed has no quota and no usage. If the name is right, add --new",
    ])

    write_file("loose", "space soft 7G")
    expect_refusal("-t loose ann bo", [
      "loose:1: for user ann, space hard (6G) is below space soft (7G)",
      "loose:1: for user bo, space hard (3G) is below space soft (7G)",
    ])
  })
}

test "a limit with a grace start can't be changed without a line in usage" with scenarios {
  with_tool(() => {
    write_file("quotas", ann_in_grace + bo_within)
    write_file("usage", "user bo 4G 10\n")
    write_file("lower", "space soft 3G\n")
    expect_refusal("-t lower {each("bo ann", "ann", "--new ann ann")}", [
      no_usage_message("user ann"),
    ])
  })
}

test "a line of zeros is a line, and a limit that's only respelled isn't changed" with scenarios {
  with_tool(() => {
    write_file("quotas", ann_in_grace + bo_within)
    write_file("usage", "user bo 4G 10\n")
    write_file("same", "space soft 5120M\n")
    expect run_command("-t same bo ann") == CommandResult { stdout: "No changes.\n" }

    write_file("usage", "user ann 0 0\n")
    write_file("lower", "space soft 3G\n")
    expect run_command("-t lower ann") == CommandResult {
      stdout: """
        user ann
          space soft: 5G -> 3G
          space: 0 in use, within the soft level, so grace is cleared
        {saved}
        """,
    }
  })
}

test "each account with a start and no usage is named once, whichever part changes" with scenarios {
  with_tool(() => {
    in_grace = "50G 90G 7d 2020-01-03T09:00:00Z files 1000 2000 7d 2020-01-03T09:00:00Z"
    write_file("quotas", "group staff space {in_grace}\ngroup lab space {in_grace}\n")
    write_file("usage", "user staff 1G 1500\n")
    setting = each("soft 900", "hard unlimited", "grace 14d")
    write_file("t", each("space {setting}", "files {setting}", "space {setting}\nfiles {setting}"))
    expect_refusal("-g --new -t t staff lab", [
      no_usage_message("group staff"),
      no_usage_message("group lab"),
    ])
  })
}

test "without a line in usage, a change to the other limit goes ahead" with scenarios {
  with_tool(() => {
    write_file("quotas", ann_in_grace + bo_within)
    write_file("usage", "user bo 4G 10\n")
    write_file("fewer", "files soft 500\n")
    expect run_command("-t fewer ann bo") == CommandResult {
      stdout: """
        user ann
          files soft: 1000 -> 500
          warning: no line in usage, so it counts as keeping nothing
        user bo
          files soft: 1000 -> 500
        {saved}
        """,
    }

    expect line_of("user ann")
      == "user ann  space 5G 9G 7d 2020-01-03T09:00:00Z  files 500 2000 7d -"
    expect run_command("-t fewer ann bo") == CommandResult { stdout: "No changes.\n" }
  })
}

test "an account that's in neither file gets no warning about usage" with scenarios {
  with_tool(() => {
    write_file("quotas", bo_within)
    write_file("usage", "")
    write_file("lower", "space soft 3G\n")
    expect run_command("--new -t lower bo cy") == CommandResult {
      stdout: """
        user bo
          space soft: 5G -> 3G
          warning: no line in usage, so it counts as keeping nothing
        user cy
          space soft: unlimited -> 3G
        {saved}
        """,
    }
  })
}

test "the editor and the summary go by the clock to say that grace ran out" with scenarios {
  with_tool(() => {
    scenarios.move_clock(24h * 6)
    type_in_editor(["soft   1G => soft 1.5G"])
    grace = "began 2027-02-27T12:00:00Z, ran out 2027-03-06T12:00:00Z\n"
    expect run_command("bo").stdout.contains("still over; grace {grace}")
    expect read_file("seen/1") is some(seen) and seen.contains("# {grace}")
  })
}

test "grace goes by the usage when the editor closes" with scenarios {
  with_tool(() => {
    expect lower_ann_during(() => write_file("usage", "user ann 3G 800")).exit_code == 0
    expect line_of("user ann").contains("space 3G 6G 7d -")
  })
}

test "whether a start has a line in usage goes by the files at the save" with scenarios {
  with_tool(() => {
    has_line_at_save = each(true, false)
    write_file("usage", if has_line_at_save { "" } else { sample_usage })
    outcome = lower_ann_during(() => {
      write_file("quotas", sample_quotas.replace("6G 7d -", "6G 7d 2020-01-03T09:00:00Z"))
      write_file("usage", if has_line_at_save { "user ann 6G 1\n" } else { "" })
    })

    expect line_of("user ann").contains("2020-01-03T09:00:00Z")
    if has_line_at_save {
      expect outcome.exit_code == 0 and line_of("user ann").contains("space 3G 6G")
    } else {
      expect outcome.stderr.lines() is [refusal, _]
        and refusal == "editquota: {no_usage_message("user ann")}"
      expect outcome.stdout == "" and draft_of(outcome).contains("soft 3G")
      expect line_of("user ann").contains("space 5G 6G") and read_file("quotas.bak") is none
    }
  })
}

test "a grace period that began while the editor was open keeps its start" with scenarios {
  with_tool(() => {
    outcome = lower_ann_during(() => {
      write_file("usage", "user ann 5.5G 800")
      write_file("quotas", sample_quotas.replace("6G 7d -", "6G 7d 2027-03-01T09:00:20Z"))
    })

    expect outcome.exit_code == 0
    expect line_of("user ann").contains("space 3G 6G 7d 2027-03-01T09:00:20Z")
  })
}

test "neither a slow backup nor a wait for the lock is spent from the grace" with scenarios {
  with_tool(() => {
    scenarios.set_disk_fault(:slow(1m))
    first = start_command("-t tight bo")
    scenarios.wait(1s)
    second = start_command("-t tight ann")
    expect first.wait_for_exit(1h) == 0

    // The second run's backup is the file that the first run saved.
    expect scenarios.becomes_true(1h, () => read_file("quotas.bak") != sample_quotas)
    backed_up = Clock.now()
    expect second.wait_for_exit(1h) == 0
    expect line_of("user ann").words().get(6) is some(word)
      and time.parse(word) is some(start)
      and backed_up <= start <= Clock.now()
  })
}

test "grace that runs out during a wait for the lock has expired" with scenarios {
  with_tool(() => {
    write_file("quotas", "user bo space 1G 3G 30s 2027-03-01T09:00:00Z files 1000 2000 7d -\n")
    expect run_command("--where expired -t tight") == no_match
    outcome = run_behind_lock("--where expired -t tight", 1m, () => {})
    expect outcome.exit_code == 0 and outcome.stdout.contains("ran out 2027-03-01T09:00:30Z")
    expect line_of("user bo").contains("space 1.5G")
  })
}

test "a start without usage only refuses the edit if that account is chosen" with scenarios {
  with_tool(() => {
    write_file("quotas", ann_in_grace + bo_within)
    write_file("usage", "user bo 4G 10\n")
    expect_refusal("--where 'space soft = 5G' -t tight", [no_usage_message("user ann")])
    expect run_command("--where 'space used >= 0' -t tight").exit_code == 0
    expect read_file("quotas") is some(quotas) and quotas.starts_with(ann_in_grace)
  })
}
