// Generated edits, compared with models that share no code with the program.
import time
import server/scenarios { CommandResult, read_file, run_command, write_file }
import ../main { line_of, with_tool }
import ./set_ups { Small, dry, no_match, no_usage_message, saved }

type Step = use(Small) | set(soft: Small, hard: Small?)
type Steps = List<Step> where it.size <= 8

// `start` is the earliest and the latest time at which the running grace period may have begun.
data Model { soft: Int = 2, hard: Int = 4, used: Int = 0, start: (Moment, Moment)? = none }

test "a series of edits agrees with a model of the spec" (steps: Steps) with scenarios {
  with_tool(() => {
    bystander = "user bo\tspace 0 0 60m 2001-01-01T01:00:00+01:00 files 9 9 0s - \r\n"
    write_file("quotas", "user ann space 0 0 0s - files 2 4 7d -\n{bystander}")
    var model = Model {}
    for step in steps {
      scenarios.wait(10s)
      match step {
        :use(count) => model.used = count
        :set(soft, new_hard) => {
          write_file("usage", "user ann 0 {model.used}")
          write_file("step", "files soft {soft}\n{new_hard.map(n => "files hard {n}") else ""}")
          began = Clock.now()
          exit_code = run_command("-t step ann").exit_code
          hard = new_hard else model.hard
          expect exit_code == if hard < soft { 1 } else { 0 }
          if hard >= soft and (soft, hard) != (model.soft, model.hard) {
            if model.used <= soft {
              model.start = none
            } else if model.used <= model.soft or model.start is none {
              model.start = (began, Clock.now() + 1s)
            }

            model = Model { ..model, soft, hard }
          }
        }
      }

      expect line_of("user ann").words().list() is [.., soft, hard, "7d", start]
        and soft == "{model.soft}"
        and hard == "{model.hard}"
        and match model.start {
          some((earliest, latest)) => time.parse(start) is some(at) and earliest <= at <= latest
          none => start == "-"
        }

      expect read_file("quotas") is some(quotas) and quotas.ends_with("\n{bystander}")
    }
  })
}

// One resource of one user, in a world whose users are u0, u1 and so on. A `soft` of none is
// unlimited. Grace lasts `days`, and a start on record is that many days and an hour ago.
data Holding { soft: Small?, days: Small, started_days_ago: Small?, used: Small }

data Person { holdings: [Holding; 2], has_record: Bool, has_usage: Bool, is_excepted: Bool }
type People = List<Person> where it.size <= 6

// The models count an unlimited level as this, which is above every Small.
const unlimited_level = 99

table Relation | symbol: Str | signs: [Bool; 3] {  // Whether it holds for below, equal and above.
  equal        | "="         | [false, true, false]
  unequal      | "!="        | [true, false, true]
  below        | "<"         | [true, false, false]
  at_most      | "<="        | [true, true, false]
  above        | ">"         | [false, false, true]
  at_least     | ">="        | [false, true, true]
}

type Subject = soft | grace | used | quarters_used | over | expired
data Rule { is_about_files: Bool, subject: Subject, relation: Relation, value: Small }
type Rules = List<Rule> where it.size <= 2

fn Rule.argument(self) -> Text {
  words = match @subject {
    :soft | :used => "{@subject.name} {@relation.symbol} {@value}"
    :grace => "grace {@relation.symbol} {@value * 24}h"
    :quarters_used => "used {@relation.symbol} {@value * 25}%"
    :over | :expired => "{@subject.name}"
  }

  "--where '{if @is_about_files { "files" } else { "space" }} {words}'"
}

fn Person.passes(self, rule: Rule) -> Bool {
  var held = @holdings[if rule.is_about_files { 1 } else { 0 }]
  if not @has_record { held.soft = none }
  if not @has_usage and rule.subject is not :soft | :grace { return false }
  difference = match rule.subject {
    :soft => (held.soft else unlimited_level) - rule.value
    :grace => (if @has_record { held.days } else { 7 }) - rule.value
    :used => held.used - rule.value
    :quarters_used => held.used * 4 - rule.value * (held.soft else return false)
    :over => return held.used > (held.soft else unlimited_level)
    :expired => return held.used > (held.soft else unlimited_level)
      and (held.started_days_ago else -1) >= held.days
  }

  rule.relation.signs[difference.sign() + 1]
}

fn Holding.text(self) -> Text {
  start = @started_days_ago.map(days => time.format(Clock.now() - 24h * days - 1h)) else "-"
  "{@soft.map(soft => "{soft}") else "unlimited"} unlimited {@days}d {start}"
}

// Writes the files, and returns the options that choose by these rules and the names that they
// choose.
fn set_up_people(people: People, rules: Rules) -> (Text, List<Text>) {
  var quotas = "", usage = "", options = "--all {rules.map(rule => rule.argument()).join(" ")}"
  var recorded = List<Text>(), unrecorded = List<Text>()
  for index, person in people {
    if not person.has_record and not person.has_usage { continue }
    (name, space, files) = ("u{index}", person.holdings[0], person.holdings[1])
    if person.has_record {
      quotas.add("user {name} space {space.text()} files {files.text()}\n")
    }

    if person.has_usage { usage.add("user {name} {space.used} {files.used}\n") }
    if person.is_excepted {
      options.add(" --except {name}")
    } else if rules.all(rule => person.passes(rule)) {
      if person.has_record { recorded.push(name) } else { unrecorded.push(name) }
    }
  }

  write_file("quotas", quotas)
  write_file("usage", usage)
  (options, recorded + unrecorded)
}

// The total that goes with a summary, from what its paragraphs say.
fn total_of(chosen_count: Int, stdout: Str) -> Text {
  paragraphs = stdout.cut_text("Total: ").0.split_text("user ").list()[1..]
  counts = ["", "grace begins now", ", ran out ", "above the hard level"].map(
    words => paragraphs.count(paragraph => paragraph.contains(words))
  )
  "Total: chosen {chosen_count}, changed {counts[0]}, grace begins {counts[1]}, "
    + "grace ran out {counts[2]}, above hard {counts[3]}\n"
}

test "a list, a dry run and the real run all agree with a model of the rules" (
  people: People,
  rules: Rules,
) with scenarios {
  with_tool(() => {
    (options, chosen) = set_up_people(people, rules)
    write_file("t", "space soft 1\nspace hard 2\nfiles soft 2\nfiles hard 3\nfiles grace 2d")
    expect run_command("{options} --list")
      == CommandResult { stdout: chosen.map(name => "{name}\n").join("") }

    names = List.filled_by(people.size, index => "u{index}")
    old_lines = names.map(name => line_of("user {name}"))
    preview = run_command("{options} -t t --dry-run")
    real = run_command("{options} -t t")
    expect preview == CommandResult { ..real, stdout: real.stdout.replace(saved, dry) }
    if chosen.is_empty() {
      expect real == no_match
    } else if real.exit_code == 0 {
      expect real.stdout.contains(total_of(chosen.size, real.stdout))
    } else {
      expect chosen.any(name => real.stderr.contains(no_usage_message("user {name}")))
    }

    for index, name in names {
      is_changed = line_of("user {name}") != old_lines[index]
      expect is_changed == (real.exit_code == 0 and chosen.has(name))
      expect is_changed == preview.stdout.contains("user {name}\n")
    }
  })
}

// One resource of one user, as the backup has it. The hard level is `headroom` above the soft one.
data Earlier { soft: Small?, headroom: Small?, days: Small, has_start: Bool }
type Backup = [[Earlier; 2]?; 6]

// A soft level, a hard level and a number of days.
type Values = (Int?, Int?, Int)

const unlimited_values: Values = (none, none, 7)

fn Earlier.values(self) -> Values {
  soft = @soft else return (none, none, @days)
  (soft, @headroom.map(headroom => soft + headroom), @days)
}

fn Earlier.text(self) -> Text {
  (soft, hard, days) = @values()
  levels = [soft, hard].map(level => level.map(amount => "{amount}") else "unlimited").join(" ")
  "{levels} {days * 24}h {if @has_start { "2001-01-01T00:00:00Z" } else { "-" }}"
}

// The values and the start that a user's line has for space (0) or files (1).
fn on_record(name: Str, resource: Int) -> (Values, Moment?) {
  line = line_of("user {name}")
  if line.is_empty() { return (unlimited_values, none) }
  words = line.words().list()[3 + 5 * resource..]
  [soft, hard, days] = [0, 1, 2].map(at => words[at].trim_chars(ascii_set("Bds")).to_int())
    else panic("there are three")
  ((soft, hard, days else panic("it's whole days")), time.parse(words[3]))
}

test "an undo and its dry run agree with a model of the rules" (
  people: People,
  rules: Rules,
  backup: Backup,
) with scenarios {
  with_tool(() => {
    (options, chosen) = set_up_people(people, rules)
    var backup_text = ""
    for index, line in reverse backup {
      [space, files] = line else continue
      backup_text.add("user u{index} space {space.text()} files {files.text()}\n")
    }

    write_file("quotas.bak", backup_text)
    names = List.filled_by(backup.size, index => "u{index}")
    old_quotas = read_file("quotas")
    old_lines = names.map(name => line_of("user {name}"))
    old_records = names.map(name => [on_record(name, 0), on_record(name, 1)])

    preview = run_command("{options} --undo --dry-run")
    began = Clock.now()
    real = run_command("{options} --undo")
    expect preview == CommandResult { ..real, stdout: real.stdout.replace(saved, dry) }

    var unmeasured = List<Text>(), is_anyone_changed = false
    for index, name in names {
      var is_changed = false
      for resource in 0..2 {
        (was, old_start) = old_records[index][resource]
        wanted = backup[index].map(line => line[resource].values()) else unlimited_values
        if not chosen.has(name) or wanted == was {
          expect on_record(name, resource) == (was, old_start)
          continue
        }

        person = people[index]
        if old_start is not none and not person.has_usage { unmeasured.push_unique(name) }
        if real.exit_code != 0 { continue }
        is_changed = true
        (values, start) = on_record(name, resource)
        used = if person.has_usage { person.holdings[resource].used } else { 0 }
        expect values == wanted
        if used <= (wanted.0 else unlimited_level) {
          expect start is none
        } else if used > (was.0 else unlimited_level) and old_start is not none {
          expect start == old_start
        } else {
          expect start is some(at) and began <= at <= Clock.now() + 1s
        }
      }

      expect is_changed == (line_of("user {name}") != old_lines[index])
      expect is_changed == real.stdout.contains("user {name}\n")
      is_anyone_changed = is_anyone_changed or is_changed
    }

    expect read_file("quotas.bak") == if is_anyone_changed { old_quotas } else { backup_text }
    if chosen.is_empty() {
      expect real == no_match
    } else if unmeasured.is_empty() {
      last_line = if is_anyone_changed { saved } else { "No changes.\n" }
      expect real.exit_code == 0
      expect real.stdout.ends_with(total_of(chosen.size, real.stdout) + last_line)
    } else {
      stderr = unmeasured.map(name => "editquota: {no_usage_message("user {name}")}\n").join("")
      expect real == CommandResult { exit_code: 1, stderr }
    }
  })
}
