// These tests run the real main on a simulated machine.
import server/scenarios { CommandResult, read_file, remove_file, run_command, write_file }
import ./helpers { sample_quotas, sample_usage }

const saved = "Saved. The old quota file is in ./quotas.bak.\n"

fn with_tool(scene: fn()) {
  scenarios.run(
    main,
    autostart: false,
    files: [("quotas", sample_quotas), ("usage", sample_usage), ("tight", "space soft 1.5G\n")],
    scene,
  )
}

fn line_of(account: Str) -> Text {
  quotas = read_file("quotas") else panic("the quota file is gone")
  quotas.lines().first_where(line => line.starts_with("{account} ")) else ""
}

// Expects the command to fail with these messages, and to write nothing.
fn expect_refusal(arguments: Str, messages: [Str]) {
  before = read_file("quotas")
  stderr = messages.map(message => "editquota: {message}\n").join("")
  expect run_command(arguments) == CommandResult { exit_code: 1, stderr }
  expect read_file("quotas") == before and read_file("quotas.bak") is none
}

test "a template changes each user that's named" with scenarios {
  with_tool(() => {
    expect run_command("--template tight ann bo cy ann") == CommandResult {
      stdout: """
        user ann
          space soft: 5G -> 1.5G
          space: 4G in use, so grace begins now, and lasts 7d
        user bo
          space soft: 1G -> 1.5G
          space: 2G in use, still over; grace began 2027-02-27T12:00:00Z, ends 2027-03-06T12:00:00Z
        user cy
          space soft: unlimited -> 1.5G
        {saved}
        """,
    }

    expect read_file("quotas") == """
      # The storage box
      user ann  space 1.5G 6G 7d 2027-03-01T09:00:01Z  files 1000 2000 7d -
      user bo  space 1.5G 3G 7d 2027-02-27T12:00:00Z  files 1000 2000 7d -  # warned
      group staff  space 50G 60G 14d -                  files unlimited unlimited 7d -
      user cy  space 1.5G unlimited 7d -  files unlimited unlimited 7d -

      """

    expect run_command("-t tight ann bo cy") == CommandResult { stdout: "No changes.\n" }
    expect read_file("quotas.bak") == sample_quotas
  })
}

test "groups, new accounts and other folders" with scenarios {
  with_tool(() => {
    write_file("box/quotas", "")
    write_file("box/usage", "user ann 2G 1")
    expect run_command("-d box -g --new -t tight ann").exit_code == 0
    expect read_file("box/quotas")
      == "group ann  space 1.5G unlimited 7d -  files unlimited unlimited 7d -\n"
    expect read_file("quotas") == sample_quotas
  })
}

test "if anything is wrong, nobody's quota changes" with scenarios {
  with_tool(() => {
    expect_refusal("-t tight ann staff", [
      "user staff has no quota and no usage. If the name is right, add --new",
    ])

    expect_refusal("-t missing ann", ["missing: no such file or folder"])
    write_file("loose", "space soft 4G")
    expect_refusal("-t loose ann bo", [
      "loose:1: for user bo, space hard (3G) is below space soft (4G)",
    ])

    write_file("usage", "user ann")
    expect_refusal("-t tight ann", ["./usage:1: expected user|group NAME SPACE FILES"])
    remove_file("usage")
    expect_refusal("-t tight ann", ["./usage: no such file or folder"])
  })
}

test "a name that couldn't be read back is refused" with scenarios {
  with_tool(() => {
    expect run_command("--new -t tight {each("", "''", "'a b'", "'a#b'", "'a\nb'")}").exit_code == 2
  })
}
