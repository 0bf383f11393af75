// Making one edit to several accounts.
import server/scenarios { CommandResult, read_file, remove_file, run_command, write_file }
import ../helpers { sample_quotas }
import ../main { expect_refusal, with_tool }
import ./set_ups { all_on_5g, saved }

test "a template changes each user that's named" with scenarios {
  with_tool(() => {
    expect run_command("--template tight ann bo cy ann") == CommandResult {
      stdout: """
        user ann
          space soft: 5G -> 1.5G
          space: 4G in use, so grace begins now, and lasts 7d
        user bo
          space soft: 1G -> 1.5G
          space: 2G in use, still over; grace began 2027-02-27T12:00:00Z, ends 2027-03-06T12:00:00Z
        user cy
          space soft: unlimited -> 1.5G
        {saved}
        """,
    }

    expect read_file("quotas") == """
      # The storage box
      user ann  space 1.5G 6G 7d 2027-03-01T09:00:01Z  files 1000 2000 7d -
      user bo  space 1.5G 3G 7d 2027-02-27T12:00:00Z  files 1000 2000 7d -  # warned
      group staff  space 50G 60G 14d -                  files unlimited unlimited 7d -
      user cy  space 1.5G unlimited 7d -  files unlimited unlimited 7d -

      """

    expect run_command("-t tight ann bo cy") == CommandResult { stdout: "No changes.\n" }
    expect read_file("quotas.bak") == sample_quotas
  })
}

test "if anything is wrong, nobody's quota changes" with scenarios {
  with_tool(() => {
    expect_refusal("-t tight ann staff", [
      "user staff has no quota and no usage. If the name is right, add --new",
    ])

    expect_refusal("-t missing ann", ["missing: no such file or folder"])
    write_file("loose", "space soft 4G")
    expect_refusal("-t loose ann bo", [
      "loose:1: for user bo, space hard (3G) is below space soft (4G)",
    ])

    write_file("usage", "user ann")
    expect_refusal("-t tight ann", ["./usage:1: expected user|group NAME SPACE FILES"])
    remove_file("usage")
    expect_refusal("-t tight ann", ["./usage: no such file or folder"])
  })
}

test "every unknown name and every bad line of a template is reported" with scenarios {
  with_tool(() => {
    expect_refusal(each("di ann ed", "-t tight di ann ed"), [
      "user di has no quota and no usage. If the name is right, add --new",
      "user ed has no quota and no usage. If the name is right, add --new",
    ])

    write_file("loose", "space soft 7G")
    expect_refusal("-t loose ann bo", [
      "loose:1: for user ann, space hard (6G) is below space soft (7G)",
      "loose:1: for user bo, space hard (3G) is below space soft (7G)",
    ])
  })
}

test "a hard level that's below anyone's soft level is refused by its line" with scenarios {
  with_tool(() => {
    write_file("quotas", all_on_5g.replace("ann space 5G", "ann space 1G"))
    write_file("usage", "user ann 1G 1\nuser bo 1G 1\n")
    write_file("cap", "# A lower cap\nspace hard 3G\n")
    expect_refusal("-t cap ann bo", [
      "cap:2: for user bo, space hard (3G) is below space soft (5G)",
    ])
  })
}

test "a template's values can be spelled in other ways" with scenarios {
  with_tool(() => {
    write_file("quotas", "\u{feff}user ann space 1025K 6G 7d - files 1000 2000 7d -\r\n")
    write_file("usage", "user ann 1073741825 800\r\n")
    write_file("odd", "space soft 1e3\r\nspace hard 6GB\r\nfiles grace 168h\r\n")
    expect run_command("-t odd ann") == CommandResult {
      stdout: """
        user ann
          space soft: 1025K -> 1000B
          space: about 1.01G in use, so grace begins now, and lasts 7d
        {saved}
        """,
    }
  })
}
