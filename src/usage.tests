import ./lines { Problem }

test "a user and a group may share a name" {
  usage = parse("# Measured nightly\nuser ann 1.5K 3\r\n\ngroup ann 7 0  # small\n")
  expect usage == Map.of_pairs([
    (Account.read("user", "ann"), Used { space: 1536, files: 3 }),
    (Account.read("group", "ann"), Used { space: 7, files: 0 }),
  ])
}

test "a bad line is refused, by its number" {
  line =
    each("user ann 1 1", "user bo 1", "user bo -1 1", "user bo 1 1K", "usr bo 1 1", "user bo 1 1 1")
  expect parse("user ann 1 1\n{line}") fails Problem { line_number: 2, .. }
}
