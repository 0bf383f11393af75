// Lemmas for the claim that writing the quota file keeps its other lines.
part of quota_file

// `text` has these lines first. If the last is empty, more may have been written on it.
spec fn begins_with_lines(text: [u8], rows: [[u8]]) -> Bool {
  next = text.parts('\n')
  next.size >= rows.size and every index, row in rows {
    next[index] == row or (row.size == 0 and index == rows.size - 1)
  }
}

proof fn join_splits_back(rows: [[u8]]) {
  require every row in rows { not row.has('\n') }
  claim rows.size == 0 or rows.join("\n").parts('\n') == rows

  if rows.size > 1 {
    join_splits_back(rows[..rows.size - 1])
    parts_join(rows[..rows.size - 1].join("\n"), '\n', rows[rows.size - 1])
  }
}

// Adding to a text keeps its lines, as long as the last one is ended first.
proof fn added_line_keeps_lines(text: [u8], line: [u8], rows: [[u8]]) {
  require begins_with_lines(text, rows)
  claim begins_with_lines(text + "\n" + (line + "\n"), rows)
  claim if text.size == 0 or text.ends_with("\n") { begins_with_lines(text + (line + "\n"), rows) }

  parts_join(text, '\n', line + "\n")
  if text.ends_with("\n") {
    ended = text[..text.size - 1]
    prove text == ended + ['\n'] + []
    prove text + (line + "\n") == ended + ['\n'] + (line + "\n")
    parts_join(ended, '\n', [])
    parts_join(ended, '\n', line + "\n")
  }
}
