// Lemmas for the claims about which lines the written quota file has.
part of quota_file

// `text` has these lines first. If the last is empty, more may have been written on it.
spec fn begins_with_lines(text: [u8], rows: [[u8]]) -> Bool {
  next = text.parts('\n')
  next.size >= rows.size and every index, row in rows {
    next[index] == row or (row.size == 0 and index == rows.size - 1)
  }
}

proof fn join_splits_back(rows: [[u8]]) {
  require every row in rows { not row.has('\n') }
  claim rows.size == 0 or rows.join("\n").parts('\n') == rows

  if rows.size > 1 { join_splits_back(rows[..rows.size - 1]) }
}

// A line that's added after a line feed is the only new line, and the earlier ones are kept.
proof fn added_line_keeps_lines(text: [u8], line: [u8], rows: [[u8]]) {
  require begins_with_lines(text, rows), not line.has('\n')

  spec is_ended = text.size == 0 or text.ends_with("\n")
  spec next = if is_ended { text + (line + "\n") } else { text + "\n" + (line + "\n") }
  claim begins_with_lines(next, rows) and has_line_starting(next, line)
  claim every start: List<u8> {
    if has_line_starting(text, start) { has_line_starting(next, start) }
  }

  claim every index, row in next.parts('\n') {
    row == line or row.size == 0 or text.parts('\n').get(index) == row
  }

  if text.ends_with("\n") {
    ended = text[..text.size - 1]
    prove text == ended + ['\n'] + []
  }
}
