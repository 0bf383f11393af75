// What all of the formats share: a line is a list of words, and a # begins a comment.

pub data Problem { line_number: Int, message: Text }

pub data Problems { all: List<Problem> }

pub data BadFile { path: Text, problems: List<Problem> }

pub fn BadFile.messages(self) -> List<Text> {
  @problems.map(problem => "{@path}:{problem.line_number}: {problem.message}")
}

pub fn bad_file(path: Path, problem: Problem) -> BadFile {
  BadFile { path: path.display(), problems: [problem] }
}

// Why a line is refused. Whoever reads the whole text knows the line's number.
pub data BadLine { message: Text }

pub fn BadLine.at_index(self, index: Size) -> Problem {
  Problem { line_number: index + 1, message: @message }
}

pub fn unexpected(word: Str, expected: Str) -> BadLine {
  BadLine { message: "expected {expected}, but found \"{word}\"" }
}

// Some editors begin a file with this. It's no part of the first word.
pub const byte_order_mark = "\u{feff}"

fn without_comment(line: Str) -> Str { line.cut('#').0 }

pub fn words_of(line: Str) -> List<Str> {
  without_comment(line.trim_prefix(byte_order_mark)).words().list()
}

// Replaces a line's words, and keeps its byte-order mark, its comment and its carriage return.
pub fn with_words(line: Str, words: Str) -> Text {
  replaced = words + line[without_comment(line).trim_end().size..]
  if line.starts_with(byte_order_mark) { byte_order_mark + replaced } else { replaced }
}

expect words_of(" a\tb  c# d\r") == ["a", "b", "c"]
expect with_words("a b  # c\r", "x") == "x  # c\r"
expect with_words("a b\r", "x") == "x\r"
