// The usage file, which has a line for each account that keeps anything: `user ann 5368709120 812`.
import ./accounts { Account }
import ./lines { BadLine, unexpected }
import ./quota { Amount }
import ./units { ByResource, Resource }

pub type Used = ByResource<Amount>
pub type Usage = Map<Account, Used>

fn read_amount(resource: Resource, word: Str) -> Amount {
  resource.parse_amount(word) else fail unexpected(word, resource.example)
}

fn add_line(edit usage: Usage, line: Str) {
  words = lines.words_of(line)
  if words.is_empty() { return }
  [kind, name, space, files] = words
    else fail BadLine { message: "expected user|group NAME SPACE FILES" }
  account = Account.read(kind, name)
  if usage.has(account) { fail BadLine { message: "{account} is listed twice" } }
  usage[account] = Used { space: read_amount(:space, space), files: read_amount(:files, files) }
}

// Fails with the first line's Problem.
pub fn parse(text: Str) -> Usage {
  var usage: Usage = Map()
  for index, line in text.lines() {
    add_line(edit usage, line) catch bad { fail bad.at_index(index) }
  }

  usage
}
