// The users and groups that have quotas.
import ./lines { unexpected }

pub type Kind = user | group

// A name has to survive being written as one word of a line, and being printed.
pub type Name = Text
  where not it.is_empty() and it.char_list().all(is_name_char),
    "can't be empty, or have a space, a # or a control character"

fn is_name_char(c: Char) -> Bool { c != '#' and not c.is_space() and not c.is_unsafe_to_print() }

pub proof fn name_is_on_one_line(name: Name) { claim not name.has('\n') }

pub data Account { kind: Kind, name: Name }

pub Account is Shown {
  fn text(self) -> Text { "{@kind.name} {@name}" }
}

pub fn Account.read(kind: Str, name: Str) -> Account {
  Account {
    kind: Kind.from_name(kind) else fail unexpected(kind, "\"user\" or \"group\""),
    name: Name.of(name) else fail unexpected(name, "a name"),
  }
}
