// A body's fields: finding one by its path, and the value by which it's compared.
import json
import ./conditions { Value }

// JSON is nested. A form is flat, and is held as an object of strings.
pub type Fields = nested(json.Tree) | flat(json.Tree)

pub fn Fields.json(self) -> Text {
  match self {
    :nested(tree) | :flat(tree) => tree.json()
  }
}

pub fn is_field_path(path: Str) -> Bool { not path.is_empty() and not path.ends_with("\\") }

// Returns JSON's field at a path such as "items.0.name", or the form's that has that whole name. In
// either, `\.` is a dot inside a name.
pub fn Fields.get(self, path: Str) -> read json.Tree? {
  match self {
    :nested(tree) => descend(tree, path)
    :flat(tree) => tree.get(unescaped(path))
  }
}

fn unescaped(name: Str) -> Text { name.replace(`\.`, ".") }

fn descend(tree: json.Tree, path: Str) -> read json.Tree? {
  (step, rest) = cut_first_step(path)
  inner = match tree {
    :list(items) => try items.get(try step.to_int())
    else => try tree.get(unescaped(step))
  }

  if rest is some(below) { descend(inner, below) } else { inner }
}

// Cuts a path at its first dot that isn't escaped.
fn cut_first_step(path: Str) -> (Str, Str?) {
  for at, byte in path.bytes {
    if byte == '.' and not path.bytes[..at].ends_with(`\`) { return (path[..at], path[at + 1..]) }
  }

  (path, none)
}

// Returns the value by which a body's field is compared, so that 1.0 equals 1 but not "1". A
// condition can't ask for a list or an object, so only their kind is given.
pub fn comparable(value: json.Tree) -> Value {
  text: Text = match value {
    :text(text) => text
    :list(_) => "a list"
    :object(_) => "an object"
    :number(number) => json.normalize(number.source) catch _ { panic("a number is valid JSON") }
    :null | :bool(_) => value.json()
  }

  Value { text, is_string: value is :text(_) }
}
