// A body's fields: finding one by its path, and the value by which it's compared.
import json
import ./conditions { Value }

// JSON is nested. A form is flat, and is held as an object of strings.
pub type Fields = nested(json.Tree) | flat(json.Tree)

pub fn Fields.json(self) -> Text {
  match self {
    :nested(tree) | :flat(tree) => tree.json()
  }
}

pub fn is_field_path(path: Str) -> Bool { not path.is_empty() and not path.ends_with("\\") }

// Returns JSON's field at a path such as "items.0.name", or the form's that has that whole name. In
// either, `\.` is a dot inside a name.
pub fn Fields.get(self, path: Str) -> read json.Tree? {
  match self {
    :nested(tree) => descend(tree, path)
    :flat(tree) => tree.get(first_name(path, is_nested: false).0)
  }
}

fn descend(tree: json.Tree, path: Str) -> read json.Tree? {
  (step, rest) = first_name(path, is_nested: true)
  inner = match tree {
    :list(items) => try items.get(try step.to_int())
    else => try tree.get(step)
  }

  if rest is some(below) { descend(inner, below) } else { inner }
}

// Returns a path's first name, with each `\.` as a dot, and the rest of the path. If the fields are
// nested, any other dot ends the name. A call may look up thousands of paths, so this is one pass.
fn first_name(path: Str, is_nested: Bool) -> (Text, Str?) {
  var name = "", copied = 0
  name.reserve(path.size)
  var dot = next_dot(path, 0, is_nested)
  while dot < path.size and path.get(dot - 1) == '\\' {
    name.add(path[copied..dot - 1])
    copied = dot
    dot = next_dot(path, dot + 1, is_nested)
  }

  name.add(path[copied..dot])
  (name, path.slice(dot + 1, path.size))
}

// Returns where the next dot that matters is, or the path's size. In a form, only escaped ones do.
fn next_dot(path: Str, from: Int, is_nested: Bool) -> Int {
  rest = path.bytes[from..]
  if is_nested { return from + rest.find_or_end('.') }
  if rest.find_bytes(`\.`) is some(at) { from + at + 1 } else { path.size }
}

// Returns the value by which a body's field is compared, so that 1.0 equals 1 but not "1". A
// condition can't ask for a list or an object, so only their kind is given.
pub fn comparable(value: json.Tree) -> Value {
  text: Text = match value {
    :text(text) => text
    :list(_) => "a list"
    :object(_) => "an object"
    :number(number) => json.normalize(number.source) catch _ { panic("a number is valid JSON") }
    :null | :bool(_) => value.json()
  }

  Value { text, is_string: value is :text(_) }
}
