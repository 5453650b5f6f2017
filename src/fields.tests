import ./call { Call }
import ./helpers/calls { field, posted, spelled, uploaded }
import ./helpers/forms

test "a field is found by its path" {
  body = `{"user":{"name":"ann","boss":null},"items":[{"n":2}],"@odata.type":true,"0":"zero"}`
  expect field(body, "user.name") == `"ann"`
  expect field(body, "user.boss") == "null"
  expect field(body, "items.0.n") == "2"
  expect field(body, `@odata\.type`) == "true"
  expect field(body, "0") == `"zero"`
  expect field(body, "user") == "an object"
  expect field(body, each("name", "user.name.first", "items.1", "items.-1", "items.n")) is none
}

test "fields are compared by value, and not by spelling" {
  expect field(each(`{"n":1}`, `{"n":1.0}`, `{"n":10e-1}`), "n") == "1"
  expect field(`{"n":"1"}`, "n") == `"1"`
  expect field(`{"n":9007199254740993}`, "n") == "9007199254740993"
  expect field(`{"s":"\u00e9"}`, "s") == `"é"`
}

// Returns each value inside `tree`, with its path. No path can have a name that ends in `\`.
fn fields_in(tree: json.Tree) -> List<(Text, json.Tree)> {
  members: List<(Text, json.Tree)> = match tree {
    :list(items) => List.filled_by(items.size, at => ("{at}", copy items[at]))
    :object(fields) =>
      List.filled_by(fields.names.size, at => (copy fields.names[at], copy fields.values[at]))
    else => []
  }

  var found = List<(Text, json.Tree)>()
  for (name, value) in members.filter(member => not member.0.ends_with("\\")) {
    step = name.replace(".", `\.`)
    found.push((step, value))
    for (below, inner) in fields_in(value) { found.push(("{step}.{below}", inner)) }
  }

  found
}

test "every field of any body is found by its path, and no other is" (sample: json.Sample) {
  body = `{"a.b":1,"a":` + sample.tree().json() + "}"
  call = Call("POST", "/", [], body)
  absent = "x".repeat(body.size)  // No name in the body is as long as this.
  for (path, value) in fields_in(json.parse(body).tree()) {
    expect call.field(path)?.json() == value.json()
    expect call.field("{path}.{absent}") is none
  }
}

// A name has just a few kinds of piece, so that it's often the start of another, or the same.
table NamePiece | text: Str {
  letter        | "a"
  digit         | "0"
  dot           | "."
  backslash     | `\`
}

data FieldName { start: List<NamePiece>, ends_in_dot: Bool }

fn FieldName.text(self) -> Text {
  // No path ends in a backslash, and no multipart name has two in a row.
  pieces = @start.first_items(4).map(piece => piece.text).join("")
  pieces.replace(`\\`, `\a`) + if @ends_in_dot { "." } else { "a" }
}

test "any form's field is found by its whole name, and by no other" (
  sent: List<FieldName>,
  unsent: List<FieldName>,
) {
  names = sent.map(name => name.text())
  pairs = List.filled_by(names.size, at => "{names[at].percent_encode()}={at}")
  parts = List.filled_by(names.size, at => forms.text(names[at], "{at}"))
  for call in [posted(forms.url_encoded_type, pairs.join("&")), uploaded(parts)] {
    for name in names + unsent.map(other => other.text()) {
      value = names.find(name).map(at => "\"{at}\"")

      // Every dot can be escaped, but only one that follows a backslash has to be.
      for path in [name.replace(".", `\.`), name.replace(`\.`, `\\.`)] {
        expect spelled(call, :field(path)) == value
      }
    }
  }
}
