import codec
import ./helpers/forms

fn Call.spelled(self, subject: Subject) -> Text? { subject.spell(try @value_of(subject)) }

fn field(body: Str, path: Str, content_type: Str = "application/json") -> Text? {
  Call("POST", "/", [("Content-Type", content_type)], body).spelled(:field(path))
}

test "a header is found in any case, and its lines are joined" {
  call = Call("GET", "/a?b=c?d", [("X-Tag", "red"), ("x-tag", "Blue")], "")
  expect call.spelled(:header("x-tag")) == "red, Blue"
  expect call.spelled(:header("x-other")) is none
  expect call.path == "/a" and call.query == "b=c?d"
}

test "a field is found by its path" {
  body = `{"user":{"name":"ann","boss":null},"items":[{"n":2}],"@odata.type":true,"0":"zero"}`
  expect field(body, "user.name") == `"ann"`
  expect field(body, "user.boss") == "null"
  expect field(body, "items.0.n") == "2"
  expect field(body, `@odata\.type`) == "true"
  expect field(body, "0") == `"zero"`
  expect field(body, "user") == "an object"
  expect field(body, each("name", "user.name.first", "items.1", "items.-1", "items.n")) is none
}

test "fields are compared by value, and not by spelling" {
  expect field(each(`{"n":1}`, `{"n":1.0}`, `{"n":10e-1}`), "n") == "1"
  expect field(`{"n":"1"}`, "n") == `"1"`
  expect field(`{"n":9007199254740993}`, "n") == "9007199254740993"
  expect field(`{"s":"\u00e9"}`, "s") == `"é"`
}

test "a form's fields are strings" {
  form = "application/x-www-form-urlencoded; charset=utf-8"
  expect field("name=ann+lee&n=1&name=bo", "name", form) == `"ann lee"`
  expect field(`{"n":1}`, "n", form) == "1"
  expect field("name=ann", "name", "text/plain") is none
}

test "a body that isn't valid JSON has no fields" {
  expect field(each("", `{"n":1`, `{"n":1,"n":1}`), "n") is none
}

test "no body or path causes a panic" (body: List<u8>, sample: json.Sample, path: Text) {
  headers: List<(Str, [u8])> = [("content-type", "application/x-www-form-urlencoded")]
  _ = Call("POST", path, headers, body).value_of(:field(path))
  _ = Call("POST", path, headers, sample.tree().json()).value_of(:field(path))
}

// Returns each value inside `tree`, with its path. No path can have a name that ends in `\`.
fn fields_in(tree: json.Tree) -> List<(Text, json.Tree)> {
  members: List<(Text, json.Tree)> = match tree {
    :list(items) => List.filled_by(items.size, at => ("{at}", copy items[at]))
    :object(fields) =>
      List.filled_by(fields.names.size, at => (copy fields.names[at], copy fields.values[at]))
    else => []
  }

  var found = List<(Text, json.Tree)>()
  for (name, value) in members.filter(member => not member.0.ends_with("\\")) {
    step = name.replace(".", `\.`)
    found.push((step, value))
    for (below, inner) in fields_in(value) { found.push(("{step}.{below}", inner)) }
  }

  found
}

test "every field of any body is found by its path, and no other is" (sample: json.Sample) {
  body = `{"a.b":1,"a":` + sample.tree().json() + "}"
  call = Call("POST", "/", [], body)
  absent = "x".repeat(body.size)  // No name in the body is as long as this.
  for (path, value) in fields_in(json.parse(body).tree()) {
    expect call.field(path)?.json() == value.json()
    expect call.field("{path}.{absent}") is none
  }
}

fn posted(content_type: Str, body: [u8], coding: Str = "") -> Call {
  Call("POST", "/", [("Content-Type", content_type), ("Content-Encoding", coding)], body)
}

fn uploaded(parts: [forms.Part]) -> Call {
  posted(forms.multipart_type_for(parts), forms.multipart_body(parts))
}

test "a form has the same fields, whether it's multipart or URL-encoded" (
  inputs: List<forms.Input>,
) {
  encoded = posted(forms.url_encoded_type, inputs.filter_map(input => input.pair()).join("&"))
  expect encoded.fields is not none
  expect uploaded(inputs.map(input => input.part())).fields?.json() == encoded.fields?.json()
}

test "a multipart form that's cut off anywhere has no fields" (inputs: [forms.Input; 3]) {
  parts = inputs.map(input => input.part())
  (content_type, body) = (forms.multipart_type_for(parts), forms.multipart_body(parts))
  whole = body.size - "\r\n".size
  for size in 0..=whole {
    expect (posted(content_type, body[..size]).fields is none) == (size < whole)
  }
}

test "a multipart form's text can fill the whole body" {
  long = "a".repeat(1_999_000)
  expect uploaded([forms.text("a", long)]).field("a")?.as_text() is some(text) and text == long
}

test "a multipart form can have 1,000 parts, and 8 KB of headers in each" {
  part = each(forms.text("a", "b"), forms.file("a", "b", "c"))
  expect uploaded(List.filled(1000, part)).fields?.json() == `{"a":"b"}`
  expect uploaded(List.filled(1001, part)).fields is none
  expect uploaded([forms.Part { ..part, name: "a".repeat(8000) }]).fields is not none
  expect uploaded([forms.Part { ..part, name: "a".repeat(8192) }]).fields is none
}

test "a multipart form is malformed if parsers could disagree about a name or a charset" {
  user = forms.text("user", "ann")
  for name in [""[..], "\u{fffd}", "=?a", `a\\b`] {
    expect uploaded([user, forms.text(name, "")]).fields is none
  }

  expect uploaded([user, forms.text("_charset_", "utf-16")]).fields is none
  expect posted("{forms.multipart_type}; charset=utf-16", forms.multipart_body([user])).fields
    is none
}

test "a multipart form's bytes that aren't UTF-8 become U+FFFD, unless it says that they're Latin-1" {
  body = forms.multipart_body([forms.text("a", [0xe9])])
  expect posted(forms.multipart_type, body).field("a")?.as_text() == "\u{fffd}"
  expect posted("{forms.multipart_type}; charset=iso-8859-1", body).field("a")?.as_text() == "é"
}

// Any bytes at all would parse as a URL-encoded form. These are user=ann.
test "a compressed body isn't read, whatever its content type" {
  gzipped = "1f8b08000000000002032b2d4e2db24dcccb0300702c199d08000000"
  deflated = "789c2b2d4e2db24dcccb03000ece033a"
  (coding, hex) = each(("gzip", gzipped), ("", gzipped), ("Deflate", deflated))
  content_type = each(forms.url_encoded_type, forms.multipart_type, "application/json")
  body = codec.from_hex(hex) else panic("it's hex")
  expect posted(content_type, body, coding).fields is none
}

test "a body that isn't compressed is read, whatever its content encoding" {
  (plain, latin1) = (each("user=ann", `{"user":"ann"}`), concat(["user=ann&a=", [0xe9]]))
  for call in [
    posted(forms.url_encoded_type, plain, "gzip"),
    posted(forms.url_encoded_type, latin1, each("identity", "iso-8859-1")),
  ] {
    expect call.spelled(:field("user")) == `"ann"`
  }
}

table Blank       | text: Str {
  space           | " "
  tab             | "\t"
  line_feed       | "\n"
  carriage_return | "\r"
}

// What can go wrong with an object or a list. Each number is a place after its first byte.
type Slip = cut_off(u8) | dropped(u8) | added(u8, u8) | repeated_name | too_deep

fn Slip.made_in(self, text: [u8]) -> List<u8> {
  match self {
    :cut_off(n) => text[..1 + Int(n) % text.size]
    :dropped(n) => {
      at = 1 + Int(n) % text.size
      concat([text[..at], text[min(at + 1, text.size)..]])
    }
    :added(n, byte) => {
      at = 1 + Int(n) % text.size
      concat([text[..at], [byte], text[at..]])
    }
    :repeated_name => concat([`{"n":1,"n":`, text, "}"])
    :too_deep => concat(["[".repeat(100), text, "]".repeat(100)])
  }
}

test "whatever is wrong with an object or a list, a form's label doesn't change how it's read" (
  blanks: List<Blank>,
  sample: json.Sample,
  is_list: Bool,
  slips: List<Slip>,
) {
  inner = sample.tree().json()
  var text = (if is_list { "[{inner}]" } else { "\{\"a\":{inner}}" }).into_bytes()
  for slip in slips { text = slip.made_in(text) }
  body = concat([blanks.map(blank => blank.text).join(""), text])
  expect posted(forms.url_encoded_type, body).fields?.json()
    == posted("application/json", body).fields?.json()
}

test "a form can begin with any other byte, and have brackets after that" {
  blanks = each("", " \t\r\n")
  for byte in 0..256 {
    call = posted(forms.url_encoded_type, concat([blanks, [u8(byte)], `{[&user=ann`]))
    is_form = not " \t\r\n\{[".bytes.has(u8(byte))
    expect call.spelled(:field("user")) == if is_form { some(`"ann"`) } else { none }
  }
}

// A name has just a few kinds of piece, so that it's often the start of another, or the same.
table NamePiece | text: Str {
  letter        | "a"
  digit         | "0"
  dot           | "."
  backslash     | `\`
}

data FieldName { start: List<NamePiece>, ends_in_dot: Bool }

fn FieldName.text(self) -> Text {
  // No path ends in a backslash, and no multipart name has two in a row.
  pieces = @start.first_items(4).map(piece => piece.text).join("")
  pieces.replace(`\\`, `\a`) + if @ends_in_dot { "." } else { "a" }
}

test "any form's field is found by its whole name, and by no other" (
  sent: List<FieldName>,
  unsent: List<FieldName>,
) {
  names = sent.map(name => name.text())
  pairs = List.filled_by(names.size, at => "{names[at].percent_encode()}={at}")
  parts = List.filled_by(names.size, at => forms.text(names[at], "{at}"))
  for call in [posted(forms.url_encoded_type, pairs.join("&")), uploaded(parts)] {
    for name in names + unsent.map(other => other.text()) {
      value = names.find(name).map(at => "\"{at}\"")

      // Every dot can be escaped, but only one that follows a backslash has to be.
      for path in [name.replace(".", `\.`), name.replace(`\.`, `\\.`)] {
        expect call.spelled(:field(path)) == value
      }
    }
  }
}
