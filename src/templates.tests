fn filled(pieces: [Piece], body: Str) -> Text {
  call = Call("PUT", "/users/a%20b/x/y?q=1+2&q=3", [("X-Tag", "red")], body)
  fill(pieces, call, 1 << 20)
}

fn as_text(template: Str, body: Str = "", place: Place = :in_text) -> Text {
  filled(parse(template, place, paths.parse("/users/:id/*")), body)
}

fn as_json(template: Str, body: Str) -> Text {
  filled(parse_json(json.parse(template).tree(), paths.parse("/users/:id/*")), body)
}

test "text echoes each part of a call" {
  expect as_text(`{{method}} {{path}}`) == "PUT /users/a%20b/x/y"
  expect as_text(`{{ path.id }}|{{path.*}}|{{query.q}}|{{header.X-TAG}}`) == "a b|x/y|1 2|red"
  expect as_text(`{{body.a}} {{body.b}} {{body}}`, `{"a": "x", "b": [1]}`)
    == `x [1] {"a": "x", "b": [1]}`
  expect as_text(`<{{query.z}}{{header.z}}{{body.z}}>`) == "<>"
}

test "braces can be written, and an echoed placeholder isn't filled in" {
  expect as_text(`{{{{method}} {"a":{"b":1}}`) == `{{method}} {"a":{"b":1}}`
  expect as_text(`{{body}}`, `{{method}}`) == `{{method}}`
}

test "a misspelled placeholder is refused" {
  expect as_text(`{{method`) fails :unclosed
  expect as_text(each(`{{}}`, `{{headers.a}}`, `{{query}}`, `{{body.}}`)) fails :unknown_source
  expect as_text(`{{path.name}}`) fails :unknown_param
  expect parse(`{{path.*}}`, :in_text, paths.parse("/a")) fails :unknown_param
}

test "in JSON, a placeholder by itself keeps its value's type" {
  template =
    `{"n":"{{body.n}}","all":["{{body}}","{{body.z}}"],"id":"{{path.id}}","s":"n={{body.n}}"}`
  expect as_json(template, `{"n": 1.50}`)
    == `{"n":1.50,"all":[{"n":1.50},null],"id":"a b","s":"n=1.50"}`
  expect as_json(`"{{body}}"`, "plain") == `"plain"`
}

test "whatever a call sends, an echo can't break the JSON around it" (sent: Text) {
  reply = json.parse(
    as_json(`{"a":"\"{{body.s}}\"","b":"{{body.s}}"}`, json.object().put("s", sent).finish())
  )
  expect reply.at("a").text() == "\"{sent}\"" and reply.at("b").text() == sent
}

test "JSON with no placeholders is sent as it is" (sample: json.Sample) {
  text = sample.tree().json()
  if not text.contains("\{\{") { expect as_json(text, "") == text }
}

test "an echo can't add a header" {
  expect as_text(`/to/{{body}}`, "é\r\nx: y", :in_header) == "/to/%C3%A9%0D%0Ax: y"
}

test "echoes can't make a reply of any size" {
  half = "a".repeat(1 << 19)
  expect as_text(`{{body}}{{body}}`, half).size == 1 << 20
  expect as_text(`{{body}}{{body}}!`, half) fails TooLarge {}
}
