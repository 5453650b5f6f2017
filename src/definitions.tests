import ./call
import ./replies { Filled }

fn checked(text: Str) -> Checked { json.decode_strict<Definition>(text).check() }

fn Checked.filled(self) -> Filled { @reply.fill(call.Call("GET", "/", [], "")) }

// Returns the field that's blamed when these members are added to a stub that's fine without them.
fn refused_field(members: Str) -> Text? {
  _ = checked(`{"path":"/a",` + members + "}") catch error.Error(e) { return error.field_of(e) }
  none
}

test "a definition's conditions are put in the form that a call's values have" {
  given =
    checked(`{"method":"post","path":"/a","headers":{"X-Tag":"Red"},"body":{"n":1.0,"s":null}}`)
  expect given.stub.matcher.conditions == Map<Subject, Condition>.of_pairs([
    (:method, exact("POST")),
    (:header("x-tag"), exact("Red")),
    (:field("n"), :exactly(Value { text: "1", is_string: false })),
    (:field("s"), :exactly(Value { text: "null", is_string: false })),
  ])
}

test "a reply has the content type of its body, unless it names one" {
  expect checked(`{"path":"/"}`).filled() == Filled { status: 200, headers: [], body: "" }
  expect checked(`{"path":"/","reply":{"json":null}}`).filled()
    == Filled { status: 200, headers: [("content-type", "application/json")], body: "null" }
  expect checked(`{"path":"/","reply":{"text":"a","headers":{"Content-Type":"text/csv"}}}`).filled()
    == Filled { status: 200, headers: [("content-type", "text/csv")], body: "a" }
}

test "a condition that no call could meet is refused" {
  expect refused_field(`"method":"FETCH"`) == "method"
  expect refused_field(`"headers":{"a b":"c"}`) == "headers.a b"
  expect refused_field(each(`"headers":{"a":" b"}`, `"headers":{"A":"b","a":"c"}`)) == "headers.a"
  expect refused_field(each(`"body":{"a":{"b":1}}`, `"body":{"a":[]}`)) == "body.a"
  expect refused_field(`"body":{"":1}`) == "body."
}

test "a scenario that a stub neither asks about nor moves is refused" {
  expect refused_field(`"scenario":{"name":"shop"}`) == "scenario"
}

test "a reply that couldn't be sent is refused" {
  expect refused_field(`"reply":{"json":1,"text":"a"}`) == "reply"
  expect refused_field(`"reply":{"status":204,"text":"a"}`) == "reply"
  expect refused_field(`"reply":{"headers":{"a":"b\r\nc: d"}}`) == "reply.headers.a"
  expect refused_field(`"reply":{"headers":{"Content-Length":"9"}}`)
    == "reply.headers.Content-Length"
  expect refused_field(`"reply":{"json":["{{path.id}}"]}`) == "reply.json"
  expect refused_field(`"reply":{"text":"{{"}`) == "reply.text"
  expect refused_field(`"reply":{"headers":{"a":"{{b}}"}}`) == "reply.headers.a"
  expect refused_field(`"reply":{"status":204}`) is none
}

test "conditions are limited in number" {
  kind = each("query", "headers", "body")
  for (count, refused) in [(32, false), (33, true)] {
    members = List.filled_by(count, i => "\"h{i}\":\"a\"").join(",")
    expect (refused_field("\"{kind}\":\{{members}}") == kind) == refused
  }
}

test "conditions on the query, headers and the body share a limit in bytes" {
  kind = each("query", "headers")
  half = "b".repeat(4094)
  start = "\{\"path\":\"/\",\"{kind}\":\{\"a\":\"{half}\"},\"body\":\{\"a\":\"{half}"
  expect checked(start + `"}}`).stub.matcher.conditions.size == 2
  expect checked(start + `b"}}`) fails error.Error { status: 400, .. }
}

test "a query's condition needs a name, and its exact value is a string" {
  expect refused_field(`"query":{"":"a"}`) == "query."
  expect refused_field(`"query":{"a":` + each("2", "true", "null", `["a"]`) + "}") == "query.a"
  expect refused_field(`"query":{"a":"","A":" \n"}`) is none
}

// Returns whether this condition is accepted. If it isn't, its own name has to be blamed.
fn accepts(kind: Str, condition: Str) -> Bool {
  field = refused_field("\"{kind}\":\{\"a\":{condition}}") else return true
  expect field == "{kind}.a"
  false
}

test "a condition that's an object has just one member, which says its kind" {
  kind = each("query", "headers", "body")
  for condition in [`{"present":true}`[..], `{"present":false}`] { expect accepts(kind, condition) }
  for condition in [
    `{}`[..],
    `{"present":"yes"}`,
    `{"present":null}`,
    `{"Present":true}`,
    `{"present":true,"b":1}`,
    `[{"present":true}]`,
  ] {
    expect not accepts(kind, condition)
  }

  expect accepts(kind, each("1", "true", "null")) == (kind == "body")
}

test "a prefix is a string that isn't empty, and a header's has to be one that a header can have" {
  kind = each("query", "headers", "body")
  for start in [`""`[..], "1", "null", `["a"]`] {
    expect not accepts(kind, "\{\"starts_with\":{start}}")
  }

  expect accepts(kind, `{"starts_with":"Bearer "}`)
  expect not accepts(kind, `{"starts_with":"` + "a".repeat(8193) + `"}`)
  expect accepts(kind, each(`{"starts_with":" a"}`, `{"starts_with":"a\n"}`)) == (kind != "headers")
}

fn one_of_json(values: [Text]) -> Text { "\{\"one_of\":[{values.join(",")}]}" }

test "a one_of has 1 to 32 values, each of which could be an exact one" {
  kind = each("query", "headers", "body")
  for count in [0, 1, 32, 33] {
    expect accepts(kind, one_of_json(List.filled_by(Size(count), i => "\"{i}\"")))
      == (count is 1 | 32)
  }

  expect not accepts(kind, `{"one_of":"a"}`)
  expect not accepts(kind, one_of_json(List.filled(33, `"a"`)))
  for value in ["1"[..], "null", `""`, `" b"`, "[]", `{}`] {
    expect accepts(kind, one_of_json([`"a"`, value])) == accepts(kind, value)
  }

  expect not accepts(kind, one_of_json([`"a"`, `{"present":true}`]))
}

test "every kind of condition counts toward the limit in bytes" {
  (condition, bytes) = each(
    (`{"present":false}`, 0),
    (`{"starts_with":"é\""}`, 3),
    (`{"one_of":["ab",1.0,"ab"]}`, 9),
    (`{"one_of":["ab","ab"]}`, 4),
  )
  filler = "b".repeat(Size(8192 - "a".size - "f".size - bytes))
  start = "\{\"path\":\"/\",\"body\":\{\"f\":{condition}},\"query\":\{\"a\":\"{filler}"
  expect checked(start + `"}}`).stub.matcher.conditions.size == 2
  expect checked(start + `b"}}`) fails error.Error { status: 400, .. }
}
