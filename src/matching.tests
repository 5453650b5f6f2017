import ./definitions { Definition }
import ./fields

fn stub(id: Int, path: Str, exact: [(Subject, Text)] = []) -> Candidate {
  conditions = Map.of(exact, ((subject, text)) => (copy subject, Condition.exactly(Value { text })))
  Candidate { id, matcher: Frozen.of(Matcher { path: paths.parse(path), conditions }) }
}

// Returns the id of the stub that answers a GET of /users/me from the Paris office.
fn winner(stubs: [Candidate]) -> Int? {
  values = Map<Subject, Value>.of_pairs([
    (:method, Value { text: "GET" }),
    (:header("x-office"), Value { text: "paris" }),
  ])
  stubs[try choose(stubs, Facts { segments: ["users", "me"], values })].id
}

test "a stub answers only if its path and all of its conditions hold" {
  expect winner([]) is none
  expect winner([stub(1, "/users/you")]) is none
  expect winner([stub(1, "/users/me", [(:method, "GET"), (:header("x-office"), "rome")])]) is none
  expect winner([stub(1, "/users/me", [(:field("age"), "")])]) is none
  expect winner([stub(1, "/users/me", [(:method, "PUT")]), stub(2, "/*")]) == 2
}

test "the more specific of two stubs answers, even if it's the newer" {
  loosest_first = [
    stub(1, "/*"),
    stub(2, "/:kind/*"),
    stub(3, "/:kind/:id"),
    stub(4, "/users/*"),
    stub(5, "/users/:id/*"),
    stub(6, "/users/:id"),
    stub(7, "/users/:id", [(:method, "GET")]),
    stub(8, "/users/:id", [(:method, "GET"), (:header("x-office"), "paris")]),
    stub(9, "/users/me/*"),
    stub(10, "/users/me"),
  ]

  count = each(1..=10)
  expect winner(loosest_first[..count]) == count
  expect winner(loosest_first[..count].reversed()) == count
}

test "a tie goes to the oldest, wherever it is in the list" {
  older = stub(1, "/:kind/me", [(:header("x-office"), "paris")])
  newer = stub(2, "/users/:id", [(:method, "GET")])
  expect winner([older, newer]) == 1 and winner([newer, older]) == 1
}

test "an exact value that was stored as text is the same value now" (
  sample: json.Sample,
  text: Text,
) {
  for tree in [sample.tree(), :text(text)] {
    value = fields.comparable(tree)
    spelled = if value.is_string { tree.json() } else { value.text }
    expect value_spelled(:field("a"), spelled) == value
    expect value_spelled(:header("a"), spelled) == Value { text: spelled }
  }
}

test "each step in the order of conditions outweighs all that come after it" {
  loosest_first = [
    `"a":{"present":true},"c":{"present":false}`[..],
    `"a":{"starts_with":"a"},"b":{"present":true}`,
    `"a":{"starts_with":"abcd"},"b":{"present":true}`,
    `"a":{"starts_with":"a"},"b":{"starts_with":"a"}`,
    `"a":{"one_of":["abcd","x"]},"b":{"present":true}`,
    `"a":{"one_of":["abcd","x","y","z"]},"b":{"starts_with":"abcd"}`,
    `"a":{"one_of":["abcd","x","y","x","y"]},"b":{"starts_with":"a"}`,
    `"a":{"one_of":["abcd","x","y","z"]},"b":{"one_of":["abcd","x"]}`,
    `"a":{"one_of":["abcd","x"]},"b":{"one_of":["abcd","x","y"]}`,
    `"a":"abcd","b":{"present":true}`,
    `"a":{"one_of":["abcd"]},"b":"abcd"`,
    `"a":{"present":true},"b":{"present":true},"c":{"present":false}`,
  ]

  stubs = List.filled_by(loosest_first.size, id => {
    text = `{"path":"/","query":{` + loosest_first[id] + "}}"
    Candidate { id, matcher: json.decode<Definition>(text).check().stub.matcher }
  })

  sent = Value { text: "abcd" }
  facts = Facts {
    segments: [""],
    values: Map<Subject, Value>.of_pairs([(:query("a"), sent), (:query("b"), sent)]),
  }

  for count in 1..=stubs.size { expect choose(stubs[..count], facts) == count - 1 }
}
