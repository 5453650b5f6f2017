import ./conditions { Condition, Value }
import ./definitions { Definition }
import ./matching { Subject }
import ./paths

const patterns: List<Text> = [
  "/", "/*", "/a", "/b", "/:x", "/:y", "/a/", "/a/*", "/:x/*", "/a/a", "/a/:x", "/:x/a", "/:x/:y",
  "/a/:x/*",
]

const paths_to_try: List<Text> = [
  "/", "/a", "/b", "/z", "//", "/a/", "/a/a", "/a/z", "/z/a", "/z/z", "/a/a/a", "/a/z/z", "/z/z/z",
]

fn value_sets() -> List<Map<Subject, Value>> {
  var sets = List<Map<Subject, Value>>()
  for method in ["", "GET", "PUT"] {
    for state in ["", "paid"] {
      var set = Map<Subject, Value>()
      if method != "" { set[:method] = Value { text: method } }
      if state != "" { set[:scenario("shop")] = Value { text: state } }
      sets.push(set)
    }
  }

  sets
}

fn condition_sets() -> List<Map<Subject, Condition>> {
  value_sets().map(
    values => Map.of_pairs(values.map((subject, value) => (copy subject, Condition.exactly(value))))
  )
}

// Each has one of the patterns, and may ask for an exact method and an exact state.
fn matchers_varied_by_path() -> List<Frozen<Matcher>> {
  var matchers = List<Frozen<Matcher>>()
  for pattern in patterns {
    path = paths.parse(pattern)
    for conditions in condition_sets() { matchers.push(Frozen.of(Matcher { path, conditions })) }
  }

  matchers
}

// There's a call here that tells any two different matchers apart.
fn calls_varied_by_path() -> List<Facts> {
  paths_to_try.flat_map(path => {
    value_sets().map(values => Facts { segments: paths.segments_of(path), values })
  })
}

// Of any two stubs, each is warned about just if it would never answer, even once it's on.
fn check_warnings(
  matchers: [Frozen<Matcher>],
  calls: [Facts],
  older_is_on: Bool = true,
  newer_is_on: Bool = true,
) {
  for older in matchers {
    for newer in matchers {
      stubs = [
        Candidate { id: 0, matcher: older, is_enabled: older_is_on },
        Candidate { id: 1, matcher: newer, is_enabled: newer_is_on },
      ]

      for at, stub in stubs {
        var once_on = copy stubs
        once_on[at].is_enabled = true
        is_warned = warnings_about(stub, stubs).any(warning => warning.stub == at)
        expect is_warned == calls.all(facts => matching.choose(once_on, facts) != at)
      }
    }
  }
}

fn check_order(matchers: [Frozen<Matcher>], calls: [Facts]) {
  for wide in matchers {
    for narrow in matchers {
      is_within = calls.all(facts => wide.matches(facts) or not narrow.matches(facts))
      if is_within and calls.any(facts => wide.matches(facts) and not narrow.matches(facts)) {
        expect Candidate { id: 2, matcher: narrow }.standing()
          > Candidate { id: 1, matcher: wide }.standing()
      }
    }
  }
}

test "of any two stubs, one is warned about just if it never answers" {
  check_warnings(matchers_varied_by_path(), calls_varied_by_path())
}

test "a stub that's off hides none, and is warned about just if it wouldn't answer once it's on" {
  (older_is_on, newer_is_on) = each((false, true), (true, false), (false, false))
  check_warnings(matchers_varied_by_path(), calls_varied_by_path(), older_is_on, newer_is_on)
}

test "a stub for just some of another's calls always goes before it" {
  check_order(matchers_varied_by_path(), calls_varied_by_path())
}

const written_conditions: List<Text> = [
  `"a"`,
  `"ab"`,
  `{"present":true}`,
  `{"present":false}`,
  `{"starts_with":"a"}`,
  `{"starts_with":"ab"}`,
  `{"one_of":["a","a"]}`,
  `{"one_of":["a","ab"]}`,
  `{"one_of":["ab","a","ab","a"]}`,
  `{"one_of":["ab","abc"]}`,
  `{"one_of":["a","ab","b"]}`,
]

// Returns an object for each way to give `name` one of these values, or to leave it out.
fn objects_with(name: Str, values: [Text]) -> List<Text> {
  [`{}`] + values.map(value => "\{\"{name}\":{value}}")
}

// Each has any kind of condition, or none, on a query's name and on a body's field.
fn matchers_varied_by_condition() -> List<Frozen<Matcher>> {
  var matchers = List<Frozen<Matcher>>()
  for query in objects_with("q", written_conditions) {
    for body in objects_with(
      "f",
      written_conditions + ["1", `{"one_of":[1,1.0]}`, `{"one_of":[1,"a"]}`],
    ) {
      text = "\{\"path\":\"/\",\"query\":{query},\"body\":{body}}"
      matchers.push(json.decode<Definition>(text).check().stub.matcher)
    }
  }

  matchers
}

// There's a call here that tells any two of those apart, unless they're for the same calls.
fn calls_varied_by_value() -> List<Facts> {
  strings = ["a", "ab", "abc", "abd", "ac", "b", "z"].map(text => some(Value { text }))
  var calls: List<Facts> = [Facts { segments: [""], values: Map(), has_unread_body: true }]
  for param in strings + [none] {
    for field in strings + [none, Value { text: "1", is_string: false }] {
      var values = Map<Subject, Value>()
      if param is some(value) { values[:query("q")] = value }
      if field is some(value) { values[:field("f")] = value }
      calls.push(Facts { segments: [""], values })
    }
  }

  calls
}

test "whatever its conditions, a stub is warned about just if it never answers" {
  check_warnings(matchers_varied_by_condition(), calls_varied_by_value())
}

test "whatever its conditions, a stub for just some of another's calls goes before it" {
  check_order(matchers_varied_by_condition(), calls_varied_by_value())
}
