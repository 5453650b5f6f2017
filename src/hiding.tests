import ./conditions { Condition }
import ./paths

const patterns: List<Text> = [
  "/", "/*", "/a", "/b", "/:x", "/:y", "/a/", "/a/*", "/:x/*", "/a/a", "/a/:x", "/:x/a", "/:x/:y",
  "/a/:x/*",
]

const paths_to_try: List<Text> = [
  "/", "/a", "/b", "/z", "//", "/a/", "/a/a", "/a/z", "/z/a", "/z/z", "/a/a/a", "/a/z/z", "/z/z/z",
]

fn value_sets() -> List<Map<Subject, Value>> {
  var sets = List<Map<Subject, Value>>()
  for method in ["", "GET", "PUT"] {
    for state in ["", "paid"] {
      var set = Map<Subject, Value>()
      if method != "" { set[:method] = Value { text: method } }
      if state != "" { set[:scenario("shop")] = Value { text: state } }
      sets.push(set)
    }
  }

  sets
}

fn condition_sets() -> List<Map<Subject, Condition>> {
  value_sets().map(
    values => Map.of_pairs(values.map((subject, value) => (copy subject, Condition.exactly(value))))
  )
}

fn every_matcher() -> List<Frozen<Matcher>> {
  var matchers = List<Frozen<Matcher>>()
  for pattern in patterns {
    path = paths.parse(pattern)
    for conditions in condition_sets() { matchers.push(Frozen.of(Matcher { path, conditions })) }
  }

  matchers
}

// There's a call here that tells any two different matchers apart.
fn every_call() -> List<Facts> {
  paths_to_try.flat_map(path => {
    value_sets().map(values => Facts { segments: paths.segments_of(path), values })
  })
}

test "of any two stubs, one is warned about just if it never answers" {
  (matchers, calls) = (every_matcher(), every_call())
  for older in matchers {
    for newer in matchers {
      stubs = [Candidate { id: 0, matcher: older }, Candidate { id: 1, matcher: newer }]
      for at, stub in stubs {
        is_warned = warnings_about(stub, stubs).any(warning => warning.stub == at)
        expect is_warned == calls.all(facts => matching.choose(stubs, facts) != at)
      }
    }
  }
}

test "a stub for just some of another's calls always goes before it" {
  (matchers, calls) = (every_matcher(), every_call())
  for wide in matchers {
    for narrow in matchers {
      is_within = calls.all(facts => wide.matches(facts) or not narrow.matches(facts))
      if is_within and calls.any(facts => wide.matches(facts) and not narrow.matches(facts)) {
        expect Candidate { id: 2, matcher: narrow }.beats(Candidate { id: 1, matcher: wide })
      }
    }
  }
}
