// Why `hides` finds every stub that another hides, and no other.
part of hiding

spec fn is_found_rightly(front: Candidate, back: Candidate) -> Bool {
  if hides(front, back) {
    is_hidden_by(back, front)
  } else {
    not back.matcher.path.is_valid() or not is_hidden_by(back, front)
  }
}

// Returns whether `wide` matches every call that `narrow` does.
fn covers(wide: Matcher, narrow: Matcher) -> Bool {
  wide.path.covers(narrow.path) and wide.conditions.all((subject, wanted) => {
    narrow.conditions.get(subject) is some(own) and implies(own, wanted)
  })
}

fn implies(narrow: Condition, wide: Condition) -> Bool {
  match narrow {
    :exactly(value) => wide.allows(value)
    :one_of(choices) => choices.distinct.all(value => wide.allows(value))
    :starts_with(text) =>
      wide is :present or (wide is :starts_with(start) and text.starts_with(start))
    :present | :absent => wide == narrow
  }
}

proof fn finds_rightly(front: Candidate, back: Candidate) {
  claim is_found_rightly(front, back)

  if not hides(front, back) and back.matcher.path.is_valid() {
    facts = telling_call(front.matcher, back.matcher)
    prove facts.segments.size >= 1 and back.matcher.is_for(facts)
    prove not (front.matcher.is_for(facts) and matching.goes_before(front, back))
  }
}

// Returns a call that `narrow` matches, and that `wide` only matches if it covers `narrow`.
fn telling_call(wide: Matcher, narrow: Matcher) -> Facts {
  require narrow.path.parts.size <= 32

  claim never panics
  claim narrow.is_for(result)
  claim if narrow.path.is_valid() { result.segments.size >= 1 }
  claim if wide.is_for(result) { covers(wide, narrow) }

  parts = narrow.path.parts
  var segments = List.filled_by(parts.size, at => match parts[at] {
    :literal(text) => copy text
    :param(_) => other_word(wide.path, at)
  })

  if narrow.path.is_open {
    segments.push(
      if wide.path.parts.get(parts.size) is some(:param(_)) {
        ""
      } else {
        other_word(wide.path, parts.size)
      }
    )
  }

  var values = Map<Subject, Value>()
  for subject, wanted in narrow.conditions {
    match wanted {
      :exactly(value) => values[subject] = value
      :starts_with(start) => values[subject] = Value { text: start }
      :one_of(choices) => values[subject] = choices.distinct[0]
      :present => values[subject] = Value { text: "" }
      :absent => {}
    }
  }

  Facts { segments, values }
}

// Returns a word that isn't the literal which `pattern` may have at that position.
fn other_word(pattern: Pattern, at: Int) -> Text {
  if pattern.parts.get(at) is some(:literal(text)) and text == "a" { "b" } else { "a" }
}

proof fn wider_is_less_specific(wide: Matcher, narrow: Matcher) {
  require covers(wide, narrow)

  claim not matching.is_more_specific(wide, narrow)
  claim matching.is_more_specific(narrow, wide) or covers(narrow, wide)

  has_fewer_literals(wide.path.parts, narrow.path.parts)
  pigeonhole(wide.conditions.keys(), subject => subject, narrow.conditions.keys())
}

proof fn has_fewer_literals(wide: [Part], narrow: [Part]) {
  require wide.size <= narrow.size
  require every at, part in wide {
    if part is :literal(_) { narrow[at] is :literal(_) }
  }

  claim wide.count(part => part is :literal(_)) <= narrow.count(part => part is :literal(_))
  claim if wide.count(part => part is :literal(_)) == narrow.count(part => part is :literal(_)) {
    every at, part in wide {
      if narrow[at] is :literal(_) { part is :literal(_) }
    }
  }

  if wide.size > 0 { has_fewer_literals(wide[1..], narrow[1..]) }
}
