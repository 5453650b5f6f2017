// Steps that show that a stub for just some of another's calls is the more specific.
part of matching

spec fn Rank.is_of(self, matcher: Matcher) -> Bool {
  all = matcher.conditions.values()
  @literals == matcher.path.parts.count(part => part is :literal(_))
    and @segments == matcher.path.parts.size
    and @is_closed != matcher.path.is_open
    and @conditions == matcher.conditions.size
    and @exact_values == exact_values(all)
    and @one_ofs == one_ofs(all)
    and @prefixes == prefixes(all)
    and @minus_choices == -choice_count(all)
    and @prefix_bytes == prefix_bytes(all)
}

// This says what `is_within` does, from just the two stubs.
pub spec fn covers(wide: Matcher, narrow: Matcher) -> Bool {
  wide.path.covers(narrow.path) and every subject, wanted in wide.conditions {
    narrow.conditions.get(subject) is some(own) and own.implies(wanted)
  }
}

pub proof fn covers_just_if_within(wide: Matcher, narrow: Matcher) {
  require narrow.is_valid()

  claim covers(wide, narrow) == is_within(narrow, wide)

  facts = telling_call(wide, narrow)
  prove facts.segments.size >= 1 and narrow.is_for(facts)
  prove every other: Facts {
    if covers(wide, narrow) and narrow.is_for(other) { wide.is_for(other) }
  } by {
    covered_call(wide, narrow, other)
  }
}

pub proof fn covered_call(wide: Matcher, narrow: Matcher, facts: Facts) {
  claim if covers(wide, narrow) and narrow.is_for(facts) { wide.is_for(facts) }
}

// Returns a call that `narrow` matches, and that `wide` only matches if it covers `narrow`.
pub fn telling_call(wide: Matcher, narrow: Matcher) -> Facts {
  require narrow.path.parts.size <= paths.max_parts, narrow.conditions.size <= most_conditions

  claim never panics
  claim narrow.is_for(result)
  claim if narrow.path.is_valid() { result.segments.size >= 1 }
  claim if wide.is_for(result) { covers(wide, narrow) }

  parts = narrow.path.parts
  var segments = List.filled_by(parts.size, at => match parts[at] {
    :literal(text) => copy text
    :param(_) => other_word(wide.path, at)
  })

  if narrow.path.is_open {
    segments.push(
      if wide.path.parts.get(parts.size) is some(:param(_)) {
        ""
      } else {
        other_word(wide.path, parts.size)
      }
    )
  }

  Facts { segments, values: telling_values(wide.conditions, narrow.conditions) }
}

// Returns a word that isn't the literal which `pattern` may have at that position.
fn other_word(pattern: Pattern, at: Int) -> Text {
  if pattern.parts.get(at) is some(:literal(text)) and text == "a" { "b" } else { "a" }
}

fn telling_values(
  wide: Map<Subject, Condition>,
  narrow: Map<Subject, Condition>,
) -> Map<Subject, Value> {
  require narrow.size <= most_conditions

  claim never panics
  claim every subject, own in narrow { own.holds_for(result.get(subject)) }
  claim if every subject, wanted in wide { wanted.holds_for(result.get(subject)) } {
    every subject, wanted in wide { narrow.get(subject) is some(own) and own.implies(wanted) }
  }

  // Where `narrow` asks nothing, the call lacks a value. It has just one that `wide` forbids.
  var values = Map<Subject, Value>()
  forbidden = wide.keys()
    .first_where(subject => wide.get(subject) is some(:absent) and not narrow.has(subject))
  if forbidden is some(subject) { values[subject] = Value { text: "" } }

  spec before = values
  for subject, own in narrow {
    invariant values.size + _rest.size() <= most_conditions + 1  // The one more is `forbidden`.
    invariant every key: Subject {
      if narrow.get(key) is some(done) and not _rest.has(key) {
        done.holds_for(values.get(key))
          and if wide.get(key) is some(wanted) and wanted.holds_for(values.get(key)) {
            done.implies(wanted)
          }
      } else {
        values.get(key) == before.get(key)
      }
    }

    values[subject] = conditions.telling_value(wide.get(subject) else :present, own) else continue
  }

  values
}

pub proof fn wider_is_less_specific(wide: Matcher, narrow: Matcher) {
  require covers(wide, narrow)

  claim not is_more_specific(wide, narrow)
  claim is_more_specific(narrow, wide) or covers(narrow, wide)

  has_fewer_literals(wide.path.parts, narrow.path.parts)
  pigeonhole(wide.conditions.keys(), subject => subject, narrow.conditions.keys())
  if wide.conditions.size == narrow.conditions.size {
    has_looser_conditions(wide.conditions, narrow.conditions)
  }
}

proof fn has_fewer_literals(wide: [Part], narrow: [Part]) {
  require wide.size <= narrow.size
  require every at, part in wide {
    if part is :literal(_) { narrow[at] is :literal(_) }
  }

  claim wide.count(part => part is :literal(_)) <= narrow.count(part => part is :literal(_))
  claim if wide.count(part => part is :literal(_)) == narrow.count(part => part is :literal(_)) {
    every at, part in wide {
      if narrow[at] is :literal(_) { part is :literal(_) }
    }
  }

  if wide.size > 0 { has_fewer_literals(wide[1..], narrow[1..]) }
}

proof fn has_looser_conditions(wide: Map<Subject, Condition>, narrow: Map<Subject, Condition>) {
  require every subject, wanted in wide { narrow.get(subject) is some(own) and own.implies(wanted) }
  require every subject, _ in narrow { wide.has(subject) }

  claim not is_stricter(wide.values(), narrow.values())
  claim is_stricter(narrow.values(), wide.values())
    or every subject, own in narrow { wide.get(subject) is some(wanted) and wanted.implies(own) }

  // These are `narrow`'s conditions, in `wide`'s order.
  lined_up = wide.keys().map(subject => narrow.get(subject) else :absent)
  same_items_once(wide.keys(), narrow.keys())
  prove identical(narrow.keys().map(subject => narrow.get(subject) else :absent), narrow.values())
  order_is_ignored(lined_up, narrow.values())
  looser_one_by_one(wide.values(), lined_up)
}

proof fn same_items_once(a: [Subject], b: [Subject]) {
  require a.all_distinct(subject => subject), b.all_distinct(subject => subject)
  require every subject in a { b.has(subject) }, every subject in b { a.has(subject) }

  claim is_permutation(a, b)
}

proof fn order_is_ignored(a: [Condition], b: [Condition]) {
  require is_permutation(a, b)

  claim exact_values(a) == exact_values(b)
    and one_ofs(a) == one_ofs(b)
    and prefixes(a) == prefixes(b)
  claim choice_count(a) == choice_count(b) and prefix_bytes(a) == prefix_bytes(b)
}

proof fn looser_one_by_one(wide: [Condition], narrow: [Condition]) {
  require wide.size == narrow.size, every at, wanted in wide { narrow[at].implies(wanted) }

  claim not is_stricter(wide, narrow)
  claim is_stricter(narrow, wide) or every at, wanted in wide { wanted.implies(narrow[at]) }

  if wide.size > 0 {
    conditions.looser_of_a_kind(wide[0], narrow[0])
    looser_one_by_one(wide[1..], narrow[1..])
  }
}
