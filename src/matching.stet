// Which stub answers a call.
part proofs/matching, promises/matching

import json
import server/store
import ./conditions { Condition, Value }
import ./paths { Part, Pattern }

// What a condition is about. A header's name is in lower case, and a body field's is its path.
// A scenario's value is the state that it's in for the tester who is calling.
pub type Subject = method | header(Text) | field(Text) | scenario(Text) | query(Text)

// A body's values are written as JSON, and the others as they are.
pub fn Subject.spell(self, value: Value) -> Text {
  claim result
    == if self is :field(_) and value.is_string { json.quote(value.text) } else { value.text }

  if self is :field(_) { value.json() } else { value.text }
}

// The calls that a stub is for: those that fit its path, and meet each subject's condition.
pub data Matcher { path: Pattern, conditions: Map<Subject, Condition> }

// A stub can ask about its method and its scenario, and about 32 names in each of the query, the
// headers and the body.
const most_conditions = 2 + 3 * 32

// What's true of every stub that's accepted.
pub spec fn Matcher.is_valid(self) -> Bool {
  @path.is_valid() and @conditions.size <= most_conditions
}

pub Matcher is store.Row {
  version = 2
  fn upgrade(take old: MatcherV1) -> Matcher {
    var conditions = Map<Subject, Condition>()
    for subject, spelled in old.conditions {
      conditions[subject] = :exactly(value_spelled(subject, spelled))
    }

    Matcher { path: old.path, conditions }
  }
}

// Each condition was once an exact value, and was stored as `Subject.spell` writes it.
data MatcherV1 { path: Pattern, conditions: Map<Subject, Text> }
pub MatcherV1 is store.Row

fn value_spelled(subject: Subject, spelled: Str) -> Value {
  if subject is not :field(_) { return Value { text: spelled } }
  text = json.try_decode<Text>(spelled) else return Value { text: spelled, is_string: false }
  Value { text }
}

// What's known of one call. A subject that the call lacks isn't listed.
pub data Facts { segments: List<Text>, values: Map<Subject, Value>, has_unread_body: Bool = false }

// A body that couldn't be read may have any fields, so it isn't taken to lack one.
pub spec fn Facts.satisfies(self, subject: Subject, wanted: Condition) -> Bool {
  if subject is :field(_) and @has_unread_body { return false }
  wanted.holds_for(@values.get(subject))
}

pub fn Facts.meets(self, subject: Subject, wanted: Condition) -> Bool {
  claim result == @satisfies(subject, wanted)

  not (@has_unread_body and subject is :field(_)) and wanted.allows(@values.get(subject))
}

// Ids only go up, so of two stubs the one with the lower id is the older.
pub data Candidate { id: Int, matcher: Frozen<Matcher>, is_enabled: Bool = true }

pub spec fn Matcher.is_for(self, facts: Facts) -> Bool {
  @path.describes(facts.segments)
    and every subject, wanted in @conditions { facts.satisfies(subject, wanted) }
}

pub fn Matcher.matches(self, facts: Facts) -> Bool {
  claim result == @is_for(facts)

  @path.fits(facts.segments) and @conditions.all((subject, wanted) => facts.meets(subject, wanted))
}

// A stub that's off matches no call, not even one that it's for.
pub spec fn Candidate.can_answer(self, facts: Facts) -> Bool {
  @is_enabled and @matcher.is_for(facts)
}

// The higher of two ranks is the more specific. Its parts are compared in order.
pub data Rank {
  literals: Int,
  segments: Int,
  is_closed: Bool,
  conditions: Int,
  exact_values: Int = 0,
  one_ofs: Int = 0,
  prefixes: Int = 0,
  minus_choices: Int = 0,  // since fewer go first
  prefix_bytes: Int = 0,
}

pub Rank is Ordered

pub fn Matcher.rank(self) -> Rank {
  claim result.is_of(self)

  var rank = Rank {
    literals: @path.parts.count(part => part is :literal(_)),
    segments: @path.parts.size,
    is_closed: not @path.is_open,
    conditions: @conditions.size,
  }

  for _, wanted in @conditions {
    match wanted {
      :exactly(_) => rank.exact_values += 1
      :one_of(choices) => {
        rank.one_ofs += 1
        rank.minus_choices -= choices.distinct.size
      }
      :starts_with(start) => {
        rank.prefixes += 1
        rank.prefix_bytes += start.size
      }
      :present | :absent => {}
    }
  }

  rank
}

// README.md's order of specificity, word for word.
pub spec fn is_more_specific(a: Matcher, b: Matcher) -> Bool {
  a_literals = a.path.parts.count(part => part is :literal(_))
  b_literals = b.path.parts.count(part => part is :literal(_))
  if a_literals != b_literals { return a_literals > b_literals }
  if a.path.parts.size != b.path.parts.size { return a.path.parts.size > b.path.parts.size }
  if a.path.is_open != b.path.is_open { return b.path.is_open }
  if a.conditions.size != b.conditions.size { return a.conditions.size > b.conditions.size }
  is_stricter(a.conditions.values(), b.conditions.values())
}

// Steps 5 to 9 of that order.
pub spec fn is_stricter(a: [Condition], b: [Condition]) -> Bool {
  if exact_values(a) != exact_values(b) { return exact_values(a) > exact_values(b) }
  if one_ofs(a) != one_ofs(b) { return one_ofs(a) > one_ofs(b) }
  if prefixes(a) != prefixes(b) { return prefixes(a) > prefixes(b) }
  if choice_count(a) != choice_count(b) { return choice_count(a) < choice_count(b) }
  prefix_bytes(a) > prefix_bytes(b)
}

spec fn exact_values(all: [Condition]) -> Int { all.count(wanted => wanted is :exactly(_)) }
spec fn one_ofs(all: [Condition]) -> Int { all.count(wanted => wanted is :one_of(_)) }
spec fn prefixes(all: [Condition]) -> Int { all.count(wanted => wanted is :starts_with(_)) }

spec fn choice_count(all: [Condition]) -> Int {
  all.sum(wanted => if wanted is :one_of(choices) { choices.distinct.size } else { 0 })
}

spec fn prefix_bytes(all: [Condition]) -> Int {
  all.sum(wanted => if wanted is :starts_with(start) { start.size } else { 0 })
}

pub spec fn goes_before(a: Candidate, b: Candidate) -> Bool {
  is_more_specific(a.matcher, b.matcher)
    or (not is_more_specific(b.matcher, a.matcher) and a.id < b.id)
}

// Of the stubs that match a call, the one with the highest standing answers.
pub fn Candidate.standing(self) -> (Rank, Int) { (@matcher.rank(), -@id) }

// Returns the position of the stub that answers.
pub fn choose(stubs: [Candidate], facts: Facts) -> Int? {
  claim (result is none) == every stub in stubs { not stub.can_answer(facts) }
  claim if result is some(at) {
    0 <= at < stubs.size and stubs[at].can_answer(facts) and every other in stubs {
      if other.can_answer(facts) { not goes_before(other, stubs[at]) }
    }
  }

  var best: (Int, (Rank, Int))? = none
  for at, stub in stubs {
    invariant if best is some((first, highest)) {
      0 <= first < at
        and stubs[first].can_answer(facts)
        and highest.0.is_of(stubs[first].matcher)
        and highest.1 == -stubs[first].id
        and every other in stubs[..at] {
          if other.can_answer(facts) { not goes_before(other, stubs[first]) }
        }
    } else {
      every other in stubs[..at] { not other.can_answer(facts) }
    }

    if not (stub.is_enabled and stub.matcher.matches(facts)) { continue }
    standing = stub.standing()
    if best is some((_, highest)) and standing <= highest { continue }
    best = (at, standing)
  }

  best?.0
}
