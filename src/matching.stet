// Which stub answers a call.
import ./paths { Pattern }

// What a condition is about. A header's name is in lower case, and a body field's is its path.
// A scenario's value is the state that it's in for the tester who is calling.
pub type Subject = method | header(Text) | field(Text) | scenario(Text) | query(Text)

// The calls that a stub is for: those that fit its path, and give each subject the value listed.
pub data Matcher { path: Pattern, conditions: Map<Subject, Text> }

// What's known of one call. A subject that the call lacks isn't listed.
pub data Facts { segments: List<Text>, values: Map<Subject, Text> }

// Ids only go up, so of two stubs the one with the lower id is the older.
pub data Candidate { id: Int, matcher: Frozen<Matcher> }

pub spec fn Matcher.is_for(self, facts: Facts) -> Bool {
  @path.describes(facts.segments)
    and every subject, wanted in @conditions { facts.values.get(subject) == wanted }
}

pub fn Matcher.matches(self, facts: Facts) -> Bool {
  claim result == @is_for(facts)

  @path.fits(facts.segments)
    and @conditions.all((subject, wanted) => facts.values.get(subject) == wanted)
}

// The higher of two ranks is the more specific. Its parts are compared in order.
pub fn Matcher.rank(self) -> (Int, Int, Bool, Int) {
  literals = @path.parts.count(part => part is :literal(_))
  (literals, @path.parts.size, not @path.is_open, @conditions.size)
}

// README.md's order of specificity, word for word.
pub spec fn is_more_specific(a: Matcher, b: Matcher) -> Bool {
  a_literals = a.path.parts.count(part => part is :literal(_))
  b_literals = b.path.parts.count(part => part is :literal(_))
  if a_literals != b_literals { return a_literals > b_literals }
  if a.path.parts.size != b.path.parts.size { return a.path.parts.size > b.path.parts.size }
  if a.path.is_open != b.path.is_open { return b.path.is_open }
  a.conditions.size > b.conditions.size
}

pub spec fn goes_before(a: Candidate, b: Candidate) -> Bool {
  is_more_specific(a.matcher, b.matcher)
    or (not is_more_specific(b.matcher, a.matcher) and a.id < b.id)
}

// Returns whether this stub answers, and not `other`, when both match.
pub fn Candidate.beats(self, other: Candidate) -> Bool {
  claim result == goes_before(self, other)

  (own, others) = (@matcher.rank(), other.matcher.rank())
  own > others or (own == others and @id < other.id)
}

// Returns the position of the stub that answers.
pub fn choose(stubs: [Candidate], facts: Facts) -> Int? {
  claim (result is none) == every stub in stubs { not stub.matcher.is_for(facts) }
  claim if result is some(at) {
    0 <= at < stubs.size and stubs[at].matcher.is_for(facts) and every other in stubs {
      if other.matcher.is_for(facts) { not goes_before(other, stubs[at]) }
    }
  }

  var best: Int? = none
  for at, stub in stubs {
    if not stub.matcher.matches(facts) { continue }
    if best is some(earlier) and not stub.beats(stubs[earlier]) { continue }
    best = at
  }

  best
}
