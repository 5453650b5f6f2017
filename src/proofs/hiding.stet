// Steps that show that `hides` finds every stub that another hides, and no other.
part of hiding

spec fn is_found_rightly(front: Candidate, back: Candidate) -> Bool {
  if hides(front, back) {
    is_hidden_by(back, front)
  } else {
    not back.matcher.is_valid() or not is_hidden_by(back, front)
  }
}

proof fn finds_rightly(front: Candidate, back: Candidate) {
  claim is_found_rightly(front, back)

  (wide, narrow) = (front.matcher, back.matcher)
  twins_cover_each_other(wide, narrow)
  if covers(wide, narrow) { matching.wider_is_less_specific(wide, narrow) }
  if covers(narrow, wide) { matching.wider_is_less_specific(narrow, wide) }
  prove every facts: Facts {
    if covers(wide, narrow) and narrow.is_for(facts) { wide.is_for(facts) }
  } by {
    matching.covered_call(wide, narrow, facts)
  }

  if narrow.is_valid() {
    facts = matching.telling_call(wide, narrow)
    prove facts.segments.size >= 1 and narrow.is_for(facts)
  }
}

proof fn twins_cover_each_other(a: Matcher, b: Matcher) {
  claim are_twins(a, b) == (covers(a, b) and covers(b, a))

  if covers(a, b) or are_twins(a, b) {
    pigeonhole(a.conditions.keys(), subject => subject, b.conditions.keys())
  }

  if covers(b, a) {
    pigeonhole(b.conditions.keys(), subject => subject, a.conditions.keys())
  }
}
