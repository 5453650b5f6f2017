// What's promised of the order in which stubs answer.
part of matching

// The code's order is exactly README.md's, for any two stubs and not just for a call's winner. So
// the tests that compare standings are about that order too.
pub proof fn higher_standing_goes_first(a: Candidate, b: Candidate) {
  claim (a.standing() > b.standing()) == goes_before(a, b)
}

// So a stub that's turned back on has the place that it had.
pub proof fn being_on_doesnt_change_the_order(stub: Candidate, other: Candidate, is_enabled: Bool) {
  claim goes_before(Candidate { ..stub, is_enabled }, other) == goes_before(stub, other)
  claim goes_before(other, Candidate { ..stub, is_enabled }) == goes_before(other, stub)
}

// A stub for just some of another's calls goes first, whichever is older.
pub proof fn narrower_goes_first(narrow: Candidate, wide: Candidate, extra: Facts) {
  require narrow.matcher.is_valid(), is_within(narrow.matcher, wide.matcher)
  require wide.matcher.is_for(extra), not narrow.matcher.is_for(extra)

  claim goes_before(narrow, wide) and not goes_before(wide, narrow)

  covers_just_if_within(wide.matcher, narrow.matcher)
  wider_is_less_specific(wide.matcher, narrow.matcher)
  if covers(narrow.matcher, wide.matcher) { covered_call(narrow.matcher, wide.matcher, extra) }
}

// Whenever `narrow` matches, so does `wide`. Every path has a segment, even "/".
pub spec fn is_within(narrow: Matcher, wide: Matcher) -> Bool {
  every facts: Facts {
    if facts.segments.size >= 1 and narrow.is_for(facts) { wide.is_for(facts) }
  }
}
