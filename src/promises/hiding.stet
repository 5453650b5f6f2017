// What's promised of hidden stubs.
part of hiding

// Whatever the call, and whatever other stubs there are, a hidden stub isn't the one that answers.
pub proof fn hidden_stub_never_answers(stubs: [Candidate], front: Size, back: Size, facts: Facts) {
  require front < stubs.size, back < stubs.size, hides(stubs[front], stubs[back])

  claim matching.choose(stubs, facts) != back

  twins_cover_each_other(stubs[front].matcher, stubs[back].matcher)
  matching.covered_call(stubs[front].matcher, stubs[back].matcher, facts)
  matching.wider_is_less_specific(stubs[back].matcher, stubs[front].matcher)
}

// Only an older stub that's on, and is for the very same calls, hides another. So a stub for just
// some of another's calls is never hidden by it.
pub proof fn only_an_older_twin_hides(front: Candidate, back: Candidate) {
  require back.matcher.is_valid(), is_hidden_by(back, front)

  claim front.is_enabled and front.id < back.id
  claim every facts: Facts { front.matcher.is_for(facts) == back.matcher.is_for(facts) }

  finds_rightly(front, back)
  twins_cover_each_other(front.matcher, back.matcher)
}

// And an older stub for the very same calls always does if it's on, however their conditions are
// written.
pub proof fn an_older_twin_hides(front: Candidate, back: Candidate) {
  require front.is_enabled, front.id < back.id, front.matcher.is_valid()
  require every facts: Facts { front.matcher.is_for(facts) == back.matcher.is_for(facts) }

  claim is_hidden_by(back, front)

  matching.covers_just_if_within(back.matcher, front.matcher)
  matching.wider_is_less_specific(back.matcher, front.matcher)
}
