// Stubs that can never answer, because another always answers in their place.
import json { Json }
import ./matching { Candidate, Facts, Matcher }

// Returns whether `wide` matches every call that `narrow` does.
fn covers(wide: Matcher, narrow: Matcher) -> Bool {
  wide.path.covers(narrow.path)
    and wide.conditions.all((subject, wanted) => narrow.conditions.get(subject) == wanted)
}

fn hides(front: Candidate, back: Candidate) -> Bool {
  front.beats(back) and covers(front.matcher, back.matcher)
}

pub data Warning is Json { stub: Int, hidden_by: Int, message: Text }

fn warning(front: Candidate, back: Candidate) -> Warning {
  message =
    "stub {back.id} never answers, because stub {front.id} matches the same calls and goes first"
  Warning { stub: back.id, hidden_by: front.id, message }
}

// Warns that `stub` is hidden, or else about each stub that it hides. `stubs` has the oldest first.
pub fn warnings_about(stub: Candidate, stubs: [Candidate]) -> List<Warning> {
  if stubs.first_where(other => hides(other, stub)) is some(front) { return [warning(front, stub)] }
  stubs.filter(other => hides(stub, other)).map(back => warning(stub, back))
}

// Whatever the call, and whatever other stubs there are, a hidden stub isn't the one that answers.
pub proof fn hidden_stub_never_answers(stubs: [Candidate], front: Size, back: Size, facts: Facts) {
  require front < stubs.size, back < stubs.size, hides(stubs[front], stubs[back])

  claim matching.choose(stubs, facts) != back
}
