// Stubs that can never answer, because another always answers in their place.
part proofs/hiding, promises/hiding

import json { Json }
import ./matching { covers, Candidate, Facts, Matcher }

// `front` matches every call that `back` is for, and goes first. So `back` wouldn't answer even if
// it were on. Every path has a segment, even "/".
spec fn is_hidden_by(back: Candidate, front: Candidate) -> Bool {
  every facts: Facts {
    if facts.segments.size >= 1 and back.matcher.is_for(facts) {
      front.can_answer(facts) and matching.goes_before(front, back)
    }
  }
}

// Returns whether the two are for the very same calls.
fn are_twins(a: Matcher, b: Matcher) -> Bool {
  a.conditions.size == b.conditions.size
    and a.path.covers(b.path)
    and a.conditions.all(
      (subject, wanted) => b.conditions.get(subject) is some(other) and wanted.is_same_as(other)
    )
    and b.path.covers(a.path)
}

fn hides(front: Candidate, back: Candidate) -> Bool {
  front.is_enabled and front.id < back.id and are_twins(front.matcher, back.matcher)
}

pub data Warning is Json { stub: Int, hidden_by: Int, message: Text }

fn warning(front: Candidate, back: Candidate) -> Warning {
  message =
    "stub {back.id} never answers, because stub {front.id} matches the same calls and goes first"
  Warning { stub: back.id, hidden_by: front.id, message }
}

// Warns that `stub` is hidden, or else about each stub that it hides. `stubs` has the oldest first.
pub fn warnings_about(stub: Candidate, stubs: [Candidate]) -> List<Warning> {
  // Every warning is true.
  claim every told in result {
    (told.stub == stub.id
        and any front in stubs { told.hidden_by == front.id and is_hidden_by(stub, front) })
      or (told.hidden_by == stub.id
        and any back in stubs { told.stub == back.id and is_hidden_by(back, stub) })
  }

  // None is missed.
  claim if stub.matcher.is_valid() and any front in stubs { is_hidden_by(stub, front) } {
    result.size == 1 and result[0].stub == stub.id
  }

  claim if every front in stubs { not is_hidden_by(stub, front) } {
    every back in stubs {
      if back.matcher.is_valid() and is_hidden_by(back, stub) {
        any told in result { told.stub == back.id }
      }
    }
  }

  prove every other in stubs {
    is_found_rightly(other, stub) and is_found_rightly(stub, other)
  } by {
    finds_rightly(other, stub)
    finds_rightly(stub, other)  // The stub may be on either side.
  }

  if stubs.first_where(other => hides(other, stub)) is some(front) { return [warning(front, stub)] }
  stubs.filter(other => hides(stub, other)).map(back => warning(stub, back))
}
