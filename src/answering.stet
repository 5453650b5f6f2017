// What a tester's requests do to the stored data.
import ./call { Call }
import ./matching { Candidate, Facts }
import ./state { Entry, State }

pub data Outcome {
  number: Int,             // the call's place in the journal
  stub: Int?,              // the id of the stub that answers
  stubs: List<Candidate>,  // what the choice was made from, so that it can be explained
  facts: Facts,
}

// Chooses the stub, moves its scenario and writes the journal. That's all one change, so calls that
// overlap take turns, and the journal has them in the order in which they took effect.
pub fn take_call(edit state: State, tester: Str, call: Call, now: Moment) -> Outcome {
  claim succeeds == ((old state).testers.row(tester) is not none)

  // The call is the next entry in its tester's journal, and the only one that's written.
  claim if succeeds {
    result.number == ((old state).testers.row(tester)?.calls else 0) + 1
      and state.testers.row(tester)?.calls == result.number
      and state.journal.row((tester, result.number)) is some(entry)
      and entry.stub == result.stub
      and entry.method == call.method
      and entry.path == call.path
      and state.journal.differs_only_at((old state).journal, (tester, result.number))
  }

  // It's answered if any stored stub matches, and no other that matches should have gone first.
  claim if succeeds {
    every id: Int {
      if (old state).stubs.row(id) is some(other) and other.matcher.is_for(result.facts) {
        result.stub is some(chosen)
          and (old state).stubs.row(chosen) is some(winner)
          and not matching.goes_before(
            Candidate { id, matcher: other.matcher },
            Candidate { id: chosen, matcher: winner.matcher },
          )
      }
    }
  }

  claim if succeeds and result.stub is some(chosen) {
    (old state).stubs.row(chosen) is some(winner) and winner.matcher.is_for(result.facts)
  }

  // The only scenario that moves is the caller's own, as the stub that answered says.
  claim if succeeds {
    every owner: Text {
      every name: Text {
        state.scenarios.row((owner, name))
          == if owner == tester
              and result.stub is some(chosen)
              and (old state).stubs.row(chosen)?.move is some(move)
              and move.scenario == name {
                some(move.to)
              } else {
                (old state).scenarios.row((owner, name))
              }
      }
    }
  }

  // The choice looks at nobody else's scenarios.
  claim if succeeds { has_own_scenarios(result.facts, old state, tester) }

  var row = state.tester(tester)
  stubs = state.candidates()
  facts = facts_of(state, tester, call, stubs)
  stub = matching.choose(stubs, facts).map(at => stubs[at].id)
  if stub is some(id) and state.stubs.get(id)?.move is some(move) {
    state.scenarios.put((tester, move.scenario), move.to)
  }

  row.calls += 1
  number = row.calls
  state.testers.put(tester, row)
  entry = Entry { at: now, method: call.method, path: call.path, query: call.query, stub }
  state.journal.insert((tester, number), entry)
  Outcome { number, stub, stubs, facts }
}

spec fn has_own_scenarios(facts: Facts, state: State, tester: Str) -> Bool {
  every name: Text {
    if facts.values.get(:scenario(name)) is some(value) {
      value == (state.scenarios.row((tester, name)) else "start")
    }
  }
}

// Looks up each subject that some stub asks about.
fn facts_of(state: State, tester: Str, call: Call, stubs: [Candidate]) -> Facts {
  claim has_own_scenarios(result, state, tester)

  var facts = Facts { segments: call.segments, values: Map() }
  for stub in stubs {
    for subject, _ in stub.matcher.conditions {
      if facts.values.has(subject) { continue }
      facts.values[subject] = match subject {
        :scenario(name) => state.scenario(tester, name)
        :method | :header(_) | :field(_) => call.value_of(subject) else continue
      }
    }
  }

  facts
}

pub fn reset_scenarios(edit state: State, tester: Str) {
  claim every owner: Text {
    every name: Text {
      state.scenarios.row((owner, name))
        == if succeeds and owner == tester {
          none
        } else {
          (old state).scenarios.row((owner, name))
        }
    }
  }

  _ = state.tester(tester)
  _ = state.scenarios.remove_range(:under(tester))
}
