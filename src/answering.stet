// What a tester's requests do to the stored data.
import ./call { Call }
import ./matching { Candidate, Facts }
import ./state { Entry, State }

pub data Outcome {
  number: Int,             // the call's place in the journal
  stub: Int?,              // the id of the stub that answers
  stubs: List<Candidate>,  // what the choice was made from, so that it can be explained
  facts: Facts,
}

// Chooses the stub, moves its scenario and writes the journal. That's all one change, so calls that
// overlap take turns, and the journal has them in the order in which they took effect.
pub fn take_call(edit state: State, tester: Str, call: Call, now: Moment) -> Outcome {
  var row = state.tester(tester)
  stubs = state.candidates()
  facts = facts_of(state, tester, call, stubs)
  stub = matching.choose(stubs, facts).map(at => stubs[at].id)
  if stub is some(id) and state.stubs.get(id)?.move is some(move) {
    state.scenarios.put((tester, move.scenario), move.to)
  }

  row.calls += 1
  number = row.calls
  state.testers.put(tester, row)
  entry = Entry { at: now, method: call.method, path: call.path, query: call.query, stub }
  state.journal.insert((tester, number), entry)
  Outcome { number, stub, stubs, facts }
}

// Looks up each subject that some stub asks about.
fn facts_of(state: State, tester: Str, call: Call, stubs: [Candidate]) -> Facts {
  var facts = Facts { segments: call.segments, values: Map() }
  for stub in stubs {
    for subject, _ in stub.matcher.conditions {
      if facts.values.has(subject) { continue }
      facts.values[subject] = match subject {
        :scenario(name) => state.scenario(tester, name)
        :method | :header(_) | :field(_) => call.value_of(subject) else continue
      }
    }
  }

  facts
}

pub fn reset_scenarios(edit state: State, tester: Str) {
  _ = state.tester(tester)
  _ = state.scenarios.remove_range(:under(tester))
}
