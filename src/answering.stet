// What one call does to the stored data.
import ./call { Call }
import ./matching { Candidate, Facts }
import ./state { Entry, State }

// `stub` is the id of the stub that answers, and `number` is the call's place in the journal.
pub data Outcome { number: Int, stub: Int? }

// Chooses the stub and writes the journal in one change, so that calls that overlap take turns.
pub fn take_call(edit state: State, tester: Str, call: Call, now: Moment) -> Outcome {
  var row = state.tester(tester)
  stubs = state.candidates()
  facts = facts_of(call, stubs)
  stub = matching.choose(stubs, facts).map(at => stubs[at].id)

  row.calls += 1
  number = row.calls
  state.testers.put(tester, row)
  entry = Entry { at: now, method: call.method, path: call.path, query: call.query, stub }
  state.journal.insert((tester, number), entry)
  Outcome { number, stub }
}

// Looks up each subject that some stub asks about.
fn facts_of(call: Call, stubs: [Candidate]) -> Facts {
  var facts = Facts { segments: call.segments(), values: Map() }
  for stub in stubs {
    for subject, _ in stub.matcher.conditions {
      if facts.values.has(subject) { continue }
      facts.values[subject] = call.value_of(subject) else continue
    }
  }

  facts
}
