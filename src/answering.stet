// What a tester's requests do to the stored data.
import ./call { Call }
import ./conditions { Value }
import ./fields { comparable }
import ./matching { Candidate, Facts, Subject }
import ./replies { Reply }
import ./state { Entry, State, Stub }

pub data Outcome {
  number: Int,             // the call's place in the journal
  stub: Int?,              // the id of the stub that answers
  reply: Reply?,           // that stub's
  stubs: List<Candidate>,  // what the choice was made from, so that it can be explained
  facts: Facts,
}

// Chooses the stub, moves its scenario and writes the journal. That's all one change, so calls that
// overlap take turns, and the journal has them in the order in which they took effect.
pub fn take_call(edit state: State, tester: Str, call: Call, now: Moment) -> Outcome {
  claim succeeds == ((old state).testers.row(tester) is not none)

  // The call is the next entry in its tester's journal, and the only one that's written.
  claim if succeeds {
    result.number == ((old state).testers.row(tester)?.calls else 0) + 1
      and state.testers.row(tester)?.calls == result.number
      and state.journal.row((tester, result.number)) is some(entry)
      and entry == Entry {
        at: now,
        method: call.method,
        path: call.path,
        query: call.query,
        stub: result.stub,
      }
      and state.journal.differs_only_at((old state).journal, (tester, result.number))
  }

  // It's answered if any stored stub matches, and no other that matches should have gone first.
  claim if succeeds {
    every id: Int {
      if (old state).stubs.row(id) is some(other) and is_met(other, call, old state, tester) {
        result.stub is some(chosen)
          and (old state).stubs.row(chosen) is some(winner)
          and not matching.goes_before(
            Candidate { id, matcher: other.matcher },
            Candidate { id: chosen, matcher: winner.matcher },
          )
      }
    }
  }

  claim if succeeds and result.stub is some(chosen) {
    (old state).stubs.row(chosen) is some(winner) and is_met(winner, call, old state, tester)
  }

  claim if succeeds {
    if result.stub is some(chosen) {
      (old state).contents.row(chosen) is some(content) and result.reply == content.reply
    } else {
      result.reply is none
    }
  }

  // The only scenario that moves is the caller's own, as the stub that answered says.
  claim if succeeds {
    every owner: Text {
      every name: Text {
        state.scenarios.row((owner, name))
          == if owner == tester
              and result.stub is some(chosen)
              and (old state).stubs.row(chosen)?.move is some(move)
              and move.scenario == name {
                some(move.to)
              } else {
                (old state).scenarios.row((owner, name))
              }
      }
    }
  }

  // A stub that's off never answers, and a scenario only changes if one that's on moves it there.
  claim if succeeds and result.stub is some(chosen) {
    (old state).stubs.row(chosen)?.is_enabled == true
  }

  claim if succeeds {
    every name: Text {
      state.scenarios.row((tester, name)) == (old state).scenarios.row((tester, name))
        or any (_, stub) in (old state).stubs.entries() {
          stub.is_enabled
            and stub.move is some(move)
            and move.scenario == name
            and state.scenarios.row((tester, name)) == move.to
        }
    }
  }

  // An explanation is made from all of the stored stubs, and from the values that the choice was.
  claim if succeeds {
    result.stubs.size == (old state).stubs.entries().size
      and result.stubs.all_distinct(stub => stub.id)
      and every at, (id, stub) in (old state).stubs.entries() {
        result.stubs[at].id == id
          and result.stubs[at].is_enabled == stub.is_enabled
          and identical(result.stubs[at].matcher, stub.matcher)
      }
  }

  claim if succeeds {
    are_facts_of(result.facts, result.stubs, call, old state, tester)
  }

  var row = state.tester(tester)
  stubs = state.candidates()
  facts = facts_of(state, tester, call, stubs)
  stub = matching.choose(stubs, facts).map(at => stubs[at].id)
  if stub is some(id) and state.stubs.get(id)?.move is some(move) {
    state.scenarios.put((tester, move.scenario), move.to)
  }

  row.calls += 1
  number = row.calls
  state.testers.put(tester, row)
  entry = Entry { at: now, method: call.method, path: call.path, query: call.query, stub }
  state.journal.insert((tester, number), entry)
  Outcome { number, stub, reply: stub.map(id => state.reply_of(id)), stubs, facts }
}

// The value that a tester's call has for a subject. Nobody else's scenarios come into it.
spec fn value_for(subject: Subject, call: Call, state: State, tester: Str) -> Value? {
  if subject is :scenario(name) {
    return Value { text: state.scenarios.row((tester, name)) else "start" }
  }

  sent_value(subject, call)
}

spec fn sent_value(subject: Subject, call: Call) -> Value? {
  match subject {
    :method => Value { text: call.method }
    :query(name) => Value { text: try call.params.get(name) }
    :header(name) => Value { text: try call.headers.get(name) }
    :field(path) => comparable(try call.field(path))
    :scenario(_) => none
  }
}

spec fn is_unread(call: Call) -> Bool { call.body != "" and call.fields is none }

spec fn is_met(stub: Stub, call: Call, state: State, tester: Str) -> Bool {
  stub.is_enabled
    and stub.matcher.path.describes(call.segments)
    and every subject, wanted in stub.matcher.conditions {
      wanted.holds_for(value_for(subject, call, state, tester))
        and not (subject is :field(_) and is_unread(call))
    }
}

spec fn are_facts_of(
  facts: Facts,
  stubs: [Candidate],
  call: Call,
  state: State,
  tester: Str,
) -> Bool {
  facts.segments == call.segments
    and facts.has_unread_body == is_unread(call)
    and every stub in stubs {
      every subject, _ in stub.matcher.conditions {
        facts.values.get(subject) == value_for(subject, call, state, tester)
      }
    }
}

// Looks up each subject that some stub asks about.
fn facts_of(state: State, tester: Str, call: Call, stubs: [Candidate]) -> Facts {
  claim are_facts_of(result, stubs, call, state, tester)
  claim every subject, value in result.values { value_for(subject, call, state, tester) == value }

  // The store is read here, and not in a loop, so that promises/privacy.stet can compare two runs.
  asked = asked_by(stubs, call)
  states = asked.scenarios.keys().map(name => (copy name, state.scenario(tester, name)))
  Facts {
    segments: call.segments,
    values: with_scenarios(take asked.values, states),
    has_unread_body: call.fields is none and not call.body.is_empty(),
  }
}

// The call's values that stubs ask about, and the names of the scenarios that they do.
data Asked { values: Map<Subject, Value> = Map(), scenarios: Set<Text> = Set() }

spec fn Asked.has(self, subject: Subject, call: Call) -> Bool {
  if subject is :scenario(name) { return @scenarios.has(name) }
  @values.has(subject) or sent_value(subject, call) is none
}

spec fn Asked.is_right_for(self, stubs: [Candidate], call: Call) -> Bool {
  (every subject, value in @values { sent_value(subject, call) == value }) and every stub in stubs {
    every subject, _ in stub.matcher.conditions { @has(subject, call) }
  }
}

fn asked_by(stubs: [Candidate], call: Call) -> Asked {
  claim result.is_right_for(stubs, call)

  var asked = Asked {}
  for at, stub in stubs {
    invariant asked.is_right_for(stubs[..at], call)

    for subject, _ in stub.matcher.conditions {
      invariant asked.is_right_for(stubs[..at], call)
      invariant every done, _ in stub.matcher.conditions {
        _rest.has(done) or asked.has(done, call)
      }

      if subject is :scenario(name) {
        asked.scenarios.add(name)
      } else if not asked.values.has(subject) {
        asked.values[subject] = call.value_of(subject) else continue
      }
    }
  }

  asked
}

fn with_scenarios(take values: Map<Subject, Value>, states: [(Text, Text)]) -> Map<Subject, Value> {
  claim every (name, _) in states { result.has(:scenario(name)) }
  claim every subject, _ in old values { result.has(subject) }
  claim every subject, value in result {
    (old values).get(subject) == value
      or any (name, now) in states { subject == :scenario(name) and value == Value { text: now } }
  }

  for (name, now) in states { values[:scenario(name)] = Value { text: now } }
  values
}

pub fn reset_scenarios(edit state: State, tester: Str) {
  claim succeeds == ((old state).testers.row(tester) is not none)
  claim every owner: Text {
    every name: Text {
      state.scenarios.row((owner, name))
        == if succeeds and owner == tester {
          none
        } else {
          (old state).scenarios.row((owner, name))
        }
    }
  }

  _ = state.tester(tester)
  _ = state.scenarios.remove_range(:under(tester))
}
