// The routes with which a tester looks at their own journal and scenarios. The key in the path says
// who they are.
part proofs/progress

import json { Json }
import server/http { Anyone, NoLimit, Request }
import server/rules
import server/verbs { Verbs }
import ./answering
import ./state { database, first_state, Entry, State, Stub }
import ./testers

pub fn add_routes(edit router: http.Router<Text>) {
  router.read("GET /tester/:key/journal", journal)
  router.read("GET /tester/:key/scenarios", scenarios)
  router.write("DELETE /tester/:key/scenarios", reset)
}

pub type CallsPerPage = Int where 1 <= it <= 1000
pub type CallNumber = Int where it >= 0
pub data WantedCalls is http.Query { after: CallNumber = 0, limit: CallsPerPage = 100 }

pub data CallView { number: Int, at: Moment, method: Text, path: Text, query: Text, stub: Int? }
CallView is Json { writes_null = true }

// `total` is the number of the journal's last call.
pub data JournalView is Json { calls: List<CallView>, total: Int }

fn journal(_: Anyone, request: Request, key: Str, wanted: WantedCalls) -> JournalView {
  claim before journal_page(_, owner, asked) { owner == testers.id_for(key) and asked == wanted }
  claim if succeeds {
    any journal_page(_, _, _) returned page { identical(page, result) }
  }

  tester = testers.id_for(key)
  database.read(request, state => journal_page(state, tester, wanted))
}

pub fn journal_page(state: State, tester: Str, wanted: WantedCalls) -> JournalView {
  claim succeeds == (state.testers.row(tester) is not none)
  claim if succeeds { state.testers.row(tester)?.calls == result.total }

  // Each call that's shown is this tester's, as it was written.
  claim if succeeds {
    every shown in result.calls {
      state.journal.row((tester, shown.number)) == Entry {
        at: shown.at,
        method: shown.method,
        path: shown.path,
        query: shown.query,
        stub: shown.stub,
      }
    }
  }

  // They're the next ones after `after`, in order, with none left out or repeated.
  claim if succeeds and state.has_whole_journals() {
    result.calls.size == min(wanted.limit, max(result.total - wanted.after, 0))
      and every at, shown in result.calls { shown.number == wanted.after + at + 1 }
  }

  total = state.tester(tester).calls
  if wanted.after >= total { return JournalView { calls: [], total } }

  // This ends at a key, and not by `limit`, since a proof doesn't know which rows that leaves.
  last = wanted.after + min(wanted.limit, total - wanted.after)
  rows = state.journal.all()
    .under(tester)
    .after((tester, wanted.after))
    .through((tester, last))
    .to_list()
  prove every (key, _) in rows { key.0 == tester and wanted.after < key.1 <= last }
  prove every at in 1..rows.size { rows[at - 1].0.1 < rows[at].0.1 }
  prove every number in wanted.after + 1..=last {
    state.journal.row((tester, number)) is none or any row in rows { row.0.1 == number }
  }

  calls = rows.map((((_, number), entry)) => CallView {
    number,
    at: entry.at,
    method: entry.method,
    path: entry.path,
    query: entry.query,
    stub: entry.stub,
  })

  prove if state.has_whole_journals() {
    calls.size == last - wanted.after
      and every at, shown in calls { shown.number == wanted.after + at + 1 }
  } by {
    counts_up(calls, wanted.after, last)
  }

  JournalView { calls, total }
}

pub data ScenariosView is Json { scenarios: Map<Text, Text> }

fn scenarios(_: Anyone, request: Request, key: Str) -> ScenariosView {
  claim before scenarios_of(_, owner) { owner == testers.id_for(key) }
  claim if succeeds {
    any scenarios_of(_, _) returned view { identical(view, result) }
  }

  tester = testers.id_for(key)
  database.read(request, state => scenarios_of(state, tester))
}

pub fn scenarios_of(state: State, tester: Str) -> ScenariosView {
  claim succeeds == (state.testers.row(tester) is not none)
  claim if succeeds {
    every name, shown in result.scenarios {
      shown == (state.scenarios.row((tester, name)) else "start")
    }
  }

  // A scenario is left out just if it's in `start` and no stub names it.
  claim if succeeds {
    every name: Text {
      result.scenarios.has(name)
        == (is_named(name, state.stubs.entries())
          or (state.scenarios.row((tester, name)) else "start") != "start")
    }
  }

  _ = state.tester(tester)
  var names = scenario_names(state.stubs.all().to_list())
  names.extend(moved_scenarios(state, tester))
  listed = names.keys().sorted()
  prove every name: Text { listed.has(name) == names.has(name) }

  ScenariosView {
    scenarios: Map.of_pairs(listed.map(name => (copy name, state.scenario(tester, name)))),
  }
}

spec fn is_named(name: Text, stubs: [(Int, Stub)]) -> Bool {
  any (_, stub) in stubs {
    stub.move?.scenario == name or stub.matcher.conditions.has(:scenario(name))
  }
}

// Returns each scenario that a stub asks about or moves.
fn scenario_names(stubs: [(Int, Stub)]) -> Set<Text> {
  claim every name: Text { result.has(name) == is_named(name, stubs) }

  var names = Set<Text>()
  for (_, stub) in stubs {
    if stub.move is some(move) { names.add(move.scenario) }
    spec before = names
    for subject, _ in stub.matcher.conditions {
      invariant every done: Text {
        names.has(done)
          == (before.has(done)
            or (stub.matcher.conditions.has(:scenario(done)) and not _rest.has(:scenario(done))))
      }

      if subject is :scenario(name) { names.add(name) }
    }
  }

  names
}

// Returns each scenario that the tester has away from its first state.
pub fn moved_scenarios(state: State, tester: Str) -> List<Text> {
  claim result.strictly_sorted((a, b) => a < b)
  claim every name: Text {
    result.has(name) == ((state.scenarios.row((tester, name)) else "start") != "start")
  }

  rows = state.scenarios.all().under(tester).to_list()
  prove every (key, now) in rows {
    key.0 == tester and state.scenarios.row((tester, key.1)) == now
  }

  rows.filter(((_, now)) => now != first_state).map((((_, name), _)) => copy name)
}

// There's no rate limit, since this can only remove rows, and only for someone who has a key.
fn reset(_: Anyone<NoLimit>, key: Str) {
  claim before answering.reset_scenarios(_, owner) { owner == testers.id_for(key) }
  claim if succeeds { answering.reset_scenarios returned _ }

  tester = testers.id_for(key)
  database.change(rules.no_caller(), (state, _) => answering.reset_scenarios(edit state, tester))
}
