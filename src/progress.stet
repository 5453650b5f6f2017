// The routes with which a tester looks at their own journal and scenarios. The key in the path says
// who they are.
import json { Json }
import server/http { Anyone, NoLimit, Request }
import server/rules
import server/verbs { Verbs }
import ./answering
import ./state { database, State }
import ./testers

pub fn add_routes(edit router: http.Router<Text>) {
  router.read("GET /tester/:key/journal", journal)
  router.read("GET /tester/:key/scenarios", scenarios)
  router.write("DELETE /tester/:key/scenarios", reset)
}

type PageSize = Int where 1 <= it <= 1000
type CallNumber = Int where it >= 0
data Wanted is http.Query { after: CallNumber = 0, limit: PageSize = 100 }

data CallView { number: Int, at: Moment, method: Text, path: Text, query: Text, stub: Int? }
CallView is Json { writes_null = true }

// `total` is the number of the journal's last call.
data JournalView is Json { calls: List<CallView>, total: Int }

fn journal(_: Anyone, request: Request, key: Str, wanted: Wanted) -> JournalView {
  tester = testers.id_for(key)
  database.read(request, state => {
    total = state.tester(tester).calls
    rows = state.journal.all().under(tester).after((tester, wanted.after)).limit(wanted.limit)
    calls = rows.to_list().map((((_, number), entry)) => CallView {
      number,
      at: entry.at,
      method: entry.method,
      path: entry.path,
      query: entry.query,
      stub: entry.stub,
    })

    JournalView { calls, total }
  })
}

data ScenariosView is Json { scenarios: Map<Text, Text> }

fn scenarios(_: Anyone, request: Request, key: Str) -> ScenariosView {
  tester = testers.id_for(key)
  database.read(request, state => {
    _ = state.tester(tester)
    names = scenario_names(state).sorted()
    ScenariosView { scenarios: Map.of(names, name => (name, state.scenario(tester, name))) }
  })
}

// Returns each scenario that a stub asks about or moves.
fn scenario_names(state: State) -> List<Text> {
  var names = Set<Text>()
  for stub in state.stubs.all().values() {
    if stub.move is some(move) { names.add(move.scenario) }
    for subject, _ in stub.matcher.conditions {
      if subject is :scenario(name) { names.add(name) }
    }
  }

  names.keys()
}

// There's no rate limit, since this can only remove rows, and only for someone who has a key.
fn reset(_: Anyone<NoLimit>, key: Str) {
  tester = testers.id_for(key)
  database.change(rules.no_caller(), (state, _) => answering.reset_scenarios(edit state, tester))
}
