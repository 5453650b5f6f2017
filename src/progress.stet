// The routes with which a tester looks at their own journal. The key in the path is their proof.
import json { Json }
import server/http { Anyone, Request }
import server/verbs { Verbs }
import ./state { database }
import ./testers

pub fn add_routes(edit router: http.Router<Text>) {
  router.read("GET /tester/:key/journal", journal)
}

type PageSize = Int where 1 <= it <= 1000
type CallNumber = Int where it >= 0
data Wanted is http.Query { after: CallNumber = 0, limit: PageSize = 100 }

data CallView { number: Int, at: Moment, method: Text, path: Text, query: Text, stub: Int? }
CallView is Json { writes_null = true }

// `total` is the number of the journal's last call.
data JournalView is Json { calls: List<CallView>, total: Int }

fn journal(_: Anyone, request: Request, key: Str, wanted: Wanted) -> JournalView {
  tester = testers.id_for(key)
  database.read(request, state => {
    total = state.tester(tester).calls
    rows = state.journal.all().under(tester).after((tester, wanted.after)).limit(wanted.limit)
    calls = rows.to_list().map((((_, number), entry)) => CallView {
      number,
      at: entry.at,
      method: entry.method,
      path: entry.path,
      query: entry.query,
      stub: entry.stub,
    })

    JournalView { calls, total }
  })
}
