// The routes with which authors manage testers.
import codec
import error
import json { Json }
import sha256
import server/http { Created, Reply, Request, Response, SignedIn }
import server/jobs
import server/saved_state { Tx }
import server/verbs { Verbs }
import ./paging { WantedPage }
import ./state { database, State, Tester, TesterName }

const max_testers = 100_000

pub fn add_routes(edit router: http.Router<Text>) {
  router.read("GET /testers", list)
  router.write("POST /testers", add)
  router.write("DELETE /testers/:id", remove)
  router.background(() => jobs.when_due(database, s => s.to_erase.times(it => it.due), erase_some))
}

// A tester's id is a hash of their key, so neither the store nor a list of testers gives keys away.
pub fn id_for(key: Str) -> Text { codec.hex(sha256.sha256(key)[..16]) }

data TesterView is Json { id: Text, name: Text }
data TestersView { testers: List<TesterView>, next: Text? }
TestersView is Json { writes_null = true }

fn list(_: SignedIn<Text>, request: Request, wanted: WantedPage) -> TestersView {
  database.read(request, state => {
    page = state.testers.all()
      .page(wanted.from, wanted.limit, (id, tester) => some(TesterView { id, name: tester.name }))
    TestersView { testers: page.items, next: page.next }
  })
}

data NewTester is Json { name: TesterName }
data AddedTester is Json { id: Text, name: Text, key: Text, base_url: Text }

fn add(author: SignedIn<Text>, request: Request, new: NewTester) -> Response {
  key = codec.hex(Random.bytes(16))
  id = id_for(key)
  database.write(request, author, (state, tx) => {
    if state.testers.size() >= max_testers {
      fail error.conflict("there can be at most {max_testers} testers", code: "too_many_testers")
    }

    state.testers.insert(id, Tester { name: new.name })
    tx.mark_response_secret()
    Created(AddedTester { id, name: new.name, key, base_url: "/mock/{key}" }).respond()
  })
}

// The key stops working at once. A journal can be too long for one change, so it's erased later.
fn remove(author: SignedIn<Text>, request: Request, id: Str) -> Response {
  database.write(request, author, (state, tx) => {
    if not state.testers.has(id) { fail error.not_found() }
    state.testers.remove(id)
    state.to_erase.put(id, tx.now)
    http.empty(204)
  })
}

const rows_per_change = 500

fn erase_some(edit state: State, edit _tx: Tx, id: Str) {
  // Nobody else loses a row.
  claim every owner: Text {
    if owner != id {
      (every name: Text {
        state.scenarios.row((owner, name)) == (old state).scenarios.row((owner, name))
      })
        and every number: Int {
          state.journal.row((owner, number)) == (old state).journal.row((owner, number))
        }
    }
  }

  if state.testers.has(id) { panic("a removed tester's id isn't used again") }

  erased = state.journal.remove_range(:under(id), rows_per_change).size
    + state.scenarios.remove_range(:under(id), rows_per_change).size
  due = state.to_erase.get(id) else panic("a row that's due is there")
  if erased == 0 { state.to_erase.remove(id) } else { state.to_erase.put(id, due + 1ms) }
}
