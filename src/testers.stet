// The routes with which authors manage testers.
import codec
import error
import json { Json }
import sha256
import server/http { Created, Reply, Request, Response, SignedIn }
import server/verbs { Verbs }
import ./state { database, Tester, TesterName }

const max_testers = 100_000

pub fn add_routes(edit router: http.Router<Text>) { router.write("POST /testers", add) }

// A tester's id is a hash of their key, so neither the store nor a list of testers gives keys away.
pub fn id_for(key: Str) -> Text { codec.hex(sha256.sha256(key)[..16]) }

data NewTester is Json { name: TesterName }
data AddedTester is Json { id: Text, name: Text, key: Text, base_url: Text }

fn add(author: SignedIn<Text>, request: Request, new: NewTester) -> Response {
  key = codec.hex(Random.bytes(16))
  id = id_for(key)
  database.write(request, author, (state, tx) => {
    if state.testers.size() >= max_testers {
      fail error.conflict("there can be at most {max_testers} testers", code: "too_many_testers")
    }

    state.testers.insert(id, Tester { name: new.name })
    tx.mark_response_secret()
    Created(AddedTester { id, name: new.name, key, base_url: "/mock/{key}" }).respond()
  })
}
