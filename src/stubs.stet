// The routes with which authors manage stubs.
import error
import json { Json, RawJson }
import server/http { Created, Reply, Request, Response, SignedIn }
import server/verbs { Verbs }
import ./definitions { Definition }
import ./hiding { Warning }
import ./matching { Candidate }
import ./paging { WantedPage }
import ./state { database, Content, Stub }
import ./validation

const max_stubs = 2000

pub fn add_routes(edit router: http.Router<Text>) {
  router.read("GET /stubs", list)
  router.read("GET /stubs/:id", show)
  router.write("POST /stubs", add)
  router.write("PUT /stubs/:id", change)
  router.write("DELETE /stubs/:id", remove)
}

data StubView is Json { id: Int, definition: RawJson, warnings: List<Warning> }

fn view_of(stubs: [Candidate], id: Int, content: Content) -> StubView {
  definition = RawJson.read_json(content.definition) else panic("a stored definition is JSON")
  stub = stubs.first_where(each => each.id == id) else panic("every content has its stub")
  StubView { id, definition, warnings: hiding.warnings_about(stub, stubs) }
}

data StubsView { stubs: List<StubView>, next: Text? }
StubsView is Json { writes_null = true }

fn list(_: SignedIn<Text>, request: Request, wanted: WantedPage) -> StubsView {
  database.read(request, state => {
    stubs = state.candidates()
    page = state.contents.all()
      .page(wanted.from, wanted.limit, (id, content) => some(view_of(stubs, id, content)))
    StubsView { stubs: page.items, next: page.next }
  })
}

fn show(_: SignedIn<Text>, request: Request, id: Int) -> StubView {
  database.read(
    request,
    state => view_of(state.candidates(), id, error.found(state.contents.get(id))),
  )
}

fn rows_for(definition: Definition) -> (Stub, Content) {
  claim if succeeds {
    result.0.is_enabled == (definition.enabled is not some(:bool(false)))
  }

  checked = definition.check()
  text = json.encode_deep(definition) catch _ {
    fail validation.invalid("reply.json", "is nested too deeply")
  }

  (checked.stub, Content { definition: text, reply: checked.reply })
}

fn add(author: SignedIn<Text>, request: Request, definition: Definition) -> Response {
  (stub, content) = request.compute(() => rows_for(definition))
  database.write(request, author, (state, _) => {
    if state.stubs.size() >= max_stubs {
      fail error.conflict("there can be at most {max_stubs} stubs", code: "too_many_stubs")
    }

    state.last_stub_id += 1
    id = state.last_stub_id
    state.stubs.insert(id, stub)
    state.contents.insert(id, content)
    Created(view_of(state.candidates(), id, content)).respond()
  })
}

// The stub keeps its id, and so its age.
fn change(author: SignedIn<Text>, request: Request, id: Int, definition: Definition) -> Response {
  (stub, content) = request.compute(() => rows_for(definition))
  database.write(request, author, (state, _) => {
    if not state.stubs.has(id) { fail error.not_found() }
    state.stubs.put(id, stub)
    state.contents.put(id, content)
    http.json_of(200, view_of(state.candidates(), id, content))
  })
}

fn remove(author: SignedIn<Text>, request: Request, id: Int) -> Response {
  database.write(request, author, (state, _) => {
    if not state.stubs.has(id) { fail error.not_found() }
    state.stubs.remove(id)
    state.contents.remove(id)
    http.empty(204)
  })
}
