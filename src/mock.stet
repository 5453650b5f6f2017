// The mock endpoints: every path below a tester's base URL.
import error
import server/http { Request, Response, SignedIn }
import server/origins
import server/rules
import server/verbs { Verbs }
import ./answering
import ./call { Call }
import ./cors
import ./explanations
import ./replies { Filled }
import ./state { database }
import ./testers

// A tester is known by the key in the path. That leaves every header to the front end that's being
// tested, whose made-up tokens and cookies stubs can then match. So these routes let in guests, and
// pass on paths and headers as they were sent. A GET writes too, since it's journaled.
pub fn add_routes(edit router: http.Router<Text>, any_site: origins.CrossSiteWrites) {
  options = http.Options { caller_kinds: ["_", "guest"], cross_site_writes: any_site }
  router.with(options, open => open.any_path(group => {
    group.write("GET HEAD POST PUT PATCH DELETE OPTIONS /mock/:key", serve)
    group.any_raw_tail(
      below => below.write("GET HEAD POST PUT PATCH DELETE OPTIONS /mock/:key/*", serve)
    )
  }))
}

fn serve(_: SignedIn<Text>, request: Request, key: Str, body: http.Body) -> Response {
  lines =
    http.any_wire(request).headers.list().map(line => (copy line.name, line.value.utf8_lossy()))
  target = below_base(request.target())

  // These two are answered without parsing the body, which may be a stranger's.
  head = Call(request.method, target, lines, "")
  if cors.answer_to_preflight(head) is some(approval) { return send(approval) }
  tester = testers.id_for(key)
  _ = database.state().tester(tester)

  call = request.compute(() => Frozen.of(Call(request.method, target, lines, body.bytes)))

  // This isn't `database.write`, which would skip a call that repeats an idempotency key.
  (outcome, reply) = database.change(rules.no_caller(), (state, tx) => {
    outcome = answering.take_call(edit state, tester, call, tx.now)
    (outcome, outcome.stub.map(id => state.reply_of(id)))
  })

  filled = if reply is some(chosen) {
    chosen.fill(call) catch _ { json_reply(500, too_large) }
  } else {
    json_reply(404, explanations.explain(outcome.stubs, call, outcome.facts))
  }

  send(with_own_headers(filled, call, outcome))
}

// Takes /mock/KEY off a request's target. The base URL by itself stands for the path /.
fn below_base(target: Str) -> Text {
  (path, query) = target.cut('?')
  rest = path.trim_prefix("/").cut('/').1?.cut('/').1 else ""
  if query is some(text) { "/{rest}?{text}" } else { "/{rest}" }
}

const too_large =
  `{"error":"reply_too_large","message":"the stub's echoes of this call are too large"}`

fn json_reply(status: replies.Status, take body: Text) -> Filled {
  Filled { status, headers: [("content-type", "application/json")], body }
}

// A cached reply would keep a later call from the journal. The sandbox stops a page that a stub
// serves from running scripts as this site.
const default_headers: List<(Text, Text)> = [
  ("cache-control", "no-store"),
  ("content-security-policy", "sandbox"),
]

// A stub's headers replace the default ones and those for CORS.
fn with_own_headers(take reply: Filled, call: Call, outcome: answering.Outcome) -> Filled {
  reply.headers.push(("x-mock-call", "{outcome.number}"))
  reply.headers.push(("x-mock-stub", outcome.stub.map(id => "{id}") else "none"))
  for_page = call.headers.get("origin").map(origin => cors.allowing(origin, reply.headers)) else []
  for line in default_headers + for_page {
    if not reply.headers.any(own => own.0 == line.0) { reply.headers.push(line) }
  }

  reply
}

fn send(reply: Filled) -> Response {
  http.any_response(
    u16(reply.status),
    reply.headers.map(line => (line.0[..], line.1[..])),
    reply.body,
  )
}

// Makes the response for every failure. A page can read one for a mock call, such as that its key
// is wrong, and isn't just told that CORS failed.
pub fn errors(request: Request, failure: error.Error) -> Response {
  response = http.coded_errors(request, failure)
  if not request.path.starts_with("/mock/") { return response }
  origin = (request.header("origin") catch _ { none }) else return response
  body = response.bytes() else panic("an error's body isn't streamed")
  headers = cors.allowing(origin, []) + [("content-type", "application/json")]
  send(Filled { status: replies.Status(response.status), headers, body: body.utf8_lossy() })
}
