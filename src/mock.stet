// The mock endpoints: every path below a tester's base URL. A call goes from `serve` to `send`.
import tasks
import server/http { Request, Response, SignedIn }
import server/rules
import server/saved_state
import server/verbs { Verbs }
import ./answering { Outcome }
import ./browsers
import ./call { Call }
import ./explanations { IsUnseen }
import ./replies { Filled }
import ./state { database }
import ./testers

// A tester is known by the key in the path. That leaves every header to the front end that's being
// tested, whose made-up tokens and cookies stubs can then match. So these routes let in guests, and
// pass on paths and headers as they were sent. But from a page on another origin, only some headers
// get through, as browsers.stet says.
pub fn add_routes(edit router: http.Router<Text>, browser_headers: [http.HeaderName]) {
  readable = browsers.readable_headers(browser_headers)
  options = http.Options {
    caller_kinds: ["_", "guest"],
    readable_request_headers: readable,
    slow: :finish,  // A call that's waiting its turn is taken even if its client has left.
  }

  router.with(options, guests => guests.any_origin(pages => pages.any_path(group => {
    group.read_with_access("GET HEAD OPTIONS /mock/:key", serve_read)
    group.write("POST PUT PATCH DELETE /mock/:key", serve)
    group.any_raw_tail(below => {
      below.read_with_access(
        "GET HEAD OPTIONS /mock/:key/*",
        (guest: SignedIn<Text>, request: Request, key: Str, body: http.Body) => {
          approve_or_serve(guest, request, key, body, readable)
        },
      )
      below.write("POST PUT PATCH DELETE /mock/:key/*", serve)
    })
  })))
}

// The library answers most preflights itself, but passes on one whose path it finds ambiguous, as
// it does any with `//`, `;` or `%2F`.
fn approve_or_serve(
  guest: SignedIn<Text>,
  request: Request,
  key: Str,
  body: http.Body,
  readable: [http.HeaderName],
) -> Response {
  claim serve_read.calls.size <= 1
  claim before serve_read(_, passed, passed_key, passed_body) {
    identical(passed, request) and passed_key == key and passed_body.bytes == body.bytes
  }

  claim if succeeds and not browsers.is_preflight(request) {
    any serve_read(_, _, _, _) returned response { identical(response, result) }
  }

  if browsers.is_preflight(request) { return respond(204, browsers.approval(readable), "") }
  serve_read(guest, request, key, body)
}

// A GET writes too, since it's journaled. But on a route that writes, the library refuses a guest's
// GET for any credential other than a bearer token. So this is a read, with two things that a write
// has: another site's link or a prefetch can't set it off, and it isn't canceled if its client
// hangs up.
fn serve_read(guest: SignedIn<Text>, request: Request, key: Str, body: http.Body) -> Response {
  claim serve.calls.size <= 1
  claim before serve(_, passed, passed_key, passed_body) {
    identical(passed, request) and passed_key == key and passed_body.bytes == body.bytes
  }

  claim if succeeds {
    any serve(_, _, _, _) returned response { identical(response, result) }
  }

  browsers.refuse_link_or_prefetch(request)

  time_limit = Duration.from_ms(request.time_limit_ms())
  var nothing = ()  // The library has to lend the closure a value to edit, such as a stream.
  http.any_write_in_read(edit nothing, _ => {
    tasks.uncanceled(time_limit, () => serve(guest, request, key, body))
  })
}

fn serve(_: SignedIn<Text>, request: Request, key: Str, body: http.Body) -> Response {
  // The request is taken in one change, as a call by the tester whose key it has.
  claim saved_state.Database.change.calls.size <= 1
  claim before answering.take_call(_, caller, taken, _) {
    caller == testers.id_for(key)
      and any Call.new(_, _, _, _) returned made { identical(made, taken) }
  }

  claim before Call.new(method, asked, _, sent) {
    method == request.method and asked == below_base(request.target()) and sent == body.bytes
  }

  // The response is the reply to what was taken.
  claim before reply_to(given, about, _) {
    any answering.take_call(_, _, taken, _) returned made {
      identical(made, given) and identical(taken, about)
    }
  }

  claim before send(sent, marked) {
    any reply_to(given, _, _) returned reply { reply == sent and identical(given, marked) }
  }

  claim if succeeds {
    any send(_, _) returned response { identical(response, result) }
  }

  tester = testers.id_for(key)
  _ = database.state().tester(tester)  // Refuse a stranger before parsing their body.

  lines = http.any_wire(request).headers.list().map(line => (line.name[..], line.value[..]))
  target = below_base(request.target())
  call = request.compute(() => Frozen.of(Call(request.method, target, lines, body.bytes)))

  // This isn't `database.write`, which would skip a call that repeats an idempotency key.
  outcome = database.change(
    rules.no_caller(),
    (state, tx) => answering.take_call(edit state, tester, call, tx.now),
  )
  send(reply_to(outcome, call, name => browsers.is_unseen(request, name)), outcome)
}

// Takes /mock/KEY off a request's target. The base URL by itself stands for the path /.
fn below_base(target: Str) -> Text {
  (path, query) = target.cut('?')
  rest = path.trim_prefix("/").cut('/').1?.cut('/').1 else ""
  if query is some(text) { "/{rest}?{text}" } else { "/{rest}" }
}

fn reply_to(outcome: Outcome, call: Call, is_unseen: IsUnseen) -> Filled uses nothing {
  claim if outcome.reply is some(chosen) {
    if chosen.fill(call) returns filled {
      result == filled
    } else {
      result.status == 500 and result.body == too_large
    }
  } else {
    result.status == 404
      and result.body == explanations.explain(outcome.stubs, call, outcome.facts, is_unseen)
  }

  if outcome.reply is some(chosen) {
    chosen.fill(call) catch _ { json_reply(500, too_large) }
  } else {
    json_reply(404, explanations.explain(outcome.stubs, call, outcome.facts, is_unseen))
  }
}

const too_large =
  `{"error":"reply_too_large","message":"the stub's echoes of this call are too large"}`

fn json_reply(status: replies.Status, take body: Text) -> Filled {
  Filled { status, headers: [("content-type", "application/json")], body }
}

// A cached reply would keep a later call from the journal. The sandbox stops a page that a stub
// serves from running scripts as this site. A stub's own headers replace these.
const default_headers: List<(Text, Text)> = [
  ("cache-control", "no-store"),
  ("content-security-policy", "sandbox"),
  ("access-control-expose-headers", "*"),
]

fn send(reply: Filled, outcome: Outcome) -> Response {
  claim any http.any_response(status, lines, body) returned response {
    identical(response, result)
      and status == reply.status
      and body == reply.body.bytes
      and are_headers_for(lines, reply, outcome)
  }

  var headers = default_headers.filter(((name, _)) => not reply.headers.any(own => own.0 == name))
  headers.extend(reply.headers)
  headers.push(("x-mock-call", "{outcome.number}"))
  headers.push(("x-mock-stub", outcome.stub.map(id => "{id}") else "none"))
  respond(u16(reply.status), headers, reply.body)
}

fn respond(status: u16, headers: [(Text, Text)], body: Str) -> Response {
  http.any_response(status, headers.map(line => (line.0[..], line.1[..])), body)
}

// The reply's own headers are all there, followed by what its journal entry says. Before them
// are just the defaults that it doesn't replace.
spec fn are_headers_for(lines: [(Str, Str)], reply: Filled, outcome: Outcome) -> Bool {
  defaults = default_headers.filter(((name, _)) => not reply.headers.any(own => own.0 == name))
  added = defaults.size
  if lines.size != added + reply.headers.size + 2 { return false }
  (number, stub) = (lines[lines.size - 2], lines[lines.size - 1])
  number.0 == "x-mock-call"
    and number.1 == signed_decimal(outcome.number)
    and stub.0 == "x-mock-stub"
    and stub.1 == (if outcome.stub is some(id) { signed_decimal(id) } else { "none" })
    and every at, (name, value) in reply.headers {
      lines[added + at].0 == name and lines[added + at].1 == value
    }
    and every at, (name, value) in defaults { lines[at].0 == name and lines[at].1 == value }
}
