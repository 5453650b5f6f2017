// Runs the built server on real sockets and files, with the largest input that its limits allow.
// It starts in an empty folder, with the program's path in PROGRAM and its address in URL.
import exec
import json
import multipart
import net { Net }
import settings
import tasks
import web

const token = "a-token-for-the-authors"
const max_stubs = 2000

// The checks share one server, and each is passed the tester's URL for any stubs that it calls.
fn main() {
  url = settings.url("URL") else panic("URL isn't set")
  api = web.Client { site: web.site(url), auth: web.bearer_from_secret(token, url) }
  var server = start()
  var ann = Tester {
    api,
    key: send(api, "POST", "/testers", `{"name":"ann"}`, 201).at("key").text(),
  }

  largest = add_largest_reply(ann)
  check_largest_reply(edit ann, largest)
  echo = add_echo(ann)
  check_largest_call(edit ann, echo)
  check_largest_upload(edit ann, echo)
  check_many_callers(edit ann, echo)

  // From here on, the server has the most stubs that it can, which makes each call slow.
  heaviest = fill_with_heaviest_stubs(ann)
  check_largest_miss(edit ann)
  check_hanging_up(edit ann)

  // The journal and the stubs are really on the disk.
  _ = exec.stop(server, :kill, 0s)
  server = start()
  check_journal(ann)
  check_largest_form(edit ann, heaviest)
  check_largest_slip(edit ann, echo)

  // This replaces all of the stubs above, so it comes last.
  choices = replace_all_with_choices(ann)
  check_choices(edit ann, choices)
  check_turning_off(edit ann, choices)

  check(exec.stop(server, :term, 10s) is :exited(0), "the server stops cleanly")
}

// Starts the server, and waits until it says that it's ready.
fn start() -> exec.Child {
  program = settings.program("PROGRAM") else panic("PROGRAM isn't set")
  options = exec.Start {
    output: :pipe,
    overrides: exec.any_environment(),
    settings: [exec.EnvVar { name: "AUTHOR_TOKEN", value: token }],
  }

  :started(server) = exec.start(program, options) else panic("the server didn't start")
  if Exec.stream(server, :output)?.next() is none { panic("the server didn't start") }
  server
}

fn check(is_true: Bool, what: Literal) {
  if not is_true { panic("it isn't true that {what}") }
}

fn send(api: web.Client, method: Str, path: Url, body: Str, status: Int) -> json.Doc {
  sent = if body.is_empty() { web.Body.empty } else { web.Body.json(body) }
  send_body(api, method, path, sent, status)
}

fn send_body(api: web.Client, method: Str, path: Url, sent: web.Body, status: Int) -> json.Doc {
  :response(response) =
    api.send(path, web.Request { method, body: sent }) else panic("no reply came")
  if response.status != status { panic("{method} got {response.status}, and not {status}") }
  json.parse(response.body)
}

// Returns the new stub's id.
fn add_stub(api: web.Client, definition: Str) -> Int {
  send(api, "POST", "/stubs", definition, 201).at("id").int()
}

// `calls` counts the calls that they've made, and so should be the size of their journal.
data Tester { api: read web.Client, key: Text, calls: Size = 0 }

fn Tester.base(self) -> Url { "/mock/{@key}" }

fn Tester.call(edit self, method: Str, path: Url, body: web.Body, status: Int) -> json.Doc {
  @calls += 1
  send_body(@api, method, path, body, status)
}

fn Tester.journal(self, limit: Int) -> json.Doc {
  send(@api, "GET", "/tester/{@key}/journal?limit={limit}", "", 200)
}

fn largest_json() -> Text { "[{"1,".repeat(999_000)}1]" }

fn add_largest_reply(tester: Tester) -> Url {
  _ = add_stub(tester.api, `{"path":"/big","reply":{"json":` + largest_json() + "}}")
  "{tester.base()}/big"
}

fn check_largest_reply(edit tester: Tester, path: Url) {
  check(tester.call("GET", path, :empty, 200).json() == largest_json(), "a large reply is sent")
}

fn add_echo(tester: Tester) -> Url {
  _ = add_stub(tester.api, `{"path":"/echo","reply":{"json":"{{body}}"}}`)
  "{tester.base()}/echo"
}

fn check_largest_call(edit tester: Tester, echo: Url) {
  sent = largest_json()
  check(tester.call("POST", echo, :json(sent), 200).json() == sent, "a large call is echoed")
}

// This has the most parts, too.
fn check_largest_upload(edit tester: Tester, echo: Url) {
  text = "a".repeat(1_800_000)
  form = multipart.encode(
    List.filled(999, multipart.Part.file("f", "f.png", "", "1")) + [:field("t", text)]
  )
  echoed = tester.call("POST", echo, :bytes(form.content_type, form.body), 200)
  check(echoed.json() == `{"f":"f.png","t":"` + text + `"}`, "a large upload is echoed")
}

fn check_many_callers(edit tester: Tester, echo: Url) {
  callers = 8
  calls_each = 100
  _ = tasks.map_index(callers, caller => {
    for _ in 0..calls_each {
      _ = send(tester.api, "POST", "{echo}?caller={caller}", "1", 200)
    }
  })

  tester.calls += callers * calls_each
}

// This has the longest path, and as many headers and fields as there may be, with nearly as many
// bytes.
fn heaviest_stub(number: Int) -> Text {
  var headers = json.object(), fields = json.object()
  for i in 0..32 {
    headers = headers.put("h{i}-{"x".repeat(110)}", "v")
    fields = fields.put("{"a.".repeat(60)}{number}.{i}", 1)
  }

  json.object()
    .put("path", "/{"a".repeat(63)}".repeat(32))
    .object("headers", headers)
    .object("body", fields)
    .finish()
}

// Adds those until there's room for no more, and returns their URL.
fn fill_with_heaviest_stubs(tester: Tester) -> Url {
  var number = 0
  while add_stub(tester.api, heaviest_stub(number)) < max_stubs { number += 1 }
  _ = send(tester.api, "POST", "/stubs", `{"path":"/"}`, 409)
  _ = send(tester.api, "GET", "/stubs?limit=200", "", 200)

  var path = tester.base()
  for _ in 0..32 { path = "{path}/{"a".repeat(63)}" }
  path
}

fn check_largest_miss(edit tester: Tester) {
  miss = tester.call("POST", "{tester.base()}/{"a".repeat(4000)}", :json(largest_json()), 404)
  check(miss.at("closest").items().count() == 5, "a miss is explained")
}

// While calls are slow, these clients leave before theirs are taken.
fn check_hanging_up(edit tester: Tester) {
  call_and_hang_up(edit tester, 20)
  for _ in 0..60 {
    if tester.journal(limit: 1).at("total").int() >= tester.calls { return }
    _ = tasks.sleep(1s)
  }

  panic("a call whose client left wasn't journaled")
}

// Sends GETs on several connections, and closes those without reading the replies.
fn call_and_hang_up(edit tester: Tester, count: Size) {
  port = settings.port("PORT") else panic("PORT isn't set")
  request = "GET /mock/{tester.key}/gone HTTP/1.1\r\nhost: 127.0.0.1\r\n\r\n"
  var connections = List<net.Conn>()
  for _ in 0..count {
    connection = net.connect("127.0.0.1", port)
    check(Net.write(connection, request) is :sent, "a call is sent")
    connections.push(connection)
  }

  tester.calls += count
}

fn check_journal(tester: Tester) {
  listed = tester.journal(limit: 1000).at("calls").list(f: call => call.at("number").int())
  check(listed == List.filled_by(tester.calls, i => i + 1), "each call is in the journal once")
}

const form_label = "application/x-www-form-urlencoded"

// The heaviest stubs ask about this form's names.
fn check_largest_form(edit tester: Tester, heaviest: Url) {
  form = List.filled_by(15_000, i => "{"a.".repeat(60)}{i / 32}.{i % 32}=2").join("&")
  miss = tester.call("POST", heaviest, :bytes(form_label, form.bytes), 404)
  last = miss.at("closest").item(0).at("failed").item(63)
  check(last.at("got").opt_text() == `"2"`, "a large form's field is found by its whole name")
}

fn check_largest_slip(edit tester: Tester, echo: Url) {
  slip = "{" ".repeat(1_000_000)}[{"1,".repeat(499_999)}]"
  echoed = tester.call("POST", echo, :bytes(form_label, slip.bytes), 200)
  check(echoed.json() == json.quote(slip), "large JSON with a slip in it isn't a form")
}

// Returns an object that has this member for each of 32 names.
fn for_each_name(member: Str) -> Text {
  "\{{List.filled_by(32, i => "\"n{i}\":{member}").join(",")}}"
}

// This has the most conditions, each with the most values. Only its first sets it apart.
fn stub_of_choices(number: Int) -> Text {
  numbers = List.filled_by(32, i => "{i}")
  of_numbers = for_each_name("\{\"one_of\":[{numbers.join(",")}]}")
  of_strings = for_each_name("\{\"one_of\":{json.encode(numbers)}}")
  query = of_strings.replace(`"n0":{"one_of":["0"`, "\"n0\":\{\"one_of\":[\"-{number}\"")
  "\{\"path\":\"/choices\",\"query\":{query},\"headers\":{of_strings},\"body\":{of_numbers}}"
}

// Replaces each stub of a full server with one of those, and returns their URL.
fn replace_all_with_choices(tester: Tester) -> Url {
  for id in 1..=max_stubs {
    _ = send(tester.api, "PUT", "/stubs/{id}", stub_of_choices(id), 200)
  }

  _ = send(tester.api, "GET", "/stubs?limit=200", "", 200)
  "{tester.base()}/choices"
}

// Makes a call that all of those match, and returns the stub that answers.
fn stub_for_every_choice(edit tester: Tester, choices: Url) -> Text {
  var path: Url = "{choices}?n0=9"
  for i in 1..32 { path = "{path}&n{i}=9" }
  names = List.filled_by(32, i => "n{i}")
  headers = names.map(name => (name[..], "9"[..]))
  tester.calls += 1
  :response(hit) = tester.api.send(path, web.Request {
    method: "POST",
    headers,
    body: :json(for_each_name("9")),
  }) else panic("no reply came")

  hit.header("x-mock-stub") else panic("a reply names its stub")
}

// Makes a call that they all match, and one that none do.
fn check_choices(edit tester: Tester, choices: Url) {
  check(
    stub_for_every_choice(edit tester, choices) == "1",
    "the oldest of the stubs that match answers",
  )

  miss = tester.call("POST", choices, :json(for_each_name(json.quote("a".repeat(62_000)))), 404)
  check(miss.at("closest").item(4).at("failed").items().count() == 96, "each failure is shown")
}

// While the oldest of those stubs is off, it still counts toward the limit.
fn check_turning_off(edit tester: Tester, choices: Url) {
  oldest = stub_of_choices(1)
  _ = send(tester.api, "PUT", "/stubs/1", oldest.trim_suffix("}") + `,"enabled":false}`, 200)
  _ = send(tester.api, "POST", "/stubs", `{"path":"/","enabled":false}`, 409)
  check(
    stub_for_every_choice(edit tester, choices) == "2",
    "the oldest of the stubs that are on answers",
  )

  _ = send(tester.api, "PUT", "/stubs/1", oldest, 200)
}
