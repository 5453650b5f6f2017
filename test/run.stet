// Runs the built server on real sockets and files, with the largest input that its limits allow.
// It starts in an empty folder, with the program's path in PROGRAM and its address in URL.
import exec
import json
import multipart
import net { Net }
import settings
import tasks
import web

const token = "a-token-for-the-authors"
const max_stubs = 2000

// Starts the server, and waits until it says that it's ready.
fn start() -> exec.Child {
  program = settings.program("PROGRAM") else panic("PROGRAM isn't set")
  options = exec.Start {
    output: :pipe,
    overrides: exec.any_environment(),
    settings: [exec.EnvVar { name: "AUTHOR_TOKEN", value: token }],
  }

  :started(server) = exec.start(program, options) else panic("the server didn't start")
  if Exec.stream(server, :output)?.next() is none { panic("the server didn't start") }
  server
}

fn send(api: web.Client, method: Str, path: Url, body: Str, status: Int) -> json.Doc {
  sent = if body.is_empty() { web.Body.empty } else { web.Body.json(body) }
  send_body(api, method, path, sent, status)
}

fn send_body(api: web.Client, method: Str, path: Url, sent: web.Body, status: Int) -> json.Doc {
  :response(response) =
    api.send(path, web.Request { method, body: sent }) else panic("no reply came")
  if response.status != status { panic("{method} got {response.status}, and not {status}") }
  json.parse(response.body)
}

// This has the longest path, and as many headers and fields as there may be, with nearly as many
// bytes.
fn heaviest_stub(number: Int) -> Text {
  var headers = json.object(), fields = json.object()
  for i in 0..32 {
    headers = headers.put("h{i}-{"x".repeat(110)}", "v")
    fields = fields.put("{"a.".repeat(60)}{number}.{i}", 1)
  }

  json.object()
    .put("path", "/{"a".repeat(63)}".repeat(32))
    .object("headers", headers)
    .object("body", fields)
    .finish()
}

// Returns an object that has this member for each of 32 names.
fn for_each_name(member: Str) -> Text {
  "\{{List.filled_by(32, i => "\"n{i}\":{member}").join(",")}}"
}

// This has the most conditions, each with the most values. Only its first sets it apart.
fn stub_of_choices(number: Int) -> Text {
  numbers = List.filled_by(32, i => "{i}")
  of_numbers = for_each_name("\{\"one_of\":[{numbers.join(",")}]}")
  of_strings = for_each_name("\{\"one_of\":{json.encode(numbers)}}")
  query = of_strings.replace(`"n0":{"one_of":["0"`, "\"n0\":\{\"one_of\":[\"-{number}\"")
  "\{\"path\":\"/choices\",\"query\":{query},\"headers\":{of_strings},\"body\":{of_numbers}}"
}

// Makes a call that all of those match, and returns the stub that answers.
fn stub_for_every_choice(api: web.Client, key: Str) -> Text {
  var path: Url = "/mock/{key}/choices?n0=9"
  for i in 1..32 { path = "{path}&n{i}=9" }
  names = List.filled_by(32, i => "n{i}")
  headers = names.map(name => (name[..], "9"[..]))
  :response(hit) = api.send(path, web.Request {
    method: "POST",
    headers,
    body: :json(for_each_name("9")),
  }) else panic("no reply came")

  hit.header("x-mock-stub") else panic("a reply names its stub")
}

// Replaces every stub with one of those, and makes a call that they all match, and one that none
// do.
fn check_choices(api: web.Client, key: Str) {
  for id in 1..=max_stubs {
    _ = send(api, "PUT", "/stubs/{id}", stub_of_choices(id), 200)
  }

  _ = send(api, "GET", "/stubs?limit=200", "", 200)

  check(stub_for_every_choice(api, key) == "1", "the oldest of the stubs that match answers")

  miss =
    send(api, "POST", "/mock/{key}/choices", for_each_name(json.quote("a".repeat(62_000))), 404)
  check(miss.at("closest").item(4).at("failed").items().count() == 96, "each failure is shown")
}

// Turns off the oldest of those stubs, which still counts toward the limit.
fn check_turning_off(api: web.Client, key: Str) {
  _ = send(api, "PUT", "/stubs/1", stub_of_choices(1).trim_suffix("}") + `,"enabled":false}`, 200)
  _ = send(api, "POST", "/stubs", `{"path":"/","enabled":false}`, 409)
  check(stub_for_every_choice(api, key) == "2", "the oldest of the stubs that are on answers")
}

// Sends the largest bodies that are labeled as forms. The heaviest stubs ask about these names.
fn check_forms(api: web.Client, key: Str) {
  label = "application/x-www-form-urlencoded"
  form = List.filled_by(15_000, i => "{"a.".repeat(60)}{i / 32}.{i % 32}=2").join("&")
  var path: Url = "/mock/{key}"
  for _ in 0..32 { path = "{path}/{"a".repeat(63)}" }
  miss = send_body(api, "POST", path, :bytes(label, form.bytes), 404)
  last = miss.at("closest").item(0).at("failed").item(63)
  check(last.at("got").opt_text() == `"2"`, "a large form's field is found by its whole name")

  slip = "{" ".repeat(1_000_000)}[{"1,".repeat(499_999)}]"
  echoed = send_body(api, "POST", "/mock/{key}/echo", :bytes(label, slip.bytes), 200)
  check(echoed.json() == json.quote(slip), "large JSON with a slip in it isn't a form")
}

// Sends GETs on several connections, and closes those without reading the replies.
fn call_and_hang_up(path: Str, count: Size) {
  port = settings.port("PORT") else panic("PORT isn't set")
  var connections = List<net.Conn>()
  for _ in 0..count {
    connection = net.connect("127.0.0.1", port)
    written = Net.write(connection, "GET {path} HTTP/1.1\r\nhost: 127.0.0.1\r\n\r\n")
    check(written is :sent, "a call is sent")
    connections.push(connection)
  }
}

fn check(is_true: Bool, what: Literal) {
  if not is_true { panic("it isn't true that {what}") }
}

fn main() {
  url = settings.url("URL") else panic("URL isn't set")
  api = web.Client { site: web.site(url), auth: web.bearer_from_secret(token, url) }
  var server = start()
  key = send(api, "POST", "/testers", `{"name":"ann"}`, 201).at("key").text()

  // The largest reply, and the largest call.
  numbers = "[{"1,".repeat(999_000)}1]"
  _ = send(api, "POST", "/stubs", `{"path":"/big","reply":{"json":` + numbers + "}}", 201)
  _ = send(api, "POST", "/stubs", `{"path":"/echo","reply":{"json":"{{body}}"}}`, 201)
  check(send(api, "GET", "/mock/{key}/big", "", 200).json() == numbers, "a large reply is sent")
  check(
    send(api, "POST", "/mock/{key}/echo", numbers, 200).json() == numbers,
    "a large call is echoed",
  )

  // The largest upload, with the most parts.
  text = "a".repeat(1_800_000)
  form = multipart.encode(
    List.filled(999, multipart.Part.file("f", "f.png", "", "1")) + [:field("t", text)]
  )
  echoed = send_body(api, "POST", "/mock/{key}/echo", :bytes(form.content_type, form.body), 200)
  check(echoed.json() == `{"f":"f.png","t":"` + text + `"}`, "a large upload is echoed")

  // Many calls at once.
  _ = tasks.map_index(8, caller => {
    for _ in 0..100 {
      _ = send(api, "POST", "/mock/{key}/echo?caller={caller}", "1", 200)
    }
  })

  // The most stubs.
  for number in 2..max_stubs { _ = send(api, "POST", "/stubs", heaviest_stub(number), 201) }
  _ = send(api, "POST", "/stubs", `{"path":"/"}`, 409)
  _ = send(api, "GET", "/stubs?limit=200", "", 200)
  miss = send(api, "POST", "/mock/{key}/{"a".repeat(4000)}", numbers, 404)
  check(miss.at("closest").items().count() == 5, "a miss is explained")

  // Among those stubs a call is slow, so these clients leave before theirs are taken.
  call_and_hang_up("/mock/{key}/gone", 20)
  for _ in 0..60 {
    if send(api, "GET", "/tester/{key}/journal?limit=1", "", 200).at("total").int() >= 824 { break }
    _ = tasks.sleep(1s)
  }

  // The journal is really on the disk.
  _ = exec.stop(server, :kill, 0s)
  server = start()
  journal = send(api, "GET", "/tester/{key}/journal?limit=1000", "", 200)
  listed = journal.at("calls").list(f: call => call.at("number").int())
  check(listed == List.filled_by(824, i => i + 1), "each call is in the journal once")

  check_forms(api, key)
  check_choices(api, key)
  check_turning_off(api, key)
  check(exec.stop(server, :term, 10s) is :exited(0), "the server stops cleanly")
}
