// What the scenes share: starting the server, acting as an author or a tester, and reading a miss.
import json
import server/scenarios { Reply, TestClient, anonymous, as_user }
import ./forms
import ../main

pub const token = "a-token-for-the-authors"

pub const token_setting = "AUTHOR_TOKEN={token}"

pub fn with_server(scene: fn()) {
  scenarios.run(main.main, settings: [token_setting, "BROWSER_HEADERS=X-A"], scene)
}

// Starts the server on files that an older program left in its data folder.
pub fn with_old_data(data: [(Str, [u8])], scene: fn()) {
  paths = data.map(file => "data/{file.0}")
  files = List.filled_by(paths.size, at => (paths[at][..], data[at].1[..]))
  scenarios.run(main.main, settings: [token_setting], files: files, scene)
}

pub fn crash_and_restart() {
  scenarios.kill()
  scenarios.start([])
}

pub fn author() -> TestClient {
  as_user("author").with_header("authorization", "Bearer {token}")
}

// Returns the new stub's id.
pub fn define(definition: Str) -> Int {
  reply = author().post("/stubs", definition)
  expect reply.status() == 201
  reply.int_at("id")
}

pub fn replace_stub(id: Int, definition: Str) {
  expect author().put("/stubs/{id}", definition).status() == 200
}

pub fn remove_stub(id: Int) { expect author().delete("/stubs/{id}").status() == 204 }

pub fn stub_count() -> Int { author().get("/stubs").int_at("stubs.size") }

// Expects the reply to refuse a stub and blame that field, and returns its message.
pub fn refusal_in(reply: Reply, field: Str) -> Text {
  expect reply.status() == 400
  expect reply.text_at("error") == "bad_stub" and reply.text_at("field") == field
  reply.text_at("message")
}

pub fn refusal_of(definition: Str, field: Str) -> Text {
  refusal_in(author().post("/stubs", definition), field)
}

// Returns each warning as the stub that has it, the one that's hidden and the one that hides it.
pub fn all_warnings() -> List<(Int, Int, Int)> {
  var found = List<(Int, Int, Int)>()
  for stub in json.parse(author().get("/stubs").body).at("stubs").items() {
    for each in stub.at("warnings").items() {
      found.push((stub.at("id").int(), each.at("stub").int(), each.at("hidden_by").int()))
    }
  }

  found
}

pub data TestTester { id: Text, key: Text, client: TestClient }

pub fn new_tester(name: Str) -> TestTester {
  reply = author().post("/testers", "\{\"name\":\"{name}\"}")
  TestTester { id: reply.text_at("id"), key: reply.text_at("key"), client: anonymous() }
}

pub fn TestTester.with_header(self, name: Str, value: Str) -> TestTester {
  TestTester { ..self, client: @client.with_header(name, value) }
}

pub fn TestTester.with_timeout(self, timeout: Duration) -> TestTester {
  TestTester { ..self, client: @client.with_timeout(timeout) }
}

// Adds what a browser does when a page fetches from its own origin, as through a dev server's
// proxy.
pub fn TestTester.as_own_script(self) -> TestTester {
  @with_header("sec-fetch-site", "same-origin")
    .with_header("sec-fetch-mode", "cors")
    .with_header("sec-fetch-dest", "empty")
}

// Calls a mock endpoint.
pub fn TestTester.call(self, method: Str, path: Str, body: Str = "") -> Reply {
  @client.call(method, "/mock/{@key}{path}", body)
}

pub fn TestTester.get(self, path: Str) -> Reply { @call("GET", path) }

// Returns the id of the stub that answers, or "none".
pub fn TestTester.stub_for(self, path: Str, method: Str = "GET", body: Str = "") -> Text {
  @call(method, path, body).header("x-mock-stub")
}

// Sends a header on one line for each value. A `TestClient` can only send values that are UTF-8.
pub fn TestTester.get_with_lines(self, path: Str, name: Str, values: [List<u8>]) -> Reply {
  var request = concat(["GET /mock/{@key}{path} HTTP/1.1\r\nhost: 127.0.0.1\r\n"])
  for (other, value) in @client.headers { request.extend("{other}: {value}\r\n") }
  for value in values { request.extend(concat([name, ": ", value, "\r\n"])) }
  request.extend("connection: close\r\n\r\n")
  var received = List<u8>()
  scenarios.exchange(scenarios.port, request, timeout: 65_000, over: 0, edit received)
}

pub fn TestTester.post(self, path: Str, content_type: Str, body: [u8]) -> Reply {
  @client.with_header("content-type", content_type)
    .call_with_bytes("POST", "/mock/{@key}{path}", body)
}

pub fn TestTester.post_form(self, path: Str, body: Str) -> Reply {
  @post(path, forms.url_encoded_type, body)
}

pub fn TestTester.journal(self, query: Str = "") -> Reply {
  @client.get("/tester/{@key}/journal{query}")
}

// Returns each call in the journal as its number, method, path and stub, as in "1 GET /a 7".
pub fn TestTester.journal_lines(self) -> List<Text> {
  journal = @journal("?limit=1000")
  expect journal.int_at("total") == journal.int_at("calls.size")
  List.filled_by(Size(journal.int_at("calls.size")), i => {
    ["number", "method", "path", "stub"].map(name => journal.text_at("calls.{i}.{name}")).join(" ")
  })
}

pub fn TestTester.scenarios(self) -> Text {
  @client.get("/tester/{@key}/scenarios").json_at("scenarios")
}

pub fn TestTester.reset(self) -> Reply { @client.delete("/tester/{@key}/scenarios") }

// Returns the ids of the stubs that a miss lists.
pub fn closest_in(miss: Reply) -> List<Int> {
  expect miss.status() == 404
  json.parse(miss.body).at("closest").items().map(each => each.at("stub").int())
}

// Returns the conditions that each of the closest stubs failed, as in "path enabled".
pub fn conditions_in(miss: Reply) -> List<Text> {
  json.parse(miss.body).at("closest").items().map(stub => {
    stub.at("failed").items().map(failure => failure.at("condition").text()).join(" ")
  })
}

// Returns the `got` of the one condition that this stub failed, and whether that has a note.
pub fn got_by(miss: Reply, stub: Int, name: Str) -> Text {
  failed = "closest.0.failed"
  expect closest_in(miss)[0] == stub
  expect miss.int_at("{failed}.size") == 1 and miss.text_at("{failed}.0.name") == name
  note = if miss.json_at("{failed}.0").contains(`"note":`) { " with a note" } else { "" }
  miss.text_at("{failed}.0.got") + note
}
