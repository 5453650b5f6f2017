// The clients that the scenes share.
import server/scenarios { Reply, TestClient, anonymous, as_user }

pub const token = "a-token-for-the-authors"

pub const token_setting = "AUTHOR_TOKEN={token}"

pub fn author() -> TestClient {
  as_user("author").with_header("authorization", "Bearer {token}")
}

// Returns the new stub's id.
pub fn define(definition: Str) -> Int {
  reply = author().post("/stubs", definition)
  expect reply.status() == 201
  reply.int_at("id")
}

pub data TestTester { id: Text, key: Text, client: TestClient }

pub fn new_tester(name: Str) -> TestTester {
  reply = author().post("/testers", "\{\"name\":\"{name}\"}")
  TestTester { id: reply.text_at("id"), key: reply.text_at("key"), client: anonymous() }
}

pub fn TestTester.with_header(self, name: Str, value: Str) -> TestTester {
  TestTester { ..self, client: @client.with_header(name, value) }
}

// Adds what a browser does when a page fetches from its own origin, as through a dev server's
// proxy.
pub fn TestTester.as_own_script(self) -> TestTester {
  @with_header("sec-fetch-site", "same-origin")
    .with_header("sec-fetch-mode", "cors")
    .with_header("sec-fetch-dest", "empty")
}

// Calls a mock endpoint.
pub fn TestTester.call(self, method: Str, path: Str, body: Str = "") -> Reply {
  @client.call(method, "/mock/{@key}{path}", body)
}

pub fn TestTester.get(self, path: Str) -> Reply { @call("GET", path) }

// Sends a header on one line for each value. A `TestClient` can only send values that are UTF-8.
pub fn TestTester.get_with_lines(self, path: Str, name: Str, values: [List<u8>]) -> Reply {
  var request = concat(["GET /mock/{@key}{path} HTTP/1.1\r\nhost: 127.0.0.1\r\n"])
  for (other, value) in @client.headers { request.extend("{other}: {value}\r\n") }
  for value in values { request.extend(concat([name, ": ", value, "\r\n"])) }
  request.extend("connection: close\r\n\r\n")
  var received = List<u8>()
  scenarios.exchange(scenarios.port, request, timeout: 65_000, over: 0, edit received)
}

pub fn TestTester.post(self, path: Str, content_type: Str, body: [u8]) -> Reply {
  @client.with_header("content-type", content_type)
    .call_with_bytes("POST", "/mock/{@key}{path}", body)
}

pub fn TestTester.journal(self, query: Str = "") -> Reply {
  @client.get("/tester/{@key}/journal{query}")
}

// Returns each call in the journal as its number, method, path and stub, as in "1 GET /a 7".
pub fn TestTester.journal_lines(self) -> List<Text> {
  journal = @journal("?limit=1000")
  expect journal.int_at("total") == journal.int_at("calls.size")
  List.filled_by(Size(journal.int_at("calls.size")), i => {
    ["number", "method", "path", "stub"].map(name => journal.text_at("calls.{i}.{name}")).join(" ")
  })
}

pub fn TestTester.scenarios(self) -> Text {
  @client.get("/tester/{@key}/scenarios").json_at("scenarios")
}

pub fn TestTester.reset(self) -> Reply { @client.delete("/tester/{@key}/scenarios") }
