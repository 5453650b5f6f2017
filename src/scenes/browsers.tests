// Pages on other origins, their preflights, and the other requests that aren't calls.
import server/scenarios
import ../helpers/harness { TestTester, author, define, new_tester, with_server }
import ../helpers/samples { define_signed_in_api }
import ../helpers/senders { Method, Sender }
import ../main

with scenarios

const front_end = "http://localhost:3000"

// Returns what a browser reads in the answer to its preflight.
fn approval_of(page: TestTester, method: Str, path: Str) -> List<Text> {
  reply = page.with_header("access-control-request-method", method).call("OPTIONS", path)
  expect reply.status() == 204
  expect reply.header("access-control-allow-methods").split_text(", ").has(method)
  allowed = reply.header("access-control-allow-headers").split_text(", ").list().sorted()
  [
    reply.header("access-control-allow-origin"),
    reply.header("access-control-max-age"),
    allowed.join(" "),
  ]
}

// Each of a request's `lines` is a header, as in "host: app.test".
fn status_of(tester: TestTester, method: Str, lines: [Str], path: Str = "/a") -> Int {
  headers = lines.map(line => (copy line.cut(':').0, copy (line.cut(':').1 else "").trim()))
  client = scenarios.TestClient { headers }
  TestTester { ..tester, client }.call(method, path).status()
}

test "a page on another origin can call its mocks, and its preflights aren't calls" {
  with_server(() => {
    ann = new_tester("ann").with_header("origin", front_end)
    _ = define(
      `{"path":"/a","headers":{"x-a":"1","authorization":"Bearer x"},"scenario":{"name":"s","to":"moved"}}`
    )

    approval = ann
      .with_header("access-control-request-method", "PUT")
      .with_header("access-control-request-headers", "authorization,x-a")
      .call("OPTIONS", "/a")
    expect approval.status() == 204 and approval.header("access-control-allow-origin") == "*"
    expect approval.header("access-control-allow-methods") == "PUT"
    allowed = approval.header("access-control-allow-headers").split_text(", ").list()
    expect allowed.has("authorization") and allowed.has("x-a")
    expect ann.journal_lines().is_empty() and ann.scenarios() == `{"s":"start"}`

    sender = ann.with_header("x-a", "1").with_header("authorization", "Bearer x")
    reply = sender.get("/a")
    expect reply.header("access-control-allow-origin") == "*"
    expect reply.contains("access-control-expose-headers: *")
    expect ann.get("/b").header("access-control-allow-origin") == "*"
    expect sender.call("OPTIONS", "/a").status() == 200
    expect ann.journal_lines() == ["1 GET /a 1", "2 GET /b null", "3 OPTIONS /a 1"]
    expect ann.reset().status() == 204
      and ann.journal().header("access-control-allow-origin") == "*"
  })
}

test "a preflight isn't a call when its path has an escaped slash" {
  with_server(() => {
    page = Sender.other_site.acting_for(new_tester("ann"))
    _ = define(`{"path":"/files/:name","scenario":{"name":"file","from":"start","to":"saved"}}`)

    path = "/files/docs%2Fplan.txt"
    approval = page.with_header("access-control-request-method", "PUT").call("OPTIONS", path)
    expect page.journal_lines().is_empty() and page.scenarios() == `{"file":"start"}`
    expect approval.status() == 204
    expect approval.header("access-control-allow-methods").split_text(", ").has("PUT")
    expect page.call("PUT", path).status() == 200 and page.journal_lines() == ["1 PUT {path} 1"]
  })
}

test "whatever its path, a page's call is approved, and is all that's journaled" (
  pieces: [senders.PathPiece; 4],
  sender: Sender,
) {
  with_server(() => {
    page = sender.acting_for(new_tester("ann").with_header("origin", front_end))
    _ = define(`{"path":"/*","scenario":{"name":"s","to":"moved"}}`)

    path = senders.path_of(pieces)
    var journal = List<Text>()
    for method in Method.all {
      expect approval_of(page, method.text, path) == approval_of(page, method.text, "/a")
      expect page.scenarios() == `{"s":"start"}`
      expect page.call(method.text, path).status() == 200
      journal.push("{journal.size + 1} {method.text} {path} 1")
      _ = page.reset()
    }

    expect page.journal_lines() == journal
  })
}

test "a page can read why its call was refused, but can't use the authors' routes" {
  with_server(() => {
    ann = new_tester("ann").with_header("origin", front_end)
    for (reply, status) in [
      (ann.client.get("/mock/wrong/a"), 404),
      (ann.call("POST", "/a", "a".repeat(2_000_001)), 413),
    ] {
      expect reply.status() == status and reply.header("access-control-allow-origin") == "*"
    }

    expect not author().with_header("origin", front_end).get("/stubs").contains("access-control")
  })
}

test "another site's preflight and framing headers are as README.md lists them" {
  with_server(() => {
    page = Sender.other_site.acting_for(new_tester("ann"))
    echoes = ["host", "origin", "connection", "content-length"].map(name => "\{\{header.{name}}}")
    _ = define(`{"path":"/a","reply":{"text":"` + echoes.join(" ") + `"}}`)
    expect page.call("POST", "/a", "12").body == "127.0.0.1:8090 http://localhost:5173 close 2"

    for method in ["GET", "POST"] {
      approval = page.with_header("access-control-request-method", method).call("OPTIONS", "/a")
      expect approval.status() == 204
      expect approval.header("access-control-allow-headers").split_text(", ").list().sorted() == [
        "access-control-request-method", "authorization", "cache-control", "content-type",
        "idempotency-key", "if-match", "if-none-match", "last-event-id", "stet-unattended", "x-a",
        "x-api-key", "x-csrf-token", "x-request-id", "x-requested-with",
      ]
    }
  })
}

test "with its name in HOSTS, a page on plain http can send any header through its dev proxy" {
  scenarios.run(main.main, settings: [harness.token_setting, "HOSTS=app.test"], () => {
    ann = new_tester("ann")
    define_signed_in_api()
    proxy = Sender.plain_proxy.acting_for(ann).with_header("cookie", "sid=1")
    for host in ["127.0.0.1:8090", "app.test", "app.test:5173"] {
      client = proxy.with_header("host", host)
      expect client.with_header("x-tenant", "t").call("POST", "/cart").status() == 200
      unsent = client.call("POST", "/cart")
      expect unsent.status() == 404 and not unsent.contains(`"note"`)
    }

    expect ann.with_header("host", "other.test").get("/echo").status() == 421
  })
}

test "a prefetch, and another site's link or picture, are refused and aren't calls" {
  with_server(() => {
    ann = new_tester("ann")
    _ = define(`{"path":"/a"}`)
    for site in ["cross-site", "same-site"] {
      picture = ann.with_header("sec-fetch-site", site).with_header("sec-fetch-dest", "image")
      expect picture.get("/a").text_at("error") == "other_site"
      for method in ["GET", "HEAD", "OPTIONS"] { expect picture.call(method, "/a").status() == 403 }
    }

    for name in ["sec-purpose", "purpose"] {
      expect ann.with_header(name, "prefetch").get("/a").text_at("error") == "other_site"
    }

    expect ann.journal_lines().is_empty()
  })
}

test "the other requests that README.md lists get the status that it gives, and aren't calls" {
  with_server(() => {
    ann = new_tester("ann")
    _ = define(`{"path":"/*"}`)
    stripped = "sec-fetch-site: same-site"
    expect status_of(ann, "POST", [stripped, "content-type: text/plain"]) == 403
    expect status_of(ann, "PUT", [stripped, "cookie: a=b"]) == 403
    expect status_of(ann, "PUT", [stripped, "authorization: Token a"]) == 403
    expect status_of(ann, "PUT", [stripped, "cookie: a=b", "authorization: Bearer a"]) == 401

    expect status_of(ann, "GET", ["host: app.test:5173"]) == 421
    expect status_of(ann, "POST", ["host: app.test", "origin: http://app.test"]) == 403
    expect status_of(ann, "POST", ["host: app.test:5173", "cookie: a=b"]) == 401

    expect status_of(ann, "POST", ["stet-owner: ann"]) == 412
    expect status_of(ann, "POST", ["origin: http://a.test", "Origin: http://b.test"]) == 403
    expect status_of(ann, "TRACE", []) == 405
    for path in ["/./a", "/a/%2e%2e", "/a%2F..%2Fb"] {
      expect status_of(ann, "GET", [], path) == 400
    }

    expect status_of(ann, "GET", ["expect: tea"]) == 417
    expect status_of(ann, "GET", [], "/{"a".repeat(4096)}") == 414
    expect status_of(ann, "GET", ["a: {"a".repeat(32_768)}"]) == 431
    many = List.filled_by(101, i => "a{i}: b")
    expect status_of(ann, "GET", many.map(line => line[..])) == 431
    expect status_of(ann, "GET", ["not a name: b"]) == 400
    expect ann.call("GET", "/a", "a".repeat(2_000_001)).status() == 413
    stalled = TestTester { ..ann, client: ann.client.with_slow_body(10m).with_timeout(1h) }
    expect stalled.call("POST", "/a", "12").status() == 408
    expect ann.journal_lines().is_empty()

    // These are their nearest neighbors that are calls.
    expect status_of(ann, "PUT", [stripped, "authorization: Bearer a"]) == 200
    expect status_of(ann, "GET", ["host: app.test", "cookie: a=b"]) == 200
    expect status_of(ann, "GET", ["stet-owner: ann"]) == 200
    crossorigin = ["sec-fetch-site: cross-site"[..], "sec-fetch-dest: image", "origin: null"]
    expect status_of(ann, "GET", crossorigin) == 200
    expect ann.journal_lines().size == 4
  })
}
