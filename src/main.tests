// These tests run the real server on a simulated network, disk and clock.
import json
import server/scenarios { anonymous, kill, start, wait }
import ./helpers/harness {
  TestTester, author, crash_and_restart, define, new_tester, refusal_in, refusal_of, remove_stub,
  replace_stub, stub_count, with_old_data, with_server,
}
import ./helpers/samples { define_ticket_shop, with_enabled }
import ./helpers/senders { Credentials, Sender }
import ./model

with scenarios

test "only an author can add a tester, and each gets a key of their own" {
  with_server(() => {
    body = `{"name":"ann"}`
    guesser = anonymous().with_header("authorization", "Bearer [REDACTED]")
    expect anonymous().post("/testers", body).status() == 401
    expect guesser.post("/testers", body).status() == 401

    (first, second) = (author().post("/testers", body), author().post("/testers", body))
    expect first.status() == 201 and first.text_at("name") == "ann"
    expect first.text_at("key") != second.text_at("key")
    expect author().post("/testers", `{"name":""}`).text_at("field") == "name"
  })
}

test "stubs can be listed, replaced and removed, and survive a crash" {
  with_server(() => {
    expect define(`{"path":"/a"}`) == 1 and define(`{"path":"/b"}`) == 2
    replace_stub(1, `{"path":"/c","reply":{"json":[1.50]}}`)
    crash_and_restart()
    expect author().get("/stubs/1").json_at("definition.reply.json") == "[1.50]"
    first = author().get("/stubs?limit=1")
    expect first.text_at("stubs.0.definition.path") == "/c"
    expect author().get("/stubs?from={first.text_at("next")}").int_at("stubs.0.id") == 2

    remove_stub(2)
    for method in ["GET", "PUT", "DELETE"] {
      expect author().call(method, "/stubs/2", `{"path":"/b"}`).status() == 404
    }

    expect define(`{"path":"/b"}`) == 3
  })
}

test "a bad definition is refused, with the field that's wrong" {
  with_server(() => {
    for (definition, field) in [
      (`{"path":"a"}`, "path"),
      (`{"path":"/a","reply":{"status":100}}`, "reply.status"),
      (`{"path":"/a","header":{"a":"b"}}`, "header"),
    ] {
      reply = author().post("/stubs", definition)
      expect reply.status() == 400 and reply.text_at("field") == field
    }

    expect stub_count() == 0
  })
}

test "a call gets the reply of the stub that its method, path, headers and body choose" {
  with_server(() => {
    ann = new_tester("ann")
    _ = define(`{"method":"POST","path":"/login","reply":{"status":401,"text":"no"}}`)
    _ = define(
      `{"method":"POST","path":"/login","body":{"user.pin":12},"reply":{"json":{"ok":true}}}`
    )
    _ = define(`{"path":"/me","headers":{"Authorization":"Bearer x","cookie":"a=b"}}`)
    _ = define(
      `{"path":"/","reply":{"status":302,"headers":{"location":"https://example.com/","set-cookie":"a=b"}}}`
    )

    refused = ann.call("POST", "/login", `{"user":{"pin":"12"}}`)
    expect refused.status() == 401 and refused.body == "no" and refused.header("x-mock-stub") == "1"
    accepted = ann.call("POST", "/login?next=1", `{"user":{"pin":12.0},"other":1}`)
    expect accepted.body == `{"ok":true}` and accepted.header("content-type") == "application/json"
    expect accepted.header("cache-control") == "no-store" and accepted.header("x-mock-call") == "2"
    expect ann.get("/login").status() == 404 and ann.stub_for("/me") == "none"
    signed_in = ann.with_header("authorization", "Bearer x").with_header("cookie", "a=b")
    expect signed_in.as_own_script().get("/me").status() == 200
    expect signed_in.call("POST", "/me").status() == 200

    for root in ["", "/", "?a=b"] {
      moved = ann.get(root)
      expect moved.status() == 302 and moved.header("location") == "https://example.com/"
      expect moved.header("set-cookie") == "a=b"
    }
  })
}

test "a stub keeps its age when it's replaced" {
  with_server(() => {
    ann = new_tester("ann")
    (older, newer) = (define(`{"path":"/a"}`), define(`{"path":"/:x/b"}`))
    replace_stub(older, `{"path":"/a/:y"}`)
    expect ann.stub_for("/a/b") == "{older}"
    remove_stub(older)
    expect ann.stub_for("/a/b") == "{newer}"
  })
}

test "odd paths and made-up tokens reach the stubs" {
  with_server(() => {
    ann = new_tester("ann")
    _ = define(`{"path":"/*"}`)
    for path in ["//a", "/a%2Fb", "/a;b/c", "/%zz", "/%ff"] { expect ann.get(path).status() == 200 }

    expect ann.get("/a/../b").text_at("error") == "odd_path"
    for i in 0..40 {
      stranger =
        ann.with_header("authorization", "Bearer {i}").with_header("x-forwarded-for", "8.8.8.8")
      expect stranger.get("/").status() == 200
    }
  })
}

test "a tester's id isn't a key, and a key isn't an author's token" {
  with_server(() => {
    ann = new_tester("ann")
    expect anonymous().get("/mock/{ann.id}/a").text_at("error") == "unknown_tester"
    as_ann = anonymous().with_header("authorization", "Bearer {ann.key}")
    _ = define(`{"path":"/a"}`)
    for client in [anonymous(), as_ann] {
      for (method, path) in [
        ("GET", "/stubs"),
        ("POST", "/stubs"),
        ("GET", "/stubs/1"),
        ("PUT", "/stubs/1"),
        ("DELETE", "/stubs/1"),
      ] {
        expect client.call(method, path, `{"path":"/b"}`).status() == 401
      }
    }
  })
}

test "the server won't start with a credential in BROWSER_HEADERS" {
  with_server(() => {
    kill()
    since = scenarios.checkpoint()
    start([each("BROWSER_HEADERS=authorization", "BROWSER_HEADERS=cookie")])
    expect since.exit_codes() == [2]
  })
}

test "no made-up credentials open an author's route" (credentials: Credentials, sender: Sender) {
  if credentials.secret.contains(harness.token) { return }
  with_server(() => {
    ann = new_tester("ann")
    _ = define(`{"path":"/a"}`)
    client = credentials.sent_by(sender.acting_for(ann)).client
    for (method, path) in [
      ("POST", "/stubs"),
      ("PUT", "/stubs/1"),
      ("DELETE", "/stubs/1"),
      ("POST", "/testers"),
      ("DELETE", "/testers/{ann.id}"),
    ] {
      expect client.call(method, path, `{"path":"/b"}`).status()
        == if sender.is_foreign { 403 } else { 401 }
    }

    for path in ["/stubs", "/stubs/1", "/testers"] { expect client.get(path).status() == 401 }
  })
}

test "a removed tester's key stops working, and other testers keep their data" {
  with_server(() => {
    (ann, bo) = (new_tester("ann"), new_tester("bo"))
    define_ticket_shop()
    for tester in [ann, bo] { _ = tester.call("POST", "/buy") }
    expect author().get("/testers").int_at("testers.size") == 2
    expect not author().get("/testers").contains(ann.key)
    expect anonymous().get("/testers").status() == 401
    expect anonymous().delete("/testers/{ann.id}").status() == 401

    expect author().delete("/testers/{ann.id}").status() == 204
    for reply in [ann.get("/ticket"), ann.journal(), ann.reset()] {
      expect reply.text_at("error") == "unknown_tester"
    }

    expect author().delete("/testers/{ann.id}").status() == 404

    wait(1m)
    expect author().get("/testers").json_at("testers") == "[\{\"id\":\"{bo.id}\",\"name\":\"bo\"}]"
    expect bo.journal_lines() == ["1 POST /buy 2"] and bo.scenarios() == `{"shop":"sold"}`
  })
}

test "the server agrees with a plain model" (rules: [model.Rule; 6], rounds: List<model.Round>) {
  set_time_limit(5m)
  with_server(() => model.compare(rules, rounds))
}

// What Ann does, and what Bo does just before it.
type Deed = call(model.Ask) | journal | scenarios | reset
data Turn { anns: Deed, bos: [Deed; 2] }

// Returns all that the tester is sent, other than times.
fn Deed.done_by(self, tester: TestTester) -> Text {
  reply = match self {
    :call(ask) => ask.sent_by(tester)
    :journal => tester.journal()
    :scenarios => tester.client.get("/tester/{tester.key}/scenarios")
    :reset => tester.reset()
  }

  // A time has no set length, so the body's length is left out too.
  headers = reply.header_text.lines()
    .filter(line => not line.starts_with("date:") and not line.starts_with("content-length:"))
  body = reply.body.split(',').filter(member => not member.starts_with(`"at":`))
  "{reply.status()} {headers} {body}"
}

// `two_worlds` can't finish on this server, so two testers play Ann's part, one after the other.
test "a tester is sent the same, whatever another does meanwhile" (
  rules: [model.Rule; 6],
  turns: List<Turn>,
) {
  set_time_limit(5m)
  with_server(() => {
    for rule in rules { _ = define(rule.json()) }
    alone = new_tester("ann")
    sent_alone = turns.map(turn => turn.anns.done_by(alone))

    (ann, bo) = (new_tester("ann"), new_tester("bo"))
    for at, turn in turns {
      for deed in turn.bos { _ = deed.done_by(bo) }
      expect turn.anns.done_by(ann) == sent_alone[at]
    }
  })
}

test "a stub whose path has a dot segment is refused" {
  with_server(() => {
    _ = define(`{"path":"/a"}`)
    before = author().get("/stubs").body
    for reply in [
      author().post("/stubs", `{"path":"/a/../b"}`),
      author().post("/stubs", `{"path":"/a/%2e/b"}`),
      author().put("/stubs/1", `{"path":"/.."}`),
    ] {
      _ = refusal_in(reply, "path")
    }

    expect author().get("/stubs").body == before
    expect define(`{"path":"/.well-known/x"}`) == 2 and define(`{"path":"/a/..."}`) == 3
  })
}

test "a stub's path is accepted just if a call can have it" {
  with_server(() => {
    ann = new_tester("ann")

    // These are what can stand beside the dots: nothing, a plain mark, or any escaped ASCII byte.
    var sides = senders.Mark.all
      .filter(mark => mark is not :percent | :colon | :star)
      .map(mark => copy mark.text)
    sides.push("")
    sides.append(List.filled_by(128, byte => "%{byte.hex(2)}"))

    dots = each(".", "..", "%2e", ".%2E", "...", "%252e")
    for side in sides {
      for path in ["/{dots}{side}", "/a{side}{dots}/b"] {
        added = author().post("/stubs", json.object().put("path", path).finish())
        expect (added.status(), ann.get(path).status()) is (201, 200) | (400, 400)
      }
    }
  })
}

test "an author who puts a query in a path is told where it goes" {
  with_server(() => {
    expect refusal_of(`{"path":"/items?page=2"}`, "path").contains("in `query`")
  })
}

// The program wrote this when every condition was an exact value. It has README.md's example, and a
// second stub with a value of each kind.
const data_before_query = embed "old_data/before_query/"
const old_key = "90c2ece1a8e6e0e61407f5295154a672"

test "stubs, scenarios and journals that an older program stored work as they did" {
  with_old_data(data_before_query, () => {
    bo = new_tester("bo").with_header("x-tag", `"red"`)
    kinds = `{"text":"a\"é\n\\","digits":"1","number":1,"flag":true,"nothing":null}`
    expect bo.stub_for("/kinds", "POST", kinds) == "2"
    expect bo.call("POST", "/kinds", kinds.replace(`"1"`, "1").replace("true", `"true"`))
        .json_at("closest.0.failed")
      == `[{"condition":"body","name":"digits","wanted":"\"1\"","got":"1"},`
        + `{"condition":"body","name":"flag","wanted":"true","got":"\"true\""}]`
    twin = author().post("/stubs", author().get("/stubs/2").json_at("definition"))
    expect twin.int_at("warnings.0.hidden_by") == 2
    for id in [2, 3] { remove_stub(id) }

    ann = TestTester { id: "", key: old_key, client: anonymous() }
    expect ann.journal_lines() == ["1 POST /orders/7/pay 1", "2 POST /orders/7/pay null"]
    payment = `{"card": {"kind": "visa"}, "cents": 250}`
    again = ann.call("POST", "/orders/7/pay", payment)
    expect again.status() == 404
    expect again.body
      == `{"error":"no_match","message":"no stub matches POST /orders/7/pay","closest":[`
        + `{"stub":1,"path":"/orders/:id/pay","failed":[`
        + `{"condition":"scenario","name":"order","wanted":"start","got":"paid"}]}]}`

    crash_and_restart()
    expect ann.reset().status() == 204
    paid = ann.call("POST", "/orders/7/pay", payment)
    expect paid.status() == 201 and paid.body == `{"order":"7","paid":250}`
  })
}

// The program wrote this before a stub could be off. It has one stub, for pages 2 and 3.
const data_before_enabled = embed "old_data/before_enabled/"

test "a stub that an older program stored is on, and can be turned off" {
  with_old_data(data_before_enabled, () => {
    ann = new_tester("ann")
    expect ann.stub_for("/items?page=2") == "1"
    definition = author().get("/stubs/1").json_at("definition")
    expect not definition.contains("enabled")
    replace_stub(1, with_enabled(definition, false))
    expect ann.get("/items?page=2").status() == 404
  })
}

test "a stub whose path has a brace is refused, but a call can have one" {
  with_server(() => {
    ann = new_tester("ann")
    _ = define(`{"path":"/admin","body":{"role":"admin"}}`)
    before = author().get("/stubs").body
    for reply in [
      author().post("/stubs", `{"path":"/users/{id}"}`),
      author().post("/stubs", `{"path":"/files/{name}.json"}`),
      author().post("/stubs", `{"path":"/users/id}"}`),
      author().put("/stubs/1", `{"path":"/users/{id}"}`),
    ] {
      message = refusal_in(reply, "path")
      for advice in [":name", "%7B", "%7D"] { expect message.contains(advice) }
    }

    expect author().get("/stubs").body == before
    expect define(`{"path":"/users/%7Bid%7D"}`) == 2
    expect ann.stub_for("/users/%7Bid%7D") == "2" and ann.stub_for(`/users/{id}`) == "2"
    expect ann.get("/users/7").status() == 404
  })
}

// The program wrote this when it still accepted these two stubs: one for /users/{id}, and one for
// /h whose reply has http2-settings.
const data_before_braces = embed "old_data/before_braces/"

test "stored stubs that would now be refused answer as before, and can be replaced or removed" {
  with_old_data(data_before_braces, () => {
    ann = new_tester("ann")
    listed = author().get("/stubs")
    expect listed.text_at("stubs.0.definition.path") == `/users/{id}`
    expect listed.json_at("stubs.1.definition.reply.headers") == `{"http2-settings":"x"}`
    expect ann.get("/users/%7Bid%7D").status() == 200 and ann.get("/users/7").status() == 404
    expect ann.get("/h").status() == 200 and not ann.get("/h").contains("http2-settings")

    for (id, field) in [(1, "path"[..]), (2, "reply.headers.http2-settings")] {
      refused = author().put("/stubs/{id}", author().get("/stubs/{id}").json_at("definition"))
      _ = refusal_in(refused, field)
    }

    replace_stub(1, `{"path":"/users/:id"}`)
    expect ann.stub_for("/users/7") == "1"
    remove_stub(2)
    expect ann.get("/h").status() == 404
  })
}
