// These tests run the real server on a simulated network, disk and clock.
import server/scenarios { anonymous, kill, start, wait }
import ./helpers/harness {
  TestTester, author, crash_and_restart, define, new_tester, refusal_in, remove_stub, replace_stub,
  with_old_data, with_server,
}
import ./helpers/samples { define_ticket_shop, with_enabled }
import ./helpers/senders { Credentials, Sender }
import ./model

with scenarios

test "only an author can add a tester, and each gets a key of their own" {
  with_server(() => {
    body = `{"name":"ann"}`
    guesser = anonymous().with_header("authorization", "Bearer [REDACTED]")
    expect anonymous().post("/testers", body).status() == 401
    expect guesser.post("/testers", body).status() == 401

    (first, second) = (author().post("/testers", body), author().post("/testers", body))
    expect first.status() == 201 and first.text_at("name") == "ann"
    expect first.text_at("key") != second.text_at("key")
    expect author().post("/testers", `{"name":""}`).text_at("field") == "name"
  })
}

test "a tester's id isn't a key, and a key isn't an author's token" {
  with_server(() => {
    ann = new_tester("ann")
    expect anonymous().get("/mock/{ann.id}/a").text_at("error") == "unknown_tester"
    as_ann = anonymous().with_header("authorization", "Bearer {ann.key}")
    _ = define(`{"path":"/a"}`)
    for client in [anonymous(), as_ann] {
      for (method, path) in [
        ("GET", "/stubs"),
        ("POST", "/stubs"),
        ("GET", "/stubs/1"),
        ("PUT", "/stubs/1"),
        ("DELETE", "/stubs/1"),
      ] {
        expect client.call(method, path, `{"path":"/b"}`).status() == 401
      }
    }
  })
}

test "the server won't start with a credential in BROWSER_HEADERS" {
  with_server(() => {
    kill()
    since = scenarios.checkpoint()
    start([each("BROWSER_HEADERS=authorization", "BROWSER_HEADERS=cookie")])
    expect since.exit_codes() == [2]
  })
}

test "no made-up credentials open an author's route" (credentials: Credentials, sender: Sender) {
  if credentials.secret.contains(harness.token) { return }
  with_server(() => {
    ann = new_tester("ann")
    _ = define(`{"path":"/a"}`)
    client = credentials.sent_by(sender.acting_for(ann)).client
    for (method, path) in [
      ("POST", "/stubs"),
      ("PUT", "/stubs/1"),
      ("DELETE", "/stubs/1"),
      ("POST", "/testers"),
      ("DELETE", "/testers/{ann.id}"),
    ] {
      expect client.call(method, path, `{"path":"/b"}`).status()
        == if sender.is_foreign { 403 } else { 401 }
    }

    for path in ["/stubs", "/stubs/1", "/testers"] { expect client.get(path).status() == 401 }
  })
}

test "a removed tester's key stops working, and other testers keep their data" {
  with_server(() => {
    (ann, bo) = (new_tester("ann"), new_tester("bo"))
    define_ticket_shop()
    for tester in [ann, bo] { _ = tester.call("POST", "/buy") }
    expect author().get("/testers").int_at("testers.size") == 2
    expect not author().get("/testers").contains(ann.key)
    expect anonymous().get("/testers").status() == 401
    expect anonymous().delete("/testers/{ann.id}").status() == 401

    expect author().delete("/testers/{ann.id}").status() == 204
    for reply in [ann.get("/ticket"), ann.journal(), ann.reset()] {
      expect reply.text_at("error") == "unknown_tester"
    }

    expect author().delete("/testers/{ann.id}").status() == 404

    wait(1m)
    expect author().get("/testers").json_at("testers") == "[\{\"id\":\"{bo.id}\",\"name\":\"bo\"}]"
    expect bo.journal_lines() == ["1 POST /buy 2"] and bo.scenarios() == `{"shop":"sold"}`
  })
}

test "the server agrees with a plain model" (rules: [model.Rule; 6], rounds: List<model.Round>) {
  set_time_limit(5m)
  with_server(() => model.compare(rules, rounds))
}

// What Ann does, and what Bo does just before it.
type Deed = call(model.Ask) | journal | scenarios | reset
data Turn { anns: Deed, bos: [Deed; 2] }

// Returns all that the tester is sent, other than times.
fn Deed.done_by(self, tester: TestTester) -> Text {
  reply = match self {
    :call(ask) => ask.sent_by(tester)
    :journal => tester.journal()
    :scenarios => tester.client.get("/tester/{tester.key}/scenarios")
    :reset => tester.reset()
  }

  // A time has no set length, so the body's length is left out too.
  headers = reply.header_text.lines()
    .filter(line => not line.starts_with("date:") and not line.starts_with("content-length:"))
  body = reply.body.split(',').filter(member => not member.starts_with(`"at":`))
  "{reply.status()} {headers} {body}"
}

// `two_worlds` can't finish on this server, so two testers play Ann's part, one after the other.
test "a tester is sent the same, whatever another does meanwhile" (
  rules: [model.Rule; 6],
  turns: List<Turn>,
) {
  set_time_limit(5m)
  with_server(() => {
    for rule in rules { _ = define(rule.json()) }
    alone = new_tester("ann")
    sent_alone = turns.map(turn => turn.anns.done_by(alone))

    (ann, bo) = (new_tester("ann"), new_tester("bo"))
    for at, turn in turns {
      for deed in turn.bos { _ = deed.done_by(bo) }
      expect turn.anns.done_by(ann) == sent_alone[at]
    }
  })
}

// The program wrote this when every condition was an exact value. It has README.md's example, and a
// second stub with a value of each kind.
const data_before_query = embed "old_data/before_query/"
const old_key = "90c2ece1a8e6e0e61407f5295154a672"

test "stubs, scenarios and journals that an older program stored work as they did" {
  with_old_data(data_before_query, () => {
    bo = new_tester("bo").with_header("x-tag", `"red"`)
    kinds = `{"text":"a\"é\n\\","digits":"1","number":1,"flag":true,"nothing":null}`
    expect bo.stub_for("/kinds", "POST", kinds) == "2"
    expect bo.call("POST", "/kinds", kinds.replace(`"1"`, "1").replace("true", `"true"`))
        .json_at("closest.0.failed")
      == `[{"condition":"body","name":"digits","wanted":"\"1\"","got":"1"},`
        + `{"condition":"body","name":"flag","wanted":"true","got":"\"true\""}]`
    twin = author().post("/stubs", author().get("/stubs/2").json_at("definition"))
    expect twin.int_at("warnings.0.hidden_by") == 2
    for id in [2, 3] { remove_stub(id) }

    ann = TestTester { id: "", key: old_key, client: anonymous() }
    expect ann.journal_lines() == ["1 POST /orders/7/pay 1", "2 POST /orders/7/pay null"]
    payment = `{"card": {"kind": "visa"}, "cents": 250}`
    again = ann.call("POST", "/orders/7/pay", payment)
    expect again.status() == 404
    expect again.body
      == `{"error":"no_match","message":"no stub matches POST /orders/7/pay","closest":[`
        + `{"stub":1,"path":"/orders/:id/pay","failed":[`
        + `{"condition":"scenario","name":"order","wanted":"start","got":"paid"}]}]}`

    crash_and_restart()
    expect ann.reset().status() == 204
    paid = ann.call("POST", "/orders/7/pay", payment)
    expect paid.status() == 201 and paid.body == `{"order":"7","paid":250}`
  })
}

// The program wrote this before a stub could be off. It has one stub, for pages 2 and 3.
const data_before_enabled = embed "old_data/before_enabled/"

test "a stub that an older program stored is on, and can be turned off" {
  with_old_data(data_before_enabled, () => {
    ann = new_tester("ann")
    expect ann.stub_for("/items?page=2") == "1"
    definition = author().get("/stubs/1").json_at("definition")
    expect not definition.contains("enabled")
    replace_stub(1, with_enabled(definition, false))
    expect ann.get("/items?page=2").status() == 404
  })
}

// The program wrote this when it still accepted these two stubs: one for /users/{id}, and one for
// /h whose reply has http2-settings.
const data_before_braces = embed "old_data/before_braces/"

test "stored stubs that would now be refused answer as before, and can be replaced or removed" {
  with_old_data(data_before_braces, () => {
    ann = new_tester("ann")
    listed = author().get("/stubs")
    expect listed.text_at("stubs.0.definition.path") == `/users/{id}`
    expect listed.json_at("stubs.1.definition.reply.headers") == `{"http2-settings":"x"}`
    expect ann.get("/users/%7Bid%7D").status() == 200 and ann.get("/users/7").status() == 404
    expect ann.get("/h").status() == 200 and not ann.get("/h").contains("http2-settings")

    for (id, field) in [(1, "path"[..]), (2, "reply.headers.http2-settings")] {
      refused = author().put("/stubs/{id}", author().get("/stubs/{id}").json_at("definition"))
      _ = refusal_in(refused, field)
    }

    replace_stub(1, `{"path":"/users/:id"}`)
    expect ann.stub_for("/users/7") == "1"
    remove_stub(2)
    expect ann.get("/h").status() == 404
  })
}
