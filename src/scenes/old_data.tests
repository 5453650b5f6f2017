// Data that older programs wrote still opens, and means what it did.
import server/scenarios { anonymous }
import ../helpers/harness {
  TestTester, author, crash_and_restart, new_tester, refusal_in, remove_stub, replace_stub,
  with_old_data,
}
import ../helpers/samples { with_enabled }

with scenarios

// The program wrote this when every condition was an exact value. It has README.md's example, and a
// second stub with a value of each kind.
const data_before_query = embed "old_data/before_query/"
const old_key = "90c2ece1a8e6e0e61407f5295154a672"

test "stubs, scenarios and journals that an older program stored work as they did" {
  with_old_data(data_before_query, () => {
    bo = new_tester("bo").with_header("x-tag", `"red"`)
    kinds = `{"text":"a\"é\n\\","digits":"1","number":1,"flag":true,"nothing":null}`
    expect bo.stub_for("/kinds", "POST", kinds) == "2"
    expect bo.call("POST", "/kinds", kinds.replace(`"1"`, "1").replace("true", `"true"`))
        .json_at("closest.0.failed")
      == `[{"condition":"body","name":"digits","wanted":"\"1\"","got":"1"},`
        + `{"condition":"body","name":"flag","wanted":"true","got":"\"true\""}]`
    twin = author().post("/stubs", author().get("/stubs/2").json_at("definition"))
    expect twin.int_at("warnings.0.hidden_by") == 2
    for id in [2, 3] { remove_stub(id) }

    ann = TestTester { id: "", key: old_key, client: anonymous() }
    expect ann.journal_lines() == ["1 POST /orders/7/pay 1", "2 POST /orders/7/pay null"]
    payment = `{"card": {"kind": "visa"}, "cents": 250}`
    again = ann.call("POST", "/orders/7/pay", payment)
    expect again.status() == 404
    expect again.body
      == `{"error":"no_match","message":"no stub matches POST /orders/7/pay","closest":[`
        + `{"stub":1,"path":"/orders/:id/pay","failed":[`
        + `{"condition":"scenario","name":"order","wanted":"start","got":"paid"}]}]}`

    crash_and_restart()
    expect ann.reset().status() == 204
    paid = ann.call("POST", "/orders/7/pay", payment)
    expect paid.status() == 201 and paid.body == `{"order":"7","paid":250}`
  })
}

// The program wrote this before a stub could be off. It has one stub, for pages 2 and 3.
const data_before_enabled = embed "old_data/before_enabled/"

test "a stub that an older program stored is on, and can be turned off" {
  with_old_data(data_before_enabled, () => {
    ann = new_tester("ann")
    expect ann.stub_for("/items?page=2") == "1"
    definition = author().get("/stubs/1").json_at("definition")
    expect not definition.contains("enabled")
    replace_stub(1, with_enabled(definition, false))
    expect ann.get("/items?page=2").status() == 404
  })
}

// The program wrote this when it still accepted these two stubs: one for /users/{id}, and one for
// /h whose reply has http2-settings.
const data_before_braces = embed "old_data/before_braces/"

test "stored stubs that would now be refused answer as before, and can be replaced or removed" {
  with_old_data(data_before_braces, () => {
    ann = new_tester("ann")
    listed = author().get("/stubs")
    expect listed.text_at("stubs.0.definition.path") == `/users/{id}`
    expect listed.json_at("stubs.1.definition.reply.headers") == `{"http2-settings":"x"}`
    expect ann.get("/users/%7Bid%7D").status() == 200 and ann.get("/users/7").status() == 404
    expect ann.get("/h").status() == 200 and not ann.get("/h").contains("http2-settings")

    for (id, field) in [(1, "path"[..]), (2, "reply.headers.http2-settings")] {
      refused = author().put("/stubs/{id}", author().get("/stubs/{id}").json_at("definition"))
      _ = refusal_in(refused, field)
    }

    replace_stub(1, `{"path":"/users/:id"}`)
    expect ann.stub_for("/users/7") == "1"
    remove_stub(2)
    expect ann.get("/h").status() == 404
  })
}
