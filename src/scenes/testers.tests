// The routes with which authors manage testers.
import server/scenarios { anonymous, wait }
import ../helpers/harness { author, new_tester, with_server }
import ../helpers/samples { define_ticket_shop }

with scenarios

test "only an author can add a tester, and each gets a key of their own" {
  with_server(() => {
    body = `{"name":"ann"}`
    guesser = anonymous().with_header("authorization", "Bearer [REDACTED]")
    expect anonymous().post("/testers", body).status() == 401
    expect guesser.post("/testers", body).status() == 401

    (first, second) = (author().post("/testers", body), author().post("/testers", body))
    expect first.status() == 201 and first.text_at("name") == "ann"
    expect first.text_at("key") != second.text_at("key")
    expect author().post("/testers", `{"name":""}`).text_at("field") == "name"
  })
}

test "testers are listed a page at a time, and can share a name" {
  with_server(() => {
    added = ["ann", "bo", "bo"].map(name => new_tester(name).id)
    first = author().get("/testers?limit=2")
    expect first.int_at("testers.size") == 2
    second = author().get("/testers?limit=2&from={first.text_at("next")}")
    expect second.int_at("testers.size") == 1 and second.json_at("next") == "null"

    listed = [
      first.text_at("testers.0.id"),
      first.text_at("testers.1.id"),
      second.text_at("testers.0.id"),
    ]
    expect Set.of(listed).size == 3 and listed.sorted() == added.sorted()
  })
}

test "a removed tester's key stops working, and other testers keep their data" {
  with_server(() => {
    (ann, bo) = (new_tester("ann"), new_tester("bo"))
    define_ticket_shop()
    for tester in [ann, bo] { _ = tester.call("POST", "/buy") }
    expect author().get("/testers").int_at("testers.size") == 2
    expect not author().get("/testers").contains(ann.key)
    expect anonymous().get("/testers").status() == 401
    expect anonymous().delete("/testers/{ann.id}").status() == 401

    expect author().delete("/testers/{ann.id}").status() == 204
    for reply in [ann.get("/ticket"), ann.journal(), ann.reset()] {
      expect reply.text_at("error") == "unknown_tester"
    }

    expect author().delete("/testers/{ann.id}").status() == 404

    wait(1m)
    expect author().get("/testers").json_at("testers") == "[\{\"id\":\"{bo.id}\",\"name\":\"bo\"}]"
    expect bo.journal_lines() == ["1 POST /buy 2"] and bo.scenarios() == `{"shop":"sold"}`
  })
}
