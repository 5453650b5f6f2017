// These tests run the real server on a simulated network, disk and clock.
import server/scenarios { anonymous, kill, start }
import ./helpers { author, define }

with scenarios

fn with_server(scene: fn()) {
  scenarios.run(main, settings: [helpers.token_setting], scene)
}

test "only an author can add a tester, and each gets a key of their own" {
  with_server(() => {
    body = `{"name":"ann"}`
    guesser = anonymous().with_header("authorization", "Bearer [REDACTED]")
    expect anonymous().post("/testers", body).status() == 401
    expect guesser.post("/testers", body).status() == 401

    (first, second) = (author().post("/testers", body), author().post("/testers", body))
    expect first.status() == 201 and first.text_at("name") == "ann"
    expect first.text_at("key") != second.text_at("key")
    expect author().post("/testers", `{"name":""}`).text_at("field") == "name"
  })
}

test "stubs can be listed, replaced and removed, and survive a crash" {
  with_server(() => {
    expect define(`{"path":"/a"}`) == 1 and define(`{"path":"/b"}`) == 2
    expect author().put("/stubs/1", `{"path":"/c","reply":{"json":[1.50]}}`).status() == 200
    kill()
    start([])
    expect author().get("/stubs/1").json_at("definition.reply.json") == "[1.50]"
    first = author().get("/stubs?limit=1")
    expect first.text_at("stubs.0.definition.path") == "/c"
    expect author().get("/stubs?from={first.text_at("next")}").int_at("stubs.0.id") == 2

    expect author().delete("/stubs/2").status() == 204
    for method in ["GET", "PUT", "DELETE"] {
      expect author().call(method, "/stubs/2", `{"path":"/b"}`).status() == 404
    }

    expect define(`{"path":"/b"}`) == 3
  })
}

test "a bad definition is refused, with the field that's wrong" {
  with_server(() => {
    for (definition, field) in [
      (`{"path":"a"}`, "path"),
      (`{"path":"/a","reply":{"status":100}}`, "reply.status"),
      (`{"path":"/a","header":{"a":"b"}}`, "header"),
    ] {
      reply = author().post("/stubs", definition)
      expect reply.status() == 400 and reply.text_at("field") == field
    }

    expect author().get("/stubs").int_at("stubs.size") == 0
  })
}
