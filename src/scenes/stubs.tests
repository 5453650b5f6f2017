// The routes with which authors manage stubs.
import server/scenarios
import ../helpers/harness {
  author, crash_and_restart, define, refusal_of, remove_stub, replace_stub, stub_count, with_server,
}

with scenarios

test "stubs can be listed, replaced and removed, and survive a crash" {
  with_server(() => {
    expect define(`{"path":"/a"}`) == 1 and define(`{"path":"/b"}`) == 2
    replace_stub(1, `{"path":"/c","reply":{"json":[1.50]}}`)
    crash_and_restart()
    expect author().get("/stubs/1").json_at("definition.reply.json") == "[1.50]"
    first = author().get("/stubs?limit=1")
    expect first.text_at("stubs.0.definition.path") == "/c"
    expect author().get("/stubs?from={first.text_at("next")}").int_at("stubs.0.id") == 2

    remove_stub(2)
    for method in ["GET", "PUT", "DELETE"] {
      expect author().call(method, "/stubs/2", `{"path":"/b"}`).status() == 404
    }

    expect define(`{"path":"/b"}`) == 3
  })
}

test "a page of stubs or testers has a limit of 1 to 200" {
  with_server(() => {
    for list in ["/stubs", "/testers"] {
      for (limit, status) in [(0, 400), (1, 200), (200, 200), (201, 400)] {
        expect author().get("{list}?limit={limit}").status() == status
      }
    }
  })
}

test "a bad definition is refused, with the field that's wrong" {
  with_server(() => {
    for (definition, field) in [
      (`{"path":"a"}`, "path"),
      (`{"path":"/a","reply":{"status":100}}`, "reply.status"),
      (`{"path":"/a","header":{"a":"b"}}`, "header"),
    ] {
      reply = author().post("/stubs", definition)
      expect reply.status() == 400 and reply.text_at("field") == field
    }

    expect stub_count() == 0
  })
}

test "an author who gives another method is told the ones that there are" {
  with_server(() => {
    expect refusal_of(`{"method":"FETCH","path":"/a"}`, "method")
      .ends_with("must be GET, HEAD, POST, PUT, PATCH, DELETE or OPTIONS")
  })
}
