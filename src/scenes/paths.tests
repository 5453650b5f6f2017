// The paths that a stub and a call can have.
import json
import server/scenarios
import ../helpers/harness { author, define, new_tester, refusal_in, refusal_of, with_server }
import ../helpers/senders

with scenarios

test "odd paths and made-up tokens reach the stubs" {
  with_server(() => {
    ann = new_tester("ann")
    _ = define(`{"path":"/*"}`)
    for path in ["//a", "/a%2Fb", "/a;b/c", "/%zz", "/%ff"] { expect ann.get(path).status() == 200 }

    expect ann.get("/a/../b").text_at("error") == "odd_path"
    for i in 0..40 {
      stranger =
        ann.with_header("authorization", "Bearer {i}").with_header("x-forwarded-for", "8.8.8.8")
      expect stranger.get("/").status() == 200
    }
  })
}

test "a stub's path is accepted just if a call can have it" {
  with_server(() => {
    ann = new_tester("ann")

    // These are what can stand beside the dots: nothing, a plain mark, or any escaped ASCII byte.
    var sides = senders.Mark.all
      .filter(mark => mark is not :percent | :colon | :star)
      .map(mark => copy mark.text)
    sides.push("")
    sides.append(List.filled_by(128, byte => "%{byte.hex(2)}"))

    dots = each(".", "..", "%2e", ".%2E", "...", "%252e")
    for side in sides {
      for path in ["/{dots}{side}", "/a{side}{dots}/b"] {
        added = author().post("/stubs", json.object().put("path", path).finish())
        expect (added.status(), ann.get(path).status()) is (201, 200) | (400, 400)
      }
    }
  })
}

test "a stub whose path has a dot segment is refused" {
  with_server(() => {
    _ = define(`{"path":"/a"}`)
    before = author().get("/stubs").body
    for reply in [
      author().post("/stubs", `{"path":"/a/../b"}`),
      author().post("/stubs", `{"path":"/a/%2e/b"}`),
      author().put("/stubs/1", `{"path":"/.."}`),
    ] {
      _ = refusal_in(reply, "path")
    }

    expect author().get("/stubs").body == before
    expect define(`{"path":"/.well-known/x"}`) == 2 and define(`{"path":"/a/..."}`) == 3
  })
}

test "a stub whose path has a brace is refused, but a call can have one" {
  with_server(() => {
    ann = new_tester("ann")
    _ = define(`{"path":"/admin","body":{"role":"admin"}}`)
    before = author().get("/stubs").body
    for reply in [
      author().post("/stubs", `{"path":"/users/{id}"}`),
      author().post("/stubs", `{"path":"/files/{name}.json"}`),
      author().post("/stubs", `{"path":"/users/id}"}`),
      author().put("/stubs/1", `{"path":"/users/{id}"}`),
    ] {
      message = refusal_in(reply, "path")
      for advice in [":name", "%7B", "%7D"] { expect message.contains(advice) }
    }

    expect author().get("/stubs").body == before
    expect define(`{"path":"/users/%7Bid%7D"}`) == 2
    expect ann.stub_for("/users/%7Bid%7D") == "2" and ann.stub_for(`/users/{id}`) == "2"
    expect ann.get("/users/7").status() == 404
  })
}

test "an author who puts a query in a path is told where it goes" {
  with_server(() => {
    expect refusal_of(`{"path":"/items?page=2"}`, "path").contains("in `query`")
  })
}
