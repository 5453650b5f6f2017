// Which stub answers a call.
import server/scenarios
import ../helpers/harness { define, new_tester, remove_stub, replace_stub, with_server }

with scenarios

test "a call gets the reply of the stub that its method, path, headers and body choose" {
  with_server(() => {
    ann = new_tester("ann")
    _ = define(`{"method":"POST","path":"/login","reply":{"status":401,"text":"no"}}`)
    _ = define(
      `{"method":"POST","path":"/login","body":{"user.pin":12},"reply":{"json":{"ok":true}}}`
    )
    _ = define(`{"path":"/me","headers":{"Authorization":"Bearer x","cookie":"a=b"}}`)
    _ = define(
      `{"path":"/","reply":{"status":302,"headers":{"location":"https://example.com/","set-cookie":"a=b"}}}`
    )

    refused = ann.call("POST", "/login", `{"user":{"pin":"12"}}`)
    expect refused.status() == 401 and refused.body == "no" and refused.header("x-mock-stub") == "1"
    accepted = ann.call("POST", "/login?next=1", `{"user":{"pin":12.0},"other":1}`)
    expect accepted.body == `{"ok":true}` and accepted.header("content-type") == "application/json"
    expect accepted.header("cache-control") == "no-store" and accepted.header("x-mock-call") == "2"
    expect ann.get("/login").status() == 404 and ann.stub_for("/me") == "none"
    signed_in = ann.with_header("authorization", "Bearer x").with_header("cookie", "a=b")
    expect signed_in.as_own_script().get("/me").status() == 200
    expect signed_in.call("POST", "/me").status() == 200

    for root in ["", "/", "?a=b"] {
      moved = ann.get(root)
      expect moved.status() == 302 and moved.header("location") == "https://example.com/"
      expect moved.header("set-cookie") == "a=b"
    }
  })
}

test "a stub keeps its age when it's replaced" {
  with_server(() => {
    ann = new_tester("ann")
    (older, newer) = (define(`{"path":"/a"}`), define(`{"path":"/:x/b"}`))
    replace_stub(older, `{"path":"/a/:y"}`)
    expect ann.stub_for("/a/b") == "{older}"
    remove_stub(older)
    expect ann.stub_for("/a/b") == "{newer}"
  })
}

test "a stub for GET doesn't answer HEAD" {
  with_server(() => {
    ann = new_tester("ann")
    _ = define(`{"method":"GET","path":"/doc"}`)
    head = ann.call("HEAD", "/doc")
    expect head.status() == 404 and head.header("x-mock-stub") == "none"
    expect ann.get("/doc").status() == 200
    expect ann.journal_lines() == ["1 HEAD /doc null", "2 GET /doc 1"]
  })
}
