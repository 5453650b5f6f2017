// Only the authors' token opens their routes, and only a tester's key opens theirs.
import server/scenarios { anonymous }
import ../helpers/harness { define, new_tester, with_server }
import ../helpers/senders { Credentials, Sender }

with scenarios

test "a tester's id isn't a key, and a key isn't an author's token" {
  with_server(() => {
    ann = new_tester("ann")
    expect anonymous().get("/mock/{ann.id}/a").text_at("error") == "unknown_tester"
    as_ann = anonymous().with_header("authorization", "Bearer {ann.key}")
    _ = define(`{"path":"/a"}`)
    for client in [anonymous(), as_ann] {
      for (method, path) in [
        ("GET", "/stubs"),
        ("POST", "/stubs"),
        ("GET", "/stubs/1"),
        ("PUT", "/stubs/1"),
        ("DELETE", "/stubs/1"),
      ] {
        expect client.call(method, path, `{"path":"/b"}`).status() == 401
      }
    }
  })
}

test "no made-up credentials open an author's route" (credentials: Credentials, sender: Sender) {
  if credentials.secret.contains(harness.token) { return }
  with_server(() => {
    ann = new_tester("ann")
    _ = define(`{"path":"/a"}`)
    client = credentials.sent_by(sender.acting_for(ann)).client
    for (method, path) in [
      ("POST", "/stubs"),
      ("PUT", "/stubs/1"),
      ("DELETE", "/stubs/1"),
      ("POST", "/testers"),
      ("DELETE", "/testers/{ann.id}"),
    ] {
      expect client.call(method, path, `{"path":"/b"}`).status()
        == if sender.is_foreign { 403 } else { 401 }
    }

    for path in ["/stubs", "/stubs/1", "/testers"] { expect client.get(path).status() == 401 }
  })
}
