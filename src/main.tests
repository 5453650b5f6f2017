// These tests run the real server on a simulated network, disk and clock.
import server/scenarios { anonymous }
import ./helpers { author }

with scenarios

fn with_server(scene: fn()) {
  scenarios.run(main, settings: [helpers.token_setting], scene)
}

test "only an author can add a tester, and each gets a key of their own" {
  with_server(() => {
    body = `{"name":"ann"}`
    guesser = anonymous().with_header("authorization", "Bearer [REDACTED]")
    expect anonymous().post("/testers", body).status() == 401
    expect guesser.post("/testers", body).status() == 401

    (first, second) = (author().post("/testers", body), author().post("/testers", body))
    expect first.status() == 201 and first.text_at("name") == "ann"
    expect first.text_at("key") != second.text_at("key")
    expect author().post("/testers", `{"name":""}`).text_at("field") == "name"
  })
}
