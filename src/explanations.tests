import ./paths

// Returns the patterns that are listed for a call to `path`, closest first.
fn closest_to(path: Str, patterns: [Str]) -> List<Text> {
  stubs = List.filled_by(patterns.size, id => {
    Candidate {
      id,
      matcher: Frozen.of(Matcher {
        path: paths.parse(patterns[id]) catch _ { panic("a bad pattern") },
        conditions: Map(),
      }),
    }
  })

  facts = Facts { segments: paths.segments_of(path), values: Map() }
  closest(stubs, facts).map(stub => copy stub.matcher.path.text)
}

test "the stub that a mistaken path was meant for comes first" {
  api = ["/health", "/login", "/orders", "/orders/:id", "/api/users/:id", "/files/*"]
  for (sent, meant) in [
    ("/order", "/orders"),
    ("/ORDERS", "/orders"),
    ("/odrers/7", "/orders/:id"),
    ("/users/7", "/api/users/:id"),
    ("/v1/login", "/login"),
    ("/login/", "/login"),
    ("/file/a/b/c", "/files/*"),
  ] {
    expect closest_to(sent, api)[0] == meant
  }
}

test "at most five stubs are listed, and of equals the oldest first" {
  expect closest_to("/z", []).is_empty()
  expect closest_to("/z", ["/f", "/e", "/d", "/c", "/b", "/a"]) == ["/f", "/e", "/d", "/c", "/b"]
}

test "a long value is cut between characters, and marked" {
  expect shortened("a".repeat(8192)) == "a".repeat(8192)
  expect shortened("a".repeat(8191) + "é") == "a".repeat(8191) + "…"
}
