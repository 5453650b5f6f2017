// Returns the patterns that are listed for a call to `path`, closest first.
fn closest_to(path: Str, patterns: [Str]) -> List<Text> {
  stubs = List.filled_by(patterns.size, id => {
    Candidate {
      id,
      matcher: Frozen.of(Matcher {
        path: paths.parse(patterns[id]) catch _ { panic("a bad pattern") },
        conditions: Map(),
      }),
    }
  })

  facts = Facts { segments: paths.segments_of(path), values: Map() }
  closest(stubs, facts).map(stub => copy stub.matcher.path.text)
}

test "the stub that a mistaken path was meant for comes first" {
  api = ["/health", "/login", "/orders", "/orders/:id", "/api/users/:id", "/files/*"]
  for (sent, meant) in [
    ("/order", "/orders"),
    ("/ORDERS", "/orders"),
    ("/odrers/7", "/orders/:id"),
    ("/users/7", "/api/users/:id"),
    ("/v1/login", "/login"),
    ("/login/", "/login"),
    ("/file/a/b/c", "/files/*"),
  ] {
    expect closest_to(sent, api)[0] == meant
  }
}

test "at most five stubs are listed, and of equals the oldest first" {
  expect closest_to("/z", []).is_empty()
  expect closest_to("/z", ["/f", "/e", "/d", "/c", "/b", "/a"]) == ["/f", "/e", "/d", "/c", "/b"]
}

test "the distance is 0 just if the path fits" {
  pattern = paths.parse(each("/", "/*", "/a", "/a/", "/a/*", "/:x", "/:x/a", "/a/:x/*"))
  segments =
    paths.segments_of(each("/", "//", "/a", "/A", "/a/", "/b/a", "/a/b/c", "/a".repeat(99)[..]))
  expect (distance_between(pattern, segments) == 0) == pattern.fits(segments)
}

test "a long value is cut between characters, and marked" {
  expect shortened("a".repeat(8192)) == "a".repeat(8192)
  expect shortened("a".repeat(8191) + "é") == "a".repeat(8191) + "…"
}

// Tries every run in which the words might differ.
fn is_plainly_typo(a: Str, b: Str) -> Bool {
  (left, right) = (a.lower_ascii(), b.lower_ascii())
  for start in 0..=left.size {
    for end in start..=min(start + 2, left.size) {
      (before, after) = (left[..start], left[end..])
      common = before.size + after.size
      if common > 0
          and 0 <= right.size - common <= 2
          and right.starts_with(before)
          and right.ends_with(after) {
        return true
      }
    }
  }

  false
}

test "two short words are a typo apart just if NOTES.md says so" {
  var words: List<Text> = [""]
  for size in 0..5 {
    words += words
      .filter(word => word.size == size)
      .flat_map(word => ["{word}a", "{word}A", "{word}b"])
  }

  for a in words {
    for b in words { expect is_typo(a, b) == is_plainly_typo(a, b) }
  }
}
