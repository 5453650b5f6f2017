test "the distance is 0 just if the path fits" {
  pattern = paths.parse(each("/", "/*", "/a", "/a/", "/a/*", "/:x", "/:x/a", "/a/:x/*"))
  segments =
    paths.segments_of(each("/", "//", "/a", "/A", "/a/", "/b/a", "/a/b/c", "/a".repeat(99)[..]))
  expect (distance_between(pattern, segments) == 0) == pattern.fits(segments)
}

// Tries every run in which the words might differ.
fn is_plainly_typo(a: Str, b: Str) -> Bool {
  (left, right) = (a.lower_ascii(), b.lower_ascii())
  for start in 0..=left.size {
    for end in start..=min(start + 2, left.size) {
      (before, after) = (left[..start], left[end..])
      common = before.size + after.size
      if common > 0
          and 0 <= right.size - common <= 2
          and right.starts_with(before)
          and right.ends_with(after) {
        return true
      }
    }
  }

  false
}

test "two short words are a typo apart just if NOTES.md says so" {
  var words: List<Text> = [""]
  for size in 0..5 {
    words += words
      .filter(word => word.size == size)
      .flat_map(word => ["{word}a", "{word}A", "{word}b"])
  }

  for a in words {
    for b in words { expect is_typo(a, b) == is_plainly_typo(a, b) }
  }
}
