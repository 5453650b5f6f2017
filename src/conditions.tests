import ./fields { comparable }

test "a prefix is met by just the strings that begin with it" (
  start: Prefix,
  rest: Text,
  sample: json.Sample,
) {
  wanted = Condition.starts_with(start)
  expect wanted.allows(comparable(:text(start + rest))) and not wanted.allows(none)

  tree = sample.tree()
  expect wanted.allows(comparable(tree)) == (tree.as_text()?.starts_with(start) else false)
}

test "a prefix isn't met by how another value is spelled" {
  for (start, sent) in [
    ("1", "12"),
    ("t", "true"),
    ("n", "null"),
    ("a", "[]"),
    ("a", `{}`),
    (`"`, `"a"`),
    (`\`, `"\n"`),
    ("a", `"A"`),
  ] {
    expect not Condition.starts_with(start).allows(comparable(json.parse(sent).tree()))
  }
}
