fn fits(pattern: Str, path: Str) -> Bool { parse(pattern).fits(segments_of(path)) }

test "a literal segment fits only itself, however it's escaped" {
  expect fits("/users", "/users") and fits("/", "/")
  expect not fits("/users", each("/Users", "/users/", "/users/1", "/", "//users"))
  expect fits("/café", "/caf%C3%A9") and fits("/caf%c3%a9", "/café")
  expect fits("/%3Aid/%2A", "/:id/*") and not fits("/%3Aid", "/7")
  expect fits("/100%", "/100%")
}

test "a parameter fits one segment that isn't empty" {
  expect fits("/users/:id", each("/users/7", "/users/a%2Fb", "/users/%ff"))
  expect not fits("/users/:id", each("/users", "/users/", "/users/a/b"))
}

test "a final star fits any number of segments" {
  expect fits("/files/*", each("/files", "/files/", "/files/a", "/files/a//b"))
  expect not fits("/files/*", each("/", "/filesystem"))
  expect fits("/*", "/")
}

test "a pattern that can't mean what its author wanted is refused" {
  expect parse(each("", "users")) fails :no_slash
  expect parse(each("/users?active=1", "/users#top")) fails :has_query
  expect parse(each("/*/users", "/*/", "/*.png")) fails :inner_star
  expect parse(each("/:", "/:id.json")) fails :bad_name
  expect parse("/:id/posts/:id") fails :repeated_name
  expect parse("/a".repeat(32)).parts.size == 32
  expect parse("/a".repeat(33)) fails :too_long
}

test "a badly escaped segment is searched for dots as it's written" {
  expect parse("/%zz;..") fails :dot_segment
  expect fits("/%zz%2F..", "/%25zz%252F..")
}

// These make up OpenAPI's parameters and URI templates, such as {id}.json, {*rest} and {?page}.
table Mark | text: Str {
  slash    | "/"
  letter   | "a"
  colon    | ":"
  star     | "*"
  question | "?"
  open     | `{`
  close    | `}`
}

test "a pattern only asks for a brace if its author escaped it" (drawn: List<Mark>) {
  marks = drawn.first_items(8)
  written = "/" + marks.map(mark => mark.text).join("")
  escaped = written.replace(`{`, "%7B").replace(`}`, "%7d")
  if escaped == written { return }
  expect parse(written) fails :has_brace

  // With no parameter, star or query, the escaped pattern is for just the path that was written.
  if marks.any(mark => mark is :colon | :star | :question) { return }
  expect fits(escaped, written) and fits(escaped, escaped)
  expect not fits(escaped, written.replace(`{`, "a").replace(`}`, "a"))
}
