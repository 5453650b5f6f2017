// Stubs that the scenes of several subjects use.
import ./harness { TestTester, define, new_tester, with_server }

pub fn with_enabled(definition: Str, enabled: Bool) -> Text {
  "{definition.trim_suffix("}")},\"enabled\":{enabled}}"
}

pub const any_cart = `{"path":"/cart/:id","reply":{"text":"ok"}}`

// The last ticket can be bought once.
pub fn define_ticket_shop() {
  _ = define(`{"method":"POST","path":"/buy","reply":{"status":409}}`)
  _ = define(
    `{"method":"POST","path":"/buy","scenario":{"name":"shop","from":"start","to":"sold"}}`
  )
  _ = define(`{"path":"/refund","scenario":{"name":"shop","to":"start"}}`)
  _ = define(`{"path":"/ticket","scenario":{"name":"shop","from":"sold"}}`)
}

// These are stubs 1, 2 and 3.
pub fn define_signed_in_api() {
  _ = define(
    `{"method":"GET","path":"/me","headers":{"authorization":"Token abc"},"reply":{"json":{"name":"Ann"}}}`
  )
  _ = define(`{"path":"/echo","reply":{"text":"[{{header.authorization}}]"}}`)
  _ = define(`{"method":"POST","path":"/cart","headers":{"cookie":"sid=1","x-tenant":"t"}}`)
}

pub fn stub_json(path: Str, part: Str, name: Str, condition: Str) -> Text {
  "\{\"path\":\"{path}\",\"{part}\":\{\"{name}\":{condition}}}"
}

pub fn paged(condition: Str) -> Text { stub_json("/items", "query", "page", condition) }

pub const more_pages: List<Text> = [
  `{"one_of":["3","2","3"]}`,
  `{"one_of":["2","2"]}`,
  `{"one_of":["3","5"]}`,
]

// These are stubs 1 to 15, of a front end that pages, searches and signs in.
pub fn front_end_api() -> List<Text> {
  pages = [`{"present":true}`[..], `{"one_of":["2","3","4"]}`, `{"one_of":["2","3"]}`, `"2"`]
  words = [`{"starts_with":"new"}`[..], `{"starts_with":"new y"}`, `{"one_of":["c++","new york"]}`]
  tokens = [`{"starts_with":"Bearer "}`[..], `{"present":false}`]
  emails = [
    `{"present":false}`[..],
    `{"present":true}`,
    `{"starts_with":"a"}`,
    `{"one_of":[1,false]}`,
  ]

  var stubs: List<Text> = [`{"path":"/items"}`]
  stubs.append(pages.map(paged))
  stubs.append(words.map(condition => stub_json("/search", "query", "q", condition)))
  stubs.push(`{"path":"/search","query":{"q":{"present":true},"f[lang]":{"present":true}}}`)
  stubs.append(tokens.map(condition => stub_json("/me", "headers", "Authorization", condition)))
  stubs.append(emails.map(condition => stub_json("/signup", "body", "email", condition)))
  stubs
}

pub fn with_front_end_api(scene: fn(TestTester)) {
  with_server(() => {
    for stub in front_end_api() { _ = define(stub) }
    scene(new_tester("ann"))
  })
}
