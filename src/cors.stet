// Lets a front end on any origin call its mocks. That's safe, since the server trusts the key in a
// call's path, and nothing that a browser adds by itself. The library's own CORS needs a list of
// the headers that a page may send, and here it may send any.
import ./call { Call }
import ./replies { Filled }

// Returns none unless this is a browser asking whether it may make a call.
pub fn answer_to_preflight(call: Call) -> Filled? {
  if call.method != "OPTIONS" { return none }

  origin = try call.headers.get("origin")
  method = try call.headers.get("access-control-request-method")
  var headers: List<(Text, Text)> = [("access-control-allow-methods", method)]
  if call.headers.get("access-control-request-headers") is some(names) {
    headers.push(("access-control-allow-headers", names))
  }

  Filled { status: 204, headers: headers + allowing(origin, []), body: "" }
}

// Returns the headers that let a page at `origin` read a reply, and its headers that are `exposed`.
pub fn allowing(origin: Str, exposed: [(Text, Text)]) -> List<(Text, Text)> {
  var headers: List<(Text, Text)> = [
    ("access-control-allow-origin", origin),
    ("access-control-allow-credentials", "true"),
    ("vary", "origin"),
  ]

  if not exposed.is_empty() {
    headers.push(("access-control-expose-headers", exposed.map(line => copy line.0).join(", ")))
  }

  headers
}
