// What browsers make special: preflights, links, and the headers that another site's page may send.
// README.md lists those headers under "What reaches the stubs".
import error
import server/http { HeaderName, Request }
import ./definitions

// The library lets a page set these on any route.
const always_allowed =
  "authorization, content-type, idempotency-key, last-event-id, stet-unattended"

// Front ends often set these, so they're allowed without being in BROWSER_HEADERS.
const usual_headers: List<HeaderName> = [
  "cache-control", "if-match", "if-none-match", "x-api-key", "x-csrf-token", "x-request-id",
  "x-requested-with",
]

// With an Origin, this header marks a preflight, and names the method that the page wants to use.
const asking_header: HeaderName = "access-control-request-method"

// The library passes these on from another site, so stubs can match them. But it fails when it's
// asked for one by name, as if it had removed it, and that would mislead `is_unseen`.
const kept_though_unlisted: List<Text> = ["sec-websocket-extensions", "traceparent"]

// Returns the headers that the library has to be told to pass on from another site. It passes on
// some standard ones and a bearer token anyway. `configured` has those in BROWSER_HEADERS.
pub fn readable_headers(configured: [HeaderName]) -> List<HeaderName> {
  usual_headers + configured + [asking_header]
}

pub fn is_preflight(request: Request) -> Bool {
  headers = http.any_wire(request).headers
  request.method == "OPTIONS"
    and headers.get("origin") is not none
    and headers.get(asking_header) is not none
}

// Returns the headers that allow what the library's own answer to a preflight would. The library
// adds the allowed origin.
pub fn approval(readable: [HeaderName]) -> List<(Text, Text)> {
  [
    ("access-control-allow-methods", definitions.methods.join(", ")),
    ("access-control-allow-headers", "{always_allowed}, {readable.join(", ")}"),
    ("access-control-max-age", "600"),
  ]
}

// Another site's `fetch` isn't one of these. It has an Origin, so the library hides these headers.
pub fn refuse_link_or_prefetch(request: Request) {
  headers = http.any_wire(request).headers
  is_link = headers.get("sec-fetch-site") is some(site) and site != "same-origin" and site != "none"
  is_prefetch = headers.get("sec-purpose") is not none or headers.get("purpose") == "prefetch"
  if is_link or (is_prefetch and request.method != "OPTIONS") {
    fail error.new(
      403,
      "this can't be requested by another site's link or a prefetch",
      "other_site",
    )
  }
}

// If a request's Origin is another site, the library removes all but a list of headers. It doesn't
// say so, except by failing with 500 when it's asked for every header, or for one that's unlisted.
pub fn is_unseen(request: Request, name: Str) -> Bool uses nothing {
  fails_with_500(() => { _ = request.headers_with_prefix("") })
    and fails_with_500(() => { _ = request.header(http.HeaderToRead.of(name)) })
    and not kept_though_unlisted.has(name)
}

fn fails_with_500(ask: fn() fails error.Error) -> Bool {
  ask() catch e { return e.status == 500 }
  false
}
