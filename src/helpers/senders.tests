// The ways in which a request reaches the mocks, and what README.md says of each.
import ./harness { TestTester }

// `is_foreign` says that the request's Origin is another site.
pub table Sender       | is_foreign: Bool {
  script               | false
  address_bar          | false
  secure_proxy         | false  // The page is on localhost or https.
  proxy_with_its_host  | false
  proxy_without_origin | false  // This page is on plain http, as is the next.
  plain_proxy          | true
  other_site           | true
  other_port           | true
}

fn Sender.headers(self) -> List<(Text, Text)> {
  local: (Text, Text) = ("origin", "http://localhost:5173")
  referer: (Text, Text) = ("referer", "http://app.test/")
  match self {
    :script => []
    :address_bar => [("sec-fetch-site", "none"), ("sec-fetch-mode", "navigate")]
    :secure_proxy => fetched("same-origin") + [local]
    :proxy_with_its_host => [("host", "localhost:5173"), local]
    :proxy_without_origin => [referer]
    :plain_proxy => [("origin", "http://app.test"), referer]
    :other_site => fetched("cross-site") + [local]
    :other_port => fetched("same-site") + [local]
  }
}

fn fetched(site: Str) -> List<(Text, Text)> {
  [("sec-fetch-site", site), ("sec-fetch-mode", "cors"), ("sec-fetch-dest", "empty")]
}

pub fn Sender.acting_for(self, tester: TestTester) -> TestTester {
  var client = tester
  for (name, value) in @headers() { client = client.with_header(name, value) }
  client
}

pub table Method | text: Str {
  get            | "GET"
  head           | "HEAD"
  post           | "POST"
  put            | "PUT"
  patch          | "PATCH"
  delete         | "DELETE"
  options        | "OPTIONS"
}

pub table Scheme | prefix: Str {
  bare           | ""
  bearer         | "Bearer "
  token          | "Token "
  basic          | "Basic "
  digest         | "Digest "
  negotiate      | "Negotiate "
}

// A header with an empty value isn't sent.
pub data Credentials { scheme: Scheme, secret: Text, has_cookie: Bool }

pub fn Credentials.authorization(self) -> Text {
  printable = @secret.bytes.filter(c => ' ' <= c <= '~').utf8_lossy()
  "{@scheme.prefix}{printable}".trim()
}

pub fn Credentials.cookie(self) -> Str {
  if @has_cookie { "sid=1" } else { "" }
}

pub fn Credentials.sent_by(self, tester: TestTester) -> TestTester {
  tester.with_header("authorization", @authorization()).with_header("cookie", @cookie())
}

// What a browser may leave in a path, though some servers would find it ambiguous.
pub table Mark | text: Str {
  slash        | "/"
  letter       | "a"
  semicolon    | ";"
  backslash    | `\`
  percent      | "%"
  colon        | ":"
  star         | "*"
  accent       | "é"
}

pub type PathPiece = plain(Mark) | escaped(u8)

// A dot always follows a letter, since a segment that's just dots is refused.
pub fn path_of(pieces: [PathPiece]) -> Text {
  texts = pieces.map(piece => match piece {
    :plain(mark) => copy mark.text
    :escaped('.') => "a%2e"
    :escaped(byte) => "%{Int(byte).hex(2)}"
  })

  "/" + texts.join("")
}

// README.md lists these as reaching the stubs from another site, along with the ones that a scene's
// client writes for itself. The scenes add x-a by BROWSER_HEADERS.
const seen_from_other_sites = """
  accept accept-encoding accept-language cache-control cdn-loop content-encoding
  content-range content-type forwarded idempotency-key if-match if-modified-since if-none-match
  if-range if-unmodified-since last-event-id range sec-websocket-extensions sec-websocket-key
  sec-websocket-version stet-unattended traceparent upgrade user-agent x-api-key x-csrf-token
  x-forwarded-for x-forwarded-proto x-request-id x-requested-with x-a
  access-control-request-method
  """

const some_other_headers = """
  authorization cookie proxy-authorization dpop x-tenant x-auth-token x-forwarded-host x-real-ip
  referer sec-fetch-dest sec-ch-ua tracestate baggage pragma prefer date te via
  """

pub fn header_names() -> List<Text> {
  "{seen_from_other_sites} {some_other_headers}".words().map(name => copy name)
}

// This is for a value that isn't a bearer token.
pub fn Sender.can_send(self, header: Str) -> Bool {
  not @is_foreign or seen_from_other_sites.words().has(header)
}
