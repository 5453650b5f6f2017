// A stub's reply: how an author describes it, and what's sent.
import error
import json { Json }
import ./call { Call }
import ./paths { Pattern }
import ./templates { BadTemplate, Piece }
import ./validation { invalid, is_header_name, is_header_value }

pub type Status = Int where 200 <= it <= 599

pub data Described is Json {
  status: Status = 200,
  headers: Map<Text, Text> = Map(),
  json: json.Tree?,
  text: Text?,
}

// A reply as it's stored, with placeholders, and as it's sent.
pub data Reply { status: Status, headers: List<(Text, List<Piece>)>, body: List<Piece> }
pub data Filled { status: Status, headers: List<(Text, Text)>, body: Text }

const max_headers = 64
const max_header_bytes = 8192
const max_body_bytes = 16 << 20  // once it's filled in

// Fails if the call's echoes would make the reply too large.
pub fn Reply.fill(self, call: Call) -> Filled {
  claim if succeeds {
    result.status == @status
      and result.body == templates.filled(@body, call)
      and result.headers.size == @headers.size
      and every at, (name, value) in @headers {
        result.headers[at].0 == name and result.headers[at].1 == templates.filled(value, call)
      }
  }

  claim if succeeds {
    result.body.size <= 16 * 1024 * 1024
      and every (_, value) in result.headers { value.size <= 8 * 1024 }
  }

  claim if fails {
    templates.filled(@body, call).size > 16 * 1024 * 1024
      or any (_, value) in @headers { templates.filled(value, call).size > 8 * 1024 }
  }

  headers =
    @headers.map(((name, value)) => (copy name, templates.fill(value, call, max_header_bytes)))
  Filled { status: @status, headers, body: templates.fill(@body, call, max_body_bytes) }
}

// The server writes these itself.
const reserved_headers: List<Text> = [
  "access-control-allow-credentials", "access-control-allow-origin", "date", "x-mock-call",
  "x-mock-stub",
]

// These are about the connection, so the library leaves them out of a reply. It takes any mark in a
// name for a dash, and so leaves out content_length too.
const connection_headers: List<Text> = [
  "connection", "content-length", "http2-settings", "keep-alive", "proxy-authenticate",
  "proxy-authorization", "proxy-connection", "te", "trailer", "transfer-encoding", "upgrade",
]

fn is_reserved(name: Str) -> Bool {
  lower = name.lower_ascii()
  dashed = lower.bytes.map(c => if c.is_letter() or c.is_digit() { c } else { '-' })
  reserved_headers.has(lower) or connection_headers.any(known => known.bytes == dashed)
}

pub fn Described.check(self, pattern: Pattern) -> Reply {
  if @json is not none and @text is not none {
    fail invalid("reply", "can have json or text, but not both")
  }

  if @status is 204 | 205 | 304 and (@json is not none or @text is not none) {
    fail invalid("reply", "can't have a body with status {@status}")
  }

  var headers = @checked_headers(pattern)
  if @content_type() is some(usual) and not headers.any(((name, _)) => name == "content-type") {
    headers.push(("content-type", [:literal(usual)]))
  }

  Reply { status: @status, headers, body: @checked_body(pattern) }
}

fn Described.checked_body(self, pattern: Pattern) -> List<Piece> {
  if @json is some(tree) {
    return templates.parse_json(tree, pattern) catch e { fail invalid("reply.json", describe(e)) }
  }

  templates.parse(@text else "", :in_text, pattern) catch e {
    fail invalid("reply.text", describe(e))
  }
}

fn describe(problem: BadTemplate) -> error.Sentence {
  match problem {
    :unclosed => "has a placeholder that isn't closed"
    :unknown_source => "has a placeholder that isn't method, path, path.NAME, query.NAME, header.NAME, body or body.FIELD"
    :unknown_param => "has a placeholder for a parameter that the path doesn't have"
  }
}

fn Described.content_type(self) -> Literal? {
  if @json is not none { return "application/json" }
  if @text is not none { "text/plain; charset=utf-8" } else { none }
}

fn Described.checked_headers(self, pattern: Pattern) -> List<(Text, List<Piece>)> {
  if @headers.size > max_headers {
    fail invalid("reply.headers", "can have at most {max_headers}")
  }

  var headers = List<(Text, List<Piece>)>()
  for name, value in @headers {
    field = "reply.headers.{name}"
    if not is_header_name(name) { fail invalid(field, "isn't a header's name") }
    if is_reserved(name) { fail invalid(field, "is set by the server") }
    if not is_header_value(value) { fail invalid(field, "isn't a header's value") }
    if name.size + value.size > max_header_bytes {
      fail invalid(field, "can have at most {max_header_bytes} bytes")
    }

    pieces = templates.parse(value, :in_header, pattern) catch e {
      fail invalid(field, describe(e))
    }

    headers.push((name.lower_ascii(), pieces))
  }

  headers
}
