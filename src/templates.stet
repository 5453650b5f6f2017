// Text and JSON with placeholders, such as {{path.id}}, that echo parts of a call.
import json
import ./call { Call }
import ./fields { is_field_path }
import ./paths { Pattern }

pub type Source =
  | method
  | path
  | segment(Size)
  | segments_from(Size)
  | query(Text)
  | header(Text)
  | body
  | field(Text)

// Where a placeholder stands, which decides how its value is escaped.
pub type Place = in_text | in_header | in_json_string | as_json_value

pub type Piece = literal(Text) | echo(Source, Place)

pub type BadTemplate = unclosed | unknown_source | unknown_param
pub data TooLarge {}

// `pattern` is the stub's path, which has the parameters. `{{{{` stands for `{{`.
pub fn parse(text: Str, place: Place, pattern: Pattern) -> List<Piece> {
  var pieces = List<Piece>(), rest = text
  loop {
    (plain, opened) = rest.cut_text("\{\{")
    add_literal(edit pieces, plain)
    inside = opened else return pieces
    if inside.strip_prefix("\{\{") is some(after) {
      add_literal(edit pieces, "\{\{")
      rest = after
    } else {
      (name, after) = inside.cut_text("}}")
      rest = after else fail BadTemplate.unclosed
      pieces.push(:echo(source_named(name.trim(), pattern), place))
    }
  }
}

fn add_literal(edit pieces: List<Piece>, text: Str) {
  if text.is_empty() { return }
  if not pieces.is_empty() and edit pieces[pieces.size - 1] is :literal(last) {
    last.add(text)
  } else {
    pieces.push(:literal(text))
  }
}

fn source_named(name: Str, pattern: Pattern) -> Source {
  match name.cut('.') {
    ("method", none) => :method
    ("path", none) => :path
    ("body", none) => :body
    ("path", some("*")) if pattern.is_open => :segments_from(pattern.parts.size)
    ("path", some(param)) =>
      :segment(pattern.position_of(param) else fail BadTemplate.unknown_param)
    ("query", some(param)) => :query(param)
    ("header", some(header)) => :header(header.lower_ascii())
    ("body", some(path)) if is_field_path(path) => :field(path)
    else => fail BadTemplate.unknown_source
  }
}

// Placeholders go in string values. A string that's just one placeholder takes its value's type.
pub fn parse_json(tree: json.Tree, pattern: Pattern) -> List<Piece> {
  var pieces = List<Piece>()
  add_json(edit pieces, tree, pattern)
  pieces
}

fn add_json(edit pieces: List<Piece>, tree: json.Tree, pattern: Pattern) {
  match tree {
    :text(text) => add_json_string(edit pieces, parse(text, :in_json_string, pattern))
    :list(items) => {
      add_literal(edit pieces, "[")
      for at, item in items {
        if at > 0 { add_literal(edit pieces, ",") }
        add_json(edit pieces, item, pattern)
      }

      add_literal(edit pieces, "]")
    }
    :object(fields) => {
      add_literal(edit pieces, "\{")
      for at, name in fields.names {
        if at > 0 { add_literal(edit pieces, ",") }
        add_literal(edit pieces, "{json.quote(name)}:")
        add_json(edit pieces, fields.values[at], pattern)
      }

      add_literal(edit pieces, "}")
    }
    :null | :bool(_) | :number(_) => add_literal(edit pieces, tree.json())
  }
}

fn add_json_string(edit pieces: List<Piece>, inside: [Piece]) {
  if inside is [:echo(source, _)] { return pieces.push(:echo(source, :as_json_value)) }

  add_literal(edit pieces, `"`)
  for piece in inside {
    if piece is :literal(text) {
      add_literal(edit pieces, escaped(text))
    } else {
      pieces.push(piece)
    }
  }

  add_literal(edit pieces, `"`)
}

fn escaped(text: Str) -> Text {
  quoted = json.quote(text)
  quoted[1..quoted.size - 1]
}

// The call has to fit the pattern that the pieces were parsed with.
pub fn fill(pieces: [Piece], call: Call, max_bytes: Size) -> Text {
  claim if succeeds { result.size <= max_bytes and result == filled(pieces, call) }
  claim if fails { filled(pieces, call).size > max_bytes }

  var out = ""
  for at, piece in pieces {
    invariant out == filled(pieces[..at], call)

    match piece {
      :literal(text) => out.add(text)
      :echo(source, place) => out.add(echo(source, place, call))
    }

    if out.size > max_bytes { fail TooLarge {} }
  }

  out
}

// Each piece in turn, with nothing left out or added.
pub spec fn filled(pieces: [Piece], call: Call) -> [u8] {
  pieces.flat_map(piece => match piece {
    :literal(text) => text.bytes
    :echo(source, place) => echo(source, place, call).bytes
  })
}

fn echo(source: Source, place: Place, call: Call) -> Text {
  match place {
    :in_text => text_of(source, call) else ""
    :in_header => header_safe(text_of(source, call) else "")
    :in_json_string => escaped(text_of(source, call) else "")
    :as_json_value => json_of(source, call) else "null"
  }
}

fn text_of(source: Source, call: Call) -> Text? {
  match source {
    :method => call.method
    :path => call.path
    :segment(at) => call.segments[at]
    :segments_from(at) => call.segments[at..].join("/")
    :query(name) => call.params.get(name)
    :header(name) => call.headers.get(name)
    :body => call.body
    :field(path) => {
      value = try call.field(path)
      if value is :text(text) { text } else { value.json() }
    }
  }
}

fn json_of(source: Source, call: Call) -> Text? {
  if source is :field(path) { return call.field(path)?.json() }
  if source is :body and call.fields is some(whole) { return whole.json() }
  json.quote(try text_of(source, call))
}

// Percent-encodes what a header can't hold, so that a call can't add a line to its reply.
fn header_safe(text: Str) -> Text {
  var out = ""
  for byte in text.bytes {
    if ' ' <= byte <= '~' { out.push(byte) } else { out.add("%{Int(byte).hex(2).upper_ascii()}") }
  }

  out
}
