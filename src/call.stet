// A tester's request as plain data, and the parts of it that stubs look at.
import json
import multipart
import streams
import system
import url
import ./conditions { Value }
import ./matching { Subject }
import ./paths

pub data Call {
  method: Text,
  path: Text,  // as it was sent, below the tester's base URL
  segments: List<Text>,
  query: Text,
  params: Map<Text, Text>,   // the query, decoded
  headers: Map<Text, Text>,  // by name in lower case
  body: Text,
  fields: Fields?,  // the body, if it's JSON or a form
}

// JSON is nested. A form is flat, and is held as an object of strings.
pub type Fields = nested(json.Tree) | flat(json.Tree)

pub fn Fields.json(self) -> Text {
  match self {
    :nested(tree) | :flat(tree) => tree.json()
  }
}

// A header that's sent on several lines counts as one, with its values joined by commas.
pub fn Call.new(method: Str, target: Str, header_lines: [(Str, [u8])], body: [u8]) -> Call {
  claim result.method == method
  claim not result.path.has('?')
  claim target == result.path + "?" + result.query or (target == result.path and result.query == "")
  claim result.segments == paths.segments_of(result.path)
  claim every name: Text {
    result.headers.get(name).map(value => value.bytes) == sent_as(name, header_lines)
  }

  claim result.body.is_empty() == body.is_empty()
  claim identical(result.fields, fields_of(body, result.headers))

  var headers = Map<Text, Text>()
  for at, (name, sent) in header_lines {
    invariant every done: Text {
      headers.get(done).map(text => text.bytes) == sent_as(done, header_lines[..at])
    }

    (key, value) = (name.lower_ascii(), header_text(sent))
    headers[key] = if headers.get(key) is some(earlier) { "{earlier}, {value}" } else { value }
  }

  (path, query) = target.cut('?')
  fields = fields_of(body, headers)
  Call {
    method,
    path,
    segments: paths.segments_of(path),
    query: query else "",
    params: params_of(query else ""),
    headers,
    body: body.utf8_lossy(),
    fields,
  }
}

// Browsers send a header as Latin-1, and most scripts as UTF-8. Nothing says which it is.
fn header_text(sent: [u8]) -> Text {
  claim if sent.utf8() is not none { result.bytes == sent }

  if sent.utf8() is some(text) { text } else { Text.from_latin1(sent) }
}

// The value that these lines give a header, whose name is in lower case.
spec fn sent_as(name: Str, lines: [(Str, [u8])]) -> [u8]? {
  (last_name, sent) = lines.last() else return none
  earlier = sent_as(name, lines[..lines.size - 1])
  if last_name.lower_ascii() != name { return earlier }
  value = header_text(sent)
  if earlier is some(start) { start + ", " + value.bytes } else { value.bytes }
}

// JSON is recognized whatever its content type, since curl and fetch both mislabel it by default.
fn fields_of(body: [u8], headers: Map<Text, Text>) -> Fields? {
  // A body that begins as JSON does is never read as a URL-encoded form.
  claim if result is some(:flat(_)) and begins_with_bracket(body) {
    headers.get("content-type") is some(label)
      and label.cut(';').0.trim().lower_ascii() == "multipart/form-data"
  }

  tree = json.parse(body).tree() catch _ { return :flat(form_fields(try form_of(body, headers))) }
  :nested(tree)
}

spec fn begins_with_bracket(body: [u8]) -> Bool {
  any at in 0..body.size {
    body[at] is '{' | '[' and every blank in 0..at { body[blank] is ' ' | '\t' | '\r' | '\n' }
  }
}

fn form_of(body: [u8], headers: Map<Text, Text>) -> Map<Text, Text>? {
  if is_compressed(body, headers.get("content-encoding") else "") { return none }

  content_type = headers.get("content-type") else ""
  match content_type.cut(';').0.trim().lower_ascii() {
    "application/x-www-form-urlencoded" if not looks_like_json(body) => params_of(body.utf8_lossy())
    "multipart/form-data" => parts_of(body, content_type) catch _ { return none }
    else => none
  }
}

const blanks = ascii_set(" \t\r\n")

// Any bytes parse as a URL-encoded form, so JSON with a slip in it would seem to have other fields.
fn looks_like_json(body: [u8]) -> Bool { body.get(body.skip(0, blanks)) is some('{' | '[') }

const gzip_start: [u8] = [0x1f, 0x8b]
const compressions: List<Text> = ["br", "compress", "deflate", "gzip", "zstd"]

// Any bytes parse as a URL-encoded form, so a compressed one would seem to lack its fields. A body
// that's plain text is only mislabeled.
fn is_compressed(body: [u8], content_encoding: Str) -> Bool {
  is_labeled =
    content_encoding.split(',').any(coding => compressions.has(coding.trim().lower_ascii()))
  body.starts_with(gzip_start) or (is_labeled and body.utf8() is none)
}

fn form_fields(form: Map<Text, Text>) -> json.Tree {
  var fields = json.from_members([])
  for name, value in form { _ = fields.put(name, :text(value)) }
  fields
}

// Decodes a query or a URL-encoded form. If a name is repeated, its first value counts.
fn params_of(encoded: Str) -> Map<Text, Text> {
  var params = Map<Text, Text>()
  for pair in encoded.split('&') {  // One pair at a time, so that a large form takes little memory.
    for param in url.parse_query(pair) { _ = params.get_or_insert(param.name, param.value) }
  }

  params
}

// Decodes a multipart form in the same way, with each file's name as its value. Fails if the form
// is malformed, or is over the reader's limits on parts and their headers.
fn parts_of(body: [u8], content_type: Str) -> Map<Text, Text> {
  var form = multipart.form(content_type, max_files: system.no_limit)
  form.max_total_field_bytes = system.no_limit

  var files = List<(Int, multipart.FileHeader)>(), at: Size = 0
  while form.next_file(() => streams.next_from(body, edit at)) is some(file) {
    files.push((form.field_count(), file))
  }

  // The reader keeps texts apart from files, so put them back in the order they were sent.
  var sent = form.finish_as_bytes().map(((name, value)) => (copy name, value.utf8_lossy()))
  for (position, file) in reverse files {
    sent.insert(position, (file.field_name, file.client_file_name))
  }

  var parts = Map<Text, Text>()
  for (name, value) in take sent { _ = parts.get_or_insert(name, value) }
  parts
}

pub fn Call.has_unread_body(self) -> Bool { @fields is none and not @body.is_empty() }

// Returns JSON's field at a path such as "items.0.name", or the form's that has that whole name. In
// either, `\.` is a dot inside a name.
pub fn Call.field(self, path: Str) -> read json.Tree? {
  match try @fields {
    :nested(tree) => descend(tree, steps_of(path))
    :flat(tree) => tree.get(path.replace(`\.`, "."))
  }
}

fn steps_of(path: Str) -> List<Text> {
  var steps = List<Text>(), step = ""
  for piece in path.split('.') {
    if piece.strip_suffix("\\") is some(start) {
      step += "{start}."
    } else {
      steps.push(replace(edit step, "") + piece)
    }
  }

  steps
}

pub fn is_field_path(path: Str) -> Bool { not path.is_empty() and not path.ends_with("\\") }

fn descend(tree: json.Tree, steps: [Text]) -> read json.Tree? {
  step = steps.first() else return tree
  inner = match tree {
    :list(items) => try items.get(try step.to_int())
    else => try tree.get(step)
  }

  descend(inner, steps[1..])
}

// Returns the value by which a body's field is compared, so that 1.0 equals 1 but not "1". A
// condition can't ask for a list or an object, so only their kind is given.
pub fn comparable(value: json.Tree) -> Value {
  text: Text = match value {
    :text(text) => text
    :list(_) => "a list"
    :object(_) => "an object"
    :number(number) => json.normalize(number.source) catch _ { panic("a number is valid JSON") }
    :null | :bool(_) => value.json()
  }

  Value { text, is_string: value is :text(_) }
}

pub fn Call.value_of(self, subject: Subject) -> Value? {
  match subject {
    :method => Value { text: @method }
    :query(name) => Value { text: try @params.get(name) }
    :header(name) => Value { text: try @headers.get(name) }
    :field(path) => comparable(try @field(path))
    :scenario(_) => none  // That's in the store, and not in the call.
  }
}
