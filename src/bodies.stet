// Reading a call's body, as JSON or as a form.
import json
import multipart
import streams
import system
import url
import ./fields { Fields }

// JSON is recognized whatever its content type, since curl and fetch both mislabel it by default.
pub fn fields_of(body: [u8], headers: Map<Text, Text>) -> Fields? {
  // A body that begins as JSON does is never read as a URL-encoded form.
  claim if result is some(:flat(_)) and begins_with_bracket(body) {
    headers.get("content-type") is some(label)
      and label.cut(';').0.trim().lower_ascii() == "multipart/form-data"
  }

  tree = json.parse(body).tree() catch _ { return :flat(form_fields(try form_of(body, headers))) }
  :nested(tree)
}

spec fn begins_with_bracket(body: [u8]) -> Bool {
  any at in 0..body.size {
    body[at] is '{' | '[' and every blank in 0..at { body[blank] is ' ' | '\t' | '\r' | '\n' }
  }
}

type FormKind = url_encoded | multipart

fn form_of(body: [u8], headers: Map<Text, Text>) -> Map<Text, Text>? {
  content_type = headers.get("content-type") else ""
  kind = try form_kind(content_type)
  if is_something_else(body, kind, headers.get("content-encoding") else "") { return none }

  match kind {
    :url_encoded => params_of(body.utf8_lossy())
    :multipart => parts_of(body, content_type) catch _ { return none }
  }
}

fn form_kind(content_type: Str) -> FormKind? {
  match content_type.cut(';').0.trim().lower_ascii() {
    "application/x-www-form-urlencoded" => :url_encoded
    "multipart/form-data" => :multipart
    else => none
  }
}

// Any bytes parse as a URL-encoded form. So a compressed body, or JSON with a slip in it, would
// seem to be a form that lacks its fields. But a real multipart form can begin with a bracket.
fn is_something_else(body: [u8], kind: FormKind, content_encoding: Str) -> Bool {
  is_compressed(body, content_encoding) or (kind is :url_encoded and looks_like_json(body))
}

const blanks = ascii_set(" \t\r\n")

fn looks_like_json(body: [u8]) -> Bool { body.get(body.skip(0, blanks)) is some('{' | '[') }

const gzip_start: [u8] = [0x1f, 0x8b]
const compressions: List<Text> = ["br", "compress", "deflate", "gzip", "zstd"]

// A body that's plain text isn't compressed, whatever its label says.
fn is_compressed(body: [u8], content_encoding: Str) -> Bool {
  is_labeled =
    content_encoding.split(',').any(coding => compressions.has(coding.trim().lower_ascii()))
  body.starts_with(gzip_start) or (is_labeled and body.utf8() is none)
}

fn form_fields(form: Map<Text, Text>) -> json.Tree {
  var fields = json.from_members([])
  for name, value in form { _ = fields.put(name, :text(value)) }
  fields
}

// Decodes a query or a URL-encoded form. If a name is repeated, its first value counts.
pub fn params_of(encoded: Str) -> Map<Text, Text> {
  var params = Map<Text, Text>()
  for pair in encoded.split('&') {  // One pair at a time, so that a large form takes little memory.
    for param in url.parse_query(pair) { _ = params.get_or_insert(param.name, param.value) }
  }

  params
}

// Decodes a multipart form in the same way, with each file's name as its value. Fails if the form
// is malformed, or is over the reader's limits on parts and their headers.
fn parts_of(body: [u8], content_type: Str) -> Map<Text, Text> {
  var form = multipart.form(content_type, max_files: system.no_limit)
  form.max_total_field_bytes = system.no_limit

  var files = List<(Int, multipart.FileHeader)>(), at: Size = 0
  while form.next_file(() => streams.next_from(body, edit at)) is some(file) {
    files.push((form.field_count(), file))
  }

  // The reader keeps texts apart from files, so put them back in the order they were sent.
  var sent = form.finish_as_bytes().map(((name, value)) => (copy name, value.utf8_lossy()))
  for (position, file) in reverse files {
    sent.insert(position, (file.field_name, file.client_file_name))
  }

  var parts = Map<Text, Text>()
  for (name, value) in take sent { _ = parts.get_or_insert(name, value) }
  parts
}
