// A tester's request as plain data, and the parts of it that stubs look at.
import json
import ./bodies { fields_of, params_of }
import ./conditions { Value }
import ./fields { Fields, comparable }
import ./matching { Subject }
import ./paths

pub data Call {
  method: Text,
  path: Text,  // as it was sent, below the tester's base URL
  segments: List<Text>,
  query: Text,
  params: Map<Text, Text>,   // the query, decoded
  headers: Map<Text, Text>,  // by name in lower case
  body: Text,
  fields: Fields?,  // the body, if it's JSON or a form
}

// A header that's sent on several lines counts as one, with its values joined by commas.
pub fn Call.new(method: Str, target: Str, header_lines: [(Str, [u8])], body: [u8]) -> Call {
  claim result.method == method
  claim not result.path.has('?')
  claim target == result.path + "?" + result.query or (target == result.path and result.query == "")
  claim result.segments == paths.segments_of(result.path)
  claim every name: Text {
    result.headers.get(name).map(value => value.bytes) == sent_as(name, header_lines)
  }

  claim result.body.is_empty() == body.is_empty()
  claim identical(result.fields, fields_of(body, result.headers))

  var headers = Map<Text, Text>()
  for at, (name, sent) in header_lines {
    invariant every done: Text {
      headers.get(done).map(text => text.bytes) == sent_as(done, header_lines[..at])
    }

    (key, value) = (name.lower_ascii(), header_text(sent))
    headers[key] = if headers.get(key) is some(earlier) { "{earlier}, {value}" } else { value }
  }

  (path, query) = target.cut('?')
  fields = fields_of(body, headers)
  Call {
    method,
    path,
    segments: paths.segments_of(path),
    query: query else "",
    params: params_of(query else ""),
    headers,
    body: body.utf8_lossy(),
    fields,
  }
}

// Browsers send a header as Latin-1, and most scripts as UTF-8. Nothing says which it is.
fn header_text(sent: [u8]) -> Text {
  claim if sent.utf8() is not none { result.bytes == sent }

  if sent.utf8() is some(text) { text } else { Text.from_latin1(sent) }
}

// The value that these lines give a header, whose name is in lower case.
spec fn sent_as(name: Str, lines: [(Str, [u8])]) -> [u8]? {
  (last_name, sent) = lines.last() else return none
  earlier = sent_as(name, lines[..lines.size - 1])
  if last_name.lower_ascii() != name { return earlier }
  value = header_text(sent)
  if earlier is some(start) { start + ", " + value.bytes } else { value.bytes }
}

pub fn Call.field(self, path: Str) -> read json.Tree? { (try @fields).get(path) }

pub fn Call.value_of(self, subject: Subject) -> Value? {
  match subject {
    :method => Value { text: @method }
    :query(name) => Value { text: try @params.get(name) }
    :header(name) => Value { text: try @headers.get(name) }
    :field(path) => comparable(try @field(path))
    :scenario(_) => none  // That's in the store, and not in the call.
  }
}
