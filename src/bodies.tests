import codec
import ./helpers/calls { field, posted, spelled, uploaded }
import ./helpers/forms

test "a form's fields are strings" {
  form = "application/x-www-form-urlencoded; charset=utf-8"
  expect field("name=ann+lee&n=1&name=bo", "name", form) == `"ann lee"`
  expect field(`{"n":1}`, "n", form) == "1"
  expect field("name=ann", "name", "text/plain") is none
}

test "a body that isn't valid JSON has no fields" {
  expect field(each("", `{"n":1`, `{"n":1,"n":1}`), "n") is none
}

test "a form has the same fields, whether it's multipart or URL-encoded" (
  inputs: List<forms.Input>,
) {
  encoded = posted(forms.url_encoded_type, inputs.filter_map(input => input.pair()).join("&"))
  expect encoded.fields is not none
  expect uploaded(inputs.map(input => input.part())).fields?.json() == encoded.fields?.json()
}

test "a multipart form that's cut off anywhere has no fields" (inputs: [forms.Input; 3]) {
  parts = inputs.map(input => input.part())
  (content_type, body) = (forms.multipart_type_for(parts), forms.multipart_body(parts))
  whole = body.size - "\r\n".size
  for size in 0..=whole {
    expect (posted(content_type, body[..size]).fields is none) == (size < whole)
  }
}

test "a multipart form's text can fill the whole body" {
  long = "a".repeat(1_999_000)
  expect uploaded([forms.text("a", long)]).field("a")?.as_text() is some(text) and text == long
}

test "a multipart form can have 1,000 parts, and 8 KB of headers in each" {
  part = each(forms.text("a", "b"), forms.file("a", "b", "c"))
  expect uploaded(List.filled(1000, part)).fields?.json() == `{"a":"b"}`
  expect uploaded(List.filled(1001, part)).fields is none
  expect uploaded([forms.Part { ..part, name: "a".repeat(8000) }]).fields is not none
  expect uploaded([forms.Part { ..part, name: "a".repeat(8192) }]).fields is none
}

test "a multipart form is malformed if parsers could disagree about a name or a charset" {
  user = forms.text("user", "ann")
  for name in [""[..], "\u{fffd}", "=?a", `a\\b`] {
    expect uploaded([user, forms.text(name, "")]).fields is none
  }

  expect uploaded([user, forms.text("_charset_", "utf-16")]).fields is none
  expect posted("{forms.multipart_type}; charset=utf-16", forms.multipart_body([user])).fields
    is none
}

test "a multipart form's bytes that aren't UTF-8 become U+FFFD, unless it says that they're Latin-1" {
  body = forms.multipart_body([forms.text("a", [0xe9])])
  expect posted(forms.multipart_type, body).field("a")?.as_text() == "\u{fffd}"
  expect posted("{forms.multipart_type}; charset=iso-8859-1", body).field("a")?.as_text() == "é"
}

// Any bytes at all would parse as a URL-encoded form. These are user=ann.
test "a compressed body isn't read, whatever its content type" {
  gzipped = "1f8b08000000000002032b2d4e2db24dcccb0300702c199d08000000"
  deflated = "789c2b2d4e2db24dcccb03000ece033a"
  (coding, hex) = each(("gzip", gzipped), ("", gzipped), ("Deflate", deflated))
  content_type = each(forms.url_encoded_type, forms.multipart_type, "application/json")
  body = codec.from_hex(hex) else panic("it's hex")
  expect posted(content_type, body, coding).fields is none
}

test "a body that isn't compressed is read, whatever its content encoding" {
  (plain, latin1) = (each("user=ann", `{"user":"ann"}`), concat(["user=ann&a=", [0xe9]]))
  for call in [
    posted(forms.url_encoded_type, plain, "gzip"),
    posted(forms.url_encoded_type, latin1, each("identity", "iso-8859-1")),
  ] {
    expect spelled(call, :field("user")) == `"ann"`
  }
}

// Anything can come before a multipart form's first boundary.
test "a multipart form isn't read if it seems compressed, but is if it begins as JSON does" {
  form = forms.multipart_body([forms.file("photo", "me.png", [0xff])])
  expect posted(forms.multipart_type, form, "gzip").fields is none
  expect posted(forms.multipart_type, concat([[0x1f, 0x8b], "\r\n", form])).fields is none
  expect posted(forms.multipart_type, concat([each("\{", "["), "\r\n", form])).fields?.json()
    == `{"photo":"me.png"}`
}

table Blank       | text: Str {
  space           | " "
  tab             | "\t"
  line_feed       | "\n"
  carriage_return | "\r"
}

// What can go wrong with an object or a list. Each number is a place after its first byte.
type Slip = cut_off(u8) | dropped(u8) | added(u8, u8) | repeated_name | too_deep

fn Slip.made_in(self, text: [u8]) -> List<u8> {
  match self {
    :cut_off(n) => text[..1 + Int(n) % text.size]
    :dropped(n) => {
      at = 1 + Int(n) % text.size
      concat([text[..at], text[min(at + 1, text.size)..]])
    }
    :added(n, byte) => {
      at = 1 + Int(n) % text.size
      concat([text[..at], [byte], text[at..]])
    }
    :repeated_name => concat([`{"n":1,"n":`, text, "}"])
    :too_deep => concat(["[".repeat(100), text, "]".repeat(100)])
  }
}

test "whatever is wrong with an object or a list, a form's label doesn't change how it's read" (
  blanks: List<Blank>,
  sample: json.Sample,
  is_list: Bool,
  slips: List<Slip>,
) {
  inner = sample.tree().json()
  var text = (if is_list { "[{inner}]" } else { "\{\"a\":{inner}}" }).into_bytes()
  for slip in slips { text = slip.made_in(text) }
  body = concat([blanks.map(blank => blank.text).join(""), text])
  expect posted(forms.url_encoded_type, body).fields?.json()
    == posted("application/json", body).fields?.json()
}

test "a form can begin with any other byte, and have brackets after that" {
  blanks = each("", " \t\r\n")
  for byte in 0..256 {
    call = posted(forms.url_encoded_type, concat([blanks, [u8(byte)], `{[&user=ann`]))
    is_form = not " \t\r\n\{[".bytes.has(u8(byte))
    expect spelled(call, :field("user")) == if is_form { some(`"ann"`) } else { none }
  }
}
