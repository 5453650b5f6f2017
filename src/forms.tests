// Forms, written out as a browser or curl sends them.

pub const url_encoded_type = "application/x-www-form-urlencoded"

const boundary = "----WebKitFormBoundary7MA4YWxkTrZu0gW"

pub const multipart_type = "multipart/form-data; boundary={boundary}"

pub data Part { name: Text, file_name: Text?, content: List<u8> }

pub fn text(name: Str, value: [u8]) -> Part { Part { name, file_name: none, content: value } }

pub fn file(name: Str, file_name: Str, content: [u8]) -> Part { Part { name, file_name, content } }

// `multipart.encode` can't write an empty file input, or a value that isn't UTF-8.
pub fn multipart_body(parts: [Part]) -> List<u8> {
  var body = List<u8>()
  for part in parts {
    body.extend("--{boundary}\r\nContent-Disposition: form-data; name={quoted(part.name)}")
    if part.file_name is some(name) {
      body.extend("; filename={quoted(name)}\r\nContent-Type: application/octet-stream")
    }

    body.extend(concat(["\r\n\r\n", part.content, "\r\n"]))
  }

  body.extend("--{boundary}--\r\n")
  body
}

fn quoted(name: Str) -> Text { `"` + name.replace(`"`, "%22").replace("\n", "%0A") + `"` }
