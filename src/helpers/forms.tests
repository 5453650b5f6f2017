// Forms, written out as a browser or curl sends them.

pub const url_encoded_type = "application/x-www-form-urlencoded"

const usual_boundary = "----WebKitFormBoundary7MA4YWxkTrZu0gW"

pub const multipart_type = "multipart/form-data; boundary={usual_boundary}"

// This is for parts that may contain the usual boundary, as drawn ones can.
pub fn multipart_type_for(parts: [Part]) -> Text {
  "multipart/form-data; boundary={boundary_for(parts)}"
}

// A sender has to choose a boundary that's in none of the parts.
fn boundary_for(parts: [Part]) -> Text {
  var boundary: Text = usual_boundary, tries = 0
  while parts.any(part => part.content.contains(boundary)) {
    tries += 1
    boundary = "{usual_boundary}{tries}"
  }

  boundary
}

pub data Part { name: Text, file_name: Text?, content: List<u8> }

pub fn text(name: Str, value: [u8]) -> Part { Part { name, file_name: none, content: value } }

pub fn file(name: Str, file_name: Str, content: [u8]) -> Part { Part { name, file_name, content } }

// `multipart.encode` can't write an empty file input, or a value that isn't UTF-8.
pub fn multipart_body(parts: [Part]) -> List<u8> {
  boundary = boundary_for(parts)
  var body = List<u8>()
  for part in parts {
    body.extend("--{boundary}\r\nContent-Disposition: form-data; name={quoted(part.name)}")
    if part.file_name is some(name) {
      body.extend("; filename={quoted(name)}\r\nContent-Type: application/octet-stream")
    }

    body.extend(concat(["\r\n\r\n", part.content, "\r\n"]))
  }

  body.extend("--{boundary}--\r\n")
  body
}

fn quoted(name: Str) -> Text {
  `"` + name.replace(`"`, "%22").replace("\r", "%0D").replace("\n", "%0A") + `"`
}

// There are few of these, so that names often repeat.
pub table Name | text: Str {
  lower        | "user"
  upper        | "User"
  dotted       | "a.b[0]"
  accented     | "prénom"
  marked       | ` a&b=c;"d"+\%41`
}

pub type Input = typed(Name, List<u8>) | chosen(Name, Name, List<u8>) | left_empty(Name)

pub fn Input.part(self) -> Part {
  match self {
    :typed(name, value) => text(name.text, value)
    :chosen(name, file_name, content) => file(name.text, file_name.text, content)
    :left_empty(name) => file(name.text, "", "")
  }
}

// A URL-encoded form has a file's name in place of the file.
pub fn Input.pair(self) -> Text? {
  match self {
    :typed(name, value) => "{name.text.percent_encode()}={value.percent_encode()}"
    :chosen(name, file_name, _) => "{name.text.percent_encode()}={file_name.text.percent_encode()}"
    :left_empty(_) => none
  }
}
