// Calls that are made without a server, for the tests of how one is read.
import ../call { Call }
import ../matching { Subject }
import ./forms

pub fn posted(content_type: Str, body: [u8], coding: Str = "") -> Call {
  Call("POST", "/", [("Content-Type", content_type), ("Content-Encoding", coding)], body)
}

pub fn uploaded(parts: [forms.Part]) -> Call {
  posted(forms.multipart_type_for(parts), forms.multipart_body(parts))
}

// Returns the call's value as a miss would show it.
pub fn spelled(call: Call, subject: Subject) -> Text? { subject.spell(try call.value_of(subject)) }

pub fn field(body: Str, path: Str, content_type: Str = "application/json") -> Text? {
  spelled(posted(content_type, body), :field(path))
}
