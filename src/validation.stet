// What the checks on a stub's conditions and on its reply have in common.
import error

// Returns the refusal of a stub, which blames that field of its definition.
pub fn invalid(field: Str, take why: error.Sentence) -> error.Error {
  error.with_field(error.bad_request(why, code: "bad_stub"), field)
}

const token_bytes =
  ascii_set_where(c => c.is_letter() or c.is_digit() or "!#$%&'*+-.^_`|~".bytes.has(c))

pub fn is_header_name(name: Str) -> Bool {
  not name.is_empty() and name.bytes.all(c => token_bytes.has(c))
}

pub fn is_header_value(value: Str) -> Bool {
  value == value.trim() and value.bytes.all(c => c == '\t' or (c >= ' ' and c != 0x7f))
}
