// What a stub can ask of one value in a call.
import json

// Only a body has values that aren't strings. Their text is JSON, or says "a list" or "an object".
pub data Value { text: Text, is_string: Bool = true }

pub fn Value.json(self) -> Text {
  if @is_string { json.quote(@text) } else { @text }
}

pub type Prefix = Text where it.size > 0

pub type Condition = exactly(Value) | starts_with(Prefix) | present | absent

// README.md's conditions, word for word. `got` is none if the call lacks the value.
pub spec fn Condition.holds_for(self, got: Value?) -> Bool {
  match self {
    :exactly(wanted) => got == wanted
    :starts_with(start) => got is some(value) and value.is_string and value.text.starts_with(start)
    :present => got is not none
    :absent => got is none
  }
}

pub fn Condition.allows(self, got: read Value?) -> Bool {
  claim result == @holds_for(got)

  value = got else return self is :absent
  match self {
    :exactly(wanted) => value == wanted
    :starts_with(start) => value.is_string and value.text.starts_with(start)
    :present => true
    :absent => false
  }
}
