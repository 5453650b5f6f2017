// What a stub can ask of one value in a call.
part proofs/conditions

import json

// Only a body has values that aren't strings. Their text is JSON, or says "a list" or "an object".
pub data Value { text: Text, is_string: Bool = true }
pub Value is Ordered

pub fn Value.json(self) -> Text {
  if @is_string { json.quote(@text) } else { @text }
}

pub const max_choices = 32

// for all of a stub's names and values together, since every call is compared with them
pub const max_bytes = 8192

pub type Prefix = Text where 1 <= it.size <= max_bytes

// `listed` is as the author wrote it, for a miss to show. Nothing else depends on order or repeats.
pub data Choices { distinct: List<Value>, listed: List<Value> }
  where 2 <= distinct.size <= max_choices
    and every at in 1..distinct.size { distinct[at - 1] < distinct[at] }

pub type Condition = exactly(Value) | one_of(Choices) | starts_with(Prefix) | present | absent

// With just one distinct value, this is that exact value.
pub fn one_of(take listed: List<Value>) -> Condition {
  require 1 <= listed.size <= max_choices

  claim result.is_one_of(listed)

  var distinct = listed.sorted()
  distinct.dedup()
  if distinct.size == 1 { :exactly(distinct[0]) } else { :one_of(Choices { distinct, listed }) }
}

pub spec fn Condition.is_one_of(self, listed: [Value]) -> Bool {
  match self {
    :exactly(wanted) => listed.size >= 1 and every value in listed { value == wanted }
    :one_of(choices) => choices.listed == listed
      and (every value in listed { choices.distinct.has(value) })
      and every value in choices.distinct { listed.has(value) }
    :starts_with(_) | :present | :absent => false
  }
}

// README.md's conditions, word for word. `got` is none if the call lacks the value.
pub spec fn Condition.holds_for(self, got: Value?) -> Bool {
  match self {
    :exactly(wanted) => got == wanted
    :one_of(choices) => got is some(value) and choices.distinct.has(value)
    :starts_with(start) => got is some(value) and value.is_string and value.text.starts_with(start)
    :present => got is not none
    :absent => got is none
  }
}

pub inline fn Condition.allows(self, got: read Value?) -> Bool {
  claim result == @holds_for(got)

  value = got else return self is :absent
  match self {
    :exactly(wanted) => value == wanted
    :one_of(choices) => choices.distinct.has(value)
    :starts_with(start) => value.is_string and value.text.starts_with(start)
    :present => true
    :absent => false
  }
}

// Returns whether the two allow the very same values, however they were written.
pub fn Condition.is_same_as(self, other: Condition) -> Bool {
  claim result == (@implies(other) and other.implies(self))

  proof implied_both_ways(self, other)
  if self is :one_of(own) and other is :one_of(others) { return own.distinct == others.distinct }
  self == other
}
