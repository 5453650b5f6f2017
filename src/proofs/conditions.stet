// Steps that show when one condition allows all that another does.
part of conditions

// Whatever meets this condition meets `wide`.
pub spec fn Condition.implies(self, wide: Condition) -> Bool {
  match self {
    :exactly(value) => wide.holds_for(value)
    :one_of(choices) => every value in choices.distinct { wide.holds_for(value) }
    :starts_with(text) =>
      wide is :present or (wide is :starts_with(start) and text.starts_with(start))
    :present | :absent => wide == self
  }
}

// Returns what meets `narrow`, and only meets `wide` if `narrow` implies it.
pub fn telling_value(wide: Condition, narrow: Condition) -> Value? {
  claim never panics
  claim narrow.holds_for(result)
  claim if wide.holds_for(result) { narrow.implies(wide) }

  match narrow {
    :exactly(value) => value
    :one_of(choices) =>
      choices.distinct.first_where(value => not wide.allows(value)) else choices.distinct[0]
    :starts_with(start) => telling_string(wide, start)
    :present => telling_string(wide, "")
    :absent => none
  }
}

// Returns `start`, with enough after it to differ from any exact value that `wide` has.
fn telling_string(wide: Condition, start: Str) -> Value {
  require start.size <= max_bytes

  claim never panics
  claim result.is_string and result.text.starts_with(start)
  claim if wide is :exactly(_) | :one_of(_) {
    not wide.holds_for(result)
  } else {
    result.text == start
  }

  match wide {
    :exactly(value) => Value { text: unlike_all(start, [value]) }
    :one_of(choices) => Value { text: unlike_all(start, choices.distinct) }
    :starts_with(_) | :present | :absent => Value { text: start }
  }
}

// Each letter that's added differs from what one of the values has there.
fn unlike_all(start: Str, values: [Value]) -> Text {
  require start.size <= max_bytes, values.size <= max_choices

  claim never panics
  claim result.starts_with(start) and every value in values { value.text != result }

  var text = copy start
  for at, value in values {
    invariant text.starts_with(start) and text.size == start.size + at
    invariant every done in 0..at {
      values[done].text.get(start.size + done) != text[start.size + done]
    }

    text.push(if value.text.get(text.size) == 'a' { 'b' } else { 'a' })
  }

  text
}

// A condition that's implied by one of its own kind has more values or a shorter text, or is the
// same.
pub proof fn looser_of_a_kind(wide: Condition, narrow: Condition) {
  require narrow.implies(wide)

  claim if narrow is :one_of(_) { wide is not :exactly(_) }
  claim if narrow is :one_of(few) and wide is :one_of(many) {
    few.distinct.size < many.distinct.size
      or (few.distinct.size == many.distinct.size and wide.implies(narrow))
  }

  if narrow is :one_of(few) and wide is :one_of(many) {
    pigeonhole(few.distinct, value => value, many.distinct)
  }
}

proof fn implied_both_ways(a: Condition, b: Condition) {
  claim (a.implies(b) and b.implies(a))
    == if a is :one_of(own) and b is :one_of(others) {
      own.distinct == others.distinct
    } else {
      a == b
    }

  if a.implies(b) and b.implies(a) and a is :one_of(own) and b is :one_of(others) {
    same_members_sorted(own.distinct, others.distinct, (x, y) => x < y)
  }
}
