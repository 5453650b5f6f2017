// Path patterns, such as /users/:id/files/*, and the paths that fit them.

pub const max_parts = 32

pub type Part = literal(Text) | param(Text)

// `is_open` says that the pattern ends in `*`, which stands for any number of segments, even none.
pub data Pattern { text: Text, parts: List<Part>, is_open: Bool }

pub type BadPattern =
  | has_brace
  | no_slash
  | has_query
  | inner_star
  | dot_segment
  | bad_name
  | repeated_name
  | too_long

// Splits a path, which begins with a slash, into its decoded segments. Empty ones are kept, so /a
// and /a/ differ, as they do on most real servers. A segment that can't be decoded stays as it is.
pub fn segments_of(path: Str) -> List<Text> { path.trim_prefix("/").split('/').map(decoded) }

fn decoded(segment: Str) -> Text { segment.percent_decode() else copy segment }

const name_bytes = ascii_set_where(c => c.is_letter() or c.is_digit() or c == '_' or c == '-')

fn is_name(name: Str) -> Bool {
  not name.is_empty() and name.bytes.all(c => name_bytes.has(c))
}

const separators = ascii_set(`/;\`)

// The server refuses a request whose decoded path has `.` or `..` between any of those separators.
fn has_dot_segment(literal: Str) -> Bool {
  literal.split_in(separators).any(piece => piece is "." | "..")
}

pub fn parse(text: Str) -> Pattern {
  claim if succeeds { result.text == text and result.is_valid() }

  // This comes first, since a brace explains the other faults of a template such as /a{?page}.
  if text.has('{') or text.has('}') { fail BadPattern.has_brace }
  rest = text.strip_prefix("/") else fail BadPattern.no_slash
  if rest.has('?') or rest.has('#') { fail BadPattern.has_query }

  var pattern = Pattern { text, parts: [], is_open: false }
  for segment in rest.split('/') {
    if pattern.is_open { fail BadPattern.inner_star }
    if segment == "*" {
      pattern.is_open = true
    } else if segment.strip_prefix(":") is some(name) {
      if not is_name(name) { fail BadPattern.bad_name }
      if pattern.position_of(name) is not none { fail BadPattern.repeated_name }
      pattern.parts.push(:param(name))
    } else {
      if segment.has('*') { fail BadPattern.inner_star }
      literal = decoded(segment)
      if has_dot_segment(literal) { fail BadPattern.dot_segment }
      pattern.parts.push(:literal(literal))
    }

    if pattern.parts.size > max_parts { fail BadPattern.too_long }
  }

  pattern
}

// Returns which segment of a path the parameter `name` stands for.
pub fn Pattern.position_of(self, name: Str) -> Size? {
  @parts.find_where(part => part is :param(own) and own == name)
}

pub fn Part.fits(self, segment: Str) -> Bool {
  match self {
    :literal(text) => segment == text
    :param(_) => not segment.is_empty()
  }
}

pub fn Pattern.fits(self, segments: [Text]) -> Bool {
  claim result == @describes(segments)

  if segments.size < @parts.size or (segments.size > @parts.size and not @is_open) { return false }
  for at, part in @parts {
    if not part.fits(segments[at]) { return false }
  }

  true
}

pub spec fn Pattern.describes(self, segments: [Text]) -> Bool {
  (segments.size == @parts.size or (@is_open and segments.size > @parts.size))
    and every at in 0..@parts.size {
      match @parts[at] {
        :literal(text) => segments[at] == text
        :param(_) => segments[at] != ""
      }
    }
}

// What's true of every pattern that's parsed. No path would fit one with no parts and no `*`.
pub spec fn Pattern.is_valid(self) -> Bool { @parts.size <= 32 and (@is_open or @parts.size >= 1) }

// Returns whether every path that fits `other` fits this pattern too.
pub fn Pattern.covers(self, other: Pattern) -> Bool {
  sizes_fit = if @is_open {
    other.parts.size >= @parts.size
  } else {
    other.parts.size == @parts.size and not other.is_open
  }

  if not sizes_fit { return false }
  for at, part in @parts {
    is_covered = match other.parts[at] {
      :literal(text) => part.fits(text)
      :param(_) => part is :param(_)
    }

    if not is_covered { return false }
  }

  true
}
