// Why no stub matched a call: the closest stubs, and the conditions that each failed.
import json { Json }
import ./call { Call }
import ./matching { Candidate, Facts, Matcher, Subject }
import ./paths { Part, Pattern }

const max_closest = 5

data Explanation is Json { error: Text, message: Text, closest: List<Miss> }
data Miss is Json { stub: Int, path: Text, failed: List<Failure> }

// `got` is null if the call had no such header or field. If the header may have been sent, though
// the server couldn't see it, there's a `note`.
data Failure { condition: Text, name: Text??, wanted: Text, got: Text?, note: Text?? = none }
Failure is Json { writes_null = true }

// Says whether a header would be missing from the call even if the tester had sent it.
pub type IsUnseen = fn(Str) -> Bool

// Returns the body of the reply to a call that none of `stubs` matches.
pub fn explain(stubs: [Candidate], call: Call, facts: Facts, is_unseen: IsUnseen) -> Text {
  claim json.try_decode<Explanation>(result) is some(told)
    and told.error == "no_match"
    and told.closest.size == closest(stubs, facts).size
    and every at, stub in closest(stubs, facts) {
      is_miss_of(told.closest[at], stub, call, facts, is_unseen)
    }

  json.encode(Explanation {
    error: "no_match",
    message: "no stub matches {call.method} {call.path}",
    closest: closest(stubs, facts).map(stub => miss(stub, call, facts, is_unseen)),
  })
}

// The nearest path comes first, then the fewest failed conditions, and then the oldest.
spec fn is_closer(a: Candidate, b: Candidate, facts: Facts) -> Bool {
  (a_distance, b_distance) = (
    distance_between(a.matcher.path, facts.segments),
    distance_between(b.matcher.path, facts.segments),
  )
  (a_failures, b_failures) = (unmet(a.matcher, facts).size, unmet(b.matcher, facts).size)
  if a_distance != b_distance { return a_distance < b_distance }
  if a_failures != b_failures { return a_failures < b_failures }
  a.id < b.id
}

fn closest(stubs: [Candidate], facts: Facts) -> List<Candidate> {
  claim result.size == min(stubs.size, 5)
  claim every listed in result {
    any stub in stubs { identical(stub, listed) }
  }

  claim if stubs.all_distinct(stub => stub.id) {
    every later in 0..result.size {
      every earlier in 0..later { is_closer(result[earlier], result[later], facts) }
    }
  }

  // A stub that's left out is further than all that are listed.
  claim every stub in stubs {
    (any listed in result { listed.id == stub.id })
      or every listed in result { is_closer(listed, stub, facts) }
  }

  var scored = stubs.map(stub => {
    distance = distance_between(stub.matcher.path, facts.segments)
    ((distance, failed_subjects(stub.matcher, facts).size, stub.id), copy stub)
  })

  scored.sort_by(each => each.0)
  scored.first_items(max_closest).map(each => copy each.1)
}

fn failed_subjects(matcher: Matcher, facts: Facts) -> List<Subject> {
  claim every subject: Subject {
    result.has(subject)
      == (matcher.conditions.get(subject) is some(wanted) and facts.values.get(subject) != wanted)
  }

  claim result == unmet(matcher, facts)

  matcher.conditions.keys()
    .filter(subject => facts.values.get(subject) != matcher.conditions.get(subject))
}

fn miss(stub: Candidate, call: Call, facts: Facts, is_unseen: IsUnseen) -> Miss {
  // A stub is never listed without a reason.
  claim result.failed.is_empty() == stub.matcher.is_for(facts)
  claim is_miss_of(result, stub, call, facts, is_unseen)

  pattern = stub.matcher.path
  var failed = List<Failure>()
  if not pattern.fits(facts.segments) {
    failed.push(Failure { condition: "path", name: none, wanted: pattern.text, got: call.path })
  }

  spec first = failed.size
  spec before = failed
  subjects = failed_subjects(stub.matcher, facts)
  for done, subject in subjects {
    invariant failed.size == first + done and failed[..first] == before
    invariant every at in 0..done {
      stub.matcher.conditions.get(subjects[at]) is some(value)
        and is_failure_of(
          failed[first + at],
          subjects[at],
          value,
          facts.values.get(subjects[at]),
          is_unseen,
        )
    }

    wanted = stub.matcher.conditions[subject]
    failed.push(failure(subject, wanted, facts.values.get(subject), is_unseen))
  }

  Miss { stub: stub.id, path: pattern.text, failed }
}

// A miss lists the path if it doesn't fit, then each condition that isn't met, and nothing else.
spec fn is_miss_of(
  shown: Miss,
  stub: Candidate,
  call: Call,
  facts: Facts,
  is_unseen: IsUnseen,
) -> Bool {
  (pattern, subjects) = (stub.matcher.path, unmet(stub.matcher, facts))
  first = if pattern.describes(facts.segments) { 0 } else { 1 }
  shown.stub == stub.id
    and shown.path == pattern.text
    and shown.failed.size == first + subjects.size
    and (first == 0
      or shown.failed[0]
        == Failure { condition: "path", name: none, wanted: pattern.text, got: call.path })
    and every at, subject in subjects {
      stub.matcher.conditions.get(subject) is some(wanted)
        and is_failure_of(
          shown.failed[first + at],
          subject,
          wanted,
          facts.values.get(subject),
          is_unseen,
        )
    }
}

spec fn unmet(matcher: Matcher, facts: Facts) -> [Subject] {
  matcher.conditions.keys()
    .filter(subject => facts.values.get(subject) != matcher.conditions.get(subject))
}

spec fn is_failure_of(
  shown: Failure,
  subject: Subject,
  wanted: Str,
  got: Str?,
  is_unseen: IsUnseen,
) -> Bool {
  is_named = match subject {
    :method => shown.condition == "method" and shown.name is none
    :header(name) => shown.condition == "header" and shown.name == some(some(name))
    :field(path) => shown.condition == "body" and shown.name == some(some(path))
    :scenario(name) => shown.condition == "scenario" and shown.name == some(some(name))
  }

  needs_note = subject is :header(name) and got is none and is_unseen(name)
  is_named
    and shown.wanted == wanted
    and (if got is some(value) {
      shown.got is some(text) and stands_for(text, value)
    } else {
      shown.got is none
    })
    and if needs_note { shown.note is some(some(note)) and note != "" } else { shown.note is none }
}

// A value is shown whole if it has up to 8 KB, and otherwise as much of it as fits, and a mark.
spec fn stands_for(shown: Str, value: Str) -> Bool {
  if value.size <= 8 * 1024 { return shown == value }
  kept = shown.size - "…".size
  8 * 1024 - 4 < kept <= 8 * 1024 and shown.bytes == value.bytes[..kept] + "…".bytes
}

fn failure(subject: Subject, wanted: Str, got: Str?, is_unseen: IsUnseen) -> Failure {
  claim is_failure_of(result, subject, wanted, got, is_unseen)

  (condition, name): (Text, Text??) = match subject {
    :method => ("method", none)
    :header(header) => ("header", some(some(header)))
    :field(path) => ("body", some(some(path)))
    :scenario(scenario) => ("scenario", some(some(scenario)))
  }

  if got is none and subject is :header(header) and is_unseen(header) {
    return Failure { condition, name, wanted, got: none, note: some(some(note_about(header))) }
  }

  Failure { condition, name, wanted, got: got.map(shortened) }
}

fn note_about(header: Str) -> Text {
  by_proxy = "call through a dev proxy that removes Origin"
  advice = match header {
    "authorization" => "send a bearer token, or {by_proxy}"
    "cookie" => by_proxy
    else => "{by_proxy}, or, if it's your app's own header, have it added to BROWSER_HEADERS"
  }

  "The server can't see this header on a call whose Origin is another site, so {advice}."
}

const max_shown_bytes = 8192

fn shortened(value: Str) -> Text {
  if value.size <= max_shown_bytes { value } else { "{value.first_bytes(max_shown_bytes)}…" }
}

// What it costs to turn a path into one that fits. A typo is nearer than a forgotten prefix, such
// as /api, and that's nearer than another word altogether.
const typo_cost = 1
const gap_cost = 2
const other_word_cost = 3

// The least that it costs to turn the first `m` parts into the first `n` segments, by NOTES.md's
// prices.
spec fn edits(parts: [Part], m: Int, segments: [Text], n: Int) -> Int {
  claim result >= 0
  decreases m + n

  if m <= 0 or n <= 0 or m > parts.size or n > segments.size { return 2 * (max(m, 0) + max(n, 0)) }
  swap = match parts[m - 1] {
    :literal(text) => if text == segments[n - 1] {
      0
    } else if is_typo(text, segments[n - 1]) {
      1
    } else {
      3
    }
    :param(_) => if segments[n - 1] == "" { 1 } else { 0 }
  }

  gap = 2 + min(edits(parts, m - 1, segments, n), edits(parts, m, segments, n - 1))
  min(swap + edits(parts, m - 1, segments, n - 1), gap)
}

// The edit distance in segments.
fn distance_between(pattern: Pattern, segments: [Text]) -> Int {
  spec parts = pattern.parts
  spec seen = min(segments.size, 64)
  claim if pattern.is_open {
    (any n in 0..=seen { result == edits(parts, parts.size, segments, n) })
      and every n in 0..=seen { result <= edits(parts, parts.size, segments, n) }
  } else {
    result == edits(parts, parts.size, segments, seen) + 2 * (segments.size - seen)
  }

  // So a stub whose path fits is never listed after one whose path doesn't.
  claim if parts.size <= paths.max_parts { (result == 0) == pattern.describes(segments) }

  // No pattern has parts for a longer path's last segments, so they can only be gaps or its `*`.
  compared = segments.first_items(2 * paths.max_parts)

  // costs[n] is the distance from the parts so far to the first n segments.
  var costs = List.filled_by(compared.size + 1, n => n * gap_cost)
  for done, part in pattern.parts {
    invariant costs.size == compared.size + 1
    invariant every n in 0..costs.size { costs[n] == edits(parts, done, segments, n) }

    var diagonal = costs[0]
    costs[0] += gap_cost
    for at, segment in compared {
      invariant costs.size == compared.size + 1
      invariant diagonal == edits(parts, done, segments, at)
      invariant every n in 0..=at { costs[n] == edits(parts, done + 1, segments, n) }
      invariant every n in at + 1..costs.size { costs[n] == edits(parts, done, segments, n) }

      swapped = diagonal + swap_cost(part, segment)
      diagonal = costs[at + 1]
      costs[at + 1] = min(swapped, min(costs[at], diagonal) + gap_cost)
    }
  }

  prove every n in 0..=seen {
    (edits(parts, parts.size, segments, n) == 0)
      == (n == parts.size and all_fit(parts, segments, n))
  } by {
    is_free_just_if_it_fits(parts, parts.size, segments, n)
  }

  if pattern.is_open {
    return costs.min() else panic("there's a cost for no segments")
  }

  costs[compared.size] + (segments.size - compared.size) * gap_cost
}

spec fn all_fit(parts: [Part], segments: [Text], n: Int) -> Bool {
  n <= parts.size and n <= segments.size and every at in 0..n { parts[at].fits(segments[at]) }
}

proof fn is_free_just_if_it_fits(parts: [Part], m: Int, segments: [Text], n: Int) {
  require 0 <= m <= parts.size, 0 <= n <= segments.size
  claim (edits(parts, m, segments, n) == 0) == (m == n and all_fit(parts, segments, n))

  if m > 0 and n > 0 { is_free_just_if_it_fits(parts, m - 1, segments, n - 1) }
}

fn swap_cost(part: Part, segment: Str) -> Int {
  if part.fits(segment) { return 0 }
  match part {
    :literal(text) if not is_typo(text, segment) => other_word_cost
    else => typo_cost
  }
}

// Two words are alike if, whatever their case, they differ in one run of up to two bytes, and have
// something else in common.
fn is_typo(a: Str, b: Str) -> Bool {
  (shorter, longer) = (min(a.size, b.size), max(a.size, b.size))
  if longer - shorter > 2 { return false }

  var start = 0, end = 0
  while start < shorter and a[start].lower_ascii() == b[start].lower_ascii() { start += 1 }
  while start + end < shorter
      and a[a.size - 1 - end].lower_ascii() == b[b.size - 1 - end].lower_ascii() {
    end += 1
  }

  start + end > 0 and longer - start - end <= 2
}
