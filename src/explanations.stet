// Why no stub matched a call: the closest stubs, and the conditions that each failed.
import json { Json }
import ./call { Call }
import ./conditions { Condition }
import ./distance { distance_between }
import ./matching { Candidate, Facts, Matcher, Subject }

const max_closest = 5

data Explanation is Json { error: Text, message: Text, closest: List<Miss> }
data Miss is Json { stub: Int, path: Text, failed: List<Failure> }

// `got` is null if the call had no such query name, header or field. If it may have been sent,
// though the server couldn't see the header or read the body, there's a `note`.
data Failure { condition: Text, name: Text??, wanted: Text, got: Text?, note: Text?? = none }
Failure is Json { writes_null = true }

// Says whether a header would be missing from the call even if the tester had sent it.
pub type IsUnseen = fn(Str) -> Bool

// Returns the body of the reply to a call that none of `stubs` matches.
pub fn explain(stubs: [Candidate], call: Call, facts: Facts, is_unseen: IsUnseen) -> Text {
  claim json.try_decode<Explanation>(result) is some(told)
    and told.error == "no_match"
    and told.closest.size == closest(stubs, facts).size
    and every at, stub in closest(stubs, facts) {
      is_miss_of(told.closest[at], stub, call, facts, is_unseen)
    }

  json.encode(Explanation {
    error: "no_match",
    message: "no stub matches {call.method} {call.path}",
    closest: closest(stubs, facts).map(stub => miss(stub, call, facts, is_unseen)),
  })
}

// The nearest path comes first, then the fewest failed conditions, and then the oldest.
spec fn is_closer(a: Candidate, b: Candidate, facts: Facts) -> Bool {
  (a_distance, b_distance) = (
    distance_between(a.matcher.path, facts.segments),
    distance_between(b.matcher.path, facts.segments),
  )
  (a_failures, b_failures) = (failure_count(a, facts), failure_count(b, facts))
  if a_distance != b_distance { return a_distance < b_distance }
  if a_failures != b_failures { return a_failures < b_failures }
  a.id < b.id
}

// The path isn't counted, and being off is.
spec fn failure_count(stub: Candidate, facts: Facts) -> Int {
  unmet(stub.matcher, facts).size + if stub.is_enabled { 0 } else { 1 }
}

fn closest(stubs: [Candidate], facts: Facts) -> List<Candidate> {
  claim result.size == min(stubs.size, 5)
  claim every listed in result {
    any stub in stubs { identical(stub, listed) }
  }

  claim if stubs.all_distinct(stub => stub.id) {
    every later in 0..result.size {
      every earlier in 0..later { is_closer(result[earlier], result[later], facts) }
    }
  }

  // A stub that's left out is further than all that are listed.
  claim every stub in stubs {
    (any listed in result { listed.id == stub.id })
      or every listed in result { is_closer(listed, stub, facts) }
  }

  var scored = stubs.map(stub => {
    distance = distance_between(stub.matcher.path, facts.segments)
    failures = failed_subjects(stub.matcher, facts).size + if stub.is_enabled { 0 } else { 1 }
    ((distance, failures, stub.id), copy stub)
  })

  scored.sort_by(each => each.0)
  scored.first_items(max_closest).map(each => copy each.1)
}

fn failed_subjects(matcher: Matcher, facts: Facts) -> List<Subject> {
  claim every subject: Subject {
    result.has(subject)
      == (matcher.conditions.get(subject) is some(wanted) and not facts.satisfies(subject, wanted))
  }

  claim result == unmet(matcher, facts)

  matcher.conditions.keys().filter(subject => not facts.meets(subject, matcher.conditions[subject]))
}

fn miss(stub: Candidate, call: Call, facts: Facts, is_unseen: IsUnseen) -> Miss {
  // A stub is never listed without a reason.
  claim result.failed.is_empty() == stub.can_answer(facts)
  claim is_miss_of(result, stub, call, facts, is_unseen)

  pattern = stub.matcher.path
  var failed = List<Failure>()
  if not pattern.fits(facts.segments) {
    failed.push(Failure { condition: "path", name: none, wanted: pattern.text, got: call.path })
  }

  spec first = failed.size
  spec before = failed
  subjects = failed_subjects(stub.matcher, facts)
  for done, subject in subjects {
    invariant failed.size == first + done and failed[..first] == before
    invariant every at in 0..done {
      stub.matcher.conditions.get(subjects[at]) is some(value)
        and is_failure_of(failed[first + at], subjects[at], value, facts, is_unseen)
    }

    wanted = stub.matcher.conditions[subject]
    failed.push(failure(subject, wanted, facts, is_unseen))
  }

  if not stub.is_enabled {
    failed.push(Failure { condition: "enabled", name: none, wanted: "true", got: "false" })
  }

  Miss { stub: stub.id, path: pattern.text, failed }
}

// A miss lists the path if it doesn't fit, then each condition that isn't met, then that the stub
// is off if it is, and nothing else.
spec fn is_miss_of(
  shown: Miss,
  stub: Candidate,
  call: Call,
  facts: Facts,
  is_unseen: IsUnseen,
) -> Bool {
  (pattern, subjects) = (stub.matcher.path, unmet(stub.matcher, facts))
  first = if pattern.describes(facts.segments) { 0 } else { 1 }
  shown.stub == stub.id
    and shown.path == pattern.text
    and shown.failed.size == first + failure_count(stub, facts)
    and (stub.is_enabled
      or shown.failed.last()
        == Failure { condition: "enabled", name: none, wanted: "true", got: "false" })
    and (first == 0
      or shown.failed[0]
        == Failure { condition: "path", name: none, wanted: pattern.text, got: call.path })
    and every at, subject in subjects {
      stub.matcher.conditions.get(subject) is some(wanted)
        and is_failure_of(shown.failed[first + at], subject, wanted, facts, is_unseen)
    }
}

spec fn unmet(matcher: Matcher, facts: Facts) -> [Subject] {
  matcher.conditions.keys().filter(
    subject => matcher.conditions.get(subject) is some(wanted)
      and not facts.satisfies(subject, wanted)
  )
}

spec fn is_failure_of(
  shown: Failure,
  subject: Subject,
  wanted: Condition,
  facts: Facts,
  is_unseen: IsUnseen,
) -> Bool {
  got = facts.values.get(subject)
  is_named = match subject {
    :method => shown.condition == "method" and shown.name is none
    :query(name) => shown.condition == "query" and shown.name == some(some(name))
    :header(name) => shown.condition == "header" and shown.name == some(some(name))
    :field(path) => shown.condition == "body" and shown.name == some(some(path))
    :scenario(name) => shown.condition == "scenario" and shown.name == some(some(name))
  }

  needs_note = got is none and match subject {
    :header(name) => is_unseen(name)
    :field(_) => facts.has_unread_body
    :method | :query(_) | :scenario(_) => false
  }

  is_named
    and shown.wanted == describe(subject, wanted)
    and (if got is some(value) {
      shown.got is some(text) and stands_for(text, subject.spell(value))
    } else {
      shown.got is none
    })
    and if needs_note { shown.note is some(some(note)) and note != "" } else { shown.note is none }
}

// A value is shown whole if it has up to 8 KB, and otherwise as much of it as fits, and a mark.
spec fn stands_for(shown: Str, value: Str) -> Bool {
  if value.size <= 8 * 1024 { return shown == value }
  kept = shown.size - "…".size
  8 * 1024 - 4 < kept <= 8 * 1024 and shown.bytes == value.bytes[..kept] + "…".bytes
}

fn failure(subject: Subject, asked: Condition, facts: Facts, is_unseen: IsUnseen) -> Failure {
  claim is_failure_of(result, subject, asked, facts, is_unseen)

  wanted = describe(subject, asked)
  got = facts.values.get(subject)
  (condition, name): (Text, Text??) = match subject {
    :method => ("method", none)
    :query(param) => ("query", some(some(param)))
    :header(header) => ("header", some(some(header)))
    :field(path) => ("body", some(some(path)))
    :scenario(scenario) => ("scenario", some(some(scenario)))
  }

  if got is none and subject is :header(header) and is_unseen(header) {
    return Failure { condition, name, wanted, got: none, note: some(some(note_about(header))) }
  }

  if got is none and subject is :field(_) and facts.has_unread_body {
    return Failure { condition, name, wanted, got: none, note: some(some(unread_body_note)) }
  }

  Failure { condition, name, wanted, got: got.map(value => shortened(subject.spell(value))) }
}

fn describe(subject: Subject, wanted: Condition) -> Text {
  claim if wanted is :exactly(value) { result == subject.spell(value) }

  match wanted {
    :exactly(value) => subject.spell(value)
    :one_of(choices) => "\{\"one_of\":[{choices.listed.map(value => value.json()).join(",")}]}"
    :starts_with(start) => json.object().put("starts_with", start).finish()
    :present => `{"present":true}`
    :absent => `{"present":false}`
  }
}

const unread_body_note = "The body couldn't be read: it has to be uncompressed, and either valid JSON that repeats no name and is at most 100 deep, a URL-encoded form that doesn't begin with \{ or [, or a well-formed multipart form with at most 1,000 parts and 8 KB of headers in each."

fn note_about(header: Str) -> Text {
  by_proxy = "call through a dev proxy that removes Origin"
  advice = match header {
    "authorization" => "send a bearer token, or {by_proxy}"
    "cookie" => by_proxy
    else => "{by_proxy}, or, if it's your app's own header, have it added to BROWSER_HEADERS"
  }

  "The server can't see this header on a call whose Origin is another site, so {advice}."
}

const max_shown_bytes = 8192

fn shortened(value: Str) -> Text {
  if value.size <= max_shown_bytes { value } else { "{value.first_bytes(max_shown_bytes)}…" }
}
