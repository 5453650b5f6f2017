// A stub as its author writes it, and the checks that turn that into a matcher and a reply.
part proofs/definitions, promises/definitions

import error
import json { Json }
import ./conditions { max_bytes, max_choices, one_of, Condition, Prefix, Value }
import ./fields { comparable, is_field_path }
import ./matching { Matcher, Subject }
import ./paths { BadPattern }
import ./replies { Reply }
import ./state { Move, Stub }
import ./validation { invalid, is_header_name, is_header_value }

pub type PathText = Text where it.size <= 2048

pub type Word = Text where 1 <= it.size <= 200

// The stub only matches while the scenario is in the state `from`, and then moves it to `to`.
pub data Step is Json { name: Word, from: Word?, to: Word? }

pub data Definition is Json {
  method: Text?,
  path: PathText,
  query: Map<Text, json.Tree>?,
  headers: Map<Text, json.Tree> = Map(),
  body: Map<Text, json.Tree> = Map(),
  scenario: Step?,
  enabled: json.Tree?,  // This isn't a `Bool?`, which would take null to mean on.
  reply: replies.Described = replies.Described { json: none, text: none },
}

pub data Checked { stub: Stub, reply: Reply }

pub const methods: List<Literal> = ["GET", "HEAD", "POST", "PUT", "PATCH", "DELETE", "OPTIONS"]

pub fn Definition.check(self) -> Checked {
  // The stub has each condition that its author gave, and no other.
  claim if succeeds {
    paths.parse(@path) returns pattern
      and result.stub.matcher.path == pattern
      and (every subject, wanted in result.stub.matcher.conditions { @asks(subject, wanted) })
      and result.stub.matcher.conditions.has(:method) == (@method is not none)
      and (if @query is some(query) { has_query(result.stub.matcher.conditions, query) })
      and has_headers(result.stub.matcher.conditions, @headers)
      and has_fields(result.stub.matcher.conditions, @body)
      and if @scenario is some(step) {
        result.stub.matcher.conditions.get(:scenario(step.name))
          == step.from.map(from => exact(from))
      }
  }

  claim if succeeds { result.stub.matcher.is_valid() }
  claim if succeeds {
    if @scenario is some(step) and step.to is some(to) {
      result.stub.move == Move { scenario: step.name, to }
    } else {
      result.stub.move is none
    }
  }

  claim if succeeds {
    result.stub.is_enabled == (@enabled is not some(:bool(false)))
  }

  path = paths.parse(@path) catch e { fail invalid("path", describe(e)) }
  var conditions = Map<Subject, Condition>()
  if @method is some(method) {
    if not methods.any(known => known == method.upper_ascii()) {
      fail invalid("method", "must be {any_method()}")
    }

    conditions[:method] = exact(method.upper_ascii())
  }

  if @query is some(query) { add_conditions(:query, query, edit conditions) }
  add_conditions(:headers, @headers, edit conditions)
  add_conditions(:body, @body, edit conditions)
  if size_of(conditions) > max_bytes {
    fail error.bad_request(
      "query, headers and body can have at most {max_bytes} bytes together",
      code: "bad_stub",
    )
  }

  var move: Move? = none
  if @scenario is some(step) {
    if step.from is none and step.to is none { fail invalid("scenario", "needs from, to or both") }
    if step.from is some(from) { conditions[:scenario(step.name)] = exact(from) }
    if step.to is some(to) { move = Move { scenario: step.name, to } }
  }

  reply = @reply.check(path)
  matcher = Frozen.of(Matcher { path, conditions })
  Checked { stub: Stub { matcher, move, is_enabled: @is_enabled() }, reply }
}

// Lists the methods, as in "GET, HEAD or POST".
fn any_method() -> error.Sentence {
  last = methods.size - 1
  var listed: error.Sentence = "{methods[0]}"
  for method in methods[1..last] { listed = "{listed}, {method}" }
  "{listed} or {methods[last]}"
}

fn Definition.is_enabled(self) -> Bool {
  match @enabled {
    none => true
    some(:bool(given)) => given
    some(_) => fail invalid("enabled", "must be true or false")
  }
}

fn exact(text: Str) -> Condition { :exactly(Value { text }) }

spec fn Definition.asks(self, subject: Subject, wanted: Condition) -> Bool {
  match subject {
    :method => @method is some(method) and exact(method.upper_ascii()) == wanted
    :query(name) =>
      @query is some(query) and query.get(name) is some(value) and means(value, wanted)
    :header(name) => any given, value in @headers {
      given.lower_ascii() == name and means(value, wanted)
    }
    :field(path) => @body.get(path) is some(value) and means(value, wanted)
    :scenario(name) => @scenario is some(step)
      and step.name == name
      and step.from is some(from)
      and exact(from) == wanted
  }
}

spec fn has_query(conditions: Map<Subject, Condition>, query: Map<Text, json.Tree>) -> Bool {
  every name, _ in query { conditions.has(:query(name)) }
}

spec fn has_headers(conditions: Map<Subject, Condition>, headers: Map<Text, json.Tree>) -> Bool {
  every name, value in headers {
    conditions.get(:header(name.lower_ascii())) is some(wanted) and means(value, wanted)
  }
}

spec fn has_fields(conditions: Map<Subject, Condition>, fields: Map<Text, json.Tree>) -> Bool {
  every path, _ in fields { conditions.has(:field(path)) }
}

fn describe(problem: BadPattern) -> error.Sentence {
  match problem {
    :has_brace =>
      "can't have \{ or }, so write :name for a parameter, and %7B or %7D for a real brace"
    :no_slash => "must begin with a slash"
    :has_query => "can't have a query or a fragment, so put the query's conditions in `query`"
    :inner_star => "can only have * as its whole last segment"
    :dot_segment => "can't have a . or .. segment, since no call can"
    :bad_name => "must name each parameter with letters, digits, _ or -"
    :repeated_name => "can't give two parameters the same name"
    :too_long => "can have at most {paths.max_parts} segments"
  }
}

// The fields of a definition that have a condition for each name, and how each words a refusal.
table Section | unit: Literal | bad_name: Literal {
  query       | " names"      | "needs a name"
  headers     | ""            | "isn't a header's name"
  body        | " fields"     | "isn't a field's path"
}

const max_conditions = 32  // in each section

fn Section.allows(self, name: Str) -> Bool {
  match self {
    :query => not name.is_empty()
    :headers => is_header_name(name)
    :body => is_field_path(name)
  }
}

fn Section.subject(self, name: Str) -> Subject {
  match self {
    :query => :query(name)
    :headers => :header(name.lower_ascii())
    :body => :field(name)
  }
}

fn add_conditions(
  section: Section,
  written: Map<Text, json.Tree>,
  edit conditions: Map<Subject, Condition>,
) {
  claim conditions.size <= (old conditions).size + max_conditions

  // Each condition that's written is added, and nothing else changes.
  claim if succeeds {
    every name, value in written {
      conditions.get(section.subject(name)) is some(wanted) and means(value, wanted)
    }
  }

  claim if succeeds {
    every subject: Subject {
      conditions.get(subject) == (old conditions).get(subject)
        or any name, _ in written { section.subject(name) == subject }
    }
  }

  if written.size > max_conditions {
    fail invalid(section.name, "can have at most {max_conditions}{section.unit}")
  }

  for name, value in written {
    (field, subject) = ("{section.name}.{name}", section.subject(name))
    if not section.allows(name) { fail invalid(field, "{section.bad_name}") }
    wanted = read_condition(value, subject, field)

    // Two names only have one subject if they're a header's, in different cases.
    if conditions.has(subject) { fail invalid(field, "is listed twice") }
    conditions[subject] = wanted
  }
}

// Whether `wanted` is the condition that an author means by this JSON.
spec fn means(written: json.Tree, wanted: Condition) -> Bool {
  match only_member(written) {
    some(("present", :bool(true))) => wanted is :present
    some(("present", :bool(false))) => wanted is :absent
    some(("starts_with", :text(text))) => wanted is :starts_with(start) and start == text
    some(("one_of", :list(items))) => wanted.is_one_of(items.map(comparable))
    else => written is not :list(_) | :object(_) and wanted == :exactly(comparable(written))
  }
}

fn only_member(tree: json.Tree) -> (Str, read json.Tree)? {
  :object(members) = tree else return none
  if members.names.size == 1 { (members.names[0], members.values[0]) } else { none }
}

// `field` is what a refusal blames.
fn read_condition(written: json.Tree, subject: Subject, field: Str) -> Condition {
  claim if succeeds { means(written, result) }

  if written is not :list(_) | :object(_) { return :exactly(read_value(written, subject, field)) }
  match only_member(written) {
    some(("present", :bool(true))) => :present
    some(("present", :bool(false))) => :absent
    some(("starts_with", :text(text))) => :starts_with(read_prefix(text, subject, field))
    some(("one_of", :list(items))) => one_of(read_choices(items, subject, field))
    _ if subject is :field(_) => fail invalid(
      field,
      "must be {any_condition}, so to match a list or an object, name the fields inside it, as in user.name",
    )
    else => fail invalid(field, "must be {any_condition}")
  }
}

const any_condition = "an exact value, or have just one of present (true or false), starts_with (a string) and one_of (a list)"

fn read_choices(items: [json.Tree], subject: Subject, field: Str) -> List<Value> {
  claim if succeeds { result == items.map(comparable) }

  if items.is_empty() or items.size > max_choices {
    fail invalid(field, "must have 1 to {max_choices} values in one_of")
  }

  if items.any(item => item is :list(_) | :object(_)) {
    fail invalid(field, "can't have a list or an object in one_of")
  }

  items.map(item => read_value(item, subject, field))
}

fn read_prefix(text: Str, subject: Subject, field: Str) -> Prefix {
  // A header's value can't end in a space, but it can go on after one.
  if subject is :header(_) and not is_header_value("{text}a") {
    fail invalid(field, "isn't the start of a header's value")
  }

  Prefix.of(text) else fail invalid(field, "must have 1 to {max_bytes} bytes in starts_with")
}

fn read_value(written: json.Tree, subject: Subject, field: Str) -> Value {
  claim if succeeds { result == comparable(written) }

  value = comparable(written)
  if subject is :field(_) { return value }
  if not value.is_string { fail invalid(field, "can only ask for strings") }
  if subject is :header(_) and not is_header_value(value.text) {
    fail invalid(field, "isn't a header's value")
  }

  value
}

fn size_of(conditions: Map<Subject, Condition>) -> Int {
  var bytes = 0
  for subject, wanted in conditions {
    if subject is :query(name) | :header(name) | :field(name) {
      bytes += name.size + size_of_values(subject, wanted)
    }
  }

  bytes
}

fn size_of_values(subject: Subject, wanted: Condition) -> Int {
  match wanted {
    :exactly(value) => subject.spell(value).size
    :one_of(choices) => choices.listed.sum(value => subject.spell(value).size)
    :starts_with(start) => start.size
    :present | :absent => 0
  }
}
