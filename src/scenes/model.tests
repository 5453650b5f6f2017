// A slow, plain version of the whole server, written from README.md and NOTES.md. It shares no code
// with the real one. Each thing has only a few values, so that stubs often overlap.
import json
import server/scenarios { Reply }
import ../helpers/forms
import ../helpers/harness { TestTester, author, with_server }

// `distances` has NOTES.md's distance to each Target in turn, worked out by hand.
table Route | pattern: Str | specificity: Int | fitting: Str                | distances: Str {
  anything  | "/*"         | 0                | "/a /a/a /a/b /b/b /ab/b/a" | "0 0 0 0 0"
  below_a   | "/a/*"       | 1                | "/a /a/a /a/b"              | "0 0 0 2 1"
  a_then    | "/a/:x"      | 2                | "/a/a /a/b"                 | "2 0 0 3 3"
  then_b    | "/:x/b"      | 2                | "/a/b /b/b"                 | "2 3 0 0 2"
  exactly   | "/a/b"       | 3                | "/a/b"                      | "2 3 0 3 3"
}

table Target | path: Str {
  a          | "/a"
  a_a        | "/a/a"
  a_b        | "/a/b"
  b_b        | "/b/b"
  mistyped   | "/ab/b/a"
}

type Verb = post | put
type Color = red | blue | black
type Phase = start | paid
type Who = ann | bo

type Kind = exact | one_of | starts_with | present

// `allowed` has the colors that meet each condition, and "null" if a call can lack the value.
table Want  | kind: Kind   | json: Str                           | allowed: Str     | prefix_bytes: Int {
  red       | :exact       | `"red"`                             | "red"            | 0
  blue      | :exact       | `"blue"`                            | "blue"           | 0
  only_red  | :exact       | `{"one_of":["red","red"]}`          | "red"            | 0
  two       | :one_of      | `{"one_of":["red","blue"]}`         | "red blue"       | 0
  same_two  | :one_of      | `{"one_of":["blue","red","blue"]}`  | "red blue"       | 0
  other_two | :one_of      | `{"one_of":["blue","black"]}`       | "blue black"     | 0
  three     | :one_of      | `{"one_of":["red","blue","black"]}` | "red blue black" | 0
  b         | :starts_with | `{"starts_with":"b"}`               | "blue black"     | 1
  blu       | :starts_with | `{"starts_with":"blu"}`             | "blue"           | 3
  present   | :present     | `{"present":true}`                  | "red blue black" | 0
  absent    | :present     | `{"present":false}`                 | "null"           | 0
}

fn Want.allows(self, color: Color?) -> Bool { @allowed.words().has(color?.name else "null") }

fn Want.shown(self, in_body: Bool = false) -> Text {
  if @kind is not :exact { return @json }
  if in_body { json.quote(@allowed) } else { @allowed }
}

pub data Rule {
  route: Route,
  verb: Verb?,
  param: Want?,
  header: Want?,
  field: Want?,
  from: Phase?,
  to: Phase?,
  enabled: Bool?,
}

fn Rule.is_off(self) -> Bool { @enabled == false }

// How a body is written and labeled.
table Encoding         | label: Str {
  json                 | "application/json"
  json_labeled_as_form | forms.url_encoded_type
  url_encoded          | forms.url_encoded_type
  multipart            | forms.multipart_type
}

// The server can't see the header of a call that's from another site, or read JSON that's cut
// short.
pub data Ask {
  who: Who,
  verb: Verb,
  target: Target,
  param: Color?,
  header: Color?,
  field: Color?,
  encoding: Encoding,
  is_foreign: Bool,
  is_cut_short: Bool,
}

type Step =
  | define(Rule)
  | repeat(u8)
  | replace(u8, Rule)
  | switch(u8)
  | remove(u8)
  | ask(Ask)
  | reset(Who)

// A form is never cut short.
fn Ask.is_unread(self) -> Bool {
  @is_cut_short and @field is not none and @encoding is :json | :json_labeled_as_form
}

fn Ask.body(self) -> List<u8> {
  color = @field?.name else return []
  match @encoding {
    :json | :json_labeled_as_form =>
      concat([`{"hat":{"color":"`, color, if @is_cut_short { `"}` } else { `"}}` }])
    :url_encoded => concat(["hat.color=", color])
    :multipart => forms.multipart_body([forms.text("hat.color", color)])
  }
}

pub fn Ask.sent_by(self, tester: TestTester) -> Reply {
  query = @param.map(color => "?color={color.name}") else ""
  tester.client
    .with_header("origin", if @is_foreign { "http://app.test" } else { "" })
    .with_header("x-color", @header?.name else "")
    .with_header("content-type", @encoding.label)
    .call_with_bytes(@verb.name.upper_ascii(), "/mock/{tester.key}{@target.path}{query}", @body())
}

pub fn Rule.json(self) -> Text {
  var object = json.object().put("path", @route.pattern)
  if @verb is some(verb) { object = object.put("method", verb.name) }
  for (part, name, given) in [
    ("query", "color", @param),
    ("headers", "x-color", @header),
    ("body", "hat.color", @field),
  ] {
    if given is some(want) {
      object = object.object(part, json.object().put(name, json.parse(want.json).tree()))
    }
  }

  if @from is not none or @to is not none {
    var step = json.object().put("name", "order")
    if @from is some(phase) { step = step.put("from", phase.name) }
    if @to is some(phase) { step = step.put("to", phase.name) }
    object = object.object("scenario", step)
  }

  if @enabled is some(enabled) { object = object.put("enabled", enabled) }
  object.object("reply", json.object().put("status", @status()).put("text", @text(`{{path}}`)))
    .finish()
}

// Each reply is its own rule's, so that a stale or a swapped one shows.
fn Rule.status(self) -> Int { 210 + 10 * @route.specificity + @score()[1] }

fn Rule.text(self, path: Str) -> Text { "{self} got {path}" }

// Returns each failure as its condition, name, `wanted` and `got`, and whether it has a note.
fn Rule.failed(self, ask: Ask, phase: Phase) -> List<Text> {
  var failed = List<Text>()
  if not @route.fitting.words().has(ask.target.path) {
    failed.push("path {@route.pattern} {ask.target.path}")
  }

  if @verb is some(verb) and verb != ask.verb {
    failed.push("method {verb.name.upper_ascii()} {ask.verb.name.upper_ascii()}")
  }

  if @param is some(want) and not want.allows(ask.param) {
    failed.push("query color {want.shown()} {ask.param?.name else "null"}")
  }

  if @header is some(want) and not want.allows(if ask.is_foreign { none } else { ask.header }) {
    got = if ask.is_foreign { "null with a note" } else { ask.header?.name else "null" }
    failed.push("header x-color {want.shown()} {got}")
  }

  if @field is some(want) and (ask.is_unread() or not want.allows(ask.field)) {
    got = match ask.field {
      none => "null"
      some(_) if ask.is_unread() => "null with a note"
      some(sent) => json.quote(sent.name)
    }

    failed.push("body hat.color {want.shown(in_body: true)} {got}")
  }

  if @from is some(from) and from != phase {
    failed.push("scenario order {from.name} {phase.name}")
  }

  if @is_off() { failed.push("enabled true false") }
  failed
}

// Reads a failure in the same form.
fn told(failure: json.Node) -> Text {
  name = failure.at("name").opt_text().map(text => " {text}") else ""
  got = failure.at("got").opt_text() else "null"
  note = if failure.at("note").opt_text() is none { "" } else { " with a note" }
  "{failure.at("condition").text()}{name} {failure.at("wanted").text()} {got}{note}"
}

fn Rule.score(self) -> List<Int> {
  wants = [@param, @header, @field].filter_map(want => want)
  others = [@verb is not none, @from is not none].count(is_given => is_given)
  one_ofs = wants.filter(want => want.kind is :one_of)
  [
    @route.specificity,
    others + wants.size,
    others + wants.count(want => want.kind is :exact),
    one_ofs.size,
    wants.count(want => want.kind is :starts_with),
    -one_ofs.sum(want => want.allowed.words().count()),
    wants.sum(want => want.prefix_bytes),
  ]
}

type Model {
  rules: Map<Int, Rule> = Map(),  // oldest first
  last_id: Int = 0,
  phases: [Phase; 2] = [:start, :start],
  journals: [List<Text>; 2] = [[], []],
}

fn Model.closest(self, ask: Ask) -> List<Int> {
  ids = @rules.keys().sorted_by(id => {
    distance =
      @rules[id].route.distances.words().list()[Int(ask.target)].to_int() else panic("a bad table")
    failed = @rules[id].failed(ask, @phases[Int(ask.who)])
    (distance, failed.count(failure => not failure.starts_with("path")), id)
  })

  ids.first_items(5)
}

fn Model.ask(edit self, tester: TestTester, ask: Ask) {
  (who, method) = (Int(ask.who), ask.verb.name.upper_ascii())
  var best: Int? = none
  for id, rule in @rules {
    if not rule.failed(ask, @phases[who]).is_empty() { continue }
    if best is some(earlier) and rule.score() <= @rules[earlier].score() { continue }
    best = id
  }

  reply = ask.sent_by(tester)
  @journals[who].push(
    "{@journals[who].size + 1} {method} {ask.target.path} {best.map(id => "{id}") else "null"}"
  )
  if best is some(id) {
    expect reply.status() == @rules[id].status() and reply.header("x-mock-stub") == "{id}"
    expect reply.body == @rules[id].text(ask.target.path)
    if @rules[id].to is some(phase) { @phases[who] = phase }
    return
  }

  expect reply.status() == 404
  explanation = json.parse(reply.body)
  expect explanation.at("closest").items().map(miss => miss.at("stub").int()) == @closest(ask)
  for miss in explanation.at("closest").items() {
    rule = @rules[miss.at("stub").int()]
    expect miss.at("path").text() == rule.route.pattern
    expect miss.at("failed").items().map(told) == rule.failed(ask, @phases[who])
  }
}

fn Want.respelled(self) -> Want {
  match self {
    :red => :only_red
    :two => :same_two
    else => self
  }
}

// Returns a rule for the same calls, with its conditions written another way if they can be.
fn Rule.respelled(self) -> Rule {
  Rule {
    ..self,
    param: @param?.respelled(),
    header: @header?.respelled(),
    field: @field?.respelled(),
  }
}

fn Rule.is_twin_of(self, other: Rule) -> Bool {
  Rule { ..@respelled(), to: none, enabled: none }
    == Rule { ..other.respelled(), to: none, enabled: none }
}

// Returns each of a stub's warnings as the stub that's hidden, and the one that hides it.
fn Model.warnings(self, id: Int) -> List<(Int, Int)> {
  twins = @rules.keys().filter(other => @rules[other].is_twin_of(@rules[id]))
  front = twins.first_where(twin => not @rules[twin].is_off()) else return []
  hidden = twins.filter(twin => twin > front)
  hidden.filter(back => id == back or id == front).map(back => (back, front))
}

fn Model.check_warnings(self) {
  listed = json.parse(author().get("/stubs?limit=200").body)
  for stub in listed.at("stubs").items() {
    pairs =
      stub.at("warnings").items().map(each => (each.at("stub").int(), each.at("hidden_by").int()))
    expect pairs == @warnings(stub.at("id").int())
  }
}

fn Model.scenarios(self, who: Int) -> Text {
  is_named = @rules.any((_, rule) => rule.from is not none or rule.to is not none)
  if not is_named and @phases[who] is :start { return `{}` }
  json.object().put("order", @phases[who].name).finish()
}

fn Model.take_step(edit self, testers: [TestTester], step: Step) {
  match step {
    :define(rule) => {
      @last_id += 1
      @rules[@last_id] = rule
      expect harness.define(rule.json()) == @last_id
    }
    :repeat(n) => if @rules.get(Int(n) % (@last_id + 1)) is some(rule) {
      @take_step(testers, :define(rule.respelled()))
    }
    :replace(n, rule) => {
      id = Int(n) % (@last_id + 1)
      expect author().put("/stubs/{id}", rule.json()).status()
        == if @rules.has(id) { 200 } else { 404 }
      if @rules.has(id) { @rules[id] = rule }
    }
    :switch(n) => if @rules.get(Int(n) % (@last_id + 1)) is some(rule) {
      @take_step(testers, :replace(n, Rule { ..rule, enabled: rule.is_off() }))
    }
    :remove(n) => {
      id = Int(n) % (@last_id + 1)
      expect author().delete("/stubs/{id}").status() == if @rules.has(id) { 204 } else { 404 }
      @rules.retain((other, _) => other != id)
    }
    :ask(ask) => @ask(testers[Int(ask.who)], ask)
    :reset(who) => {
      expect testers[Int(who)].reset().status() == 204
      @phases[Int(who)] = :start
    }
  }
}

// Each step is followed by a few calls, since those are what show the state.
data Round { step: Step, asks: [Ask; 3] }

// Plays the rounds on the server that's running, and on the model.
fn compare(first_rules: [Rule], rounds: [Round]) {
  testers = [harness.new_tester("ann"), harness.new_tester("bo")]
  var model = Model {}
  for rule in first_rules { model.take_step(testers, :define(rule)) }
  for round in rounds {
    model.take_step(testers, round.step)
    model.check_warnings()
    for who, tester in testers { expect tester.scenarios() == model.scenarios(who) }
    for ask in round.asks { model.take_step(testers, :ask(ask)) }
  }

  // Journals and scenarios outlast the stubs.
  for id in model.rules.keys() { _ = author().delete("/stubs/{id}") }
  model.rules = Map()
  for who, tester in testers {
    expect tester.journal_lines() == model.journals[who]
    expect tester.scenarios() == model.scenarios(who)
  }
}

test "the server agrees with a plain model" (rules: [Rule; 6], rounds: List<Round>) with scenarios {
  set_time_limit(5m)
  with_server(() => compare(rules, rounds))
}
