// These tests break each rule in `State.rules` on purpose. The routes never do, so nothing else
// would notice if a rule were weakened or removed.
import ./paths

fn stub() -> Stub {
  path = paths.Pattern { text: "/*", parts: [], is_open: true }
  Stub { matcher: Frozen.of(Matcher { path, conditions: Map() }), move: none }
}

fn write_entry(edit state: State, tester: Str, number: Int, path: Str = "/") {
  state.journal.put((tester, number), Entry {
    at: Moment.epoch(),
    method: "GET",
    path,
    query: "",
    stub: none,
  })
}

fn count_calls(edit state: State, tester: Str, calls: Int) {
  _ = state.testers.update(tester, row => { row.calls = calls })
}

fn second_call(edit state: State, tester: Str) {
  count_calls(edit state, tester, 2)
  write_entry(edit state, tester, 2)
}

// Returns whether the rules let `user_id` make this edit. Before it, Ann and Bo have each made one
// call, and stub 2 is the only one left of three.
fn is_allowed(user_id: Str, make_edit: fn(edit State)) -> Bool {
  var before = State { last_stub_id: 3 }
  before.stubs.insert(2, stub())
  for tester in ["ann", "bo"] {
    before.testers.insert(tester, Tester { name: tester, calls: 1 })
    write_entry(edit before, tester, 1)
  }

  var after = copy before, tx = saved_state.fake_tx(user_id, Moment.epoch())
  make_edit(edit after)
  saved_state.run_rules(before, after, edit tx)
  tx.broken_rule is none
}

test "only an author changes stubs or testers" {
  user = each("author", "")
  expect is_allowed(user, state => state.stubs.remove(2)) == (user == "author")
  expect is_allowed(user, state => state.testers.remove("bo")) == (user == "author")
}

test "a new stub's id is higher than any before it" {
  id = each(1, 3, 4, 5)
  allowed = is_allowed("author", state => {
    state.last_stub_id = 4
    state.stubs.insert(id, stub())
  })

  expect allowed == (id == 4)
}

test "a journal only grows, by the call that's counted" {
  expect is_allowed("", state => second_call(edit state, "ann"))
  expect not is_allowed("", state => write_entry(edit state, "ann", 1, "/other"))
  expect not is_allowed("", state => write_entry(edit state, "ann", 2))
  expect not is_allowed("", state => count_calls(edit state, "ann", each(0, 2)))
  expect not is_allowed("author", state => state.journal.remove(("ann", 1)))
}

test "a scenario is only moved by its own tester's call" {
  caller = each("ann", "bo")
  allowed = is_allowed("", state => {
    second_call(edit state, caller)
    state.scenarios.put(("ann", "shop"), "sold")
  })

  expect allowed == (caller == "ann")
}
