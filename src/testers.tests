import ./state { Entry }

test "a removed tester's rows are erased a part at a time, and nobody else's are" {
  var state = State {}, tx = saved_state.fake_tx("", Moment.epoch())
  entry = Entry { at: Moment.epoch(), method: "GET", path: "/", query: "", stub: none }
  for tester in ["a", "ab"] {
    for number in 1..=1200 { state.journal.insert((tester, number), entry) }
    state.scenarios.insert((tester, "shop"), "sold")
  }

  state.to_erase.insert("a", Moment.epoch())
  for left in [700, 200, 0, 0] {
    erase_some(edit state, edit tx, "a")
    expect state.journal.count_under("a") == left
  }

  expect state.to_erase.size() == 0 and state.journal.count_under("ab") == 1200
  expect state.scenarios.all().keys() == [("ab", "shop")]
}
