// Moving, showing and resetting a tester's scenarios.
import tasks
import server/scenarios { anonymous }
import ../helpers/harness { crash_and_restart, define, new_tester, remove_stub, with_server }
import ../helpers/samples { define_ticket_shop }

with scenarios

test "each tester moves and resets only their own scenarios" {
  with_server(() => {
    (ann, bo) = (new_tester("ann"), new_tester("bo"))
    define_ticket_shop()
    expect ann.get("/ticket").status() == 404
    expect ann.call("POST", "/buy").status() == 200 and ann.call("POST", "/buy").status() == 409
    expect bo.get("/ticket").status() == 404 and bo.get("/refund").status() == 200
    crash_and_restart()
    expect ann.scenarios() == `{"shop":"sold"}` and bo.scenarios() == `{"shop":"start"}`
    expect ann.get("/ticket").status() == 200 and bo.call("POST", "/buy").status() == 200

    expect ann.reset().status() == 204
    expect ann.scenarios() == `{"shop":"start"}` and bo.scenarios() == `{"shop":"sold"}`
    expect ann.journal_lines().size == 4
    for method in ["GET", "DELETE"] {
      expect anonymous().call(method, "/tester/{bo.id}/scenarios", "").status() == 404
    }
  })
}

// With `only: []` there are no faults, and just the order of the server's tasks changes.
test "when calls overlap, each tester's first one buys their ticket" {
  with_server(() => {
    both = [new_tester("ann"), new_tester("bo")]
    define_ticket_shop()
    replies = simulate(only: [], () => tasks.map_index(4, i => both[i % 2].call("POST", "/buy")))
    for reply in replies {
      expect reply.status() == if reply.header("x-mock-call") == "1" { 200 } else { 409 }
    }

    for tester in both {
      expect tester.journal_lines() == ["1 POST /buy 2", "2 POST /buy 1"]
    }
  })
}

test "whatever fails, a scenario has moved just if the journal says so" {
  with_server(() => {
    ann = new_tester("ann")
    define_ticket_shop()
    _ = simulate(() => ann.call("POST", "/buy"))
    expect (ann.scenarios() == `{"shop":"sold"}`) == (ann.journal_lines() == ["1 POST /buy 2"])
  })
}

test "a tester is shown a scenario that they've moved, after its last stub is removed" {
  with_server(() => {
    (ann, bo) = (new_tester("ann"), new_tester("bo"))
    paying_stub = define(`{"path":"/pay","scenario":{"name":"order","to":"paid"}}`)
    _ = define(`{"path":"/cart","scenario":{"name":"cart","from":"start"}}`)
    expect ann.scenarios() == `{"cart":"start","order":"start"}`
    expect ann.get("/pay").status() == 200
    remove_stub(paying_stub)
    expect ann.scenarios() == `{"cart":"start","order":"paid"}`
    crash_and_restart()
    expect ann.scenarios() == `{"cart":"start","order":"paid"}`
    expect bo.scenarios() == `{"cart":"start"}`
    expect ann.reset().status() == 204 and ann.scenarios() == `{"cart":"start"}`
  })
}

test "a scenario that no stub names isn't shown if a call moved it back to start" {
  with_server(() => {
    ann = new_tester("ann")
    define_ticket_shop()
    for path in ["/buy", "/refund"] { expect ann.call("POST", path).status() == 200 }
    for id in 1..=4 { remove_stub(id) }
    expect ann.scenarios() == `{}`
  })
}
