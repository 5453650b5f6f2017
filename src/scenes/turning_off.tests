// Turning a stub off, and back on.
import tasks
import server/scenarios
import ../helpers/harness {
  author, closest_in, conditions_in, crash_and_restart, define, new_tester, refusal_of,
  replace_stub, stub_count, with_server,
}
import ../helpers/samples { any_cart, with_enabled }

with scenarios

const broken_cart = `{"path":"/cart/7","reply":{"status":500}}`

const paying =
  `{"method":"POST","path":"/pay","scenario":{"name":"order","from":"start","to":"paid"}}`

// These are stubs 1 and 2, and the second is off.
fn define_carts() {
  _ = define(any_cart)
  _ = define(with_enabled(broken_cart, false))
}

// These are stubs 1 to 4, of which 2 and 4 are off.
fn define_checkout() {
  define_carts()
  _ = define(`{"path":"/:kind/new","enabled":true}`)
  _ = define(with_enabled(paying, false))
}

test "a stub that's off is listed, but the next best answers" {
  with_server(() => {
    define_carts()
    reply = new_tester("ann").get("/cart/7")
    expect reply.status() == 200 and reply.body == "ok" and reply.header("x-mock-stub") == "1"

    listed = author().get("/stubs")
    expect listed.int_at("stubs.size") == 2
    expect listed.json_at("stubs.1.definition.enabled") == "false"
    expect not listed.json_at("stubs.0.definition").contains("enabled")
  })
}

test "a stub is turned on and off by replacing it, and keeps its id" {
  with_server(() => {
    ann = new_tester("ann")
    define_carts()
    expect ann.get("/cart/7").status() == 200
    replace_stub(2, with_enabled(broken_cart, true))
    expect author().get("/stubs/2").json_at("definition.enabled") == "true"
    expect ann.get("/cart/7").status() == 500
    replace_stub(2, with_enabled(broken_cart, false))
    expect ann.get("/cart/7").status() == 200
    expect ann.journal_lines() == ["1 GET /cart/7 1", "2 GET /cart/7 2", "3 GET /cart/7 1"]
  })
}

test "a stub that's turned back on wins the ties that it did before" {
  with_server(() => {
    ann = new_tester("ann")
    define_carts()
    _ = define(`{"path":"/:kind/new","enabled":true}`)
    expect ann.stub_for("/cart/new") == "1"
    replace_stub(1, with_enabled(any_cart, false))
    expect ann.stub_for("/cart/new") == "3"
    replace_stub(1, any_cart)
    expect ann.stub_for("/cart/new") == "1"
  })
}

test "enabled is true or false, and a stub that's off is checked like any other" {
  with_server(() => {
    define_carts()
    for value in [`"no"`[..], "0", `"false"`, "null", "[]", `{}`] {
      _ = refusal_of(`{"path":"/x","enabled":` + value + "}", "enabled")
    }

    _ = refusal_of(`{"path":"x","enabled":false}`, "path")
    expect stub_count() == 2
  })
}

test "a stub is still off after a restart" {
  with_server(() => {
    define_checkout()
    crash_and_restart()
    for id in [2, 4] {
      expect author().get("/stubs/{id}").json_at("definition.enabled") == "false"
    }

    expect new_tester("ann").stub_for("/cart/7") == "1"
  })
}

test "a call that's only for a stub that's off is told so, and moves no scenario" {
  with_server(() => {
    ann = new_tester("ann")
    define_checkout()
    miss = ann.call("POST", "/pay")
    expect closest_in(miss)[0] == 4
    expect miss.json_at("closest.0.failed")
      == `[{"condition":"enabled","wanted":"true","got":"false"}]`
    expect ann.journal_lines() == ["1 POST /pay null"] and ann.scenarios() == `{"order":"start"}`
  })
}

test "being off is a stub's last failure, and counts as one in finding the closest" {
  with_server(() => {
    define_checkout()
    _ = define(`{"method":"PUT","path":"/pay"}`)
    miss = new_tester("ann").get("/pay")
    expect closest_in(miss) == [5, 4, 1, 3, 2]
    expect conditions_in(miss) == ["method", "method enabled", "path", "path", "path enabled"]
  })
}

test "a scenario stays where it was moved when its stub is turned off" {
  with_server(() => {
    ann = new_tester("ann")
    define_checkout()
    _ = define(`{"method":"PUT","path":"/pay"}`)
    replace_stub(4, with_enabled(paying, true))
    expect ann.stub_for("/pay", "POST") == "4"
    replace_stub(4, with_enabled(paying, false))
    expect ann.scenarios() == `{"order":"paid"}`

    miss = ann.call("POST", "/pay")
    expect closest_in(miss)[..2] == [5, 4] and conditions_in(miss)[1] == "scenario enabled"
  })
}

test "a call that overlaps turning its stub off is either answered and moves, or is told it's off" {
  with_server(() => {
    both = [new_tester("ann"), new_tester("bo")]
    _ = define(paying)
    replies = simulate(only: [], () => tasks.map_index(3, i => {
      if i == 2 { return author().put("/stubs/1", with_enabled(paying, false)) }
      both[i].call("POST", "/pay")
    }))

    expect replies[2].status() == 200
    for i, tester in both {
      if replies[i].status() == 200 {
        expect tester.journal_lines() == ["1 POST /pay 1"]
          and tester.scenarios() == `{"order":"paid"}`
      } else {
        expect conditions_in(replies[i]) == ["enabled"]
        expect tester.journal_lines() == ["1 POST /pay null"]
        expect tester.scenarios() == `{"order":"start"}`
      }
    }
  })
}
