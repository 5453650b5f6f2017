// Authors are warned of a stub that another hides.
import server/scenarios
import ../helpers/harness {
  all_warnings, author, define, new_tester, remove_stub, replace_stub, with_server,
}
import ../helpers/samples { any_cart, more_pages, paged, with_enabled, with_front_end_api }

with scenarios

test "an author is warned for as long as a stub is hidden" {
  with_server(() => {
    _ = define(`{"path":"/other"}`)
    _ = define(`{"method":"GET","path":"/users/:id","headers":{"X-A":"1"},"body":{"n":1}}`)
    narrower = author()
      .post("/stubs", `{"method":"GET","path":"/users/me","headers":{"x-a":"1"},"body":{"n":1}}`)
    expect narrower.int_at("warnings.size") == 0

    same = `{"method":"get","path":"/users/:name","headers":{"x-a":"1"},"body":{"n":1.0}}`
    hidden = author().post("/stubs", same)
    expect hidden.status() == 201 and hidden.int_at("warnings.size") == 1
    expect hidden.int_at("warnings.0.stub") == 4 and hidden.int_at("warnings.0.hidden_by") == 2

    // An older stub that's replaced can come to hide newer ones.
    hider = author().put("/stubs/1", same)
    expect hider.int_at("warnings.0.stub") == 2 and hider.int_at("warnings.1.stub") == 4
    expect author().get("/stubs").int_at("stubs.1.warnings.0.hidden_by") == 1

    for id in [1, 2] { remove_stub(id) }
    expect author().get("/stubs/4").int_at("warnings.size") == 0
  })
}

test "a stub is hidden by one for the same calls, however their conditions are written" {
  with_front_end_api(ann => {
    expect all_warnings().is_empty()
    for condition in more_pages { _ = define(paged(condition)) }
    expect all_warnings() == [(4, 16, 4), (5, 17, 5), (16, 16, 4), (17, 17, 5)]
    expect ann.stub_for("/items?page=3") == "4" and ann.stub_for("/items?page=5") == "18"
  })
}

test "of stubs for the same calls, the oldest that's on hides those after it" {
  with_server(() => {
    ann = new_tester("ann")
    for _ in 0..3 { _ = define(any_cart) }
    replace_stub(1, with_enabled(any_cart, false))
    expect ann.stub_for("/cart/7") == "2" and all_warnings() == [(2, 3, 2), (3, 3, 2)]
    replace_stub(2, with_enabled(any_cart, false))
    expect ann.stub_for("/cart/7") == "3" and all_warnings().is_empty()
    replace_stub(1, any_cart)
    expect ann.stub_for("/cart/7") == "1"
    expect all_warnings() == [(1, 2, 1), (1, 3, 1), (2, 2, 1), (3, 3, 1)]
  })
}
