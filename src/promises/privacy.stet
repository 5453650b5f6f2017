// What's promised of privacy: nothing that a tester is sent depends on another tester. These
// functions are there for their claims, and are never run.
//
// There are two halves. Whatever others do, the data looks the same to me. And if two copies of the
// data look the same to me, any request of mine gets the same answer from both, and leaves them
// looking the same. So that holds after any number of requests, in any order.
//
// Each of a tester's routes needs a function in the second half, and if it writes, in the first.
import error
import ../answering { reset_scenarios, take_call }
import ../call { Call }
import ../progress { WantedCalls, journal_page, moved_scenarios, scenarios_of }
import ../state { State }

// The two have the same stubs, and the same rows for this tester. Others' may differ in any way.
spec fn look_the_same(a: State, b: State, tester: Str) -> Bool {
  identical(a.stubs, b.stubs)
    and identical(a.contents, b.contents)
    and a.testers.row(tester) == b.testers.row(tester)
    and (every name: Text {
      a.scenarios.row((tester, name)) == b.scenarios.row((tester, name))
    })
    and every number: Int {
      a.journal.row((tester, number)) == b.journal.row((tester, number))
    }
}

// A refusal could give something away too, so those are compared as well.
type Answer<T> = replied(T) | refused(error.Error)

fn answer<T>(route: fn() -> T fails error.Error) -> Answer<T> {
  :replied(route() catch refusal { return :refused(refusal) })
}

pub fn others_calls_dont_show(
  edit state: State,
  me: Str,
  other: Str,
  call: Call,
  now: Moment,
) -> ProofOnly<Bool> fails nothing {
  claim result

  before = copy state
  _ = answer(() => take_call(edit state, other, call, now))
  proof_only(other == me or look_the_same(before, state, me))
}

pub fn others_resets_dont_show(edit state: State, me: Str, other: Str) -> ProofOnly<Bool>
    fails nothing {
  claim result

  before = copy state
  _ = answer(() => reset_scenarios(edit state, other))
  proof_only(other == me or look_the_same(before, state, me))
}

// A call's response is made from just its outcome and the request, as mock.stet claims.
pub fn my_calls_agree(
  edit a: State,
  edit b: State,
  me: Str,
  call: Call,
  now: Moment,
) -> ProofOnly<Bool> fails nothing {
  proved require look_the_same(a, b, me)
  claim result

  from_a = answer(() => take_call(edit a, me, call, now))
  from_b = answer(() => take_call(edit b, me, call, now))
  proof_only(identical(from_a, from_b) and look_the_same(a, b, me))
}

pub fn my_resets_agree(edit a: State, edit b: State, me: Str) -> ProofOnly<Bool> fails nothing {
  proved require look_the_same(a, b, me)
  claim result

  from_a = answer(() => reset_scenarios(edit a, me))
  from_b = answer(() => reset_scenarios(edit b, me))
  proof_only(identical(from_a, from_b) and look_the_same(a, b, me))
}

pub fn my_journals_agree(a: State, b: State, me: Str, wanted: WantedCalls) -> ProofOnly<Bool>
    fails nothing {
  proved require look_the_same(a, b, me), a.has_whole_journals(), b.has_whole_journals()
  claim result

  from_a = answer(() => journal_page(a, me, wanted))
  from_b = answer(() => journal_page(b, me, wanted))
  proof_only(identical(from_a, from_b))
}

pub fn my_scenarios_agree(a: State, b: State, me: Str) -> ProofOnly<Bool> fails nothing {
  proved require look_the_same(a, b, me)
  claim result

  (moved_in_a, moved_in_b) = (moved_scenarios(a, me), moved_scenarios(b, me))
  proof same_members_sorted(moved_in_a, moved_in_b, (x, y) => x < y)

  from_a = answer(() => scenarios_of(a, me))
  from_b = answer(() => scenarios_of(b, me))
  proof_only(identical(from_a, from_b))
}
