// What's promised of turning a stub off. promises/matching.stet has the rest.
part of definitions

// Turning a stub off or on leaves its path and its conditions, which are what the order goes by.
pub proof fn enabled_leaves_the_matcher(definition: Definition, enabled: json.Tree?) {
  claim if definition.check() returns before
      and Definition { ..definition, enabled }.check() returns after {
    after.stub.matcher == before.stub.matcher
  }

  if definition.check() returns before
      and Definition { ..definition, enabled }.check() returns after {
    (was, now) = (before.stub.matcher.conditions, after.stub.matcher.conditions)

    // Both have the conditions that are written, and what's written has only one meaning.
    prove every written: json.Tree {
      every a: Condition {
        every b: Condition {
          if means(written, a) and means(written, b) { a == b }
        }
      }
    } by {
      has_one_meaning(written, a, b)
    }

    prove every subject, wanted in was { now.get(subject) == wanted }
    prove every subject, wanted in now { was.get(subject) == wanted }
    pigeonhole(was.keys(), subject => subject, now.keys())
    pigeonhole(now.keys(), subject => subject, was.keys())
  }
}
