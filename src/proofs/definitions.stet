// Steps that show that what an author writes means just one condition.
part of definitions

proof fn has_one_meaning(written: json.Tree, a: Condition, b: Condition) {
  claim if means(written, a) and means(written, b) { a == b }

  if means(written, a) and means(written, b) and a is :one_of(own) and b is :one_of(others) {
    same_members_sorted(own.distinct, others.distinct, (x, y) => x < y)
  }
}
