// Steps that show that a journal's page has no gaps.
part of progress

// If a rising list has every number in a range, and no other, it counts through that range.
proof fn counts_up(calls: [CallView], after: Int, last: Int) {
  require after <= last
  require every call in calls { after < call.number <= last }
  require every i in 0..calls.size {
    every j in i + 1..calls.size { calls[i].number < calls[j].number }
  }

  require every number in after + 1..=last {
    any call in calls { call.number == number }
  }

  claim calls.size == last - after and every at, call in calls { call.number == after + at + 1 }

  if after < last { counts_up(calls[..calls.size - 1], after, last - 1) }
}
