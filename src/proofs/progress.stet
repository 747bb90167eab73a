// What the helpers of `allocate` claim, and the two numbers that show that its loop ends.
part of fairness

spec fn is_one_move(bids: [Bid], group: [Size]) -> Bool {
  (every i in group { i < bids.size }) and every first in group {
    every second in group { bids.get(first)?.move() == bids.get(second)?.move() }
  }
}

spec fn is_fair(allocation: Allocation, group: [Size]) -> Bool {
  every loser in group {
    every winner in group { not is_passed_over(allocation, loser, winner) }
  }
}

// What the losing bids would have paid.
spec fn unpaid(allocation: Allocation) -> Int {
  lost_cents(allocation.auction.bids, allocation.has_won)
}

// This is higher the earlier the losing bids are.
spec fn lateness(allocation: Allocation) -> Int { lost_places(allocation.has_won) }

spec fn lost_cents(bids: [Bid], has_won: [Bool]) -> Int {
  claim result >= 0

  range_list(0, has_won.size).sum(i => if has_won[i] { 0 } else { bids.get(i)?.cents else 0 })
}

spec fn lost_places(has_won: [Bool]) -> Int {
  claim result >= 0

  range_list(0, has_won.size).sum(i => if has_won[i] { 0 } else { has_won.size - i })
}

spec fn has_improved(now: Allocation, was: Allocation, has_changed: Bool) -> Bool {
  if not has_changed { return identical(now, was) }
  identical(now.auction, was.auction)
    and (unpaid(now) < unpaid(was)
      or (unpaid(now) == unpaid(was) and lateness(now) < lateness(was)))
}

proof fn scores_after_change(bids: [Bid], has_won: [Bool], at: Int, wins: Bool) {
  require 0 <= at < has_won.size, has_won.size == bids.size, has_won[at] != wins
  claim lost_cents(bids, has_won.with_item_at(at, wins))
    == lost_cents(bids, has_won) + if wins { -bids[at].cents } else { bids[at].cents }
  claim lost_places(has_won.with_item_at(at, wins))
    == lost_places(has_won) + if wins { at - bids.size } else { bids.size - at }
}
