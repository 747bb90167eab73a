// Lemmas on what a total over the winners does when one bid wins or loses.
part of auction

pub proof fn total_after_change(has_won: [Bool], at: Int, wins: Bool, amount: fn(Int) -> Int) {
  require 0 <= at < has_won.size
  claim total(has_won.with_item_at(at, wins), amount)
    == total(has_won, amount)
      + (if wins { amount(at) } else { 0 })
      - (if has_won[at] { amount(at) } else { 0 })
}

proof fn moves_after_change(bids: [Bid], has_won: [Bool], at: Int, wins: Bool) {
  require 0 <= at < has_won.size, has_won.size == bids.size, has_won[at] != wins
  claim every slot: Slot {
    net_moves(bids, has_won.with_item_at(at, wins), slot)
      == net_moves(bids, has_won, slot)
        + if wins { moves_in(bids[at], slot) } else { -moves_in(bids[at], slot) }
  } by {
    total_after_change(has_won, at, wins, i => if bids.get(i) is some(bid) {
      moves_in(bid, slot)
    } else {
      0
    })
  }
}
