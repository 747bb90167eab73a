// The search cares only about the total. This decides between offers that need just the same rooms.
part proofs/progress

import ./auction { Allocation, Auction, Bid }
import ./hotel { Stay }

// Whether the loser's guest won nothing, though the winner's bid for the same move is lower, or
// equal and later.
spec fn is_passed_over(allocation: Allocation, loser: Int, winner: Int) -> Bool {
  lost = allocation.auction.bids.get(loser) else return false
  won = allocation.auction.bids.get(winner) else return false
  allocation.has_won[winner]
    and not allocation.winner_of.has(lost.booking)
    and (lost.from, lost.to, lost.stay) == (won.from, won.to, won.stay)
    and (lost.cents > won.cents or (lost.cents == won.cents and loser < winner))
}

// Whether the bid's guest has won, or there's no room for it on some night.
pub spec fn is_answered(allocation: Allocation, at: Int) -> Bool {
  bid = allocation.auction.bids.get(at) else return true
  allocation.winner_of.has(bid.booking) or allocation.is_blocked(bid)
}

// Like `auction.allocate`, but no guest is left without an upgrade while a lower offer, or an equal
// and later one, wins the same move for the same nights. Such a swap never lowers the total.
pub fn allocate(bidding: Frozen<Auction>, is_favored: [Bool]) -> Allocation {
  require is_favored.size == bidding.bids.size
  claim identical(result.auction, bidding)
  claim terminates
  claim every loser in 0..bidding.bids.size {
    every winner in 0..bidding.bids.size { not is_passed_over(result, loser, winner) }
  }

  claim every i in 0..bidding.bids.size { is_answered(result, i) }

  (order, rivals) = (bidding.best_rooms_first(), rivals_in(bidding.bids))
  var allocation = auction.allocate(bidding, is_favored)
  loop {
    // Each swap and each new winner raises the total, or else moves it to earlier bids.
    decreases (unpaid(allocation), lateness(allocation))

    has_swapped = swap_in_better(edit allocation, rivals)

    // A guest who was swapped out may now win with another offer, so it takes another pass.
    has_filled = fill(edit allocation, order)
    if not has_swapped and not has_filled { return allocation }
  }
}

// Groups the positions of the bids by their move.
fn rivals_in(bids: [Bid]) -> List<List<Size>> {
  claim every first in 0..bids.size {
    every second in 0..bids.size {
      bids[first].move() != bids[second].move()
        or any group in result { group.has(first) and group.has(second) }
    }
  }

  claim every group in result { is_one_move(bids, group) }

  positions = List.filled_by<Size>(bids.size, i => i)
  prove every i in 0..bids.size { positions[i] == i }
  best_first = positions.sorted_by(i => -bids[i].cents)
  prove every i in 0..bids.size { best_first.has(i) }
  prove every i in best_first { i < bids.size }
  var groups = Map<(Int, Int, Stay), List<Size>>()
  for done, i in best_first {
    invariant every k in 0..done {
      groups.get(bids[best_first[k]].move()) is some(group) and group.has(best_first[k])
    }

    invariant every move, group in groups {
      every k in group { k < bids.size and bids[k].move() == move }
    }

    groups.get_or_insert(bids[i].move(), []).push(i)
  }

  prove every i in 0..bids.size { groups.get(bids[i].move()) is some(group) and group.has(i) }
  groups.values()
}

// Returns whether any winner changed.
fn swap_in_better(edit allocation: Allocation, rivals: [List<Size>]) -> Bool {
  proved require every group in rivals { is_one_move(allocation.auction.bids, group) }
  claim has_improved(allocation, old allocation, result)
  claim result or every group in rivals { is_fair(allocation, group) }

  var has_swapped = false
  for group in rivals {
    if swap_within(edit allocation, group) { has_swapped = true }
  }

  has_swapped
}

// Pairs the group's best losers with its worst winners, and swaps each pair that's the wrong way
// round.
fn swap_within(edit allocation: Allocation, group: [Size]) -> Bool {
  proved require is_one_move(allocation.auction.bids, group)
  claim has_improved(allocation, old allocation, result)
  claim result or is_fair(allocation, group)

  bidding = copy allocation.auction
  bids = bidding.bids
  losers = group
    .filter(i => not allocation.is_upgraded(bids[i].booking))
    .sorted_by(i => (-bids[i].cents, i))
  winners = group.filter(i => allocation.has_won[i]).sorted_by(i => (bids[i].cents, -i))
  prove every i in group { allocation.is_upgraded(bids[i].booking) or losers.has(i) }
  prove every i in group { not allocation.has_won[i] or winners.has(i) }
  prove every i in losers { group.has(i) and not allocation.is_upgraded(bids[i].booking) }
  prove every i in winners { group.has(i) and allocation.has_won[i] }
  prove every i in losers {
    bids[i].cents < bids[losers[0]].cents
      or (bids[i].cents == bids[losers[0]].cents and losers[0] <= i)
  }

  prove every i in winners {
    bids[i].cents > bids[winners[0]].cents
      or (bids[i].cents == bids[winners[0]].cents and winners[0] >= i)
  }

  var has_swapped = false
  for pair in 0..min(losers.size, winners.size) {
    invariant has_improved(allocation, old allocation, has_swapped)
    invariant has_swapped or pair == 0

    (loser, winner) = (losers[pair], winners[pair])
    if (-bids[loser].cents, loser) >= (-bids[winner].cents, winner) { break }
    spec was = allocation
    if allocation.hand_over(winner, loser) {
      proof scores_after_change(bids, was.has_won, winner, false)
      proof scores_after_change(bids, was.has_won.with_item_at(winner, false), loser, true)
      has_swapped = true
    }
  }

  has_swapped
}

// Tries each bid in order, and returns whether any won.
fn fill(edit allocation: Allocation, order: [Size]) -> Bool {
  claim has_improved(allocation, old allocation, result)
  claim result or every i in order { is_answered(allocation, i) }

  var has_filled = false
  for i in order {
    spec was = allocation
    if allocation.grant(i) {
      proof scores_after_change(was.auction.bids, was.has_won, i, true)
      has_filled = true
    }
  }

  has_filled
}
