// The search cares only about the total. This decides between offers that need just the same rooms.
import ./auction { Allocation, Auction }

// Like `auction.allocate`, but no guest is left without an upgrade while a lower offer, or an equal
// and later one, wins the same move for the same nights. Such a swap never lowers the total.
pub fn allocate(bidding: Frozen<Auction>, take is_favored: List<Bool>) -> Allocation {
  require is_favored.size == bidding.bids.size
  claim identical(result.auction, bidding)

  bids = bidding.bids
  best_first = List.filled_by(bids.size, i => i).sorted_by(i => -bids[i].cents)
  rivals = best_first.group_by(i => (bids[i].from, bids[i].to, bids[i].stay)).values()
  loop {
    allocation = auction.allocate(bidding, is_favored)
    var upgraded = Set.of(allocation.winner_of.keys()), has_swapped = false
    is_favored = copy allocation.has_won
    for group in rivals {
      var rooms = group.count(i => is_favored[i])
      for i in group {
        deserves = rooms > 0 and (is_favored[i] or not upgraded.has(bids[i].booking))
        if deserves { rooms -= 1 }
        if deserves == is_favored[i] { continue }
        (is_favored[i], has_swapped) = (deserves, true)
        if deserves {
          upgraded.add(bids[i].booking)
        } else {
          _ = upgraded.swap_remove(bids[i].booking)
        }
      }
    }

    // A guest who was swapped out may now win with another offer, so it takes another pass.
    if not has_swapped { return allocation }
  }
}
