import ./helpers/plain_auction { auction_of, bid, small_auction }

test "a long stay takes the rooms that two short ones free" {
  winners = [
    bid(0, 0, 1, 0, 4, 1),
    bid(1, 1, 2, 0, 1, 1),
    bid(2, 1, 2, 2, 4, 1),
    bid(3, 0, 2, 1, 2, 1),
  ]
  auction = auction_of(winners, [[0, 0, 0, 0], [0, 1, 0, 0], [1, 1, 1, 1]])
  handovers: List<Handover> = [
    Handover { giver: 1, nights: [0] },
    Handover { giver: 2, nights: [2, 3] },
  ]
  expect find_chains(auction, winners) == [
    [Link { winner: 1 }, Link { winner: 2 }, Link { winner: 0, handovers }],
    [Link { winner: 3 }],
  ]
}

test "two pairs of guests make two chains" {
  winners = [
    bid(0, 0, 1, 0, 3, 1),
    bid(1, 0, 1, 1, 4, 1),
    bid(2, 1, 2, 1, 4, 1),
    bid(3, 1, 2, 0, 3, 1),
  ]
  auction = auction_of(winners, [[0, 0, 0, 0], [0, 0, 0, 0], [2, 2, 2, 2]])
  expect find_chains(auction, winners).map(chain => chain.map(link => link.winner))
    == [[2, 1], [3, 0]]
}

test "chains account for every room that wasn't spare, and hand none over twice" (seed: u64) {
  small = small_auction(seed, 20)
  winners = auction.allocate(small, small.bids.map(_ => false)).winners()
  var seen = List<Size>(), given = Set<(Size, Day)>(), from_spare = Map<Slot, Int>()
  for chain in find_chains(small, winners) {
    var earlier = List<Size>()
    for link in chain {
      taker = winners[link.winner]
      for night in taker.stay.check_in..taker.stay.check_out {
        handovers = link.handovers.filter(handover => handover.nights.has(night))
        if handovers.is_empty() { from_spare.increment(Slot { room_type: taker.to, night }) }
        expect handovers.size <= 1
        for Handover { giver, .. } in handovers {
          expect earlier.has(giver) and not given.has((giver, night))
          expect winners[giver].from == taker.to and winners[giver].stay.covers(night)
          given.add((giver, night))
        }
      }

      earlier.push(link.winner)
    }

    seen.append(earlier)
  }

  expect seen.sorted() == List.filled_by(winners.size, i => i)
  expect from_spare.all((slot, taken) => taken <= small.spare[slot])
}
