import ./helpers/plain_auction { all_fit, auction_of, bid, small_auction }

fn winning_bookings(auction: Frozen<Auction>) -> List<Int> {
  allocate(auction, auction.bids.map(_ => false)).winners().map(winner => winner.booking)
}

test "one guest moves to the suite, and another takes the room that frees" {
  bids = [bid(0, 0, 1, 0, 2, 40), bid(1, 1, 2, 0, 2, 50)]
  expect winning_bookings(auction_of(bids, [[0, 0], [0, 0], [1, 1]])) == [0, 1]

  // The suite is full on one night, so neither can move.
  expect winning_bookings(auction_of(bids, [[0, 0], [0, 0], [1, 0]])) == []

  // The freed room first makes up for one that was oversold.
  expect winning_bookings(auction_of(bids, [[0, 0], [0, -1], [1, 1]])) == [1]
}

test "the winners fit, and no loser would" (seed: u64, favorites: u32) {
  auction = small_auction(seed, 8)
  is_favored = List.filled_by(auction.bids.size, i => (favorites >> i) % 2 == 1)
  winners = allocate(auction, is_favored).winners()
  expect all_fit(auction, winners)
  expect auction.bids.all(other => not all_fit(auction, winners + [other]))
}

test "favored bids that fit together all win" (seed: u64) {
  auction = small_auction(seed, 8)
  var favored = List<Bid>()
  for _ in 0..3 {
    for other in auction.bids {
      if all_fit(auction, favored + [other]) { favored.push(other) }
    }
  }

  winners = allocate(auction, auction.bids.map(other => favored.has(other))).winners()
  expect favored.all(other => winners.has(other))
}

test "a favored bid is tried again once another has freed its room" {
  auction = auction_of([bid(0, 0, 1, 0, 1, 40), bid(1, 1, 2, 0, 1, 50)], [[0], [0], [1]])
  expect allocate(auction, [true, false]).winners().size == 2
}
