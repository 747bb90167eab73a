import ./helpers/plain_auction { all_fit, auction_of, bid, small_auction }

test "of equal offers for the same move, the earlier wins" {
  bids = [bid(0, 0, 1, 0, 1, 40), bid(1, 0, 1, 0, 1, 50), bid(2, 0, 1, 0, 1, 50)]
  expect allocate(auction_of(bids, [[0], [1]]), [true, false, false]).winners() == [bids[1]]
  expect allocate(auction_of(bids, [[0], [1]]), [false, false, true]).winners() == [bids[1]]
}

test "nobody loses to a worse offer for the same move, and the total doesn't fall" (seed: u64) {
  small = small_auction(seed, 30)
  is_favored = List.filled_by(small.bids.size, i => i % 3 == 2)
  fair = allocate(small, is_favored)
  expect all_fit(small, fair.winners())
  expect fair.cents() >= auction.allocate(small, is_favored).cents()
  for i, loser in small.bids {
    if fair.winners().any(winner => winner.booking == loser.booking) { continue }
    expect not all_fit(small, fair.winners() + [loser])
    for j, rival in small.bids {
      is_same_move = (rival.from, rival.to, rival.stay) == (loser.from, loser.to, loser.stay)
      if is_same_move and fair.winners().has(rival) { expect (-rival.cents, j) < (-loser.cents, i) }
    }
  }
}
