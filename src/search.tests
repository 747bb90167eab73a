import ./helpers/plain_auction { auction_of, best_cents, bid, large_auction, small_auction }

fn cents_of(bidding: Frozen<Auction>, proposal: Proposal) -> Int {
  auction.allocate(bidding, proposal.is_favored).cents()
}

test "a chain of two beats one higher offer for the suite" {
  bids = [bid(0, 0, 2, 0, 1, 80), bid(1, 1, 2, 0, 1, 50), bid(2, 0, 1, 0, 1, 40)]
  expect propose(auction_of(bids, [[0], [0], [1]]))
    == Proposal { is_favored: [false, true, true], is_best: true }
}

test "two short stays beat one long one that pays more than either" {
  bids = [bid(0, 0, 1, 0, 4, 100), bid(1, 0, 1, 0, 2, 60), bid(2, 0, 1, 2, 4, 60)]
  expect propose(auction_of(bids, [[0, 0, 0, 0], [1, 1, 1, 1]])).is_favored == [false, true, true]
}

test "a round with no bids has no winners" {
  expect propose(auction_of([], [])) == Proposal { is_favored: [], is_best: true }
}

test "it finds as much as trying every set of winners does" (seed: u64, has_huge_prices: Bool) {
  small = small_auction(seed, 9)
  bids = small.bids.map(it => {
    auction.Bid {
      ..it,
      cents: if has_huge_prices { it.cents * 500_000 + it.booking } else { it.cents },
    }
  })

  bidding = Frozen.of(Auction { bids, spare: small.spare })
  proposal = propose(bidding)
  expect proposal.is_best and cents_of(bidding, proposal) == best_cents(bidding)
}

test "it runs to its end on 1,000 bids, and their order doesn't change the total" {
  set_time_limit(120s)
  large = large_auction(1000, shortage: 0)
  backward = Frozen.of(Auction { bids: large.bids.reversed(), spare: large.spare })
  (first, second) = (propose(large), propose(backward))
  expect first.is_best and second.is_best
  expect cents_of(large, first) == cents_of(backward, second)
}

test "when its work runs out it says so, and does no worse than taking the highest offers" {
  large = large_auction(1000, shortage: 0)
  proposal = propose(large, max_work: 1_000_000)
  expect not proposal.is_best
  expect cents_of(large, proposal) >= auction.allocate(large, large.bids.map(_ => false)).cents()
}

// Rounding errors once cut off this auction's best winners, who pay at least 2,220,000.
test "it doesn't call a worse answer the best" {
  set_time_limit(120s)
  large = large_auction(1002, shortage: 2)
  proposal = propose(large, max_work: 200_000_000)
  expect not proposal.is_best or cents_of(large, proposal) >= 2_220_000
}
