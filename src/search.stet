// Looks for the bids that pay most together. That can mean passing over the highest offer for a
// suite, in favor of a lower one that frees a room for somebody else.
//
// It's a branch-and-bound search with a limit on its work. It only proposes: `auction.allocate`
// hands out the rooms, so a slip here can cost money but can't oversell anything.
import ./auction { Auction, Slot }
import ./simplex { Limit, Relaxation, Term, tolerance }

// It's a count and not a time, so that every machine finds the same winners. Using it all has taken
// from 15 to 55 seconds, depending on the round and the machine.
pub const usual_work = 4_000_000_000

// `is_best` says that the search ran to its end, so no other winners pay more.
pub data Proposal { is_favored: List<Bool>, is_best: Bool }

// A choice that the search has fixed. It takes a choice first, and later tries without it.
data Branch { choice: Size, is_taken: Bool }

pub fn propose(bidding: Frozen<Auction>, max_work: Int = usual_work) -> Proposal {
  claim result.is_favored.size == bidding.bids.size

  // Every total is a multiple of `unit`, so a branch has to promise a whole one more to be of use.
  var unit = 0
  for bid in bidding.bids { unit = unit.gcd(bid.cents) }

  var best = bidding.bids.map(_ => false), best_cents = auction.allocate(bidding, best).cents()
  if unit == 0 { return Proposal { is_favored: best, is_best: true } }

  var prices = bidding.bids.map(bid => F64(bid.cents / unit))
  limits = limits_of(bidding, edit prices)
  rounding_work = 20 * bidding.bids.sum(bid => bid.stay.nights() + 10)
  var relaxation = Relaxation(prices, limits), branches = List<Branch>(), work_left = max_work
  var is_best = true
  loop {
    verdict = relaxation.solve(F64(best_cents / unit + 1), work_left)
    undecided = if verdict is :solved { undecided_choice(relaxation, prices) } else { none }

    // Rounding the shares gives some winners, which are exact if no choice is undecided.
    if verdict is not :hopeless and (undecided is none or branches.is_empty()) {
      is_favored = List.filled_by(bidding.bids.size, i => relaxation.share(i) > 0.5)
      cents = auction.allocate(bidding, is_favored).cents()
      work_left -= rounding_work
      if cents > best_cents {
        (best, best_cents) = (is_favored, cents)
        continue
      }
    }

    if verdict is :gave_up { return Proposal { is_favored: best, is_best: false } }
    if undecided is some(choice) {
      relaxation.fix(choice, true)
      branches.push(Branch { choice, is_taken: true })
      continue
    }

    if verdict is not :hopeless { is_best = false }
    if not backtrack(edit relaxation, edit branches) {
      return Proposal { is_favored: best, is_best }
    }
  }
}

// Picks a choice that's only partly taken. Those that pay nothing go first, since each decides
// whether a whole slot's bids can win.
fn undecided_choice(relaxation: Relaxation, prices: [F64]) -> Size? {
  var found: Size? = none, found_score = 0.0
  for choice, price in prices {
    share = relaxation.share(choice)
    if share < tolerance or share > 1.0 - tolerance { continue }
    score = if price < 1.0 { 1e30 * share } else { share * price }
    if score > found_score { (found, found_score) = (choice, score) }
  }

  found
}

// Moves to the next branch that hasn't been tried, or returns false if there's none.
fn backtrack(edit relaxation: Relaxation, edit branches: List<Branch>) -> Bool {
  while branches.pop() is some(branch) {
    if branch.is_taken {
      relaxation.fix(branch.choice, false)
      branches.push(Branch { ..branch, is_taken: false })
      return true
    }

    relaxation.release(branch.choice)
  }

  false
}

// Each bid is the choice with its own number. This adds further choices to `prices`.
fn limits_of(bidding: Auction, edit prices: List<F64>) -> List<Limit> {
  var by_booking = Map<Int, List<Term>>(), by_slot = Map<Slot, List<Term>>()
  for variable, bid in bidding.bids {
    (takes, frees) = (Term { variable, factor: 1.0 }, Term { variable, factor: -1.0 })
    by_booking.get_or_insert(bid.booking, []).push(takes)
    for night in bid.stay.check_in..bid.stay.check_out {
      by_slot.get_or_insert(Slot { room_type: bid.to, night }, []).push(takes)
      by_slot.get_or_insert(Slot { room_type: bid.from, night }, []).push(frees)
    }
  }

  var limits = List<Limit>()
  for _, terms in by_booking {
    if terms.size > 1 { limits.push(Limit { terms, at_most: 1.0 }) }
  }

  for slot, terms in by_slot {
    takers = terms.filter(term => term.factor > 0.0)
    (spare, giver_count) = (bidding.spare_in(slot), terms.size - takers.size)
    if takers.size <= max(spare, 0) { continue }
    if spare + giver_count <= 0 {
      limits.push(Limit { terms: takers, at_most: 0.0 })
    } else if spare >= 0 {
      limits.push(Limit { terms, at_most: F64(spare) })
    } else {
      // This slot is short of rooms already, which matters only if someone moves in. So there's a
      // further choice, which pays nothing, of whether to make up the shortage and let them.
      variable = prices.size
      prices.push(0.0)
      most = min(spare + giver_count, takers.size)
      limits.push(Limit { terms: terms + [Term { variable, factor: F64(-spare) }], at_most: 0.0 })
      limits.push(Limit { terms: takers + [Term { variable, factor: F64(-most) }], at_most: 0.0 })
    }
  }

  limits
}
