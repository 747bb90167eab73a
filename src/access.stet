// Who may see which bookings and offers.
import error
import server/http { SignedIn }
import server/private_rows { Private }
import ./hotel { Booking }
import ./state { OfferKey, State }
import ./upgrades { Offer }

// Someone else's booking gets 404, as if it didn't exist.
pub fn own_booking(state: State, guest: Str, reference: Str) -> Booking {
  claim if succeeds { result.holder is :member(id) and id == guest }

  booking = error.found(state.bookings.get(reference))
  if not booking.is_held_by(guest) { fail error.not_found() }
  booking
}

pub fn own_offer(guest: SignedIn<Text>, stored: Private<Offer>) -> Offer? {
  claim (result is not none) == (stored.owner == guest.id)

  stored.read(private_rows.read_as(guest.id))
}

// What's inside a stored offer. Only claims can use this.
pub spec fn offer_at(state: State, key: OfferKey) -> Offer? {
  stored = try state.offers.row(key)
  stored.read(private_rows.read_as(stored.owner))
}

// Opens anyone's offer, or returns none until its round has closed. It's for settling the round,
// checking the rules on upgrades, and `settled_offer`.
pub fn unsealed(state: State, key: OfferKey, stored: Private<Offer>) -> Offer? {
  claim if result is not none {
    state.rounds.row(key.round) is some(round) and round.status is not :open
  }

  if state.round(key.round).status is :open { return none }
  stored.read(private_rows.read_as(stored.owner))
}

// Opens an offer that has a result, for the desk's reports or to give an old upgrade its charge.
pub fn settled_offer(state: State, key: OfferKey) -> Offer {
  stored = state.offers.get(key) else panic("a settled offer is never removed")
  unsealed(state, key, stored) else panic("the round is settled")
}
