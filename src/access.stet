// What a guest may reach. Their routes find rows only through these functions.
import error
import server/http { SignedIn }
import server/private_rows { Private }
import ./hotel { Booking }
import ./state { State }
import ./upgrades { Offer }

// Someone else's booking gets 404, as if it didn't exist.
pub fn own_booking(state: State, guest: Str, reference: Str) -> Booking {
  claim if succeeds { result.holder is :member(id) and id == guest }

  booking = error.found(state.bookings.get(reference))
  if not booking.is_held_by(guest) { fail error.not_found() }
  booking
}

pub fn own_offer(guest: SignedIn<Text>, stored: Private<Offer>) -> Offer? {
  claim (result is not none) == (stored.owner == guest.id)

  stored.read(private_rows.read_as(guest.id))
}
