// What a guest may reach. Their routes find rows only through these functions.
import error
import ./hotel { Booking }
import ./state { State }

// Someone else's booking gets 404, as if it didn't exist.
pub fn own_booking(state: State, guest: Str, reference: Str) -> Booking {
  claim if succeeds { result.holder is :member(id) and id == guest }

  booking = error.found(state.bookings.get(reference))
  if not booking.is_held_by(guest) { fail error.not_found() }
  booking
}
