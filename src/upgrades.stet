// What a guest offers, and which upgrades a booking may have.
import ./hotel { Booking, Day, Nightly, Money, RoomType, Stay }

// An offer is for the booking as it was when the offer was made. `sequence` sorts earlier offers
// first.
pub data Offer { from: Text, stay: Stay, nightly: Nightly, sequence: Text }

pub fn Offer.total(self) -> Money {
  claim result.units == @nightly.units * (@stay.check_out - @stay.check_in)

  @nightly * (@stay.check_out - @stay.check_in)
}

// Why a booking can't be upgraded to a room type, however many rooms are free.
pub type Obstacle = stay_begun | not_better | missing_feature

pub fn obstacle(booking: Booking, booked: RoomType, wanted: RoomType, today: Day) -> Obstacle? {
  claim (result is none)
    == (today < booking.stay.check_in
      and wanted.rank > booked.rank
      and every feature in booking.requires { wanted.features.has(feature) })

  if today >= booking.stay.check_in { return :stay_begun }
  if wanted.rank <= booked.rank { return :not_better }
  if not wanted.has_all(booking.requires) { return :missing_feature }
  none
}
