// What a guest offers, and which upgrades a booking may have.
import error
import ./hotel { Booking, Day, Nightly, Money, RoomType, Stay, Upgrade }

// An offer is for the booking as it was when the offer was made. `sequence` sorts earlier offers
// first.
pub data Offer { from: Text, stay: Stay, nightly: Nightly, sequence: Text }

pub fn Offer.total(self) -> Money { @stay.price(@nightly) }

// Whether the booking is still the one that this guest made the offer for.
pub fn Offer.is_for(self, booking: Booking, guest: Str) -> Bool {
  booking.is_held_by(guest) and booking.room_type == @from and booking.stay == @stay
}

// Why an offer is refused, or loses. The desk's edits of a booking are refused with two of these as
// well: `already_upgraded` and `missing_feature`.
pub table Reason   | message: error.Sentence {
  no_room          | "that room type is full on a night of the stay"
  other_offer_won  | "another offer for this booking won"
  booking_changed  | "the booking was changed or canceled after the offer was made"
  already_upgraded | "the booking has been upgraded already"
  stay_begun       | "the stay has begun"
  not_better       | "that isn't a better room type"
  missing_feature  | "that room type lacks a required feature"
}

pub fn Reason.refusal(self) -> error.Error { error.conflict(@message, code: "{self}") }

// A loss has the nights that blocked the offer, when its room type was full after settling.
pub type Outcome = won | lost(Reason, List<Day>)

pub fn Outcome.wins(self) -> Int {
  if self is :won { 1 } else { 0 }
}

// Why a booking can't be upgraded to a room type, however many rooms are free.
pub fn obstacle(booking: Booking, booked: RoomType, wanted: RoomType, today: Day) -> Reason? {
  claim (result is none)
    == (booking.upgrade is none
      and today < booking.stay.check_in
      and wanted.rank > booked.rank
      and every feature in booking.requires { wanted.features.has(feature) })

  if booking.upgrade is not none { return :already_upgraded }
  if today >= booking.stay.check_in { return :stay_begun }
  if wanted.rank <= booked.rank { return :not_better }
  if not wanted.has_all(booking.requires) { return :missing_feature }
  none
}

pub fn award(booking: Booking, round: Str, to: Str, offer: Offer) -> Booking {
  require booking.stay == offer.stay, booking.upgrade is none

  // The guest pays what they offered, and nothing else about their booking changes.
  claim result.upgrade is some(upgrade)
    and upgrade.to == to
    and upgrade.nightly == offer.nightly
    and result.stay.price(upgrade.nightly) == offer.total()
  claim Booking { ..result, upgrade: none } == booking

  Booking { ..booking, upgrade: Upgrade { round, to, nightly: offer.nightly } }
}
