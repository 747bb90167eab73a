// What the desk and guests are shown of a booking.
import json { Json }
import time { Date }
import ./hotel { Booking, Money, date_of }
import ./state { OfferKey, State }

pub data UpgradeView { to: Text, nightly: Money?, total: Money?, offered_by_holder: Bool }

pub data BookingView {
  reference: Text,
  guest_name: Text,
  room_type: Text,
  check_in: Date,
  check_out: Date,
  requires: List<Text>,
  is_redeemed: Bool,
  upgrade: UpgradeView?,
}

pub BookingView is Json

pub data BookingPage { bookings: List<BookingView>, next: Text? }
pub BookingPage is Json

// Whether the account that has the booking now made the offer that won its upgrade.
pub fn is_offered_by_holder(state: State, reference: Str, booking: Booking) -> Bool {
  (some(upgrade), :member(guest)) = (booking.upgrade, booking.holder) else return false
  key = OfferKey { round: upgrade.round, booking: reference, to: upgrade.to, guest }
  state.outcomes.get(key) is some(:won)
}

// This has an upgrade's price whoever offered it, so package.stet keeps it to the desk's routes.
pub fn desk_view(state: State, reference: Str, booking: Booking) -> BookingView {
  // An upgrade's total is for the nights that the stay has now.
  claim if booking.upgrade is some(won) {
    result.upgrade?.total is some(total)
      and total.units == won.nightly.units * (booking.stay.check_out - booking.stay.check_in)
  }

  BookingView {
    reference,
    guest_name: booking.guest_name,
    room_type: booking.room_type,
    check_in: date_of(booking.stay.check_in),
    check_out: date_of(booking.stay.check_out),
    requires: booking.requires,
    is_redeemed: booking.holder is :member(_),
    upgrade: booking.upgrade.map(won => {
      UpgradeView {
        to: won.to,
        nightly: won.nightly,
        total: booking.stay.price(won.nightly),
        offered_by_holder: is_offered_by_holder(state, reference, booking),
      }
    }),
  }
}

// For the account that has the booking. An upgrade's price belongs to the account that offered it.
pub fn guest_view(state: State, reference: Str, booking: Booking) -> BookingView {
  // Nobody is shown a price unless their own offer won this upgrade.
  claim if result.upgrade is some(shown)
      and (shown.nightly is not none or shown.total is not none) {
    booking.holder is :member(guest)
      and booking.upgrade is some(won)
      and state.outcomes.row(OfferKey { round: won.round, booking: reference, to: won.to, guest })
        is some(:won)
  }

  var view = desk_view(state, reference, booking)
  if edit view.upgrade is some(upgrade) and not upgrade.offered_by_holder {
    upgrade.nightly = none
    upgrade.total = none
  }

  view
}
