// The rules about the features that bookings require, such as step-free access.
import server/saved_state { Tx }
import ./hotel { Booking, day_of }
import ./state { State }

// `State.rules` says why each has a `kept_…` name and a `proved require`.
pub fn guard(before: State, after: State, edit tx: Tx) {
  has_features = after.bookings.all_changes(before.bookings, (_, earlier, saved) => {
    booking = saved else return true

    // A room type may have lost a feature since its guest left, so a new holder isn't tested.
    if earlier is some(was) and booking == Booking { ..was, holder: booking.holder } { return true }

    after.room_type(booking.current_type()).has_all(booking.requires)
  })

  kept_has_features =
    tx.keeps_rule("a booking's room type has the features that it requires", has_features)
  proved require kept_has_features

  keeps_features = after.room_types.all_changes(before.room_types, (code, earlier, saved) => {
    was = earlier else return true
    now = saved else return false
    not after.would_lose_feature(code, was, now, day_of(tx.now))
  })

  kept_keeps_features =
    tx.keeps_rule("a room type keeps each feature that its guests require", keeps_features)
  proved require kept_keeps_features
}
