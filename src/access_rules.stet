// The rules about who may change stock, bookings and offers.
import server/saved_state { Tx }
import ./hotel { Booking }
import ./roles { desk_role }
import ./state { State }

// `State.rules` says why each has a `kept_…` name and a `proved require`.
pub fn guard(before: State, after: State, edit tx: Tx) {
  is_desk = tx.role >= desk_role
  desk_sets_stock = after.room_types.all_changes(before.room_types, (_, _, _) => is_desk)
    and after.overrides.all_changes(before.overrides, (_, _, _) => is_desk)
  kept_desk_sets_stock = tx.keeps_rule("only the desk changes room stock", desk_sets_stock)
  proved require kept_desk_sets_stock

  desk_keeps_bookings = after.bookings.all_changes(before.bookings, (_, earlier, saved) => {
    if is_desk { return true }
    (some(was), some(now)) = (earlier, saved) else return false
    is_redeemed(was, now, tx.user_id) or Booking { ..now, upgrade: none } == was
  })

  kept_desk_keeps_bookings =
    tx.keeps_rule("only the desk changes a booking's terms", desk_keeps_bookings)
  proved require kept_desk_keeps_bookings

  // This doesn't call `takes_offers`, or a slip there would pass both the routes and the rule.
  own_offers = after.offers.all_changes(before.offers, (key, _, saved) => {
    key.guest == tx.user_id
      and (saved?.owner else tx.user_id) == tx.user_id
      and before.round(key.round).status is :open
      and tx.now < before.round(key.round).closes_at
  })

  kept_own_offers =
    tx.keeps_rule("only its guest changes an offer, and only before closing", own_offers)
  proved require kept_own_offers
}

fn is_redeemed(was: Booking, now: Booking, member: Str) -> Bool {
  was.holder is :code(_) and now == Booking { ..was, holder: :member(member) }
}
