// The rules about upgrades. They look only at the saved rows. They share `State.spare` with the
// auction and the desk's edits, so it has a claim.
import server/saved_state { Tx }
import ./access
import ./hotel { Booking, Stay, Upgrade, day_of }
import ./state { OfferKey, State }

// `State.rules` says why each has a `kept_…` name and a `proved require`.
pub fn guard(before: State, after: State, edit tx: Tx) {
  has_room = all_new_upgrades(before, after, (_, booking, upgrade) => {
    fits_on_gained_nights(after, upgrade.to, booking.stay, had: none)
  })

  kept_has_room = tx.keeps_rule("an upgrade oversells nothing, and takes no held room", has_room)
  proved require kept_has_room

  is_whole = all_new_upgrades(before, after, (_, booking, upgrade) => {
    day_of(tx.now) < booking.stay.check_in
      and after.room_type(upgrade.to).rank > after.room_type(booking.room_type).rank
  })

  kept_is_whole = tx.keeps_rule("an upgrade is to a better room, for the whole stay", is_whole)
  proved require kept_is_whole

  as_offered = all_new_upgrades(before, after, (reference, booking, upgrade) => {
    :member(guest) = booking.holder else return false
    key = OfferKey { round: upgrade.round, booking: reference, to: upgrade.to, guest }
    stored = before.offers.get(key) else return false
    offer = access.unsealed(before, key, stored) else return false
    offer.nightly == upgrade.nightly
      and offer.stay == booking.stay
      and offer.from == booking.room_type
      and not before.outcomes.has(key)
      and after.outcomes.get(key) == some(:won)
  })

  kept_as_offered =
    tx.keeps_rule("an upgrade is a winning offer, at the price that was offered", as_offered)
  proved require kept_as_offered

  // This doesn't call `nights`, or a slip there would pass both the route and the rule.
  stays_won = after.bookings.all_changes(before.bookings, (_, earlier, saved) => {
    (some(was), some(now)) = (earlier, saved) else return true
    if was.upgrade is none { return true }
    if now.upgrade is none { return now == Booking { ..was, upgrade: none } }
    now.upgrade == was.upgrade
      and now.room_type == was.room_type
      and now.stay.check_out - now.stay.check_in <= was.stay.check_out - was.stay.check_in
  })

  kept_stays_won =
    tx.keeps_rule("an upgrade keeps its room type and price, and gets no longer", stays_won)
  proved require kept_stays_won

  moves_safely = after.bookings.all_changes(before.bookings, (_, earlier, saved) => {
    (some(was), some(now)) = (earlier, saved) else return true
    upgrade = was.upgrade else return true
    now.stay == was.stay or fits_on_gained_nights(after, upgrade.to, now.stay, had: was.stay)
  })

  kept_moves_safely =
    tx.keeps_rule("moving an upgrade oversells nothing, and takes no held room", moves_safely)
  proved require kept_moves_safely

  ends_safely = after.bookings.all_changes(before.bookings, (_, earlier, saved) => {
    (some(was), some(now)) = (earlier, saved) else return true
    if was.upgrade is none or now.upgrade is not none { return true }
    day_of(tx.now) <= now.stay.check_in and not is_oversold(after, now.room_type, now.stay)
  })

  kept_ends_safely =
    tx.keeps_rule("an upgrade is ended in time, and that oversells nothing", ends_safely)
  proved require kept_ends_safely
}

// `had` has the nights on which the booking was in that room type already.
fn fits_on_gained_nights(state: State, code: Str, stay: Stay, had: Stay?) -> Bool {
  for night in stay.check_in..stay.check_out {
    is_gained = had is not some(was) or night < was.check_in or night >= was.check_out
    if is_gained and state.spare(code, night) < 0 { return false }
  }

  true
}

fn is_oversold(state: State, code: Str, nights: Stay) -> Bool {
  for night in nights.check_in..nights.check_out {
    if state.booked(code, night) > state.stock(code, night).rooms { return true }
  }

  false
}

fn all_new_upgrades(before: State, after: State, rule: fn(Str, Booking, Upgrade) -> Bool) -> Bool {
  after.bookings.all_changes(before.bookings, (reference, earlier, saved) => {
    booking = saved else return true
    upgrade = booking.upgrade else return true
    earlier?.upgrade == some(upgrade) or rule(reference, booking, upgrade)
  })
}
