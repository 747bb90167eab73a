// The desk's three edits of a booking: saving it, canceling it and ending its upgrade.
import error
import json { Json }
import time { Date }
import ./charges
import ./hotel { Booking, Code, Day, Features, Name, RoomType, Stay, Upgrade, date_of }
import ./state { State }
import ./upgrades { Reason }

// If `requires` is left out, a booking that's already there keeps its own.
pub data BookingForm {
  guest_name: Name,
  room_type: Code,
  check_in: Date,
  check_out: Date,
  requires: Features?,
  overbook: Bool = false,
}

pub BookingForm is Json { null_is_none = false }

spec fn may_move(state: State, was: Booking, to: Text, stay: Stay, form: BookingForm) -> Bool {
  upgraded = state.room_types.row(to) else return false
  required = form.requires else was.requires
  form.room_type == was.room_type
    and stay.check_out - stay.check_in <= was.stay.check_out - was.stay.check_in
    and (every feature in required { upgraded.features.has(feature) })
    and every night in stay.check_in..stay.check_out {
      was.stay.check_in <= night < was.stay.check_out
        or state.sleepers(to, night) < state.unheld_rooms(to, night)
    }
}

// `was` is an upgraded booking.
spec fn needs_confirming(was: Booking, stay: Stay, form: BookingForm, today: Int) -> Bool {
  (was.stay.check_out <= today and stay != was.stay)
    or (was.holder is not :nobody and form.guest_name != was.guest_name)
}

// Whether the charge for each upgraded stay that's over is just as it was.
spec fn keeps_past_charges(before: State, after: State, today: Int) -> Bool {
  every key: (Text, Text) {
    if before.charges.row(key) is some(charge) and charge.stay.check_out <= today {
      after.charges.row(key) == some(charge)
    }
  }
}

pub fn save_booking(
  edit state: State,
  reference: Text,
  stay: Stay,
  form: BookingForm,
  today: Day,
  is_confirmed: Bool,
) -> Booking {
  // What a booking requires changes only to a list that the desk sent for that booking.
  claim every key: Text {
    if (old state).bookings.row(key) is some(was) {
      state.bookings.row(key) is some(now)
        and (now.requires == was.requires
          or (key == reference and form.requires == some(now.requires)))
    }
  }

  // A booking keeps its account or its code, and its guest's name too unless the desk confirms.
  claim every key: Text {
    if (old state).bookings.row(key) is some(was) and was.holder is not :nobody {
      state.bookings.row(key) is some(now)
        and now.holder == was.holder
        and (is_confirmed or now.guest_name == was.guest_name)
    }
  }

  claim is_confirmed or keeps_past_charges(old state, state, today)

  // A refusal changes nothing, and nobody else's booking or charge ever changes.
  claim if fails { identical(state, old state) }
  claim state.bookings.differs_only_at((old state).bookings, reference)
  claim every key: (Text, Text) {
    state.charges.row(key) == (old state).charges.row(key)
      or (key.0 == reference and (old state).bookings.row(reference)?.upgrade?.round == some(key.1))
  }

  // An upgraded booking gets the dates that were sent. It keeps its upgrade, and owes no more.
  claim if (old state).bookings.row(reference) is some(was) and was.upgrade is some(won) {
    succeeds
        == (may_move(old state, was, won.to, stay, form)
          and (is_confirmed or not needs_confirming(was, stay, form, today)))
      and if succeeds {
        state.bookings.row(reference) == some(result)
          and result.stay == stay
          and result.upgrade == was.upgrade
          and result.cents_owed() <= was.cents_owed()
      }
  }

  // Saving it adds no guest to any room type on any night, unless they all fit in its unheld rooms.
  claim if (old state).bookings.row(reference)?.upgrade is not none {
    every code: Text {
      every night: Int {
        state.sleepers(code, night)
          <= max((old state).sleepers(code, night), state.unheld_rooms(code, night))
      }
    }
  }

  booking = match state.bookings.get(reference) {
    none => sell(state, stay, form)
    some(was) => match was.upgrade {
      none => resell(state, was, stay, form, is_confirmed)
      some(upgrade) => {
        moved = move_upgraded(state, was, upgrade, stay, form, today, is_confirmed)
        charges.move(edit state, reference, was, upgrade, stay)
        moved
      }
    }
  }

  state.bookings.put(reference, booking)
  booking
}

// Each of the next three returns the booking to save, or fails with the first refusal that applies.
fn sell(state: State, stay: Stay, form: BookingForm) -> Booking {
  room_type = room_type_in(state, form)
  requires = form.requires else []
  booking = Booking { guest_name: form.guest_name, room_type: form.room_type, stay, requires }
  check_features(room_type, booking)
  if not form.overbook { check_not_sold_out(state, booking, kept: none) }
  booking
}

// Changes a booking that has no upgrade.
fn resell(
  state: State,
  was: Booking,
  stay: Stay,
  form: BookingForm,
  is_confirmed: Bool,
) -> Booking {
  room_type = room_type_in(state, form)
  if not is_confirmed { check_same_guest(was, form) }
  booking = with_changes(was, stay, form)
  check_features(room_type, booking)
  kept: Stay? = if form.room_type == was.room_type { was.stay } else { none }
  if not form.overbook { check_not_sold_out(state, booking, kept) }
  booking
}

// Changes an upgraded booking, whose dates may also stay as they are.
fn move_upgraded(
  state: State,
  was: Booking,
  upgrade: Upgrade,
  stay: Stay,
  form: BookingForm,
  today: Day,
  is_confirmed: Bool,
) -> Booking {
  if not is_confirmed {
    if stay != was.stay { check_not_over(was.stay, today) }
    check_same_guest(was, form)
  }

  // The guest offered to leave that room type, and to pay for no more nights than that.
  if stay.nights() > was.stay.nights() or form.room_type != was.room_type {
    fail Reason.already_upgraded.refusal()
  }

  booking = with_changes(was, stay, form)
  check_features(state.room_type(upgrade.to), booking)

  // Not even `overbook` lets an upgrade oversell a room type.
  if first_night_without_spare_room(state, upgrade.to, stay, kept: was.stay) is some(night) {
    fail error.conflict(
      "the upgraded room type has no spare room on {date_in_message(date_of(night))}",
      code: "sold_out",
    )
  }

  booking
}

fn room_type_in(state: State, form: BookingForm) -> RoomType {
  error.check_field("room_type", state.room_types.get(form.room_type), "isn't a room type")
}

fn with_changes(was: Booking, stay: Stay, form: BookingForm) -> Booking {
  requires = form.requires else was.requires
  Booking { ..was, guest_name: form.guest_name, room_type: form.room_type, stay, requires }
}

pub fn cancel_booking(edit state: State, reference: Text, today: Day, is_confirmed: Bool) {
  claim is_confirmed or keeps_past_charges(old state, state, today)
  claim succeeds
    == ((old state).bookings.row(reference) is some(was)
      and (is_confirmed or was.upgrade is none or today < was.stay.check_out))
  claim if fails { identical(state, old state) }

  booking = error.found(state.bookings.get(reference))
  if booking.upgrade is some(upgrade) {
    if not is_confirmed { check_not_over(booking.stay, today) }
    charges.stop(edit state, reference, booking, upgrade, :canceled)
  }

  state.bookings.remove(reference)
}

spec fn may_end_upgrade(state: State, reference: Text, today: Int) -> Bool {
  booking = state.bookings.row(reference) else return false
  booked = state.room_types.row(booking.room_type) else return false
  booking.upgrade is not none
    and today <= booking.stay.check_in
    and (every feature in booking.requires { booked.features.has(feature) })
    and every night in booking.stay.check_in..booking.stay.check_out {
      state.sleepers(booking.room_type, night) < state.rooms(booking.room_type, night)
    }
}

// Puts an upgraded guest back in the room type that she booked.
pub fn end_upgrade(edit state: State, reference: Text, today: Day) -> Booking {
  claim succeeds == may_end_upgrade(old state, reference, today)
  claim if fails { identical(state, old state) }
  claim keeps_past_charges(old state, state, today)

  // She loses her upgrade and nothing else, and nobody else's booking changes.
  claim state.bookings.differs_only_at((old state).bookings, reference)
  claim if succeeds {
    (old state).bookings.row(reference) is some(was)
      and result == Booking { ..was, upgrade: none }
      and state.bookings.row(reference) == some(result)
  }

  // No room type gains a guest on any night, unless it has a room for each of its guests.
  claim every code: Text {
    every night: Int {
      state.sleepers(code, night)
        <= max((old state).sleepers(code, night), state.rooms(code, night))
    }
  }

  upgraded = error.found(state.bookings.get(reference))
  upgrade = upgraded.upgrade else fail error.not_found()
  if today > upgraded.stay.check_in {
    fail error.conflict("the check-in date has ended", code: "too_late")
  }

  booking = Booking { ..upgraded, upgrade: none }
  check_features(state.room_type(booking.room_type), booking)
  if first_night_without_room(state, booking, kept: none) is some(night) {
    fail error.conflict(
      "the booked room type is full on {date_in_message(date_of(night))}",
      code: "sold_out",
    )
  }

  charges.stop(edit state, reference, upgraded, upgrade, :ended)
  state.bookings.put(reference, booking)
  booking
}

// Once an upgraded guest has left, what she owes is final.
fn check_not_over(upgraded: Stay, today: Day) {
  if today >= upgraded.check_out {
    fail error.conflict(
      "the upgraded stay is over: confirm this if its charge should change",
      code: "stay_over",
    )
  }
}

// A corrected name looks just like another guest, who mustn't go to the first one's account.
fn check_same_guest(was: Booking, form: BookingForm) {
  if was.holder is not :nobody and form.guest_name != was.guest_name {
    fail error.conflict(
      "a code was issued under another name: cancel the booking first, or confirm a corrected name",
      code: "another_guest",
    )
  }
}

fn check_features(room_type: RoomType, booking: Booking) {
  if not room_type.has_all(booking.requires) { fail Reason.missing_feature.refusal() }
}

fn check_not_sold_out(state: State, booking: Booking, kept: Stay?) {
  if first_night_without_room(state, booking, kept) is not none {
    fail error.conflict("that room type is full on a night of the stay", code: "sold_out")
  }
}

// For the room type that was booked. Held rooms count, since sales are what they're held for. The
// booking has its room already on the nights of `kept`.
fn first_night_without_room(state: State, booking: Booking, kept: Stay?) -> Day? {
  code = booking.room_type
  for night in booking.stay.check_in..booking.stay.check_out {
    if kept is some(nights) and nights.covers(night) { continue }
    if state.booked(code, night) >= state.stock(code, night).rooms { return night }
  }

  none
}

// For an upgrade, which can't have a held room.
fn first_night_without_spare_room(state: State, code: Str, stay: Stay, kept: Stay) -> Day? {
  for night in stay.check_in..stay.check_out {
    if not kept.covers(night) and state.spare(code, night) <= 0 { return night }
  }

  none
}

// As in 2035-06-02. An error's message can have numbers in it, but no Date or padded text.
fn date_in_message(date: Date) -> error.Sentence {
  "{date.year}-{date.month / 10}{date.month % 10}-{date.day / 10}{date.day % 10}"
}
