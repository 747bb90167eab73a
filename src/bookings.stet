// The desk's routes for bookings.
import error
import json { Json }
import time { Date }
import server/http { Request, Response, Staff }
import server/verbs { Verbs }
import ./hotel { Booking, Code, Features, Money, Name, Stay, date_of }
import ./paging { Paging }
import ./state { database, State }
import ./upgrades { Reason }

pub fn add_routes(edit router: http.Router<Text>) {
  router.read("GET /desk/bookings", list)
  router.read("GET /desk/bookings/:reference", show)
  router.write("PUT /desk/bookings/:reference", save)
  router.write("DELETE /desk/bookings/:reference", cancel)
}

pub data UpgradeView { to: Text, nightly: Money, total: Money }

pub data BookingView {
  reference: Text,
  guest_name: Text,
  room_type: Text,
  check_in: Date,
  check_out: Date,
  requires: List<Text>,
  is_redeemed: Bool,
  upgrade: UpgradeView?,
}

pub BookingView is Json

pub data BookingPage { bookings: List<BookingView>, next: Text? }
pub BookingPage is Json

pub fn view(reference: Str, booking: Booking) -> BookingView {
  BookingView {
    reference,
    guest_name: booking.guest_name,
    room_type: booking.room_type,
    check_in: date_of(booking.stay.check_in),
    check_out: date_of(booking.stay.check_out),
    requires: booking.requires,
    is_redeemed: booking.holder is :member(_),
    upgrade: booking.upgrade.map(won => {
      UpgradeView { to: won.to, nightly: won.nightly, total: booking.stay.price(won.nightly) }
    }),
  }
}

fn list(_: Staff<Text>, request: Request, paging: Paging) -> BookingPage {
  database.read(request, state => {
    page = state.bookings.all().page(paging.cursor, paging.limit, (key, row) => view(key, row))
    BookingPage { bookings: page.items, next: page.next }
  })
}

fn show(_: Staff<Text>, reference: Code) -> BookingView {
  view(reference, error.found(database.state().bookings.get(reference)))
}

data BookingForm is Json {
  guest_name: Name,
  room_type: Code,
  check_in: Date,
  check_out: Date,
  requires: Features = [],
  overbook: Bool = false,
}

fn save(desk: Staff<Text>, request: Request, reference: Code, form: BookingForm) -> Response {
  stay = error.check_field(
    "check_out",
    Stay.between(form.check_in, form.check_out),
    "must be 1 to 366 days after check_in",
  )

  database.write(request, desk, (state, _) => {
    earlier = state.bookings.get(reference)
    booking = Booking {
      guest_name: form.guest_name,
      room_type: form.room_type,
      stay,
      requires: form.requires,
      holder: earlier?.holder else :nobody,
      upgrade: earlier?.upgrade,
    }

    // The guest's price was for that stay, and its rooms were found for those nights.
    if earlier is some(was) and was.upgrade is not none {
      if was.stay != stay or was.room_type != form.room_type {
        fail Reason.already_upgraded.refusal()
      }
    }

    check_features(state, booking)
    if not form.overbook { check_vacancy(state, booking, earlier) }
    state.bookings.put(reference, booking)
    http.json_of(if earlier is none { 201 } else { 200 }, view(reference, booking))
  })
}

fn check_features(state: State, booking: Booking) {
  room_type = error.check_field(
    "room_type",
    state.room_types.get(booking.current_type()),
    "isn't a room type",
  )
  if not room_type.has_all(booking.requires) { fail Reason.missing_feature.refusal() }
}

// The desk may sell the rooms that are held, since that's what they're held for.
fn check_vacancy(state: State, booking: Booking, earlier: Booking?) {
  code = booking.current_type()
  for night in booking.stay.check_in..booking.stay.check_out {
    if earlier is some(kept) and kept.current_type() == code and kept.stay.covers(night) {
      continue
    }

    if state.booked(code, night) >= state.stock(code, night).rooms {
      fail error.conflict("that room type is full on a night of the stay", code: "sold_out")
    }
  }
}

fn cancel(desk: Staff<Text>, request: Request, reference: Code) -> Response {
  database.write(request, desk, (state, _) => {
    if not state.bookings.has(reference) { fail error.not_found() }
    state.bookings.remove(reference)
    http.empty(204)
  })
}
