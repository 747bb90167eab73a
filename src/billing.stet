// The desk's list of what's owed for upgrades.
import error
import json { Json }
import time { Date }
import server/http { Request, Staff }
import server/verbs { Verbs }
import ./booking_views
import ./hotel { DateRange, Money, date_of }
import ./paging { Paging }
import ./state { Charge, ChargeStatus, database, State }

pub fn add_routes(edit router: http.Router<Text>) {
  // This shows every winner's price.
  claim before http.Router.adds(_, route, _) { route.entry is :staff }

  router.read("GET /desk/charges", list)
}

// Only a charge that's due has the last two, since another guest may have the reference by now.
data ChargeRow {
  booking: Text,
  round: Text,
  to: Text,
  nightly: Money,
  check_in: Date,
  check_out: Date,
  status: ChargeStatus,
  owed: Money,
  guest_name: Text? = none,
  offered_by_holder: Bool? = none,
}

data ChargePage is Json { charges: List<ChargeRow>, total_owed: Money, next: Text? }

fn view(state: State, reference: Str, round: Str, charge: Charge) -> ChargeRow {
  claim result.status == charge.status and result.owed.units == charge.cents_due()

  var row = ChargeRow {
    booking: reference,
    round,
    to: charge.to,
    nightly: charge.nightly,
    check_in: date_of(charge.stay.check_in),
    check_out: date_of(charge.stay.check_out),
    status: charge.status,
    owed: charge.owed(),
  }

  if charge.status is :due {
    booking = state.bookings.get(reference) else panic("a charge that's due has a booking")
    row.guest_name = booking.guest_name
    row.offered_by_holder = booking_views.is_offered_by_holder(state, reference, booking)
  }

  row
}

fn total_owed(state: State, departures: DateRange) -> Money {
  var cents = 0
  for day in departures.first..=departures.last {
    cents += state.charges.sum_by(it => it.cents_owed, day)
  }

  Money.units(cents)
}

data Departures is http.Query { first_departure: Date, last_departure: Date }

fn list(_: Staff<Text>, request: Request, range: Departures, paging: Paging) -> ChargePage {
  departures = error.check_field(
    "last_departure",
    DateRange.of_dates(range.first_departure, range.last_departure),
    "must be 0 to 365 days after first_departure",
  )

  database.read(request, state => {
    rows = state.charges.all_by(it => it.departure).from(departures.first).through(departures.last)
    page = rows.page(paging.cursor, paging.limit, ((reference, round), charge) => {
      view(state, reference, round, charge)
    })

    ChargePage { charges: page.items, total_owed: total_owed(state, departures), next: page.next }
  })
}
