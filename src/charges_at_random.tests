// Upgrades are won, shortened, moved, ended and canceled at random, and then their days go by.
// After each step, what the desk and the guests can read is compared with a plain record that
// follows the rules' own words.
import json
import random
import server/scenarios { TestClient }
import ./helpers/calendar { june, wait_until }
import ./helpers/requests {
  book, charges_path, close_round, code_for, counts, end_upgrade, log_in, make_offer, open_round,
  put_room_type, redeem, refusal, sign_up,
}
import ./helpers/scenes { with_server }

with scenarios

const references: List<Text> = ["A", "A1", "B"]

// No stay goes past this day of June.
const last_day = 10

data PlainStay { check_in: Int, check_out: Int }

fn PlainStay.nights(self) -> List<Int> {
  List.filled_by(@check_out - @check_in, i => @check_in + i)
}

// Every booking is for a standard room, and is held by one of the numbered guests.
data HeldStay { stay: PlainStay, holder: Int }

data PlainCharge {
  booking: Text,
  round: Text,
  bidder: Int,
  nightly: Int,
  stay: PlainStay,
  status: Text = "due",
}

fn PlainCharge.owed(self) -> Int {
  if @status == "due" { @nightly * (@stay.check_out - @stay.check_in) } else { 0 }
}

// The plain record. `charges` are in the order that they were won, and `today` is a day of June.
data Ledger {
  desk: TestClient,
  guests: List<TestClient>,
  today: Int = 0,
  standard_rooms: Int = 3,
  unheld_suites: Int = 3,
  bookings: Map<Text, HeldStay> = Map(),
  charges: List<PlainCharge> = [],
}

fn Ledger.due(self, reference: Str) -> Size? {
  @charges.find_where(it => it.booking == reference and it.status == "due")
}

fn Ledger.sleepers(self, night: Int, in_suite: Bool) -> Int {
  @bookings.count((reference, it) => {
    it.stay.check_in <= night < it.stay.check_out and (@due(reference) is not none) == in_suite
  })
}

fn Ledger.has_spare_suite(self, night: Int) -> Bool {
  @sleepers(night, in_suite: true) < @unheld_suites
}

fn Ledger.is_over(self, reference: Str) -> Bool {
  @due(reference) is not none and @today >= @bookings[reference].stay.check_out
}

fn Ledger.save(edit self, reference: Str, stay: PlainStay, confirm: Bool = false) {
  PlainStay { check_in, check_out } = stay
  query = "?confirm={confirm}"
  reply = book(@desk, reference, "standard", check_in, check_out, overbook: true, query: query)
  if not @bookings.has(reference) {
    expect reply.status() == 201
    @bookings[reference] = HeldStay { stay, holder: 0 }
    return @hand_over(reference, 0)
  }

  if @is_over(reference) and stay != @bookings[reference].stay and not confirm {
    expect refusal(reply) == "409 stay_over"
    return
  }

  if @due(reference) is some(at) {
    had = @bookings[reference].stay.nights()
    if stay.nights().size > had.size {
      expect refusal(reply) == "409 already_upgraded"
      return
    }

    if stay.nights().any(night => not had.has(night) and not @has_spare_suite(night)) {
      expect refusal(reply) == "409 sold_out"
      return
    }

    @charges[at].stay = stay
  }

  expect reply.status() == 200
  @bookings[reference].stay = stay
}

fn Ledger.hand_over(edit self, reference: Str, guest: Int) {
  if not @bookings.has(reference) { return }
  expect redeem(@guests[guest], code_for(@desk, reference)).status() == 201
  @bookings[reference].holder = guest
}

// An offer is made only if there's a suite for it, so each one wins.
fn Ledger.win(edit self, reference: Str, nightly: Int) {
  HeldStay { stay, holder } = @bookings.get(reference) else return
  if @today > 0 or @due(reference) is not none { return }
  if not stay.nights().all(night => @has_spare_suite(night)) { return }
  round = open_round(@desk, 1, 7).text_at("id")
  expect make_offer(@guests[holder], reference, "suite", "{nightly}").status() == 201
  close_round(@desk, round)
  @charges.push(PlainCharge { booking: reference, round, bidder: holder, nightly, stay })
}

fn Ledger.end(edit self, reference: Str) {
  reply = end_upgrade(@desk, reference)
  at = @due(reference) else {
    expect reply.status() == 404
    return
  }

  stay = @bookings[reference].stay
  if @today > stay.check_in {
    expect refusal(reply) == "409 too_late"
    return
  }

  for night in stay.check_in..stay.check_out {
    if @sleepers(night, in_suite: false) >= @standard_rooms {
      expect refusal(reply) == "409 sold_out" and reply.text_at("message").contains(june(night))
      return
    }
  }

  expect reply.status() == 200
  @charges[at].status = "ended"
}

fn Ledger.cancel(edit self, reference: Str, confirm: Bool) {
  reply = @desk.delete("/desk/bookings/{reference}?confirm={confirm}")
  if @is_over(reference) and not confirm {
    expect refusal(reply) == "409 stay_over"
    return
  }

  if @due(reference) is some(at) { @charges[at].status = "canceled" }
  expect reply.status() == if @bookings.swap_remove(reference) is none { 404 } else { 204 }
}

fn Ledger.row_for(self, charge: PlainCharge) -> Text {
  var row = json.object()
    .put("booking", charge.booking)
    .put("round", charge.round)
    .put("to", "suite")
    .put("nightly", charge.nightly)
    .put("check_in", june(charge.stay.check_in))
    .put("check_out", june(charge.stay.check_out))
    .put("status", charge.status)
    .put("owed", charge.owed())
  if charge.status != "due" { return row.finish() }
  is_holders = @bookings[charge.booking].holder == charge.bidder
  row.put("guest_name", "A Guest").put("offered_by_holder", is_holders).finish()
}

fn Ledger.check_list(self, first: Int, last: Int, limit: Int) {
  expected = @charges
    .filter(it => first <= it.stay.check_out <= last)
    .sorted_by(it => (it.stay.check_out, it.booking[..]))
  var rows = List<Text>(), cursor = ""
  loop {
    page = @desk.get("{charges_path(first, last)}&limit={limit}&cursor={cursor}")
    expect page.json_at("total_owed") == "{expected.sum(it => it.owed())}.00"
    for i in 0..page.int_at("charges.size") {
      rows.push(page.json_at("charges.{i}").replace(".00", ""))
    }

    if not page.body.contains(`"next"`) { break }
    cursor = page.text_at("next")
  }

  expect rows == expected.map(it => @row_for(it))
}

fn Ledger.check_guests(self) {
  for guest, client in @guests {
    (shown, own) = (client.get("/offers"), @charges.filter(it => it.bidder == guest).reversed())
    expect shown.int_at("offers.size") == own.size
    for i, it in own {
      expect shown.text_at("offers.{i}.charge.status") == it.status
      expect shown.json_at("offers.{i}.charge.owed") == "{it.owed()}.00"
    }
  }

  for reference, booking in @bookings {
    shown = @guests[booking.holder].get("/bookings/{reference}")
    expect shown.text_at("check_in") == june(booking.stay.check_in)
    expect shown.text_at("check_out") == june(booking.stay.check_out)
    expect shown.contains("upgrade") == (@due(reference) is not none)
    if @due(reference) is some(at) and @charges[at].bidder == booking.holder {
      expect shown.json_at("upgrade.total") == "{@charges[at].owed()}.00"
    } else {
      expect not shown.contains("total")
    }
  }
}

fn Ledger.check_nights(self) {
  for (code, in_suite) in [("standard", false), ("suite", true)] {
    expect counts(@desk, code, "booked", 1, last_day)
      == List.filled_by(last_day, i => @sleepers(1 + i, in_suite))
  }
}

test "whatever becomes of upgrades, bookings, offers and the list agree on what's owed" (
  seed: u64,
) {
  set_time_limit(5m)
  with_server(() => {
    desk = log_in("manager")
    expect put_room_type(desk, "standard", 1, rooms: 3).status() == 201
    expect put_room_type(desk, "suite", 2, rooms: 3).status() == 201
    var rng = random.new(seed), plain = Ledger { desk, guests: [sign_up("ann"), sign_up("bo")] }
    for reference in references {
      plain.save(reference, PlainStay { check_in: 1, check_out: 5 })
    }

    for step in 0..60 {
      if step >= 40 and step % 2 == 0 {
        plain.today += 1
        wait_until("{june(plain.today)}T00:00:00Z")
      }

      (reference, confirm) = (references[rng.below(references.size)], rng.below(3) == 0)
      match rng.below(17) {
        0..=2 => {
          stay = PlainStay { check_in: 1 + rng.below(2), check_out: 3 + rng.below(3) }
          plain.save(reference, stay, confirm)
        }
        3..=6 => plain.win(reference, 1 + rng.below(99))
        7 | 8 => plain.end(reference)
        9 => plain.cancel(reference, confirm)
        10 => plain.hand_over(reference, rng.below(2))
        11..=14 => {
          check_in = 1 + rng.below(7)
          plain.save(
            reference,
            PlainStay { check_in, check_out: check_in + 1 + rng.below(3) },
            confirm,
          )
        }
        15 => {
          (rooms, held) = (1 + rng.below(3), rng.below(2))
          plain.unheld_suites = rooms - held
          expect put_room_type(desk, "suite", 2, rooms, held).status() == 200
        }
        else => {
          plain.standard_rooms = 1 + rng.below(2)
          expect put_room_type(desk, "standard", 1, plain.standard_rooms).status() == 200
        }
      }

      plain.check_list(3 + rng.below(2), 4 + rng.below(2), limit: 1 + rng.below(4))
      plain.check_list(1, last_day, limit: 500)
      plain.check_guests()
      plain.check_nights()
    }
  })
}
