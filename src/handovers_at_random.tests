// Bookings pass between accounts at random, and each reply that shows one is compared with a plain
// record of who has it, whose name is on it and who won its upgrade.
import random
import server/scenarios { Reply, TestClient }
import ./helpers/requests {
  book, close_round, code_for, make_offer, open_round, put_room_type, redeem, refusal, sign_up,
}
import ./helpers/scenes { with_hotel }

with scenarios

// Guests are numbered, and each always offers the same price, which no other does.
fn price_of(guest: Int) -> Int { 100 + guest }

// The plain record of one booking. `bidders` have an offer in the round that's open.
data Custody {
  guest_name: Text = "A Guest",
  has_had_code: Bool = false,
  holder: Int? = none,
  bidders: Set<Int> = Set(),
  winner: Int? = none,
}

// There are enough suites for every booking, so its holder's offer always wins.
fn Custody.settle(edit self) {
  if @winner is none and @holder is some(guest) and @bidders.has(guest) { @winner = guest }
  @bidders = Set()
}

fn Custody.check(self, shown: Str, is_for_desk: Bool) {
  expect shown.contains("\"guest_name\":\"{@guest_name}\"")
  winner = @winner else {
    expect not shown.contains("upgrade")
    return
  }

  is_holders = @holder == some(winner)
  price = "\"nightly\":{price_of(winner)}.00,\"total\":{2 * price_of(winner)}.00,"
  shown_price = if is_for_desk or is_holders { price } else { "" }
  expect shown.cut_text(`"upgrade":`).1
    == some("\{\"to\":\"suite\",{shown_price}\"offered_by_holder\":{is_holders}}}")
}

fn Custody.save(edit self, desk: TestClient, reference: Str, guest_name: Str, query: Str) {
  reply = book(desk, reference, "standard", 10, 12, guest_name, query: query)
  if @has_had_code and guest_name != @guest_name and query != "?confirm=true" {
    expect refusal(reply) == "409 another_guest"
    return
  }

  @guest_name = guest_name
  @check(reply.body, is_for_desk: true)
}

// Finds a booking in a page of them.
fn listed(page: Reply, reference: Str) -> Text {
  shown = List.filled_by(page.int_at("bookings.size"), i => page.json_at("bookings.{i}"))
  shown.first_where(it => it.contains("\"reference\":\"{reference}\"")) else panic("it's listed")
}

fn Custody.check_reads(self, desk: TestClient, guests: [TestClient], reference: Str) {
  @check(desk.get("/desk/bookings/{reference}").body, is_for_desk: true)
  @check(listed(desk.get("/desk/bookings"), reference), is_for_desk: true)
  guest = guests[@holder else return]
  @check(guest.get("/bookings/{reference}").body, is_for_desk: false)
  @check(listed(guest.get("/bookings"), reference), is_for_desk: false)
}

test "however bookings change hands, a guest sees just their own price, and no unconfirmed name" (
  seed: u64,
) {
  set_time_limit(5m)
  with_hotel(desk => {
    guests = [sign_up("ann"), sign_up("eve")]
    expect put_room_type(desk, "suite", 3, rooms: 2).status() == 200
    var rng = random.new(seed), round = open_round(desk, 10, 19).text_at("id")
    var plain = Map.of_pairs([("A", Custody {}), ("B", Custody {})])
    for reference in plain.keys() {
      expect book(desk, reference, "standard", 10, 12).status() == 201
    }

    for _ in 0..40 {
      reference = ["A", "B"][rng.below(2)]
      match rng.below(15) {
        0..=3 => {
          guest = rng.below(guests.size)
          plain[reference].holder = guest
          plain[reference].has_had_code = true
          reply = redeem(guests[guest], code_for(desk, reference))
          plain[reference].check(reply.body, is_for_desk: false)
        }
        4..=6 => if plain[reference].holder is some(guest) and plain[reference].winner is none {
          offered = make_offer(guests[guest], reference, "suite", "{price_of(guest)}")
          expect offered.status() is 200 | 201
          plain[reference].bidders.add(guest)
        }
        7 | 8 => {
          close_round(desk, round)
          for key in plain.keys() { plain[key].settle() }

          round = open_round(desk, 10, 19).text_at("id")
        }
        9 => {
          _ = code_for(desk, reference)
          plain[reference].holder = none
          plain[reference].has_had_code = true
        }
        10 => {
          expect desk.delete("/desk/bookings/{reference}").status() == 204
          expect book(desk, reference, "standard", 10, 12).status() == 201
          plain[reference] = Custody { bidders: plain[reference].bidders }
        }
        else => {
          guest_name = ["A Guest", "a guest", "Cy"][rng.below(3)]
          query = ["", "?confirm=false", "?confirm=true"][rng.below(3)]
          plain[reference].save(desk, reference, guest_name, query)
        }
      }

      for key, booking in plain { booking.check_reads(desk, guests, key) }
    }
  })
}
