import random
import time
import server/private_rows { Private }
import server/scenarios { kill, start, wait }
import ./helpers/calendar { wait_until }
import ./helpers/plain_hotel { PlainHotel, PlainOffer, cents_of, some_hotel }
import ./helpers/requests {
  book, close_round, code_for, counts, make_offer, open_round, put_room_type, refusal, result_for,
  set_nights,
}
import ./helpers/scenes { guest_with, with_hotel }
import ./hotel { RoomType, Stay, Stock }

with scenarios

test "at closing, one guest moves to the suite and another takes the room that frees" {
  with_hotel(desk => {
    ann = guest_with(desk, "ann", "deluxe", 10, 14)
    bo = guest_with(desk, "bo", "standard", 11, 13, ["step-free"])
    cy = guest_with(desk, "cy", "standard", 12, 15)
    expect open_round(desk, 10, 19).status() == 201
    expect make_offer(ann, "ann", "suite", "50.25").status() == 201
    expect make_offer(bo, "bo", "deluxe", "30").status() == 201
    expect make_offer(cy, "cy", "deluxe", "10").status() == 201
    cys_booking = cy.get("/bookings/cy").body
    expect result_for(ann, "suite") == "pending"

    wait(3h)
    expect result_for(ann, "suite") == "won" and result_for(bo, "deluxe") == "won"
    expect ann.get("/bookings/ann").json_at("upgrade")
      == `{"to":"suite","nightly":50.25,"total":201.00,"offered_by_holder":true}`
    expect result_for(cy, "deluxe") == "lost no_room"
    expect cy.get("/bookings/cy").body == cys_booking
    expect counts(desk, "suite", "spare", 10, 14) == [0, 0, 0, 0, 1]
    expect counts(desk, "deluxe", "spare", 10, 14) == [1, 0, 0, 1, 1]
  })
}

test "a hold on one night blocks the whole stay, and a guest wins only one offer" {
  with_hotel(desk => {
    ann = guest_with(desk, "ann", "standard", 10, 13)
    round = open_round(desk, 10, 19).text_at("id")
    expect make_offer(ann, "ann", "suite", "90").status() == 201
    expect make_offer(ann, "ann", "deluxe", "20").status() == 201
    expect set_nights(desk, "suite", 12, 12, held: 1).status() == 200
    close_round(desk, round)
    expect result_for(ann, "deluxe") == "won" and result_for(ann, "suite") == "lost other_offer_won"
  })
}

test "an offer loses if the desk has since changed what it was made for" {
  for (change, reason) in [
    ("dates", "booking_changed"),
    ("room type", "booking_changed"),
    ("guest", "booking_changed"),
    ("canceled", "booking_changed"),
    ("needs", "missing_feature"),
    ("rank", "not_better"),
  ] {
    with_hotel(desk => {
      ann = guest_with(desk, "ann", "standard", 10, 13)
      round = open_round(desk, 10, 19).text_at("id")
      expect make_offer(ann, "ann", "suite", "90").status() == 201
      match change {
        "dates" => _ = book(desk, "ann", "standard", 10, 14)
        "room type" => _ = book(desk, "ann", "deluxe", 10, 13)
        "guest" => _ = code_for(desk, "ann")
        "canceled" => _ = desk.delete("/desk/bookings/ann")
        "needs" => _ = book(desk, "ann", "standard", 10, 13, requires: ["step-free"])
        else => _ = put_room_type(desk, "suite", 1, rooms: 1)
      }

      close_round(desk, round)
      expect result_for(ann, "suite") == "lost {reason}"
      expect counts(desk, "suite", "spare", 10, 10) == [1]
    })
  }
}

test "after a long outage, a stay that has begun isn't upgraded" {
  with_hotel(desk => {
    (ann, bo) =
      (guest_with(desk, "ann", "standard", 10, 13), guest_with(desk, "bo", "standard", 11, 13))
    expect open_round(desk, 10, 19).status() == 201
    expect make_offer(ann, "ann", "suite", "90").status() == 201
    expect make_offer(bo, "bo", "suite", "9").status() == 201
    kill()
    wait_until("2035-06-10T09:00:00Z")
    start([])
    wait(5s)
    expect result_for(ann, "suite") == "lost stay_begun" and result_for(bo, "suite") == "won"
  })
}

test "a winner keeps their stay, room and price, and a loser may try in a later round" {
  with_hotel(desk => {
    (ann, bo) =
      (guest_with(desk, "ann", "standard", 10, 13), guest_with(desk, "bo", "standard", 10, 13))
    first = open_round(desk, 10, 19).text_at("id")
    expect make_offer(ann, "ann", "deluxe", "20").status() == 201
    expect make_offer(bo, "bo", "deluxe", "9").status() == 201
    close_round(desk, first)
    expect refusal(book(desk, "ann", "standard", 10, 14)) == "409 already_upgraded"
    expect refusal(book(desk, "late", "deluxe", 12, 14)) == "409 sold_out"
    expect book(desk, "ann", "standard", 10, 13, requires: ["step-free"]).json_at("upgrade.total")
      == "60.00"
    expect refusal(put_room_type(desk, "deluxe", 2, rooms: 1)) == "409 feature_in_use"

    second = open_round(desk, 10, 19).text_at("id")
    expect refusal(make_offer(ann, "ann", "suite", "20")) == "409 already_upgraded"
    expect make_offer(bo, "bo", "suite", "9").status() == 201
    close_round(desk, second)
    expect result_for(bo, "suite") == "won"
    expect refusal(book(desk, "bo", "standard", 10, 13, requires: ["step-free"]))
      == "409 missing_feature"
  })
}

test "a chain that pays more beats the highest offer for the suite" {
  with_hotel(desk => {
    ann = guest_with(desk, "ann", "deluxe", 10, 12)
    bo = guest_with(desk, "bo", "standard", 10, 12)
    cy = guest_with(desk, "cy", "standard", 10, 12)
    round = open_round(desk, 10, 19).text_at("id")
    expect make_offer(cy, "cy", "suite", "80").status() == 201
    expect make_offer(ann, "ann", "suite", "50").status() == 201
    expect make_offer(bo, "bo", "deluxe", "40").status() == 201
    close_round(desk, round)
    expect result_for(ann, "suite") == "won" and result_for(bo, "deluxe") == "won"
    expect result_for(cy, "suite") == "lost no_room"
  })
}

test "of two equal offers the earlier wins, and sending one again makes it the later" {
  with_hotel(desk => {
    ann = guest_with(desk, "ann", "standard", 10, 12)
    bo = guest_with(desk, "bo", "standard", 10, 12)
    round = open_round(desk, 10, 19).text_at("id")
    for guest in [ann, bo, ann] { _ = make_offer(guest, guest.name, "suite", "50") }

    close_round(desk, round)
    expect result_for(bo, "suite") == "won" and result_for(ann, "suite") == "lost no_room"
  })
}

test "a room that's held while the search runs isn't handed out" {
  var state = State {}, tx = saved_state.fake_tx("", Moment.epoch())
  suite = RoomType {
    name: "A room",
    rank: 2,
    features: [],
    usual_stock: Stock { rooms: 1, held: 0 },
  }

  state.room_types.put("suite", suite)
  state.room_types.put("standard", RoomType { ..suite, rank: 1 })
  stay = Stay { check_in: 10, check_out: 12 }
  booking = Booking { guest_name: "Ann", room_type: "standard", stay, requires: [] }
  state.bookings.put("A", Booking { ..booking, holder: :member("ann") })
  state.rounds.put("r", Round { arrivals: stay, closes_at: Moment.epoch(), status: :closed })
  key = OfferKey { round: "r", booking: "A", to: "suite", guest: "ann" }
  state.offers.put(key, Private("ann", upgrades.Offer {
    from: "standard",
    stay,
    nightly: 40,
    sequence: "1",
  }))

  plan = Plan { searched: entries_for(state, "r", 0), favored: Set.of([key]), is_best: true }

  state.room_types.put("suite", RoomType { ..suite, usual_stock: Stock { rooms: 1, held: 1 } })
  settle(edit state, edit tx, "r", plan)
  expect state.outcomes.get(key) == some(:lost(:no_room, [10, 11]))
  expect state.round("r").summary?.is_best == some(false)
}

// Settles the plain hotel's round, with a plan that was made when it was `searched`. Checks all
// that was saved against the plain lists, and returns the summary.
fn settle_and_check(plain: PlainHotel, searched: PlainHotel) -> Summary {
  (round, before) = (plain_hotel.round, plain.saved())
  plan = plan_for(entries_for(searched.saved(), round, plain_hotel.today))
  var after = copy before, tx = saved_state.fake_tx("", Moment.epoch() + plain_hotel.today * 24h)
  settle(edit after, edit tx, round, plan)

  winners = plain.offers.filter(it => after.outcomes.get(it.key) == some(:won))
  expect plain.can_all_win(winners)
  check_bookings(plain, winners, after)
  check_charges(winners, after)
  check_losers(plain, winners, after)
  check_chains(plain, winners, after)
  summary = after.round(round).summary else panic("the round has no summary")
  expect summary.offers == plain.offers.count(it => it.key.round == round)
  expect summary.upgrades == winners.size and summary.total.units == cents_of(winners)

  saved_state.run_rules(before, after, edit tx)
  expect tx.broken_rule is none
  summary
}

fn check_bookings(plain: PlainHotel, winners: [PlainOffer], after: State) {
  var expected = copy plain.bookings
  for PlainOffer { key, offer } in winners {
    expected[key.booking].upgrade = Upgrade { round: key.round, to: key.to, nightly: offer.nightly }
  }

  expect Map.of_pairs(after.bookings.all().to_list()) == expected
  for code, _ in plain.room_types {
    for night in 0..plain_hotel.horizon {
      expect after.spare(code, night) == plain.rooms_left(winners, code, night)
    }
  }
}

fn check_charges(winners: [PlainOffer], after: State) {
  expect after.charges.size() == winners.size
  for it in winners {
    charge = after.charge(it.key.booking, it.key.round)
    expect charge.to == it.key.to and charge.owed().units == cents_of([it])
  }
}

// Whether the first offer is for the same move and nights, and is higher, or equal and earlier.
fn outranks(first: PlainOffer, second: PlainOffer) -> Bool {
  (a, b) = (first.offer, second.offer)
  first.key.to == second.key.to
    and (a.from, a.stay) == (b.from, b.stay)
    and (a.nightly > b.nightly or (a.nightly == b.nightly and a.sequence < b.sequence))
}

// Each loser is given a true reason, and the desk's report has just the nights that blocked them.
fn check_losers(plain: PlainHotel, winners: [PlainOffer], after: State) {
  var blocked = Map<(Text, time.Date, Text), BlockedNight>()
  for it in plain.offers {
    expect after.outcomes.has(it.key) == (it.key.round == plain_hotel.round)
    some(:lost(reason, nights)) = after.outcomes.get(it.key) else continue
    won = winners.filter(winner => winner.key.booking == it.key.booking)
    if not plain.is_valid(it) {
      expect reason is not (:no_room | :other_offer_won) and nights.is_empty()
    } else if won.is_empty() {
      expect reason is :no_room and not nights.is_empty()
      expect winners.all(winner => not outranks(it, winner))
    } else {
      expect reason is :other_offer_won
    }

    if plain.is_valid(it) {
      is_outbid = cents_of(won) >= cents_of([it])
      expect nights.map(n => Int(n))
        == if is_outbid { [] } else { plain.short_nights(winners, it, 1) }
    }

    for night in nights {
      (stock, booked) = (plain.stock(it.key.to, night), plain.sleepers(winners, it.key.to, night))
      row = BlockedNight { stock, booked, offers_blocked: 0 }
      blocked.get_or_insert((it.key.round, date_of(night), it.key.to), row).offers_blocked += 1
    }
  }

  expect Map.of_pairs(after.blocked_nights.all().to_list()) == blocked
}

// Each winner is in one chain, and takes only rooms that an earlier move in that chain freed.
fn check_chains(plain: PlainHotel, winners: [PlainOffer], after: State) {
  var moved = List<OfferKey>()
  for chain in after.chains.all().values() {
    for i, move in chain.moves {
      moved.push(move.offer)
      for room in move.takes {
        giver = plain.bookings[room.booking]
        expect chain.moves[..i].any(earlier => earlier.offer.booking == room.booking)
        expect giver.room_type == move.offer.to
        expect room.nights.all(night => giver.stay.check_in <= night < giver.stay.check_out)
      }
    }
  }

  expect moved.sorted() == winners.map(it => it.key).sorted()
}

test "a small hotel's saved rows are settled for the most that any winners would pay" (seed: u64) {
  var rng = random.new(seed)
  plain = some_hotel(edit rng, 9)
  summary = settle_and_check(plain, searched: plain)
  expect summary.is_best and summary.total.units == plain.best_cents()
}

test "whatever the desk changes during the search, the saved rows keep the rules" (seed: u64) {
  var rng = random.new(seed)
  searched = some_hotel(edit rng, 9)
  var plain = copy searched
  for _ in 0..3 { plain.make_desk_change(edit rng) }

  summary = settle_and_check(plain, searched)
  if summary.is_best { expect summary.total.units == plain.best_cents() }
}

test "after twins are swapped in during the search, is_best still means the most" (seed: u64) {
  var rng = random.new(seed), searched = some_hotel(edit rng, 9)
  searched.add_twins_offers()
  var plain = copy searched
  plain.swap_in_twins(edit rng)
  summary = settle_and_check(plain, searched)
  if summary.is_best { expect summary.total.units == plain.best_cents() }
}

// Ann needs a cot and Dee a bath. Either could move to the suite and free a room for Bo.
fn hotel_whose_suite_has(feature: hotel.Feature) -> PlainHotel {
  var plain = PlainHotel {}
  usual_stock = Stock { rooms: 2, held: 0 }
  room_type = RoomType { name: "A room", rank: 1, features: ["cot", "bath"], usual_stock }
  plain.room_types["standard"] = room_type
  plain.room_types["deluxe"] = RoomType { ..room_type, rank: 2 }
  plain.room_types["suite"] = RoomType {
    ..room_type,
    rank: 3,
    features: [feature],
    usual_stock: Stock { rooms: 1, held: 0 },
  }

  guests: List<(Text, hotel.Features, Text, Text, hotel.Nightly)> = [
    ("ann", ["cot"], "deluxe", "suite", 50),
    ("dee", ["bath"], "deluxe", "suite", 50),
    ("bo", [], "standard", "deluxe", 40),
    ("cy", [], "standard", "suite", 80),
  ]

  stay = Stay { check_in: 2, check_out: 3 }
  for i, (name, requires, from, to, nightly) in guests {
    plain.bookings[name] = Booking {
      guest_name: "A Guest",
      room_type: from,
      stay,
      requires,
      holder: :member(name),
    }

    key = OfferKey { round: plain_hotel.round, booking: name, to, guest: name }
    offer = upgrades.Offer { from, stay, nightly, sequence: "{i}" }
    plain.offers.push(PlainOffer { key, offer })
  }

  plain
}

test "the winners aren't called the best if an equal offer took another's place during the search" {
  (searched, changed) = (hotel_whose_suite_has("cot"), hotel_whose_suite_has("bath"))
  expect settle_and_check(changed, searched: changed)
    == Summary { offers: 4, upgrades: 2, total: 90, is_best: true }
  expect not settle_and_check(changed, searched).is_best
}
