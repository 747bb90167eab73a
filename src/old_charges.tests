import server/private_rows { Private }
import server/scenarios { kill, power_loss, start }
import ./helpers/requests { book, charges_path, log_in, the_list }
import ./hotel { Booking }
import ./main
import ./state { Charge, Round }
import ./upgrades { Offer }

with scenarios

// The last build without charges wrote these. They have the hotel of `with_won_chain`, after the
// desk canceled A1, entered a new A1 as a standard from 1 to 5 June, and gave it to Ann.
const old_data = embed "../test/before_charges/"

// A scene can't check a real password's hash, so this replaces the old manager with a new one.
// test/old_data.sh signs in to the old accounts.
fn with_old_data(autostart: Bool, scene: fn()) {
  paths = old_data.map(((name, _)) => "data/{name}")
  files = List.filled_by(paths.size, i => (paths[i][..], old_data[i].1))
  settings: List<Text> = ["MANAGER_NAME=boss", "MANAGER_PASSWORD=boss password"]
  scenarios.run(main.main, autostart, settings, files, scene)
}

test "upgrades that an older build saved have charges, even one whose booking was canceled" {
  with_old_data(autostart: true, () => {
    desk = log_in("boss")
    expect the_list(desk) == "B2 due 80.00, A1 canceled 0.00, total 80.00"
    page = desk.get(charges_path())
    expect page.text_at("charges.0.guest_name") == "Bo"
    expect page.json_at("charges.1").replace(page.text_at("charges.0.round"), "R")
      == `{"booking":"A1","round":"R","to":"suite","nightly":50.00,"check_in":"2035-06-01",`
        + `"check_out":"2035-06-05","status":"canceled","owed":0.00}`
    expect not desk.get("/desk/bookings/A1").contains("upgrade")

    // A later start doesn't put a charge back as it was won.
    expect book(desk, "B2", "standard", 2, 3, "Bo").status() == 200
    kill()
    start([])
    expect the_list(desk) == "B2 due 40.00, A1 canceled 0.00, total 40.00"
  })
}

test "whatever fails during the first start on old data, each upgrade gets one charge" {
  with_old_data(autostart: false, () => {
    simulate(() => start([]))
    power_loss()
    start([])
    expect the_list(log_in("boss")) == "B2 due 80.00, A1 canceled 0.00, total 80.00"
  })
}

test "old charges are numbered by when their rounds closed, and one that stands comes last" {
  var state = State {}
  stay = Stay { check_in: 10, check_out: 12 }
  for (round, hour) in [("a", 1), ("b", 3), ("c", 2)] {
    closes_at = Moment.epoch() + hour * 1h
    state.rounds.put(round, Round { arrivals: stay, closes_at, status: :settled })
    key = OfferKey { round, booking: "A", to: "suite", guest: "ann" }
    offer = Offer { from: "standard", stay, nightly: 40, sequence: "1" }
    state.offers.put(key, Private("ann", offer))
    state.outcomes.put(key, :won)
    state.outcomes.put(OfferKey { ..key, to: "deluxe" }, :lost(:other_offer_won, []))
  }

  booking = Booking { guest_name: "Ann", room_type: "standard", stay, requires: [] }
  upgrade = Upgrade { round: "a", to: "suite", nightly: 40 }
  state.bookings.put("A", Booking { ..booking, upgrade })

  // Each is added by a start of its own.
  while uncharged_winners(state).first() is some(key) { add(edit state, copy key) }

  charge = Charge { number: 0, to: "suite", nightly: 40, stay, status: :canceled }
  expect state.charges.all().values()
    == [Charge { ..charge, number: 2, status: :due }, Charge { ..charge, number: 1 }, charge]
}
