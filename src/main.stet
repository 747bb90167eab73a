// An HTTP service that settles hotel guests' sealed upgrade offers. NOTES.md has its rules.
//
// What must never happen, and what stops it:
// - An upgrade oversells a room type, or a booking has two at once. The claims on
//   `settlement.save_results` rule that out, and so does upgrade_rules.stet for every other change.
// - A winner pays another price, or gets only part of their stay. See the same two, and the claim
//   on `offers.save_offer`.
// - A winner owes for a night that they didn't keep, or their booking and their charge disagree.
//   See charge_rules.stet.
// - The charge for a stay that's over changes, unless the desk confirms it. See the claims on
//   `charges.move` and `charges.stop` below.
// - Moving an upgraded stay oversells a room type, takes a held room, makes its guest owe more, or
//   changes another booking or charge. See upgrade_rules.stet and the claims on
//   `booking_edits.save_booking`.
// - Ending an upgrade oversells a room type, or changes another booking. See upgrade_rules.stet and
//   the claims on `booking_edits.end_upgrade`.
// - A loser's booking changes, or a guest loses a required feature. See access_rules.stet and
//   feature_rules.stet.
// - An offer is seen too early, or by another guest. See access.stet, secrecy.stet and the claims
//   below.
// - A guest is shown the price of an upgrade that another account won. A guest's routes show a
//   booking through `booking_views.guest_view`, whose claim rules that out.
// - Another guest's stay is saved into a guest's account, unless the desk confirms it. See the
//   claims on `booking_edits.save_booking`.
// - An edit undoes a cut in stock, a hold or a feature that it left out. See the claims on
//   `nights.set_counts`, `rooms.save_room_type` and `booking_edits.save_booking`.
// - A round is settled twice or in part, or its results change. See result_rules.stet.
// - A rule refuses a settlement, so that its guests get no results. Every rule is proved.
// - Earlier staff keep the desk once a new manager is added. See `accounts.install_manager`.

import cores
import settings
import system
import server/auth
import server/config
import server/http
import server/members
import server/private_rows
import server/saved_state
import ./access
import ./accounts
import ./billing
import ./booking_edits
import ./bookings
import ./charges
import ./guests
import ./nights
import ./offers
import ./old_charges
import ./reports
import ./roles { desk_role }
import ./rooms
import ./rounds
import ./secrecy
import ./settlement
import ./state { database }

// These are the only ways to look inside a stored offer. package.stet says who may call `unsealed`.
claim never uses private_rows.read_as except [access.own_offer, access.unsealed]
claim never uses private_rows.Private.read_for_index except [state.OfferIndexes.add_keys]

// Each of these edits claims that it leaves alone the charge for a stay that's over, unless it's
// confirmed.
claim never uses charges.move except [booking_edits.save_booking]
claim never uses charges.stop except [booking_edits.cancel_booking, booking_edits.end_upgrade]

fn add_routes(edit router: http.Router<Text>) {
  accounts.add_routes(edit router)
  rooms.add_routes(edit router)
  nights.add_routes(edit router)
  bookings.add_routes(edit router)
  guests.add_routes(edit router)
  rounds.add_routes(edit router)
  offers.add_routes(edit router)
  reports.add_routes(edit router)
  billing.add_routes(edit router)
  settlement.add_job(edit router)
  router.health("/healthz", () => true)
}

fn sign_in(request: http.SignInRequest) -> auth.SignIn<Text> {
  members.identify_caller(request, database.members())
}

pub fn main() {
  system.private_file_modes()  // so that this machine's other users can't read what it saves
  host = settings.host("HOST") else "127.0.0.1"
  port = settings.port("PORT") else 8080
  http_config = http.Config { max_body: 65_536, staff_role: desk_role }

  // Check the settings first, since opening the data may upgrade it, and that can't be undone.
  http_config.validate(host)
  with saved_state.Store = database.open() {
    accounts.install_manager()
    old_charges.add_missing()
    cores.each(config.core_count(port), _ => {
      http.serve(
        host,
        port,
        http_config,
        sign_in,
        http.coded_errors,
        add_routes,
        store: database.upkeep(),
      )
    })
  }
}
