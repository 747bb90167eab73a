// How a booking reaches its guest's account. The desk issues a secret code, and the guest redeems
// it. Names aren't used for that, since anyone can sign up with any name.
import codec
import error
import json { Json }
import sha256
import server/http { Request, Response, SignedIn, Staff }
import server/verbs { Verbs }
import ./access
import ./booking_views { BookingPage, BookingView, guest_view }
import ./hotel { Booking, Code }
import ./paging { Paging }
import ./state { database }

pub fn add_routes(edit router: http.Router<Text>) {
  router.write("POST /desk/bookings/:reference/code", issue_code)
  router.write("POST /bookings", redeem_code)
  router.read("GET /bookings", list)
  router.read("GET /bookings/:reference", show)
}

data BookingCode is Json { code: Text }

fn hash_of(code: Str) -> Text { codec.hex(sha256.sha256(code)) }

// This takes the booking from whoever had it, in case an earlier code reached the wrong person.
fn issue_code(desk: Staff<Text>, request: Request, reference: Code) -> Response {
  database.write(request, desk, (state, tx) => {
    code = codec.hex(Random.bytes(16))
    exists = state.bookings.update(reference, booking => { booking.holder = :code(hash_of(code)) })
    if not exists { fail error.not_found() }
    tx.mark_response_secret()
    http.json_of(201, BookingCode { code })
  })
}

fn redeem_code(guest: SignedIn<Text>, request: Request, form: BookingCode) -> Response {
  database.write(request, guest, (state, tx) => {
    (reference, found) = error.found(state.bookings.find(it => it.code_hash, hash_of(form.code)))
    booking = Booking { ..found, holder: :member(tx.user_id) }
    state.bookings.put(reference, booking)
    http.json_of(201, guest_view(state, reference, booking))
  })
}

fn list(guest: SignedIn<Text>, request: Request, paging: Paging) -> BookingPage {
  database.read(request, state => {
    page = state.bookings
      .all_with_key(it => it.member, guest.id)
      .page(paging.cursor, paging.limit, (key, row) => guest_view(state, key, row))
    BookingPage { bookings: page.items, next: page.next }
  })
}

fn show(guest: SignedIn<Text>, reference: Code) -> BookingView {
  state = database.state()
  guest_view(state, reference, access.own_booking(state, guest.id, reference))
}
