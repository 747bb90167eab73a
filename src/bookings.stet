// The desk's routes for bookings.
import error
import server/http { Request, Response, Staff }
import server/verbs { Verbs }
import ./booking_edits { BookingForm, cancel_booking, end_upgrade, save_booking }
import ./booking_views { BookingPage, BookingView, desk_view }
import ./hotel { Code, Stay, day_of }
import ./paging { Paging }
import ./state { database }

pub fn add_routes(edit router: http.Router<Text>) {
  router.read("GET /desk/bookings", list)
  router.read("GET /desk/bookings/:reference", show)
  router.write("PUT /desk/bookings/:reference", save)
  router.write("DELETE /desk/bookings/:reference", cancel)
  router.write("DELETE /desk/bookings/:reference/upgrade", delete_upgrade)
}

fn list(_: Staff<Text>, request: Request, paging: Paging) -> BookingPage {
  database.read(request, state => {
    page = state.bookings.all()
      .page(paging.cursor, paging.limit, (key, row) => desk_view(state, key, row))
    BookingPage { bookings: page.items, next: page.next }
  })
}

fn show(_: Staff<Text>, reference: Code) -> BookingView {
  state = database.state()
  desk_view(state, reference, error.found(state.bookings.get(reference)))
}

// The desk adds `?confirm=true` to a request that would otherwise be refused as a likely slip.
data Confirmation is http.Query { confirm: Bool = false }

fn save(
  desk: Staff<Text>,
  request: Request,
  reference: Code,
  query: Confirmation,
  form: BookingForm,
) -> Response {
  stay = error.check_field(
    "check_out",
    Stay.between(form.check_in, form.check_out),
    "must be 1 to 366 days after check_in",
  )

  database.write(request, desk, (state, tx) => {
    is_new = not state.bookings.has(reference)
    booking = save_booking(edit state, reference, stay, form, day_of(tx.now), query.confirm)
    http.json_of(if is_new { 201 } else { 200 }, desk_view(state, reference, booking))
  })
}

fn cancel(desk: Staff<Text>, request: Request, reference: Code, query: Confirmation) -> Response {
  database.write(request, desk, (state, tx) => {
    cancel_booking(edit state, reference, day_of(tx.now), query.confirm)
    http.empty(204)
  })
}

fn delete_upgrade(desk: Staff<Text>, request: Request, reference: Code) -> Response {
  database.write(request, desk, (state, tx) => {
    booking = end_upgrade(edit state, reference, day_of(tx.now))
    http.json_of(200, desk_view(state, reference, booking))
  })
}
