// The routes for a room type's stock on particular nights.
import error
import json { Json }
import time { Date }
import server/http { Request, Response, Staff }
import server/verbs { Verbs }
import ./hotel { Code, DateRange, Day, RoomCount, date_of }
import ./state { database, State, StockOverride }

pub fn add_routes(edit router: http.Router<Text>) {
  router.read("GET /desk/room-types/:code/nights", show)
  router.write("PUT /desk/room-types/:code/nights", save)
}

data NightView is Json { night: Date, rooms: Int, held: Int, booked: Int, spare: Int }
data NightList is Json { nights: List<NightView> }

fn view(state: State, code: Str, night: Day) -> NightView {
  stock = state.stock(code, night)
  NightView {
    night: date_of(night),
    rooms: stock.rooms,
    held: stock.held,
    booked: state.booked(code, night),
    spare: state.spare(code, night),
  }
}

fn list(state: State, code: Str, nights: DateRange) -> NightList {
  var views = List<NightView>()
  for night in nights.first..=nights.last { views.push(view(state, code, night)) }

  NightList { nights: views }
}

fn nights_between(first_night: Date, last_night: Date) -> DateRange {
  nights = DateRange.of_nights(first_night, last_night)
  error.check_field("last_night", nights, "must be 0 to 365 days after first_night")
}

data NightRange is http.Query { first_night: Date, last_night: Date }

fn show(_: Staff<Text>, request: Request, code: Code, range: NightRange) -> NightList {
  nights = nights_between(range.first_night, range.last_night)
  database.read(request, state => {
    if not state.room_types.has(code) { fail error.not_found() }
    list(state, code, nights)
  })
}

// A count that's left out stays as it is. With neither, both go back to the room type's usual ones.
data NightsForm is Json { first_night: Date, last_night: Date, rooms: RoomCount?, held: RoomCount? }

// Stock may fall below what's booked, since the desk has to be able to record a flooded room.
fn save(desk: Staff<Text>, request: Request, code: Code, form: NightsForm) -> Response {
  nights = nights_between(form.first_night, form.last_night)
  database.write(request, desk, (state, _) => {
    if not state.room_types.has(code) { fail error.not_found() }
    set_counts(edit state, code, nights, form)
    http.json_of(200, list(state, code, nights))
  })
}

fn set_counts(edit state: State, code: Text, nights: DateRange, form: NightsForm) {
  // A night's own count changes only if the desk sent that count for that night, or sent neither.
  claim every key: (Text, Int) {
    (was, now) = ((old state).overrides.row(key), state.overrides.row(key))
    is_named = key.0 == code and nights.first <= key.1 <= nights.last
    is_reset = form.rooms is none and form.held is none
    (now?.rooms == was?.rooms or (is_named and (form.rooms is not none or is_reset)))
      and (now?.held == was?.held or (is_named and (form.held is not none or is_reset)))
  }

  for night in nights.first..=nights.last {
    if form.rooms is none and form.held is none {
      state.overrides.remove((code, night))
    } else {
      earlier = state.overrides.get((code, night))
      (rooms, held) = (form.rooms else earlier?.rooms, form.held else earlier?.held)
      state.overrides.put((code, night), StockOverride { rooms, held })
    }
  }
}
