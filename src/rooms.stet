// The routes for room types and their stock.
import error
import json { Json }
import server/http { Request, Response, SignedIn, Staff }
import server/verbs { Verbs }
import ./hotel { Code, Day, Features, Name, Rank, RoomCount, RoomType, Stock, day_of }
import ./state { database, State }

const max_room_types = 100

pub fn add_routes(edit router: http.Router<Text>) {
  router.read("GET /room-types", list_for_guest)
  router.read("GET /desk/room-types", list_for_desk)
  router.write("PUT /desk/room-types/:code", save)
}

// Only the desk is shown `rooms` and `held`.
data RoomTypeView is Json {
  code: Text,
  name: Text,
  rank: Int,
  features: List<Text>,
  rooms: Int? = none,
  held: Int? = none,
}

data RoomTypeList is Json { room_types: List<RoomTypeView> }

fn guest_view(code: Str, room_type: RoomType) -> RoomTypeView {
  RoomTypeView { code, name: room_type.name, rank: room_type.rank, features: room_type.features }
}

fn desk_view(code: Str, room_type: RoomType) -> RoomTypeView {
  Stock { rooms, held } = room_type.usual_stock
  RoomTypeView { ..guest_view(code, room_type), rooms, held }
}

fn list(view: fn(Str, RoomType) -> RoomTypeView) -> RoomTypeList {
  views = database.state().room_types.all().to_list().map(((code, row)) => view(code, row))
  RoomTypeList { room_types: views.sorted_by(each => each.rank) }
}

fn list_for_guest(_: SignedIn<Text>) -> RoomTypeList { list(guest_view) }

fn list_for_desk(_: Staff<Text>) -> RoomTypeList { list(desk_view) }

// If `features` or `held` is left out, a room type that's already there keeps its own.
data RoomTypeForm {
  name: Name,
  rank: Rank,
  features: Features?,
  rooms: RoomCount,
  held: RoomCount?,
}

RoomTypeForm is Json { null_is_none = false }

fn save(desk: Staff<Text>, request: Request, code: Code, form: RoomTypeForm) -> Response {
  database.write(request, desk, (state, tx) => {
    is_new = not state.room_types.has(code)
    if is_new and state.room_types.size() >= max_room_types {
      fail error.conflict("the hotel has too many room types", code: "too_many_room_types")
    }

    room_type = save_room_type(edit state, code, form, day_of(tx.now))
    http.json_of(if is_new { 201 } else { 200 }, desk_view(code, room_type))
  })
}

fn save_room_type(edit state: State, code: Text, form: RoomTypeForm, today: Day) -> RoomType {
  // A room type's features and usual hold change only to what the desk sent for that room type.
  claim every key: Text {
    if (old state).room_types.row(key) is some(was) {
      state.room_types.row(key) is some(now)
        and (now.features == was.features or (key == code and form.features == some(now.features)))
        and (now.usual_stock.held == was.usual_stock.held
          or (key == code and form.held == some(now.usual_stock.held)))
    }
  }

  earlier = state.room_types.get(code)
  usual_stock = Stock { rooms: form.rooms, held: form.held else earlier?.usual_stock.held else 0 }
  features = form.features else earlier?.features else []
  room_type = RoomType { name: form.name, rank: form.rank, features, usual_stock }
  if earlier is some(was) and state.would_lose_feature(code, was, room_type, today) {
    fail error.conflict("a booking requires a feature that's left out", code: "feature_in_use")
  }

  state.room_types.put(code, room_type)
  room_type
}
