// The routes for room types and their stock.
import error
import json { Json }
import server/http { Request, Response, Staff }
import server/verbs { Verbs }
import ./hotel { Code, Features, Name, Rank, RoomCount, RoomType, Stock }
import ./state { database }

const max_room_types = 100

pub fn add_routes(edit router: http.Router<Text>) {
  router.write("PUT /desk/room-types/:code", put_room_type)
}

data RoomTypeForm is Json {
  name: Name,
  rank: Rank,
  features: Features = [],
  rooms: RoomCount,
  held: RoomCount = 0,
}

fn put_room_type(desk: Staff<Text>, request: Request, code: Code, form: RoomTypeForm) -> Response {
  database.write(request, desk, (state, _) => {
    is_new = not state.room_types.has(code)
    if is_new and state.room_types.size() >= max_room_types {
      fail error.conflict("the hotel has too many room types", code: "too_many_room_types")
    }

    usual_stock = Stock { rooms: form.rooms, held: form.held }
    room_type = RoomType { name: form.name, rank: form.rank, features: form.features, usual_stock }
    state.room_types.put(code, room_type)
    http.json_of(if is_new { 201 } else { 200 }, form)
  })
}
