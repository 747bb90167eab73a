// The desk makes edits at random. After each, all that it can read back is compared with a plain
// record that has only what it asked for.
import json
import random
import server/scenarios { TestClient }
import ./helpers/requests { book, counts, log_in, refusal, set_nights }
import ./helpers/scenes { with_server }

with scenarios

const codes: List<Text> = ["a", "b"]
const first_night = 10
const last_night = 13

// `rooms_on` and `held_on` have the nights that don't follow the usual count.
data AskedRoomType {
  features: List<Text> = [],
  rooms: Int = 0,
  held: Int = 0,
  rooms_on: Map<Int, Int> = Map(),
  held_on: Map<Int, Int> = Map(),
}

// Every booking is for the first night alone.
data AskedBooking { room_type: Text, requires: List<Text> }

// The plain record.
data AskedFor {
  room_types: Map<Text, AskedRoomType> = Map(),
  bookings: Map<Text, AskedBooking> = Map(),
}

fn some_count(edit rng: random.Rng) -> Int? {
  if rng.below(2) == 0 { none } else { rng.below(4) }
}

fn some_features(edit rng: random.Rng) -> List<Text>? {
  lists: List<List<Text>> = [[], ["cot"], ["lift"], ["cot", "lift"]]
  if rng.below(2) == 0 { none } else { lists[rng.below(lists.size)] }
}

fn AskedFor.save_room_type(edit self, desk: TestClient, edit rng: random.Rng, code: Str) {
  var form = json.object(), plain = @room_types.get(code) else AskedRoomType {}
  plain.rooms = rng.below(4)
  form = form.put("name", "Room {rng.below(9)}").put("rank", 1).put("rooms", plain.rooms)
  if some_count(edit rng) is some(held) {
    form = form.put("held", held)
    plain.held = held
  }

  if some_features(edit rng) is some(features) {
    form = form.put("features", features)
    plain.features = features
  }

  reply = desk.put("/desk/room-types/{code}", form.finish())
  if @bookings.any((_, it) => it.room_type == code and not plain.suits(it)) {
    expect refusal(reply) == "409 feature_in_use"
  } else {
    expect reply.status() == if @room_types.has(code) { 200 } else { 201 }
    @room_types[code] = plain
  }
}

fn AskedRoomType.suits(self, booking: AskedBooking) -> Bool {
  booking.requires.all(feature => @features.has(feature))
}

fn AskedFor.save_booking(
  edit self,
  desk: TestClient,
  edit rng: random.Rng,
  reference: Str,
  code: Str,
) {
  room_type = @room_types.get(code) else return
  earlier = @bookings.get(reference)
  requires = some_features(edit rng)
  plain = AskedBooking { room_type: code, requires: requires else earlier?.requires else [] }
  may_overbook = rng.below(2) == 0
  overbook: Bool? = if may_overbook { true } else { none }
  reply = book(desk, reference, code, first_night, first_night + 1, "A Guest", requires, overbook)

  rooms = room_type.rooms_on.get(first_night) else room_type.rooms
  is_full = @bookings.count((_, it) => it.room_type == code) >= rooms
  is_there = earlier is some(was) and was.room_type == code
  if not room_type.suits(plain) {
    expect refusal(reply) == "409 missing_feature"
  } else if is_full and not is_there and not may_overbook {
    expect refusal(reply) == "409 sold_out"
  } else {
    expect reply.status() == if earlier is none { 201 } else { 200 }
    @bookings[reference] = plain
  }
}

fn AskedFor.cancel(edit self, desk: TestClient, reference: Str) {
  status = desk.delete("/desk/bookings/{reference}").status()
  expect status == if @bookings.swap_remove(reference) is none { 404 } else { 204 }
}

fn AskedFor.save_nights(edit self, desk: TestClient, edit rng: random.Rng, code: Str) {
  first = first_night + rng.below(last_night - first_night + 1)
  last = first + rng.below(last_night - first + 1)
  (rooms, held) = (some_count(edit rng), some_count(edit rng))
  status = set_nights(desk, code, first, last, rooms, held).status()
  expect status == if @room_types.has(code) { 200 } else { 404 }
  edit plain = @room_types.get(code) else return
  for night in first..=last {
    if rooms is some(count) { plain.rooms_on[night] = count }
    if held is some(count) { plain.held_on[night] = count }
    if rooms is none and held is none {
      _ = plain.rooms_on.swap_remove(night)
      _ = plain.held_on.swap_remove(night)
    }
  }
}

fn AskedFor.check(self, desk: TestClient) {
  for reference, plain in @bookings {
    shown = desk.get("/desk/bookings/{reference}")
    expect shown.text_at("room_type") == plain.room_type
    expect shown.json_at("requires") == json.encode(plain.requires)
  }

  listed = desk.get("/desk/room-types")
  for i in 0..@room_types.size {
    plain = @room_types[listed.text_at("room_types.{i}.code")]
    expect listed.json_at("room_types.{i}.features") == json.encode(plain.features)
    expect listed.int_at("room_types.{i}.held") == plain.held
  }

  for code, plain in @room_types {
    rooms = counts(desk, code, "rooms", first_night, last_night)
    held = counts(desk, code, "held", first_night, last_night)
    for night in first_night..=last_night {
      expect rooms[night - first_night] == (plain.rooms_on.get(night) else plain.rooms)
      expect held[night - first_night] == (plain.held_on.get(night) else plain.held)
    }
  }
}

test "whatever the desk edits, nothing changes but what it asked for" (seed: u64) {
  set_time_limit(5m)
  with_server(() => {
    desk = log_in("manager")
    var rng = random.new(seed), plain = AskedFor {}
    for _ in 0..50 {
      (code, reference) = (codes[rng.below(codes.size)], "B{rng.below(2)}")
      match rng.below(10) {
        0..=2 => plain.save_room_type(desk, edit rng, code)
        3..=5 => plain.save_nights(desk, edit rng, code)
        6..=8 => plain.save_booking(desk, edit rng, reference, code)
        else => plain.cancel(desk, reference)
      }

      plain.check(desk)
    }
  })
}
