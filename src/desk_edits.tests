// The desk makes edits at random. After each, all that it can read back is compared with a plain
// record that has only what it asked for.
import random
import server/scenarios { TestClient }
import ./scenes { log_in, march, put_room_type, set_nights, with_server }

with scenarios

const codes: List<Text> = ["a", "b"]
const first_night = 10
const last_night = 13

// `rooms_on` and `held_on` have the nights that don't follow the usual count.
data PlainType {
  rooms: Int = 0,
  held: Int = 0,
  rooms_on: Map<Int, Int> = Map(),
  held_on: Map<Int, Int> = Map(),
}

data PlainDesk { room_types: Map<Text, PlainType> = Map() }

fn some_count(edit rng: random.Rng) -> Int? {
  if rng.below(2) == 0 { none } else { rng.below(4) }
}

fn PlainDesk.save_room_type(edit self, desk: TestClient, edit rng: random.Rng, code: Str) {
  (rooms, held) = (rng.below(4), rng.below(4))
  status = put_room_type(desk, code, 1, rooms, held).status()
  expect status == if @room_types.has(code) { 200 } else { 201 }
  edit plain = @room_types.get_or_insert(code, PlainType {})
  plain.rooms = rooms
  plain.held = held
}

fn PlainDesk.save_nights(edit self, desk: TestClient, edit rng: random.Rng, code: Str) {
  first = first_night + rng.below(last_night - first_night + 1)
  last = first + rng.below(last_night - first + 1)
  (rooms, held) = (some_count(edit rng), some_count(edit rng))
  status = set_nights(desk, code, first, last, rooms, held).status()
  expect status == if @room_types.has(code) { 200 } else { 404 }
  edit plain = @room_types.get(code) else return
  for night in first..=last {
    if rooms is some(count) { plain.rooms_on[night] = count }
    if held is some(count) { plain.held_on[night] = count }
    if rooms is none and held is none {
      _ = plain.rooms_on.swap_remove(night)
      _ = plain.held_on.swap_remove(night)
    }
  }
}

fn PlainDesk.check(self, desk: TestClient) {
  range = "first_night={march(first_night)}&last_night={march(last_night)}"
  for code, plain in @room_types {
    shown = desk.get("/desk/room-types/{code}/nights?{range}")
    for night in first_night..=last_night {
      at = "nights.{night - first_night}"
      expect shown.int_at("{at}.rooms") == (plain.rooms_on.get(night) else plain.rooms)
      expect shown.int_at("{at}.held") == (plain.held_on.get(night) else plain.held)
    }
  }
}

test "whatever the desk edits, nothing changes but what it asked for" (seed: u64) {
  set_time_limit(5m)
  with_server(() => {
    desk = log_in("manager")
    var rng = random.new(seed), plain = PlainDesk {}
    for _ in 0..30 {
      code = codes[rng.below(codes.size)]
      match rng.below(2) {
        0 => plain.save_room_type(desk, edit rng, code)
        else => plain.save_nights(desk, edit rng, code)
      }

      plain.check(desk)
    }
  })
}
