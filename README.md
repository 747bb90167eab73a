# Chains of Room Upgrades

An HTTP service that settles hotel guests' sealed upgrade offers, using each room freed by one
upgrade to make another possible.

The desk enters room stock, holds and bookings, and opens a *round* for some arrival dates. Guests
offer a nightly sum for a better room type. At closing the service looks for the winners who pay
most together, so 50 for the suite and 40 for the room that frees beat a lone 80 for the suite.
[NOTES.md](NOTES.md) has the rules, and the questions that the spec left open.

## Running it

    stet build
    MANAGER_NAME=manager MANAGER_PASSWORD='a long password' tmp/main

It listens on `HOST:PORT` (127.0.0.1:8080), and saves its data in the folder `DATA` (data). The two
`MANAGER_` settings create the first account, which can appoint desk staff. This settles a chain:

```sh
api() { curl -s -X "$2" "127.0.0.1:8080$3" -H "Authorization: Bearer $1" ${4:+--json "$4"}; echo; }
field() { sed "s/.*\"$1\":\"\([^\"]*\)\".*/\1/"; }
enter() { curl -s "127.0.0.1:8080$1" -d "name=$2&password=a+long+password" | field token; }

desk=$(enter /login manager)
api $desk PUT /desk/room-types/standard '{"name":"Standard","rank":1,"rooms":10}'
api $desk PUT /desk/room-types/deluxe '{"name":"Deluxe","rank":2,"rooms":1}'
api $desk PUT /desk/room-types/suite '{"name":"Suite","rank":3,"rooms":2,"held":1}'
api $desk PUT /desk/bookings/A1 \
  '{"guest_name":"Ann","room_type":"deluxe","check_in":"2035-06-01","check_out":"2035-06-05"}'
api $desk PUT /desk/bookings/B2 \
  '{"guest_name":"Bo","room_type":"standard","check_in":"2035-06-02","check_out":"2035-06-04"}'
round=$(api $desk POST /desk/rounds \
  '{"first_arrival":"2035-06-01","last_arrival":"2035-06-07","closes_at":"2035-05-30T18:00:00Z"}' |
  field id)

ann=$(enter /join ann) bo=$(enter /join bo)
api $ann POST /bookings "$(api $desk POST /desk/bookings/A1/code)"
api $bo POST /bookings "$(api $desk POST /desk/bookings/B2/code)"
api $ann PUT /bookings/A1/offers/suite '{"nightly":50}'
api $bo PUT /bookings/B2/offers/deluxe '{"nightly":40}'

api $desk POST /desk/rounds/$round/close; sleep 1
api $bo GET /offers
api $desk GET /desk/rounds/$round/chains
```

## Routes

Bodies are JSON, and `?` marks a field that may be left out. An error has a code and a message, as
in `{"error":"sold_out","message":"…"}`. Long lists come in pages: pass `limit` (up to 500), and
the reply's `next` as `cursor`.

| Guests | |
|-|-|
| `POST /join`, `/login` | `name`, `password`. Returns the bearer `token`, which `POST /logout` ends |
| `GET /room-types` | Each type's rank and features. A higher rank is a better room |
| `POST /bookings` | `code`, from the desk. Adds the booking to your account |
| `GET /bookings`, `/bookings/:reference` | Your bookings. `room_type` is what you booked, and `upgrade` is what you won and owe |
| `GET /bookings/:reference/upgrades` | The room types that you may offer for, and until when |
| `PUT`, `DELETE /bookings/:reference/offers/:room_type` | `nightly`, from 0.01 to 10,000,000 |
| `GET /offers` | Your offers, each `pending`, `won`, or `lost` with a `reason` |

| The desk | |
|-|-|
| `PUT`, `DELETE /desk/staff/:name` | The manager appoints or dismisses someone who has joined |
| `PUT /desk/room-types/:code`, `GET /desk/room-types` | `name`, `rank`, `rooms`, `held`?, `features`? |
| `PUT /desk/room-types/:code/nights` | `first_night`, `last_night`, `rooms`?, `held`?. A count that's left out goes back to the usual one |
| `GET /desk/room-types/:code/nights?first_night=…&last_night=…` | Rooms, held, booked and spare on each night |
| `PUT`, `GET`, `DELETE /desk/bookings/:reference`, `GET /desk/bookings` | `guest_name`, `room_type`, `check_in`, `check_out`, `requires`? (features), `overbook`? |
| `POST /desk/bookings/:reference/code` | Returns a code to give to the guest |
| `POST`, `GET /desk/rounds` | `first_arrival`, `last_arrival`, `closes_at` |
| `POST /desk/rounds/:id/close` | Closes it early |
| `GET /desk/rounds/:id` | `open`, `closed`, and then `settled` with a `summary` |
| `GET /desk/rounds/:id/chains` | Each chain's moves, and whose room each takes on which nights |
| `GET /desk/rounds/:id/offers` | Every offer and its result, with a loser's `blocked_nights` |
| `GET /desk/rounds/:id/blocked-nights` | Each night that blocked offers, with its rooms, holds and bookings |

An offer loses for `no_room`, `other_offer_won`, `booking_changed`, `missing_feature`, `not_better`,
`already_upgraded` or `stay_begun`.

A hotel may have 100 room types, and a stay 366 nights. A round takes 5,000 offers, for 50,000 nights
in all. The search stops after about 15 seconds of work, which large rounds can use up, most of all
with many nights short of rooms. It then takes the best winners that it has found, and the summary's
`is_best` is false. That's also false if the desk changed what was on offer during the search.

## What's proved, and what's tested

**Proved,** for every input:
- Given each night's count of spare rooms, the winners never take more than those and the rooms that
  other winners free, on any night of their stays. Each winner is one of the offers, and no booking
  wins twice. An offer is turned down, when it's tried, only if its booking has won or a night is full.
- The test of whether a booking may have a room type passes exactly when the type is better, has
  every required feature, and the stay hasn't begun or been upgraded.
- Awarding an upgrade charges the offered sum for each night, and changes nothing else in the booking.
- A stored offer can be opened only for the guest who made it, or once its round has closed.

**Checked on every change,** before it's saved: a new upgrade leaves its room type within its rooms
and holds, comes before the stay, and matches a winning offer's price and dates. Required features
are kept. Only the desk changes a booking's dates or booked room type, or cancels it. Results never
change.

**Only tested:** counting the spare rooms and turning stored offers into the proved code's input;
that the search finds the largest total (against trying every set of winners, on small rounds); ties;
chains and blocked nights; who may call each route, and that no reply gives an offer away before
closing; and that settling survives crashes and races. test/run.stet runs the largest rounds through
the built server.
