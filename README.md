# Chains of Room Upgrades

This is an HTTP service that settles hotel guests' sealed offers for better rooms. It uses each room
that one upgrade frees to make another possible.

The reservation desk enters room stock, bookings and the rooms to hold for late sales, and opens a
*round* for some arrival dates. Guests offer a nightly sum for a better room type. At closing the
service looks for the winners who pay most together, so 50 for the suite and 40 for the room that
frees beat a lone 80 for the suite. It records what each winner owes, and charges no card.

## Running it

    stet build
    MANAGER_NAME=manager MANAGER_PASSWORD='a long password' tmp/main

The server listens on `HOST:PORT` (127.0.0.1:8080), and saves its data in the folder `DATA` (data).
The two `MANAGER_` settings create the first account. Run this in another terminal to settle a
chain:

```sh
api() { curl -s -X "$2" "127.0.0.1:8080$3" -H "Authorization: Bearer $1" ${4:+--json "$4"}; echo; }
field() { sed "s/.*\"$1\":\"\([^\"]*\)\".*/\1/"; }
enter() { curl -s "127.0.0.1:8080$1" -d "name=$2&password=a+long+password" | field token; }

desk=$(enter /login manager)
api $desk PUT /desk/room-types/standard '{"name":"Standard","rank":1,"rooms":10}'
api $desk PUT /desk/room-types/deluxe '{"name":"Deluxe","rank":2,"rooms":1}'
api $desk PUT /desk/room-types/suite '{"name":"Suite","rank":3,"rooms":2,"held":1}'
api $desk PUT /desk/bookings/A1 \
  '{"guest_name":"Ann","room_type":"deluxe","check_in":"2035-06-01","check_out":"2035-06-05"}'
api $desk PUT /desk/bookings/B2 \
  '{"guest_name":"Bo","room_type":"standard","check_in":"2035-06-02","check_out":"2035-06-04"}'
round=$(api $desk POST /desk/rounds \
  '{"first_arrival":"2035-06-01","last_arrival":"2035-06-07","closes_at":"2035-05-30T18:00:00Z"}' |
  field id)

ann=$(enter /join ann) bo=$(enter /join bo)
api $ann POST /bookings "$(api $desk POST /desk/bookings/A1/code)"
api $bo POST /bookings "$(api $desk POST /desk/bookings/B2/code)"
api $ann PUT /bookings/A1/offers/suite '{"nightly":50}'
api $bo PUT /bookings/B2/offers/deluxe '{"nightly":40}'

api $desk POST /desk/rounds/$round/close; sleep 1
api $bo GET /offers
api $desk GET /desk/rounds/$round/chains
```

The last two replies show that Bo has won and owes 80, and a chain worth 280, in which he takes the
room that Ann frees.

## Routes

Bodies are JSON, and `?` marks a field that may be left out. An error has a code and a message, as
in `{"error":"sold_out","message":"…"}`. Long lists come in pages: pass `limit` (up to 500), and the
reply's `next` as `cursor`.

| Guests | |
|-|-|
| `POST /join`, `/login` | `name`, `password`. Returns the bearer `token`, which `POST /logout` ends |
| `GET /room-types` | Each type's rank and features. A higher rank is a better room |
| `POST /bookings` | `code`, from the desk. Adds the booking to your account |
| `GET /bookings`, `/bookings/:reference` | Your bookings. `room_type` is what you booked, and `upgrade` is what the booking won |
| `GET /bookings/:reference/upgrades` | The room types that you may offer for, and until when |
| `PUT`, `DELETE /bookings/:reference/offers/:room_type` | `nightly`, from 0.01 to 10,000,000 |
| `GET /offers` | Your offers, each `pending`, `won`, or `lost` with a `reason`. One that won has a `charge`, with its `status` and `owed` |

| The desk | |
|-|-|
| `PUT`, `DELETE /desk/staff/:name` | The manager appoints or dismisses someone who has joined |
| `PUT /desk/room-types/:code`, `GET /desk/room-types` | `name`, `rank`, `rooms`, `held`?, `features`? |
| `PUT /desk/room-types/:code/nights` | `first_night`, `last_night`, `rooms`?, `held`?. Sending neither count puts both back to the usual ones |
| `GET /desk/room-types/:code/nights?first_night=…&last_night=…` | Rooms, held, booked and spare on each night |
| `PUT`, `GET`, `DELETE /desk/bookings/:reference`, `GET /desk/bookings` | `guest_name`, `room_type`, `check_in`, `check_out`, `requires`? (features), `overbook`?. `PUT` and `DELETE` take `?confirm=true` |
| `DELETE /desk/bookings/:reference/upgrade` | Puts the guest back in the room type that she booked, and returns the booking |
| `GET /desk/charges?first_departure=…&last_departure=…` | The `charges` with a check-out in that range of up to 366 dates, and their `total_owed` |
| `POST /desk/bookings/:reference/code` | Returns a code to give to the guest |
| `POST`, `GET /desk/rounds` | `first_arrival`, `last_arrival`, `closes_at` |
| `POST /desk/rounds/:id/close` | Closes it early |
| `GET /desk/rounds/:id` | `open`, `closed`, and then `settled` with a `summary` |
| `GET /desk/rounds/:id/chains` | Each chain's moves, and whose room each takes on which nights |
| `GET /desk/rounds/:id/offers` | Every offer and its result, with a loser's `blocked_nights` |
| `GET /desk/rounds/:id/blocked-nights` | Each night that blocked offers, with its rooms, holds and bookings |

## Using it

**Entering rooms and bookings.** When the desk saves a room type or a booking again, a `held`,
`features` or `requires` that's left out stays as it was. `0` or `[]` clears it, and a new one
starts that way. A night likewise keeps the one count that's left out. The desk may sell held rooms,
but oversells a room type only if that request has `"overbook": true`. A guest gets her booking by
redeeming its code.

**Running a round.** A guest may offer for several room types, and may change or withdraw an offer
until closing. She wins at most one. An offer loses for `no_room`, `other_offer_won`,
`booking_changed`, `missing_feature`, `not_better`, `already_upgraded` or `stay_begun`. Check a
round's dates before you open it, because **a round can't be corrected or called off.** It keeps
other rounds off its arrival dates until it's settled, and closing it early awards and charges the
offers so far.

**Charging the winners.** A winner's booking has an `upgrade`, with the room type `to`, and the
price as `nightly` and `total`. If `offered_by_holder` is false, the account that has the booking
didn't make the offer, and isn't shown the price. Each upgrade has a charge. While it's `due`,
`owed` is `nightly` times the stay's present nights. Once the upgrade is `ended` or its booking
`canceled`, `owed` is 0.

**Changing an upgraded stay.** The desk shortens or moves it by saving the booking with other dates,
and its upgrade, nightly price and charge go with it. It can't have more nights than it has now, so
**a stay that's shortened by mistake can't get them back.** Each night that it gains needs an
upgraded room that's free and isn't held, even with `overbook`. The desk may end an upgrade until
its present check-in date has ended (UTC), if the booked room type has the required features and a
free or held room each night.

**Confirming a likely slip.** Two edits get 409 unless that request has `?confirm=true`:
- Canceling an upgraded stay or changing its dates gets `stay_over`, from 00:00 UTC on its check-out
  date. Confirm that for a no-show or a mistyped year, since the charge goes or moves with the
  booking.
- Changing `guest_name` gets `another_guest` once a code has been issued. Confirm that to correct a
  name. The booking keeps its account or code, so **for another guest, cancel the booking first.**

**Managing staff.** No name is verified, even an email address, and names that look alike are
different accounts. So before you appoint someone, ask her which name she joined with. No route
lists the staff. A password can't be changed, so replace the manager if hers gets out: restart with
a `MANAGER_NAME` that nobody has, and a `MANAGER_PASSWORD` for it. Every earlier manager and clerk
then becomes an ordinary guest. If the name is taken or the password is too short, nobody's role
changes, so check that the new manager can use the desk.

**Opening old data.** If the data is from before charges were kept, the server adds them as it
starts. Earlier builds then refuse that data, so take a backup first.

## Limits

A hotel may have 100 room types, and a stay 366 nights. A round takes 5,000 offers, for 50,000
nights in all, and refuses more with `round_full`.

**The largest rounds can take a minute, and need 1 GB of memory.** One with 5,000 offers for stays
of 5 to 14 nights, in 10 room types and over 200 arrival dates, took 50 to 55 seconds and about 440
MB. Another like it, on another machine, took 20 seconds and 570 MB. Both settled with
`STET_MEMORY=1G`, and ran out of memory with `512M`. Such a round stays `closed` until the server
has more, and only the log says why.

The search does a fixed amount of work. A few hundred offers can use it up, most of all with many
nights short of rooms. It then takes the best winners that it has found, who may pay several percent
less than the best, and the summary's `is_best` is false. If that happens, open rounds with fewer
arrival dates.

[NOTES.md](NOTES.md) has the rules that must always hold, and the finer points.

## What's proved, and what's only tested

`stet prove` proves these, whichever winners the search proposes:
- **Winning.** An upgrade is won before the stay begins, for a better room type, at the price and
  for the dates of its guest's offer. It oversells nothing and takes no held room.
- **Settling.** A round is settled once, with a result for every offer and a summary that adds up,
  and its results never change. A booking that doesn't win stays as it was. A guest whose offer
  could win goes without an upgrade only if that room type ends up with no spare room on a night of
  her stay.
- **Later changes.** An upgrade keeps its room type and price, and its stay never gets longer.
  Moving it oversells nothing and takes no held room. Ending it oversells nothing. Neither changes
  anyone else's booking.
- **Charges.** Each winner gets a charge, and every change to an upgrade or its charge leaves the
  two in agreement. `owed` is as described above, and a charge that's ended or canceled never
  changes again.
- **Features.** A booking is never put in a room type that lacks a feature that it requires. A room
  type keeps a feature if a guest who hasn't left is found to require it. Finding her is only
  tested.
- **Who may edit.** Only the desk changes stock or a booking's terms, cancels a booking or closes a
  round early. Only its guest changes an offer, and only before closing.
- **The desk's edits.** The functions that make them keep what a save leaves out, as described
  above. Without confirmation they change neither the charge for a stay that's over, nor the name on
  a booking that has an account or a code. That no other route changes these is only tested.
- **Sealed offers.** Before closing, a stored offer is opened only for its guest, or to count its
  nights. A guest's view of a booking has a price only if its holder's own offer won. That no reply
  gives an offer away is only tested.

The proofs trust the store, the clock and sign-in. They judge an upgrade when it's won or moved, so
the desk can still overbook its room type later. They don't rule out a panic, which saves nothing.
That a charge agreed with its booking beforehand is checked on every edit of it, which panics if
not.

Take everything else as only tested, by `stet test --scripts`. That includes:
- That the search ends, that `is_best` means the largest total, and that the earlier of two equal
  offers wins. Small rounds are compared with trying every set of winners.
- Reading requests, which refusal they get, and what replies say, such as a loser's reason, the
  chains, the blocked nights and the list of charges.
- Who may read each route, who has the desk, and that a booking goes only to someone with its code.
- That settling survives crashes and races, and that old data gets its charges.
