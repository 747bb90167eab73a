# Chains of Room Upgrades

An HTTP service that settles hotel guests' sealed upgrade offers, using each room freed by one
upgrade to make another possible.

The desk enters room stock, holds and bookings, and opens a *round* for some arrival dates. Guests
offer a nightly sum for a better room type. At closing the service looks for the winners who pay
most together, so 50 for the suite and 40 for the room that frees beat a lone 80 for the suite.
[NOTES.md](NOTES.md) has the rules.

## Running it

    stet build
    MANAGER_NAME=manager MANAGER_PASSWORD='a long password' tmp/main

It listens on `HOST:PORT` (127.0.0.1:8080), and saves its data in the folder `DATA` (data). The two
`MANAGER_` settings create the first account, which can appoint desk staff. This settles a chain:

```sh
api() { curl -s -X "$2" "127.0.0.1:8080$3" -H "Authorization: Bearer $1" ${4:+--json "$4"}; echo; }
field() { sed "s/.*\"$1\":\"\([^\"]*\)\".*/\1/"; }
enter() { curl -s "127.0.0.1:8080$1" -d "name=$2&password=a+long+password" | field token; }

desk=$(enter /login manager)
api $desk PUT /desk/room-types/standard '{"name":"Standard","rank":1,"rooms":10}'
api $desk PUT /desk/room-types/deluxe '{"name":"Deluxe","rank":2,"rooms":1}'
api $desk PUT /desk/room-types/suite '{"name":"Suite","rank":3,"rooms":2,"held":1}'
api $desk PUT /desk/bookings/A1 \
  '{"guest_name":"Ann","room_type":"deluxe","check_in":"2035-06-01","check_out":"2035-06-05"}'
api $desk PUT /desk/bookings/B2 \
  '{"guest_name":"Bo","room_type":"standard","check_in":"2035-06-02","check_out":"2035-06-04"}'
round=$(api $desk POST /desk/rounds \
  '{"first_arrival":"2035-06-01","last_arrival":"2035-06-07","closes_at":"2035-05-30T18:00:00Z"}' |
  field id)

ann=$(enter /join ann) bo=$(enter /join bo)
api $ann POST /bookings "$(api $desk POST /desk/bookings/A1/code)"
api $bo POST /bookings "$(api $desk POST /desk/bookings/B2/code)"
api $ann PUT /bookings/A1/offers/suite '{"nightly":50}'
api $bo PUT /bookings/B2/offers/deluxe '{"nightly":40}'

api $desk POST /desk/rounds/$round/close; sleep 1
api $bo GET /offers
api $desk GET /desk/rounds/$round/chains
```

**To replace the manager,** restart with a `MANAGER_NAME` that nobody has, and a `MANAGER_PASSWORD` for
it. Before any request is answered, every earlier manager and clerk becomes an ordinary guest. They
keep their accounts and bookings, and the new manager may appoint them as clerks. A new password alone
does nothing, so replace the manager if hers gets out. A start that adds nobody, as when the name is
taken, changes nobody's role, so check that the new manager can use the desk.

**No name is verified, even an email address.** Anyone can join as `dee@example.com`, so before you
appoint a name, ask the person herself which one she joined with.

## Routes

Bodies are JSON, and `?` marks a field that may be left out. An error has a code and a message, as
in `{"error":"sold_out","message":"…"}`. Long lists come in pages: pass `limit` (up to 500), and
the reply's `next` as `cursor`.

| Guests | |
|-|-|
| `POST /join`, `/login` | `name`, `password`. Returns the bearer `token`, which `POST /logout` ends |
| `GET /room-types` | Each type's rank and features. A higher rank is a better room |
| `POST /bookings` | `code`, from the desk. Adds the booking to your account |
| `GET /bookings`, `/bookings/:reference` | Your bookings. `room_type` is what you booked, and `upgrade` is what the booking won |
| `GET /bookings/:reference/upgrades` | The room types that you may offer for, and until when |
| `PUT`, `DELETE /bookings/:reference/offers/:room_type` | `nightly`, from 0.01 to 10,000,000 |
| `GET /offers` | Your offers, each `pending`, `won`, or `lost` with a `reason`. One that won has a `charge`, with its `status` and `owed` |

| The desk | |
|-|-|
| `PUT`, `DELETE /desk/staff/:name` | The manager appoints or dismisses someone who has joined |
| `PUT /desk/room-types/:code`, `GET /desk/room-types` | `name`, `rank`, `rooms`, `held`?, `features`? |
| `PUT /desk/room-types/:code/nights` | `first_night`, `last_night`, `rooms`?, `held`?. A count that's left out stays as it was on each night, so one that was following the usual count goes on following it. Sending neither puts both back to the usual counts |
| `GET /desk/room-types/:code/nights?first_night=…&last_night=…` | Rooms, held, booked and spare on each night |
| `PUT`, `GET`, `DELETE /desk/bookings/:reference`, `GET /desk/bookings` | `guest_name`, `room_type`, `check_in`, `check_out`, `requires`? (features), `overbook`?. `PUT` and `DELETE` take `?confirm=true` |
| `DELETE /desk/bookings/:reference/upgrade` | Puts the guest back in the room type that she booked, and returns the booking |
| `GET /desk/charges?first_departure=…&last_departure=…` | The `charges` with a check-out in that range of up to 366 dates, and their `total_owed` |
| `POST /desk/bookings/:reference/code` | Returns a code to give to the guest |
| `POST`, `GET /desk/rounds` | `first_arrival`, `last_arrival`, `closes_at` |
| `POST /desk/rounds/:id/close` | Closes it early |
| `GET /desk/rounds/:id` | `open`, `closed`, and then `settled` with a `summary` |
| `GET /desk/rounds/:id/chains` | Each chain's moves, and whose room each takes on which nights |
| `GET /desk/rounds/:id/offers` | Every offer and its result, with a loser's `blocked_nights` |
| `GET /desk/rounds/:id/blocked-nights` | Each night that blocked offers, with its rooms, holds and bookings |

When a room type or a booking is saved again, a `held`, `features` or `requires` that's left out keeps
its value, and the rules are checked against what's kept. `0` or `[]` clears it, and a new one starts
that way. `overbook` applies to its own request alone.

Two things get 409 unless the desk confirms them, by adding `?confirm=true` to the save or the
cancellation. That applies to its own request alone, and lifts no other refusal. They come ahead of every
other 409, in this order, and change nothing:
- `stay_over`, for canceling an upgraded stay that's over, or saving it with other dates. It's over from
  00:00 UTC on its present check-out date. Confirm that for a no-show or a mistyped year, since the
  charge goes or moves with the booking.
- `another_guest`, for a save with any other `guest_name` once a code has been issued for the booking.
  Confirm that to correct a name. A confirmed save keeps the booking's account or code, so **for another
  guest, cancel the booking first,** and then save the new one.

A booking's `upgrade` has the room type `to`, the price as `nightly` and `total`, and
`offered_by_holder`. That's true just when the account that has the booking now made the winning
offer, so it's false while a code waits to be redeemed. When it's false, a guest is shown the booking
without `nightly` and `total`. The desk always sees them, and the bidder still sees their own offer.

The desk may shorten or move an upgraded booking by saving it with other dates. It keeps its upgrade
and its `nightly`, its `total` is for the new stay, and its charge moves with it. After the two above,
the save gets the first of these that applies: `already_upgraded` for more nights than it has now or
another room type, `missing_feature`, or `sold_out` with the first gained night on which the upgraded
room type has no spare room. A held room isn't spare, and `overbook` makes no difference.

Ending an upgrade gets the first of these that applies: 404 if there's none, `too_late` once the
present check-in date has ended (UTC), `missing_feature`, or `sold_out` with the first full night.

Each upgrade that was won has a charge. While it's `due`, `owed` is `nightly` times the stay's present
nights. Once the upgrade is `ended`, or its booking `canceled`, `owed` is 0. The list is in order of
check-out, then reference, then earliest won. A row has `booking`, `round`, `to`, `nightly`,
`check_in`, `check_out`, `status` and `owed`, and if it's due, `guest_name` and `offered_by_holder`.
Every page has the whole range's `total_owed`.

On data from before charges were kept, the server adds them as it starts. Earlier builds then refuse
that data, so take a backup first.

An offer loses for `no_room`, `other_offer_won`, `booking_changed`, `missing_feature`, `not_better`,
`already_upgraded` or `stay_begun`.

A hotel may have 100 room types, and a stay 366 nights. A round takes 5,000 offers, for 50,000 nights
in all, and refuses more with `round_full`. The search stops after about 15 seconds of work, which
large rounds can use up, most of all with many nights short of rooms. It then takes the best winners
that it has found, and the summary's `is_best` is false. When that happens, open shorter rounds, with
fewer arrival dates in each. `is_best` is also false if the desk changed what was on offer during the
search, or if offers in the millions made the search's arithmetic too rough to be sure.

## What's proved, and what's tested

**Proved of settling a round,** whichever winners the search proposes:
- On every night of a winner's stay, all the guests in their new room type fit in its rooms that
  aren't held. No other room type or night gains guests. They're counted from the bookings themselves.
- A booking stays exactly as it was unless it wins. A winner gets the room type and the nightly price
  of their own offer, which was made for that whole stay. The room type is a better one with every
  required feature, and the stay hasn't begun or been upgraded.
- A guest whose offer could win is left without an upgrade only if that room type ends up with no
  spare room on a night of their stay.
- Every offer gets one result, which says "won" just when its guest got that upgrade. The summary has
  the number of offers, the number of winners and the sum that they owe at closing.
- Each winner gets a charge that's due, at their price and for their stay. No other charge changes.
- Saving the results, which includes breaking ties, comes to an end. That doesn't say how soon.

**Proved of every route and job,** and checked again as each change is saved. So no rule can refuse a
settlement.
- An upgrade is won before the stay begins, for a better room type, at the price and for the dates of
  a winning offer. It oversells nothing and takes no held room.
- Afterward its room type and price never change, and its stay never gets longer.
- On each night that an upgraded stay gains by a move, all the guests in its upgraded room type fit in
  the rooms that aren't held.
- An upgrade can't be ended once its present check-in date is over, or if that would oversell the booked
  room type. Nothing else about the booking changes. A canceled booking owes nothing, even after the
  stay.
- A change to an upgrade, its dates or its charge leaves the two in agreement. The charge is due just
  while the upgrade stands, at its price and for its present nights.
- A charge is never removed, never gets longer, and keeps its nightly price. One that's ended or
  canceled never changes again.
- A booking is never put in a room type that lacks a feature that it requires. A room type doesn't
  lose a feature if a guest who hasn't left is found to require it. Finding them is only tested.
- Only the desk changes stock, changes a booking's terms, cancels it, or closes a round early. Only
  its guest changes an offer, and only before closing.
- A round is settled once. That one change saves a result for each offer and a matching summary, and
  no other change adds, edits or removes a result, a chain or a blocked night.

**Proved of the desk's edits,** in the function that saves each:
- Setting nights changes a night's own `rooms` or `held` only if that count was sent for that night,
  or neither was.
- Saving a room type changes its `features` or `held`, and saving a booking changes its `requires`,
  only to a value that was sent for it. Neither changes those of another room type or booking.
- That a value that's sent does get saved, and that no other route changes these, are only tested.

**Proved of what the desk has to confirm,** in the functions that save and cancel a booking and end an
upgrade:
- Unless it's confirmed, none of them changes a charge whose check-out date has begun (UTC).
- A save keeps a booking's account or code. If it has either, it keeps its guest's name too, unless
  that's confirmed.
- Canceling a booking works just when it's confirmed, has no upgrade or isn't over. A refusal changes
  nothing.
- That the routes pass these the right date and confirmation, and that no other route changes such a
  name or charge, are only tested.

**Proved of moving or shortening an upgraded stay,** in the function that saves it:
- It works just when it's confirmed or needn't be, the booked room type is the same, the stay is no
  longer, and the upgraded room type has every required feature and a spare room on each night gained.
  A refusal changes nothing. Which refusal is given is only tested.
- The booking gets the new dates, keeps its upgrade and its nightly price, and owes no more.
- No other booking or charge changes, and no room type gains a guest on a night when it has no spare
  room for her.

**Proved of ending an upgrade,** in the function that does it:
- It works just when there's an upgrade, it isn't too late, and the booked room type has every required
  feature and a free or held room on each night. A refusal changes nothing. Which refusal is given is
  only tested.
- No other booking changes, and no room type gains a guest on a night when it has no room for her.

**Proved of what's owed:**
- The `total` that the desk sees on an upgraded booking is its nightly price times its present nights.
  So is `owed`, on a winner's offer and in the desk's list, or it's 0 if the charge isn't due.
- A guest's offer shows a charge just if it won.
- The `total` that a guest sees on her booking is only tested. So are which rows the list has, their
  order and `total_owed`.

**Proved of offers:**
- An offer that's accepted is saved with the sum that was read from the request, for the stay of its
  guest's own booking.
- Before closing, a stored offer is opened only for the guest who made it, or to count its nights toward
  the round's limit. After closing it may also be opened to settle the round, check the rules, write
  the desk's reports, or give an old upgrade its charge.
- That no reply gives an offer away is only tested. Any of the code can see who has offered for which
  room type, see the results and the charges, and check an exact guess at a whole offer.
- A guest's view of a booking has a price only if its holder's own offer won that upgrade. That every
  reply to a guest uses this view, and what `offered_by_holder` says, are only tested.
- One thing is shown on purpose, as NOTES.md says: that a round is full.

**Where the proofs stop.**
- They judge an upgrade at the moment when it's won or moved. The desk can later overbook its room type,
  cut the stock or change the ranks, and the upgrade stands.
- Reading a request and its dates, and writing the reply, are only tested. The proofs trust the store,
  the clock, and sign-in's word for who is calling.
- They don't rule out a panic, which saves nothing. A settlement that panics is tried again. That a
  charge agreed with its booking beforehand is checked on every save, ending or cancellation of an
  upgraded booking, and it panics if not.

**Only tested:**
- That settling doesn't panic, and survives crashes and races. Generated hotels are settled and
  compared with plain lists of their rows, and test/run.stet runs the largest rounds through the built
  server.
- That the search ends, and that `is_best` means the largest total, against trying every set of
  winners on small rounds.
- That every upgrade from before charges were kept gets one, on data that the older build wrote.
- That the replies about a booking, its offer and its charge agree. Generated wins, edits, moves,
  endings and cancellations are compared with a plain record of what's owed.
- Whether a withdrawal after closing gets 404 or `no_open_round`, against the guest's own list of
  offers.
- Each loser's reason, and what the chains and blocked nights say.
- That nobody who wins nothing loses to a lower offer for the same move, or to an equal and later
  one. It's proved of the auction's bids, but putting the offers in order of time is only tested.
- That a booking goes only to someone who has its code, and that only the manager appoints staff,
  by any name that can join.
- That only the latest manager and her clerks have the desk. Generated starts, appointments and
  dismissals are compared with a plain record, and a start is tried with crashes.
- That valid requests are accepted, what replies contain, and who may read each route.
- That no reply gives an offer away: to the desk before closing, or to another guest before or after.
  In a nearly full round, the replies are the same whoever made an offer, for whatever room type and
  price, if it's for as many nights.
