# Notes

## Open questions about the spec
None.

## What must always hold
1. No room type is oversold on any night because an upgrade is won, moved or ended, and no upgrade
   takes a room that's held for late sales.
2. An upgrade covers my whole stay, in a better kind of room, and I have at most one at a time.
3. If I don't win, I keep my booking just as it was.
4. I never lose a feature that I require, such as step-free access, even when my upgrade is ended.
5. If I win, I owe my own nightly offer for just the nights that I keep the upgrade. I never owe
   more than I offered, and moving my stay never makes me owe more. My booking, my offer's charge
   and the desk's list always agree on the sum, and I'm never shown as owing one that I didn't
   offer.
6. Every upgrade that was ever won has one charge. One that's ended or canceled never changes again.
7. Moving or ending an upgrade changes nobody else's booking or charge.
8. Nobody else sees my offer before closing, and no other guest ever does.
9. A round is settled once, and its results never change.
10. A cut in stock, a hold or a feature goes only when the desk asks for that, never because an edit
    of something else left it out.
11. Unless the desk confirms it, a booking that has had a code keeps its guest's name, and the
    charge for a stay that's over never changes.
12. Once a new manager is added, nobody has the desk but her and those whom she appoints.

## Other rules

Rooms and bookings:
- The desk may cut a night's stock below what's booked or overbook it, and its `spare` is then below
  0. It may also change the ranks. Upgrades stand and are still owed for, and no reply warns of it.
- A night's count that was never set follows the room type's usual one. A late sale doesn't lower
  the hold.
- A null `requires`, `features` or room type's `held` gets 400. For nights, a null count is left
  out.
- A room type may lose a feature once the guests who require it have left. Saving such a booking
  again gets `missing_feature`, unless the desk sends a `requires` without it.
- A booking's code works once, and doesn't expire, even if its clerk is dismissed. A new code takes
  the booking from the account that had it.
- Saving a booking gets the first of these that applies: 400, `stay_over`, `another_guest`,
  `already_upgraded` (more nights or another room type, even an unknown one), `missing_feature`,
  `sold_out`. Confirming lifts only the second and the third.
- `another_guest` goes by the exact spelling, so even a change of case needs confirming.
- `confirm` also takes other usual spellings, such as `1` and `no`. An empty or a repeated one gets
  400.

Rounds and offers:
- A stay begins at 00:00 UTC on its check-in date. A round has to close by 23:00 UTC on the day
  before its first arrival date.
- Each round is settled by itself, so a chain never spans two, even if they close together.
- An account has no quota, since the desk gives out every code, so one guest with many long offers
  can fill a round. `round_full` shows how full it is, though its offers are sealed.
- The hotel sets no lowest price, so every offer counts as profit.
- An offer is for the booking's dates, room type and guest when it was made. If those differ at
  closing, it loses, though it says `pending` until then. Sending it again renews it, and makes it
  the latest.
- With no open offer to withdraw for a booking and room type, a guest gets `no_open_round` if one of
  those offers still awaits its result, or won and its charge is due. Otherwise she gets 404.
- Rooms are handed out as they are when the results are saved. A freed room first makes up for any
  that were oversold or sold out of the hold on that night.
- A guest who wins nothing never loses to a lower offer for the same move and nights, or to an equal
  and later one.
- `is_best` is also false if the desk changed what was on offer during the search, or if offers in
  the millions made its arithmetic too rough to be sure.
- If the server is down at closing, it settles when it's back, and leaves out stays that have begun.
- A loser may offer again in a later round, and so may a guest whose upgrade was ended.

Upgrades and charges:
- An upgraded stay may move to any dates, even past ones. The nights that it keeps need no spare
  room, and the booked room type may be full.
- Ending an upgrade gets the first of these that applies: 404 if there's none, `too_late`,
  `missing_feature`, `sold_out`. For an ending or a move, `sold_out` names the first night without a
  room.
- Whatever becomes of an upgrade, its offer keeps the status, dates and total that it had at
  closing.
- When a booking changes hands, its upgrade goes with it, but its charge stays with the account that
  made the offer. That account goes on owing, and sees the sum fall if the stay is shortened.
- The route decides who sees an upgrade's price, so staff who hold a booking get a guest's view of
  it outside /desk. `offered_by_holder` is false while a code waits to be redeemed.
- The list of charges is in order of check-out, then reference, then earliest won, which for charges
  from before they were kept goes by when their rounds closed. Every page has the whole range's
  `total_owed`.
- A row of that list has `booking`, `round`, `to`, `nightly`, `check_in`, `check_out`, `status` and
  `owed`. If it's due, it also has `offered_by_holder` and the booking's present `guest_name`.
