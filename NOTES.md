# Notes

## Open questions about the spec
None.

## What must always hold
1. No room type is oversold on any night because of an upgrade, and no upgrade takes a room that's
   held for late sales.
2. An upgrade covers my whole stay, in a better kind of room, and I get at most one.
3. If I don't win, I keep my booking just as it was.
4. I never lose a feature that I require, such as step-free access.
5. If I win, I owe my own nightly offer for just the nights that I keep the upgrade, and never more
   than I offered. My booking, my offer's charge and the desk's list always agree on the sum. I'm
   never shown as owing a sum that I didn't offer.
6. Nobody else sees my offer before closing, and no other guest ever does.
7. A round is settled once, and its results never change.
8. A cut in stock, a hold or a feature goes only when the desk asks for that, never because an edit
   of something else left it out.
9. Ending an upgrade never oversells a room type, costs me a feature that I require, or changes anyone
   else's booking.
10. Every upgrade that was ever won has one charge. One that's ended or canceled never changes again.
11. Moving my stay never changes my nightly price or makes me owe more.
12. A move changes nobody else's booking or charge.
13. Once a new manager is added, nobody has the desk but her and those whom she appoints.
14. Unless the desk confirms it, a booking that has had a code keeps its guest's name, and the charge for
    a stay that's over never changes.

## Other rules
- The desk may sell held rooms. It may oversell a room type only by sending `"overbook": true`, even
  on a night with upgrades. Those stand, and no upgrade is won or moved into such a night.
- A booking can't be put in a room type that lacks a feature that it requires, and a room type can't
  lose a feature while a guest who hasn't left requires it. If it loses one after they've left, saving
  their booking again gets `missing_feature`, unless the desk sends a `requires` without it.
- A null `requires`, `features` or room type's `held` gets 400. For nights, a null count is left out.
- `another_guest` goes by the exact spelling of `guest_name`, so even a change of case needs confirming.
  A save that gets 400, as for an unknown room type, gets that first.
- `confirm` also takes other usual spellings of true and false, such as `1` and `no`. An empty or a
  repeated one gets 400.
- A late sale doesn't lower the number of held rooms. The desk does that.
- The desk may cut a night's stock below what's booked. The night then shows a `spare` below 0.
- A booking's code works once. A new code takes the booking from the account that had it. An
  upgrade stays with the booking, and its bidder's offer still says `won`.
- A code doesn't expire, even if its clerk is dismissed. The desk replaces any that it doubts.
- The route decides who sees an upgrade's price, so staff who hold a booking get a guest's view of it
  outside /desk.
- A stay begins at 00:00 UTC on its check-in date.
- A round has to close by 23:00 UTC on the day before its first arrival date.
- Rounds that aren't settled yet can't share an arrival date.
- Each round is settled by itself, so a chain never spans two, even if they close together.
- An account has no quota in a round, since the desk enters every booking and gives out every code.
- A full round says `round_full`, though that shows how full it is. Otherwise offers are sealed from
  staff until closing.
- The hotel sets no lowest price, so every offer counts as profit.
- A guest may offer for several room types, and may change or withdraw an offer until closing.
- With no open offer to withdraw for a booking and room type, a guest gets `no_open_round` if one of
  those offers still awaits its result, or won and its charge is due. Otherwise she gets 404.
- An offer is for the booking's dates, room type and guest when it was made. If those differ at
  closing, it loses. The guest can renew it by sending it again.
- A freed room first makes up for any that were oversold or sold out of the hold on that night.
- If the server is down at closing, it settles when it's back, and leaves out stays that have begun.
- A booking has one upgrade at a time. A loser may offer again in a later round, and so may a guest
  whose upgrade was ended.
- The desk may shorten an upgraded stay or move it to any dates, even past ones. Once the stay is over,
  it has to confirm that. It can't give it more nights than it has now, or change that booking's room
  type, or an upgrade's room type or price.
- Each night that a move gains needs a room of the upgraded type that's free and isn't held, even with
  `overbook`. The nights that it keeps need none, and the booked room type may be full.
- The desk may end an upgrade until its present check-in date has ended (UTC), even if the stay had
  begun before it was shortened or moved. That may use a held room.
- An upgrade that's ended, or whose booking is canceled, costs nothing. Its round's results, and its
  offer's status, dates and total, stay as they were at closing.
- A charge stays with the account that made the offer, which sees it fall if the desk shortens the
  stay for a later holder.
- Among charges from before they were kept, "earliest won" goes by when their rounds closed.
- The service records what each winner owes, and charges no card.
- A guest who wins nothing never loses to a lower offer for the same move and nights, or to an equal
  and later one. Sending an offer again makes it the latest.
- Rooms are handed out as they are when the results are saved, a moment after closing.
