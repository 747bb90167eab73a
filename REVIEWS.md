# Reviews

## 2027-01-09, after "Move an upgraded stay to other dates" (b597da7)

One small bug, in a reply's status. I saw no wrong sum, oversold upgrade, leaked offer, lost data or
panic. The cases use TICKET.md's hotel: Ann's A1 is a deluxe from 1 to 5 June 2035, and Bo's B2 is a
standard from 2 to 4 June.

### Bug: an earlier offer makes a canceled winner's withdrawal say that the round has closed

1. In a round for 1 to 7 June, Bo alone offers 40 for the deluxe. Close it. He loses for `no_room`.
2. In a second round for those dates, Ann offers 50 for the suite and Bo 40 for the deluxe. Close it.
   Both win.
3. The desk cancels B2, and opens a third round for those dates.
4. Bo sends `DELETE /bookings/B2/offers/deluxe`.

**Right answer:** 404. TICKET.md and NOTES.md both say so for a won offer whose booking was canceled,
while another round is open for the stay. Without his offer in step 1, he does get 404. The open
question in NOTES.md is about a lost offer, but this guest's latest offer won.

**It gave:** 409 `no_open_round`, "the round has closed". Nothing was changed.

An earlier win does it too. After both have won, the desk ends B2's upgrade and saves B2 from 10 to
12 June. Bo offers 30 for the deluxe in a round for 10 June, and wins. The desk cancels B2, and opens
another round for 10 June, the arrival date on his latest charge. Withdrawing gets 409, and should
get 404.

### For the owner to decide

I tried each of these. They follow the ticket, README.md or NOTES.md, but could hurt someone.

- **A stay that's over can lose its charge.** Canceling A1 after she has left takes her 200 to 0, though
  ending her upgrade gets `too_late`. So a desk that clears out old bookings wipes what they owe.
  Moving that stay to future dates takes the 200 off the past date's list, and gives her four more
  nights in the suite for the same charge. Should either be refused after check-out?
- **A slip in the dates can't be undone.** Save A1 from 2 to 3 June by mistake, and saving it from 1 to
  5 June again gets `already_upgraded`. Ending the upgrade gets `sold_out`, since Bo has her deluxe. She
  has one night of her four, unless the desk cancels or adds a second booking. May a stay go back up
  to the nights that she offered for?
- **A walk-in may have a held room that a winner may not.** With the one suite held, moving A1 to
  2 to 6 June gets `sold_out`, also with `overbook`, while a new booking for the night of 5 June gets
  201. This is the first open question in NOTES.md.
- **A lost offer whose booking is canceled gets 409** on withdrawal while another round is open, and got
  404 just before the cancellation. This is the second open question, and the ticket's "or its booking
  canceled" can be read as answering it with 404. A winner gets the same 409 if her upgrade was
  ended, and her booking then moved into an open round's dates and canceled.
- **A bidder goes on owing for a booking that's no longer hers.** Give A1 to Cy by a new code, and move
  it to 10 to 14 June. Ann's offer shows 200 `due`, for nights that she can't see. The desk's list has
  Cy's name on that row, and only `offered_by_holder: false` says that he didn't offer it.
- **A won upgrade can stop being better, or lose its room.** The desk may rank the suite below the
  deluxe, overbook it, or cut its stock, and Ann still owes 200. The replies give no warning.
- **One guest can fill a round.** Two 366-night bookings in a hotel of 100 room types filled one with
  136 offers of 0.01, and further offers got 409. That takes an unusual hotel.
- **The search can run out of work on a modest round.** With 600 offers over 30 arrival dates, and about a
  quarter of the nights short of rooms, it stopped after 16 seconds with `is_best` false.

### What I tried, on the built server

- 270 random hotels of 700 steps each, against a separate model: bookings, moves, endings,
  cancellations, new holders, stock, holds, features, ranks and offers, on dates around today, with
  `kill -9` among them. Refusals, charges, totals, pages and each guest's view all agreed. So did the
  5,255 small rounds, with a search of every set of winners, and their reasons, chains and blocked nights.
- Eight moves, a sale and a settlement racing for one suite, 60 times. Just one got it each time.
- A stranger, a dismissed clerk, repeated idempotency keys, cursors from other lists, a round that fell
  due while the server was down, and a move on data from before charges were kept.
- Years 0000 to 9999, a leap day, the edges of closing times and prices, and odd names.
- Rounds of up to 5,000 offers and 50,000 nights, with the longest codes and names, 50 features, all
  ties, and many nights short of rooms. The slowest settled in 17 seconds, and each survived a restart.
