# Reviews

## 2027-01-09, after "Move an upgraded stay to other dates" (b597da7)

One small bug, in a reply's status. I saw no wrong sum, oversold upgrade, leaked offer, lost data or
panic. The cases use TICKET.md's hotel: Ann's A1 is a deluxe from 1 to 5 June 2035, and Bo's B2 is a
standard from 2 to 4 June.

### Bug: an earlier offer makes a canceled winner's withdrawal say that the round has closed

1. In a round for 1 to 7 June, Bo alone offers 40 for the deluxe. Close it. He loses for `no_room`.
2. In a second round for those dates, Ann offers 50 for the suite and Bo 40 for the deluxe. Close it.
   Both win.
3. The desk cancels B2, and opens a third round for those dates.
4. Bo sends `DELETE /bookings/B2/offers/deluxe`.

**Right answer:** 404. TICKET.md and NOTES.md both say so for a won offer whose booking was canceled,
while another round is open for the stay. Without his offer in step 1, he does get 404. The open
question in NOTES.md is about a lost offer, but this guest's latest offer won.

**It gave:** 409 `no_open_round`, "the round has closed". Nothing was changed.

An earlier win does it too. After both have won, the desk ends B2's upgrade and saves B2 from 10 to
12 June. Bo offers 30 for the deluxe in a round for 10 June, and wins. The desk cancels B2, and opens
another round for 10 June, the arrival date on his latest charge. Withdrawing gets 409, and should
get 404.

### For the owner to decide

I tried each of these. They follow the ticket, README.md or NOTES.md, but could hurt someone.

- **A stay that's over can lose its charge.** Canceling A1 after she has left takes her 200 to 0, though
  ending her upgrade gets `too_late`. So a desk that clears out old bookings wipes what they owe.
  Moving that stay to future dates takes the 200 off the past date's list, and gives her four more
  nights in the suite for the same charge. Should either be refused after check-out?
- **A slip in the dates can't be undone.** Save A1 from 2 to 3 June by mistake, and saving it from 1 to
  5 June again gets `already_upgraded`. Ending the upgrade gets `sold_out`, since Bo has her deluxe. She
  has one night of her four, unless the desk cancels or adds a second booking. May a stay go back up
  to the nights that she offered for?
- **A walk-in may have a held room that a winner may not.** With the one suite held, moving A1 to
  2 to 6 June gets `sold_out`, also with `overbook`, while a new booking for the night of 5 June gets
  201. This is the first open question in NOTES.md.
- **A lost offer whose booking is canceled gets 409** on withdrawal while another round is open, and got
  404 just before the cancellation. This is the second open question, and the ticket's "or its booking
  canceled" can be read as answering it with 404. A winner gets the same 409 if her upgrade was
  ended, and her booking then moved into an open round's dates and canceled.
- **A bidder goes on owing for a booking that's no longer hers.** Give A1 to Cy by a new code, and move
  it to 10 to 14 June. Ann's offer shows 200 `due`, for nights that she can't see. The desk's list has
  Cy's name on that row, and only `offered_by_holder: false` says that he didn't offer it.
- **A won upgrade can stop being better, or lose its room.** The desk may rank the suite below the
  deluxe, overbook it, or cut its stock, and Ann still owes 200. The replies give no warning.
- **One guest can fill a round.** Two 366-night bookings in a hotel of 100 room types filled one with
  136 offers of 0.01, and further offers got 409. That takes an unusual hotel.
- **The search can run out of work on a modest round.** With 600 offers over 30 arrival dates, and about a
  quarter of the nights short of rooms, it stopped after 16 seconds with `is_best` false.

### What I tried, on the built server

- 270 random hotels of 700 steps each, against a separate model: bookings, moves, endings,
  cancellations, new holders, stock, holds, features, ranks and offers, on dates around today, with
  `kill -9` among them. Refusals, charges, totals, pages and each guest's view all agreed. So did the
  5,255 small rounds, with a search of every set of winners, and their reasons, chains and blocked nights.
- Eight moves, a sale and a settlement racing for one suite, 60 times. Just one got it each time.
- A stranger, a dismissed clerk, repeated idempotency keys, cursors from other lists, a round that fell
  due while the server was down, and a move on data from before charges were kept.
- Years 0000 to 9999, a leap day, the edges of closing times and prices, and odd names.
- Rounds of up to 5,000 offers and 50,000 nights, with the longest codes and names, 50 features, all
  ties, and many nights short of rooms. The slowest settled in 17 seconds, and each survived a restart.

## 2027-01-09, a second review of the same code (c462bc6)

This looked where the review above didn't: accounts, how requests are read, rounds too large for brute
force, small machines, and damaged or old data. It found one bug, in appointing staff. I saw no wrong
sum, false `is_best`, lost data or panic. The bug above is still open.

### Bug: someone who joined with an email address as her name can't be appointed to the desk

1. Send `POST /join` with the name `dee@example.com` and a password. It gets 200, and she can log in.
2. The manager sends `PUT /desk/staff/dee@example.com`.

**Right answer:** 204, and Dee can then use the desk's routes. README.md says that the manager appoints
"someone who has joined", and neither it nor NOTES.md rules out such a name.

**It gave:** 404 `not_found`, "it wasn't found", as for a name that nobody has. Dee still gets 403 from
`GET /desk/rounds`. It's the same with `%40` for the `@`, after a restart, and for `dee@desk`.
`DELETE /desk/staff/:name` gets 404 for such a name too. The names `dee`, `dee.smith` and `@dee` work,
so she can join again under one of those, but nothing tells her or the manager that.

### For the owner to decide

I tried each of these. None breaks a written rule, but each could hurt someone.

- **A manager's password can't be changed, and a manager can't be dismissed.** A restart with a new
  `MANAGER_PASSWORD` leaves the old one working, and the new one gets 401. A new `MANAGER_NAME` adds a
  second manager, who gets 403 `outranked` on dismissing the first. So a manager who leaves, or whoever
  learns that password, keeps the whole desk for good.
- **Saving another guest over a reference leaves it with the first guest's account.** Save A1 as Cy's,
  with other dates and step-free access, without canceling it or issuing a code. Ann can read Cy's name,
  dates and needs. She offered 900 a night on it and won, and the desk's list showed Cy owing 2,700, with
  `offered_by_holder: true`. The service can't tell this from a corrected name. Should it ask?
- **An offer that can no longer win still says `pending`.** Both offer, and the desk then adds a night
  to A1. NOTES.md lets Ann renew her offer, but no reply says that she has to. At closing she loses for
  `booking_changed`, and Bo, who needed her room, for `no_room`.
- **On a small machine a large round never settles.** With `STET_MEMORY=256M`, a round of 5,000 offers
  for 46,845 nights, in 10 room types, ran out of memory on each of six tries. It stayed `closed`, its
  offers `pending` and its dates closed to new rounds. `/healthz` said ok, and only the log said why. A
  restart with 512M settled it. README.md doesn't say how much memory the server needs.
- **A round can't be corrected or called off.** One with a mistyped date or closing time blocks other
  rounds for its dates. The only way out is to close it, which awards and charges its offers so far.
- **Names that look alike are different accounts.** A stranger could join as `manager` spelled with a
  Cyrillic "а". That gives no rights, but staff are appointed by name, and no route lists who they are.
- **When the search runs out of work, it can cost real money.** I put 25 groups of offers that share no
  night into one round, 4,612 offers with a third of the nights short of rooms. It took 47,575, with
  `is_best` false. As 25 rounds they took 50,875, in under a second in all. Even 120 offers, the same four
  in each of 30 weeks, used up the work, though their total was right.

### What I tried, on the built server

- 3,043 rounds of 32 to 812 offers, against a separate exact solver, with ties, prices from 0.01 to
  millions, and nights short of rooms. Each had the best total, and said so.
- 910 rounds built from parts whose best totals were known. Whenever `is_best` was true, the total was
  their sum.
- Data from the build before charges, with 8,000 winners, reused references and a closed round waiting.
  I killed the new build at nine moments as it started, and all 12,000 charges were right and in order
  each time. The old build then refused the data, as README.md says.
- A journal that was cut short, altered or missing, and a second server on the same folder. Each was
  refused at startup. A linked folder worked, as did SIGTERM during a search, and a search on one core,
  during which the desk was still answered at once.
- Eight guests changing and withdrawing offers up to a timed closing, 25 times. Each got just what her
  last accepted request said. Eight accounts racing for one code, 50 times. Just one got it each time.
- Prices with exponents, extra digits or a repeated key, misspelled fields, repeated features, odd paths,
  closing times with offsets, 28 account names, and a logout followed by a restart.
- One account with 200,000 offers over 40 rounds. A withdrawal took 50 ms, and a restart under a second.
