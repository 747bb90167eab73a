// The routes that open and close rounds. A round takes offers for the stays that begin on some
// dates.
import error
import json { Json }
import time { Date }
import server/http { Request, Response, Staff }
import server/jobs
import server/saved_state { Tx }
import server/verbs { Verbs }
import ./hotel { DateRange, date_of }
import ./paging { Paging }
import ./settlement
import ./state { database, Round, State, Summary }

// The time that's left for settling, between closing and the start of the first stay.
const settling_time = 1h

pub fn add_routes(edit router: http.Router<Text>) {
  router.write("POST /desk/rounds", open)
  router.read("GET /desk/rounds", list)
  router.read("GET /desk/rounds/:id", show)
  router.write("POST /desk/rounds/:id/close", close_early)
  router.background(
    () => jobs.when_due(database, s => s.rounds.times(it => it.closes), close_when_due)
  )
}

data RoundView is Json {
  id: Text,
  first_arrival: Date,
  last_arrival: Date,
  closes_at: Moment,
  status: Text,
  summary: Summary?,
}

data RoundPage is Json { rounds: List<RoundView>, next: Text? }

fn view(id: Str, round: Round) -> RoundView {
  RoundView {
    id,
    first_arrival: date_of(round.arrival_dates().first),
    last_arrival: date_of(round.arrival_dates().last),
    closes_at: round.closes_at,
    status: round.status.name,
    summary: round.summary,
  }
}

data RoundForm is Json { first_arrival: Date, last_arrival: Date, closes_at: Moment }

fn open(desk: Staff<Text>, request: Request, form: RoundForm) -> Response {
  arrivals = error.check_field(
    "last_arrival",
    DateRange.of_nights(form.first_arrival, form.last_arrival),
    "must be 0 to 365 days after first_arrival",
  )
  error.check(
    form.closes_at + settling_time <= form.first_arrival.start_of_day(),
    "closes_at must be no later than 23:00 UTC on the day before first_arrival",
  )

  database.write(request, desk, (state, tx) => {
    error.check(tx.now < form.closes_at, "closes_at must be in the future")
    if state.unsettled_round(arrivals.first, arrivals.last) is not none {
      fail error.conflict("an unsettled round has some of those dates", code: "rounds_overlap")
    }

    (id, round) = (tx.new_id(), Round(arrivals, form.closes_at))
    state.rounds.insert(id, round)
    http.json_of(201, view(id, round))
  })
}

fn list(_: Staff<Text>, request: Request, paging: Paging) -> RoundPage {
  database.read(request, state => {
    newest_first = state.rounds.all().reversed()
    page = newest_first.page(paging.cursor, paging.limit, (id, round) => view(id, round))
    RoundPage { rounds: page.items, next: page.next }
  })
}

fn show(_: Staff<Text>, id: Str) -> RoundView {
  view(id, error.found(database.state().rounds.get(id)))
}

fn close_early(desk: Staff<Text>, request: Request, id: Str) -> Response {
  database.write(request, desk, (state, tx) => {
    close(edit state, edit tx, id)
    http.json_of(202, view(id, error.found(state.rounds.get(id))))
  })
}

// If the clock has been set back since the round fell due, this is tried again later.
fn close_when_due(edit state: State, edit tx: Tx, id: Str) {
  if tx.now >= state.round(id).closes_at { close(edit state, edit tx, id) }
}

fn close(edit state: State, edit tx: Tx, id: Str) {
  round = error.found(state.rounds.get(id))
  if round.status is not :open { return }
  state.rounds.put(id, Round { ..round, closes_at: min(round.closes_at, tx.now), status: :closed })
  settlement.schedule(edit tx, id)
}
