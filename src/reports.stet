// What the desk sees of a settled round: its chains, its offers and the nights that blocked some.
import error
import json { Json }
import time { Date }
import server/http { Request, Staff }
import server/verbs { Verbs }
import ./access
import ./hotel { Money, date_of }
import ./offers { OfferPage, OfferView }
import ./paging { Paging }
import ./state { BlockedNight, Chain, database, Move, OfferKey, State }

pub fn add_routes(edit router: http.Router<Text>) {
  // These show every guest's offers.
  claim before http.Router.adds(_, route, _) { route.entry is :staff }

  router.read("GET /desk/rounds/:id/chains", list_chains)
  router.read("GET /desk/rounds/:id/offers", list_offers)
  router.read("GET /desk/rounds/:id/blocked-nights", list_blocked_nights)
}

fn check_settled(state: State, round: Str) {
  if error.found(state.rounds.get(round)).status is not :settled {
    fail error.conflict("the round isn't settled yet", code: "not_settled")
  }
}

fn offer_view(state: State, key: OfferKey) -> OfferView {
  offer = access.settled_offer(state, key)
  outcome = state.outcomes.get(key) else panic("a settled offer has an outcome")
  blocked_nights: List<Date>? = match outcome {
    :won => none
    :lost(_, nights) => nights.map(night => date_of(night))
  }

  OfferView { ..offers.view(key, offer, outcome), blocked_nights }
}

fn list_offers(_: Staff<Text>, request: Request, id: Str, paging: Paging) -> OfferPage {
  database.read(request, state => {
    check_settled(state, id)
    page = state.offers
      .all_with_key(it => it.round, id)
      .page(paging.cursor, paging.limit, (key, _) => offer_view(state, key))
    OfferPage { offers: page.items, next: page.next }
  })
}

data FreedRoomView { booking: Text, nights: List<Date> }
data MoveView { offer: OfferView, takes_room_of: List<FreedRoomView> }
data ChainView { total: Money, moves: List<MoveView> }
data ChainPage is Json { chains: List<ChainView>, next: Text? }

fn move_view(state: State, move: Move) -> MoveView {
  takes_room_of = move.takes.map(room => {
    FreedRoomView { booking: room.booking, nights: room.nights.map(night => date_of(night)) }
  })

  MoveView { offer: offer_view(state, move.offer), takes_room_of }
}

fn chain_view(state: State, chain: Chain) -> ChainView {
  moves = chain.moves.map(move => move_view(state, move))
  ChainView { total: moves.sum(move => move.offer.total), moves }
}

fn list_chains(_: Staff<Text>, request: Request, id: Str, paging: Paging) -> ChainPage {
  database.read(request, state => {
    check_settled(state, id)
    page = state.chains.all()
      .under(id)
      .page(paging.cursor, paging.limit, (_, chain) => chain_view(state, chain))
    ChainPage { chains: page.items, next: page.next }
  })
}

data BlockedNightView {
  night: Date,
  room_type: Text,
  rooms: Int,
  held: Int,
  booked: Int,
  offers_blocked: Int,
}

data BlockedNightPage is Json { nights: List<BlockedNightView>, next: Text? }

fn list_blocked_nights(
  _: Staff<Text>,
  request: Request,
  id: Str,
  paging: Paging,
) -> BlockedNightPage {
  database.read(request, state => {
    check_settled(state, id)
    rows = state.blocked_nights.all().under(id)
    page = rows.page(paging.cursor, paging.limit, ((_, night, room_type), row) => {
      BlockedNight { stock, booked, offers_blocked } = row
      BlockedNightView {
        night,
        room_type,
        rooms: stock.rooms,
        held: stock.held,
        booked,
        offers_blocked,
      }
    })

    BlockedNightPage { nights: page.items, next: page.next }
  })
}
