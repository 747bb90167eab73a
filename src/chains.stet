// Works out which winner takes the room that another frees, and groups them into chains. Stays have
// different lengths, so one guest may take rooms from several others, or leave theirs to several.
import graph
import ./auction { Auction, Bid, Slot }
import ./hotel { Day }

// The nights on which a winner takes the room that `giver` frees. Winners are given by position.
pub data Handover { giver: Size, nights: List<Day> }

// On a night that has no handover, the winner takes a room that was spare already.
pub data Link { winner: Size, handovers: List<Handover> = [] }

// Each winner is in one chain, after those whose rooms they take. The winners have to fit.
pub fn find_chains(auction: Auction, winners: [Bid]) -> List<List<Link>> {
  links = link_winners(auction, winners)
  var groups = graph.UnionFind.new()
  for link in links {
    for handover in link.handovers { _ = groups.union(link.winner, handover.giver) }
  }

  var chains = Map<Size, List<Link>>()
  for link in links.sorted_by(link => -winners[link.winner].to) {
    chains.get_or_insert(groups.find(link.winner), []).push(link)
  }

  chains.values()
}

data Traffic { takers: List<Size> = [], givers: List<Size> = [] }

fn link_winners(auction: Auction, winners: [Bid]) -> List<Link> {
  var traffic = Map<Slot, Traffic>()
  for i, bid in winners {
    for night in bid.stay.check_in..bid.stay.check_out {
      traffic.get_or_insert(Slot { room_type: bid.to, night }, Traffic {}).takers.push(i)
      traffic.get_or_insert(Slot { room_type: bid.from, night }, Traffic {}).givers.push(i)
    }
  }

  var links = List.filled_by(winners.size, winner => Link { winner })
  for slot in traffic.keys().sorted_by(slot => slot.night) {
    needed = traffic[slot].takers.size - max(auction.spare_in(slot), 0)
    if needed <= 0 { continue }
    for (taker, giver) in pair_up(traffic[slot], needed, links) {
      links[taker].add_night(giver, slot.night)
    }
  }

  links
}

// Returns `needed` pairs of a taker and a giver. It keeps earlier nights' pairs where it can, so
// that chains don't tangle more than they have to.
fn pair_up(traffic: Traffic, needed: Int, links: [Link]) -> List<(Size, Size)> {
  var pairs = List<(Size, Size)>(), givers = Set.of(traffic.givers), unpaired = List<Size>()
  for taker in traffic.takers {
    last = links[taker].handovers.last()
    if pairs.size < needed and last is some(handover) and givers.has(handover.giver) {
      pairs.push((taker, handover.giver))
      _ = givers.swap_remove(handover.giver)
    } else {
      unpaired.push(taker)
    }
  }

  for giver in givers {
    if pairs.size == needed { break }
    pairs.push((unpaired.pop() else panic("no more rooms are needed than there are takers"), giver))
  }

  if pairs.size < needed { panic("the winners fit") }
  pairs
}

fn Link.add_night(edit self, giver: Size, night: Day) {
  if @handovers.last()?.giver != some(giver) { @handovers.push(Handover { giver, nights: [] }) }
  @handovers[@handovers.size - 1].nights.push(night)
}
