// Any code can search an index, so `OfferIndexes.add_keys` could give away the offers that it
// opens. Nothing calls this, but `stet prove` proves it.
import server/private_rows { Private }
import server/store { Indexes }
import ./state { OfferIndexes, OfferKey }
import ./upgrades { Offer }

// Any two offers for the same number of nights are indexed alike, whatever their prices and dates.
pub fn only_nights_are_indexed(
  indexes: OfferIndexes,
  key: OfferKey,
  offer: Offer,
  other: Offer,
) -> ProofOnly<Bool> fails nothing {
  claim result

  if offer.stay.nights() != other.stay.nights() { return proof_only(true) }
  var first = copy indexes, second = copy indexes
  first.add_keys(key, Private(key.guest, offer))
  second.add_keys(key, Private(key.guest, other))
  proof_only(identical(first, second))
}
