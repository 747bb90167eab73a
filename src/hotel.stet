// The hotel's own terms, as plain values: kinds of room, stays and bookings.

// A name that fits in a path, for a room type, a feature or a booking.
pub type Code = Text where is_code(it), "must be 1 to 40 letters, digits, dashes or underscores"

fn is_code(text: Str) -> Bool {
  1 <= text.size <= 40 and text.bytes.all(c => c.is_letter() or c.is_digit() or c is '-' | '_')
}

// Features are in lower case, so that two spellings can't pass for two features.
pub type Feature = Code where it == it.lower_ascii(), "must be in lower case"
pub type Features = List<Feature> where it.size <= 50

pub type Name = Text where 1 <= it.size <= 200
pub type RoomCount = Int where 0 <= it <= 100_000

// A room type is better than those with a lower rank.
pub type Rank = Int where 0 <= it <= 1_000_000

// One type's rooms on one night, and how many of them are held for late sales.
pub data Stock { rooms: RoomCount, held: RoomCount }

pub data RoomType { name: Name, rank: Rank, features: Features, usual_stock: Stock }
