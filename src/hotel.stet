// The hotel's own terms, as plain values: kinds of room, dates, stays and bookings.
import time { Date }

// A name that fits in a path, for a room type, a feature or a booking.
pub type Code = Text where is_code(it), "must be 1 to 40 letters, digits, dashes or underscores"

fn is_code(text: Str) -> Bool {
  1 <= text.size <= 40 and text.bytes.all(c => c.is_letter() or c.is_digit() or c is '-' | '_')
}

// Features are in lower case, so that two spellings can't pass for two features.
pub type Feature = Code where it == it.lower_ascii(), "must be in lower case"
pub type Features = List<Feature> where it.size <= 50

pub type Name = Text where 1 <= it.size <= 200
pub type RoomCount = Int where 0 <= it <= 100_000

// An amount in the hotel's one currency.
pub type Money = Decimal(2)
pub type Nightly = Money where 0.01 <= it <= 10_000_000

// A room type is better than those with a lower rank.
pub type Rank = Int where 0 <= it <= 1_000_000

// One type's rooms on one night, and how many of them are held for late sales.
pub data Stock { rooms: RoomCount, held: RoomCount }

pub data RoomType { name: Name, rank: Rank, features: Features, usual_stock: Stock }

pub fn RoomType.has_all(self, required: [Feature]) -> Bool {
  required.all(feature => @features.has(feature))
}

// A date as a count of days. A night has the number of the day on which it begins.
pub type Day = time.DayNumber

pub fn date_of(day: Day) -> Date { Date.from_day_number(day) }

pub fn day_of(moment: Moment) -> Day { time.date(moment).day_number() }

pub const max_nights = 366

// The nights from `check_in` up to `check_out`, which isn't one of them.
pub data Stay { check_in: Day, check_out: Day } where 1 <= check_out - check_in <= max_nights

pub fn Stay.between(check_in: Date, check_out: Date) -> Stay? {
  (first, end) = (check_in.day_number(), check_out.day_number())
  if 1 <= end - first <= max_nights { Stay { check_in: first, check_out: end } } else { none }
}

pub fn Stay.covers(self, night: Int) -> Bool { @check_in <= night < @check_out }

pub fn Stay.nights(self) -> Size { @check_out - @check_in }

pub fn Stay.price(self, nightly: Nightly) -> Money {
  claim result.units == nightly.units * (@check_out - @check_in)

  nightly * @nights()
}

// The nights, arrivals or departures that the desk names, from `first` through `last`.
pub data DateRange { first: Day, last: Day } where 0 <= last - first <= 365

pub fn DateRange.of_dates(first_date: Date, last_date: Date) -> DateRange? {
  (first, last) = (first_date.day_number(), last_date.day_number())
  if 0 <= last - first <= 365 { DateRange { first, last } } else { none }
}

// For dates on which a night begins. It ends on the next date, so there has to be one.
pub fn DateRange.of_nights(first_date: Date, last_date: Date) -> DateRange? {
  if last_date.plus_days(1) is none { none } else { DateRange.of_dates(first_date, last_date) }
}

// Who may act as a booking's guest: nobody yet, whoever has the code with this hash, or a member.
pub type Holder = nobody | code(Text) | member(Text)

// The room type that a booking won for its whole stay, and what the guest pays for each night.
pub data Upgrade { round: Text, to: Text, nightly: Nightly }

// `room_type` is the one that was booked, even after an upgrade.
pub data Booking {
  guest_name: Name,
  room_type: Text,
  stay: Stay,
  requires: Features,
  holder: Holder = :nobody,
  upgrade: Upgrade? = none,
}

// The room type that the guest will sleep in.
pub fn Booking.current_type(self) -> Str {
  if @upgrade is some(upgrade) { upgrade.to } else { @room_type }
}

pub fn Booking.cents_owed(self) -> Int {
  if @upgrade is some(upgrade) { @stay.price(upgrade.nightly).units } else { 0 }
}

pub fn Booking.is_held_by(self, member: Str) -> Bool { @holder is :member(id) and id == member }
