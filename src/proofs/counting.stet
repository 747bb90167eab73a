// A lemma for `State.booked`.
part of state

proof fn filter_counts_sleepers(rows: SpecMap<Text, Booking>, code: Str, night: Int) {
  decreases rows.size()
  claim rows.filter((_, booking) => sleeps_in(booking, code, night)).size()
    == rows.entry_list().sum(it => Int(sleeps_in(it.value, code, night)))

  if rows.entry_list().first() is some(first) {
    rest = rows.without(first.key)
    filter_counts_sleepers(rest, code, night)
  }
}
