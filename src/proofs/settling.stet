part of settling

// The rule leaves no choice, so lists with the same readings for a day settle it in the same way.
pub proof fn one_way_to_settle(
  day: StationDay,
  a: Settlement,
  a_sent: [DatedReading],
  b: Settlement,
  b_sent: [DatedReading],
) {
  require a.settles(day, a_sent), b.settles(day, b_sent)
  require every each in a_sent {
    if each.day == day { b_sent.has(each) }
  }

  require every each in b_sent {
    if each.day == day { a_sent.has(each) }
  }

  claim a == b
}

pub proof fn next_reading_settles(so_far: Settlement, sent: [DatedReading], next: DatedReading) {
  require so_far.settles(next.day, sent)

  claim so_far.with_reading(next.value, next.correction).settles(next.day, sent + [next])
}
