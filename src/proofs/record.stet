part of record

// An entry is in any other listing that had the same readings for its day.
proof fn is_listed(
  entry: DailyEntry,
  sent: [DatedReading],
  others: [DailyEntry],
  others_sent: [DatedReading],
) {
  require entry.settlement().settles(entry.day(), sent)
  require every each in sent {
    if each.day == entry.day() { others_sent.has(each) }
  }

  require every each in others_sent {
    if each.day == entry.day() { sent.has(each) }
  }

  require every each in others_sent {
    any other in others { other.day() == each.day }
  }

  require every other in others { other.settlement().settles(other.day(), others_sent) }

  claim others.has(entry)

  if others.first_where(other => other.day() == entry.day()) is some(other) {
    one_way_to_settle(entry.day(), entry.settlement(), sent, other.settlement(), others_sent)
  }
}
