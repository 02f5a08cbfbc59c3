// Settles one day's rain from the readings that were sent for it, in whatever order they come.

must only panic explicitly

part proofs/settling

import ./dating { DatedReading, StationDay }
import ./value { Amount, Value, exact_shows_equality }

// A day is disputed if the readings that count for it differ.
pub type Rain = settled(Value) | disputed

// A day's highest correction number, and what the readings with that number come to.
pub data Settlement { rain: Rain, correction: Int }

pub spec fn differ(a: Value, b: Value) -> Bool {
  match (a, b) {
    (:missing, _) | (_, :missing) | (:trace, :trace) => false
    (:amount(x), :amount(y)) => x.exact() != y.exact()
    else => true
  }
}

// Whether keeping one value loses nothing that the other says.
spec fn stands_for(kept: Value, other: Value) -> Bool {
  match other {
    :missing => true
    :trace => kept is :trace
    :amount(y) => kept is :amount(x) and x.exact() == y.exact() and x.scale >= y.scale
  }
}

// The rule for a day. It asks only which readings were sent, and never when or how often.
pub spec fn Settlement.settles(self, day: StationDay, sent: [DatedReading]) -> Bool {
  is_highest = every each in sent {
    if each.day == day { each.correction <= @correction }
  }

  is_highest and match @rain {
    :settled(value) => sent.has(DatedReading { day, correction: @correction, value })
      and every each in sent {
        if @counts(day, each) { stands_for(value, each.value) }
      }
    :disputed => any a in sent {
      any b in sent {
        @counts(day, a) and @counts(day, b) and differ(a.value, b.value)
      }
    }
  }
}

spec fn Settlement.counts(self, day: StationDay, reading: DatedReading) -> Bool {
  reading.day == day and reading.correction == @correction
}

pub fn Settlement.new(value: Value, correction: Int) -> Settlement {
  Settlement { rain: :settled(value), correction }
}

pub fn Settlement.with_reading(self, value: Value, correction: Int) -> Settlement {
  if correction < @correction { return self }
  if correction > @correction { return Settlement(value, correction) }

  :settled(kept) = @rain else return self
  Settlement { rain: reconcile(kept, value), correction }
}

fn reconcile(kept: Value, sent: Value) -> Rain {
  match (kept, sent) {
    (_, :missing) | (:trace, :trace) => :settled(kept)
    (:missing, _) => :settled(sent)
    (:amount(a), :amount(b)) if are_equal(a, b) => :settled(:amount(finer(a, b)))
    else => :disputed
  }
}

fn finer(a: Amount, b: Amount) -> Amount {
  if b.scale > a.scale { b } else { a }
}

// If a can't be given exactly at b's scale, then it isn't b.
fn are_equal(a: Amount, b: Amount) -> Bool {
  claim result == (a.exact() == b.exact())

  proof exact_shows_equality(a, b)
  (a.units_at(b.scale) catch _ { return false }) == b.units
}
