// Settles one day's rain from the readings that were sent for it, in whatever order they come.

must not panic

import ./value { Amount, Value }

// A day is disputed if the readings that count for it differ.
pub type Rain = settled(Value) | disputed

// A day's highest correction number, and what the readings with that number come to.
pub data Settlement { rain: Rain, correction: Int }

pub fn Settlement.new(value: Value, correction: Int) -> Settlement {
  Settlement { rain: :settled(value), correction }
}

pub fn Settlement.with_reading(self, value: Value, correction: Int) -> Settlement {
  if correction < @correction { return self }
  if correction > @correction { return Settlement(value, correction) }

  :settled(kept) = @rain else return self
  Settlement { rain: reconcile(kept, value), correction }
}

fn reconcile(kept: Value, sent: Value) -> Rain {
  match (kept, sent) {
    (_, :missing) | (:trace, :trace) => :settled(kept)
    (:missing, _) => :settled(sent)
    (:amount(a), :amount(b)) if are_equal(a, b) => :settled(:amount(finer(a, b)))
    else => :disputed
  }
}

fn finer(a: Amount, b: Amount) -> Amount {
  if b.scale > a.scale { b } else { a }
}

// If a can't be given exactly at b's scale, then it isn't b.
fn are_equal(a: Amount, b: Amount) -> Bool {
  (a.units_at(b.scale) catch _ { return false }) == b.units
}
