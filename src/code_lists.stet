// Checks lists of codes against the tables. A list is a message's own codes, or a sequence's.

part of tables

// The codes that follow a repeat: its count's if that's in the data, those it repeats, and the
// rest.
pub data Group { count_code: Code?, codes: [Code], rest: [Code] }

// Finds a repeat's group at the start of the codes that follow it.
pub fn Tables.group(self, repeat: Repeat, following: [Code]) -> Group fails Fault {
  from following

  start = if repeat.times == 0 { 1 } else { 0 }
  codes = following.slice(start, start + repeat.span) else fail :group_cut_short
  rest = following[start + repeat.span..]
  if start == 0 { return Group { count_code: none, codes, rest } }

  if @element(following[0])?.field.kind != :count { fail :count_code_expected }
  Group { count_code: following[0], codes, rest }
}

// Refuses a list that these tables can't expand, even if the fault is in a group that would be
// repeated no times.
pub fn Tables.check(self, codes: [Code]) fails Problem {
  for code in codes {
    match meaning(code) {
      some(:repeat(_) | :change(_)) => {}
      some(:widen(_)) => fail Problem { fault: :bad_widening, code }
      none | some(:element | :sequence) => if not @defines(code) {
        fail Problem { fault: :unknown_code, code }
      }
    }
  }

  @check_groups(codes)
}

fn Tables.check_groups(self, codes: [Code]) fails Problem {
  // For each group that's open, how many codes come after it.
  var open = List<Size>()

  // The last field that was found. Nested groups share it, and don't each search the same codes.
  var field_at = 0
  for at, code in codes {
    while open.last() == codes.size - at { _ = open.pop() }
    some(:repeat(repeat)) = meaning(code) else continue
    group = @group(repeat, codes[at + 1..]) catch fault { fail Problem { fault, code } }
    if group.rest.size < (open.last() else 0) { fail Problem { fault: :group_cut_short, code } }

    // Each repetition then takes data, so a count can be judged by the data that's left.
    end = codes.size - group.rest.size
    start = end - group.codes.size
    if not (start <= field_at < end) {
      found = @find_field(group.codes) else fail Problem { fault: :group_without_fields, code }
      field_at = start + found
    }

    open.push(group.rest.size)
  }
}

fn Tables.find_field(self, codes: [Code]) -> Int? {
  codes.find_where(code => @elements.has(code) or @sequences_with_fields.has(code))
}

// Checks every sequence, even one that no message will use, and notes which have a field. One pass
// does both, innermost first, since checking a sequence needs the notes on those that it contains.
fn Tables.check_sequences_and_note_fields(edit self) fails Problem {
  claim identical(@sequences, old @sequences)
  claim (fails Problem { fault: :circular, .. }) == is_circular(@sequences)

  order = innermost_first(@sequences) catch circle {
    fail Problem { fault: :circular, code: circle.codes.min() }
  }

  for code in order {
    sequence = @sequences[code]
    @check(sequence.codes) catch problem { fail Problem { ..problem, line: sequence.line } }
    if @find_field(sequence.codes) is not none { @sequences_with_fields.add(code) }
  }
}
