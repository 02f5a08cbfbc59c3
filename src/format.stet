// The rules for reading a message, as README.md gives them. They're only for claims, so they're
// written to be plain: a repeat just makes copies of its group.

import cursor/bits { number_at }
import ./code { Code, meaning }
import ./field { Field }
import ./frame { codes_in, data_in, is_framed }
import ./packing { ends_at }
import ./precision { Changes }
import ./problem { Problem }
import ./tables { Tables }
import ./value { Value }
import ./widening { after_widenings, declared_width }

// ## Reading the data

pub spec data Entry { code: Code, value: Value }

// The code and the value of each field in a message, or else the reason for refusing it.
pub spec fn entries_in(tables: Tables, message: [u8], work_limit: Int) -> List<Entry>
    fails Problem {
  require is_framed(message)

  entries_of(tables, codes_in(message), data_in(message), work_limit)
}

pub spec fn entries_of(tables: Tables, codes: [Code], data: [u8], work_limit: Int) -> List<Entry>
    fails Problem {
  entries_from(tables, codes, data, start(tables, codes, work_limit), :missing, 0)
}

// The entries that are left after `at` bits. `previous` is the value of the field before.
pub spec fn entries_from(
  tables: Tables,
  codes: [Code],
  data: [u8],
  progress: Progress,
  previous: Value,
  at: Int,
) -> List<Entry> fails Problem {
  decreases max(8 * data.size - at, 0)

  // A repetition takes at least one bit, so a count can't be more than the bits that are left.
  bits_left = 8 * data.size - at
  found = next_field(tables, progress, previous, bits_left) else {
    if not ends_at(data, at) { fail Problem { fault: :data_left_over } }
    return []
  }

  field = found.widened(codes)
  if field.width > bits_left { fail Problem { fault: :data_ends_early, code: found.code } }
  proof number_fits(data, at, field.width)
  value = field.value_of(number_at(data, at, field.width))
  [Entry { code: found.code, value }]
    + entries_from(tables, codes, data, found.after, value, at + field.width)
}

// The field at the width that the message declares. `start` has refused any that's over 56.
pub spec fn Found.widened(self, codes: [Code]) -> Field {
  Field { ..@field, width: max(@field.width, min(declared_width(codes, @code), 56)) }
}

proof fn number_fits(data: [u8], at: Int, width: Int) {
  require width >= 0
  claim number_at(data, at, width) < 1 << width
}

// ## Expanding the codes

// How far the codes have been followed.
pub spec data Progress {
  // What's left of the list that's being followed, and the lists that come after it.
  codes: List<Code>,
  later: List<List<Code>> = [],
  changes: Changes = Changes {},
  // The repeat whose count is the field that was found last.
  awaiting_count: RepeatedCodes? = none,
  steps_left: Int,
}

pub spec data RepeatedCodes { repeat_code: Code, codes: List<Code> }

// A field as it is before any widening, and how far the codes have been followed after it.
pub spec data Found { code: Code, field: Field, after: Progress }

pub spec fn start(tables: Tables, codes: [Code], work_limit: Int) -> Progress fails Problem {
  rest = after_widenings(tables, codes)
  tables.check(rest)
  Progress { codes: rest, steps_left: work_limit }
}

// The next field, or none after the last. `previous` is the value of the field before, and `room`
// is the most that a repeat's count may be.
pub spec fn next_field(tables: Tables, progress: Progress, previous: Value, room: Int) -> Found?
    fails Problem {
  repeated = progress.awaiting_count else return follow(tables, progress, room)
  :amount(count) = previous else fail Problem { fault: :bad_count, code: repeated.repeat_code }
  counted = Progress { ..progress, awaiting_count: none }
  follow(tables, counted.repeating(repeated, count.units, room), room)
}

pub spec fn follow(tables: Tables, progress: Progress, room: Int) -> Found? fails Problem {
  decreases max(progress.steps_left, 0)

  resumed = progress.resumed()
  code = resumed.codes.first() else return none
  (after, field_code) = resumed.without_codes(1).after_step(code).obeying(tables, code, room)
  if field_code is some(element) {
    after.found(tables, element)
  } else {
    follow(tables, after, room)
  }
}

// Does what one code says. It also gives the code of a field, if that has to be read now.
pub spec fn Progress.obeying(self, tables: Tables, code: Code, room: Int) -> (Progress, Code?)
    fails Problem {
  opaque

  claim if succeeds { result.0.steps_left <= @steps_left }
  claim if succeeds and result.1 is none { result.0.awaiting_count == @awaiting_count }

  match meaning(code) else fail Problem { fault: :unknown_code, code } {
    :element => (self, code)
    :sequence => {
      codes = tables.sequence(code) else fail Problem { fault: :unknown_code, code }
      (@entering(codes, 1), none)
    }
    :change(change) => {
      var changes = @changes
      changes.set(change)
      (Progress { ..self, changes }, none)
    }
    :widen(_) => fail Problem { fault: :bad_widening, code }
    :repeat(repeat) => {
      first = if repeat.times == 0 { 1 } else { 0 }
      end = first + repeat.span
      if end > @codes.size { fail Problem { fault: :group_cut_short, code } }
      repeated = RepeatedCodes { repeat_code: code, codes: @codes[first..end] }
      after = @without_codes(end)
      if repeat.times > 0 { return (after.repeating(repeated, repeat.times, room), none) }

      count_code = @codes[0]
      if tables.element(count_code)?.field.kind != :count {
        fail Problem { fault: :count_code_expected, code }
      }

      (Progress { ..after.after_step(count_code), awaiting_count: repeated }, count_code)
    }
  }
}

// Goes on to the first list that has a code left, if there is one.
pub spec fn Progress.resumed(self) -> Progress {
  decreases @later.size
  claim result == Progress { ..self, codes: result.codes, later: result.later }

  if @codes.size > 0 or @later.size == 0 { return self }
  Progress { ..self, codes: @later[0], later: @later[1..] }.resumed()
}

pub spec fn Progress.without_codes(self, count: Int) -> Progress {
  require 0 <= count <= @codes.size

  Progress { ..self, codes: @codes[count..] }
}

pub spec fn Progress.after_step(self, code: Code) -> Progress fails Problem {
  if @steps_left <= 0 { fail Problem { fault: :work_limit_reached, code } }
  Progress { ..self, steps_left: @steps_left - 1 }
}

pub spec fn Progress.found(self, tables: Tables, code: Code) -> Found fails Problem {
  element = tables.element(code) else fail Problem { fault: :unknown_code, code }
  field = @changes.apply(element.field) else fail Problem { fault: :bad_change, code }
  Found { code, field, after: self }
}

pub spec fn Progress.repeating(self, repeated: RepeatedCodes, count: Int, room: Int) -> Progress
    fails Problem {
  code = repeated.repeat_code
  if count > room { fail Problem { fault: :repeat_beyond_data, code } }
  if count > @steps_left { fail Problem { fault: :repeat_beyond_work_limit, code } }
  @entering(repeated.codes, count)
}

// Puts a list first, that many times over.
pub spec fn Progress.entering(self, codes: [Code], times: Int) -> Progress {
  if times <= 0 { return self }
  Progress { ..self, codes, later: copies(codes, times - 1) + [@codes] + @later }
}

pub spec fn copies(codes: [Code], count: Int) -> List<List<Code>> {
  if count <= 0 { [] } else { [codes] + copies(codes, count - 1) }
}

pub proof fn more_room_changes_nothing(
  tables: Tables,
  progress: Progress,
  previous: Value,
  room: Int,
  more: Int,
) {
  require room <= more, next_field(tables, progress, previous, room) succeeds

  claim next_field(tables, progress, previous, more) == next_field(tables, progress, previous, room)

  if progress.awaiting_count is some(repeated) and previous is :amount(count) {
    counted = Progress { ..progress, awaiting_count: none }
    follows_in_more_room(tables, counted.repeating(repeated, count.units, room), room, more)
  } else {
    follows_in_more_room(tables, progress, room, more)
  }
}

proof fn follows_in_more_room(tables: Tables, progress: Progress, room: Int, more: Int) {
  require room <= more, follow(tables, progress, room) succeeds
  decreases max(progress.steps_left, 0)

  claim follow(tables, progress, more) == follow(tables, progress, room)

  resumed = progress.resumed()
  if resumed.codes.first() is some(code) {
    stepped = resumed.without_codes(1).after_step(code)
    (after, field_code) = stepped.obeying(tables, code, room)
    if field_code is none { follows_in_more_room(tables, after, room, more) }
  }
}
