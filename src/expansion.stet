// Expands a list of codes into fields, one at a time. The reader and the writer both follow it.
//
// It keeps its own stack, since the tables decide how deep it goes and a C thread's may be small.

must only panic explicitly

import ./code { Code, Repeat, meaning }
import ./field { Field }
import ./format { Found, Progress, RepeatedCodes, copies, follow, next_field, start }
import ./precision { Changes }
import ./problem { Problem }
import ./tables { Tables }
import ./value { Value }
import ./widening { Widenings, declared_width }

// One field of a message. `depth` is how many repeats it's in, and `repetition` is which time
// around the innermost of them it is, from 0.
pub data Slot { code: Code, field: Field, depth: Int, repetition: Int }

// A list of codes that's being followed. A sequence has the depth and repetition of what it's in,
// and is followed once.
type Level {
  codes: [Code],
  at: Size = 0,
  depth: Int = 0,
  repetition: Int = 0,
  last_repetition: Int = 0,
} where at <= codes.size and repetition >= 0

// A repeat's code, and the codes that it repeats.
type Repeated { code: Code, group: [Code] }

pub type Expansion {
  pub readonly tables: read Tables,
  pub readonly widenings: Widenings,
  current: Level,
  outer: List<Level> = [],
  changes: Changes = Changes {},
  // The repeat whose count is the field that was returned last.
  awaiting_count: Repeated? = none,
  // Each code takes a step whenever it's followed, even one that reads no data.
  pub readonly steps_left: Int,
}
  claim @current.depth <= @outer.size
  claim every i, level in @outer { level.depth <= i }
  claim every method {
    identical(@tables, old @tables) and identical(@widenings, old @widenings)
  }

// Whether it has these tables, and the widenings that these codes begin with.
pub spec fn Expansion.is_for(self, tables: Tables, codes: [Code]) -> Bool {
  identical(@tables, tables)
    and every code: Code { @widenings.least_width(code) == declared_width(codes, code) }
}

// What the stack stands for in the format's rules.
pub spec fn Expansion.progress(self) -> Progress {
  Progress {
    codes: @current.codes[@current.at..],
    later: @current.repetitions_left() + lists_in(@outer),
    changes: @changes,
    awaiting_count: if @awaiting_count is some(repeated) { repeated.as_codes() } else { none },
    steps_left: @steps_left,
  }
}

spec fn Repeated.as_codes(self) -> RepeatedCodes {
  RepeatedCodes { repeat_code: @code, codes: @group }
}

spec fn Level.repetitions_left(self) -> List<List<Code>> {
  copies(@codes, @last_repetition - @repetition)
}

spec fn lists_in(levels: [Level]) -> List<List<Code>> {
  level = levels.last() else return []
  [level.codes[level.at..]] + level.repetitions_left() + lists_in(levels[..levels.size - 1])
}

pub fn Expansion.new(tables: Tables, codes: [Code], work_limit: Int) -> Expansion fails Problem {
  claim if succeeds { result.steps_left == work_limit }

  spec expected = start(tables, codes, work_limit)

  claim if expected fails problem { fails problem }
  claim if expected succeeds { succeeds and result.progress() == expected }
  claim if succeeds { expected succeeds and result.is_for(tables, codes) }

  (widenings, rest) = Widenings.read(tables, codes)
  tables.check(rest)
  Expansion { tables, widenings, current: Level { codes: rest }, steps_left: work_limit }
}

// Returns the next field, or none after the last. `previous` is the value of the field before,
// which may be a repeat's count, and `room` is the most fields that the remaining data could hold.
pub fn Expansion.next(edit self, previous: Value, room: Int) -> Slot? fails Problem {
  claim if succeeds and result is not none { 0 <= @steps_left < old @steps_left }
  claim if succeeds and result is some(slot) { @tables.element(slot.code) is not none }
  claim terminates

  // It follows the format's rules, and refuses just what they do.
  spec expected = next_field(old @tables, (old self).progress(), previous, room)

  claim if expected fails problem { fails problem }
  claim if expected returns none { succeeds and result is none }
  claim if expected returns some(found) {
    succeeds
      and result is some(slot)
      and slot.code == found.code
      and slot.field == @widenings.apply(found.code, found.field)
      and @progress() == found.after
  }

  if @awaiting_count.take() is some(repeated) {
    :amount(count) = previous else fail Problem { fault: :bad_count, code: repeated.code }
    @repeat(repeated, count.units, room)
  }

  while @next_code() is some(code) {
    decreases max(@steps_left, 0)
    invariant @awaiting_count is none
    invariant if expected fails problem { follow(@tables, @progress(), room) fails problem }
    invariant if expected succeeds { follow(@tables, @progress(), room) == expected }

    @take_step(code)
    if @obey(code, room) is some(field_code) { return @slot(field_code) }
  }

  none
}

// Does what one code says. Returns the code of a field, if that has to be read now.
fn Expansion.obey(edit self, code: Code, room: Int) -> Code? fails Problem {
  spec expected = (old self).progress().obeying(old @tables, code, room)

  claim if expected fails problem { fails problem }
  claim if expected succeeds { succeeds and (@progress(), result) == expected }
  claim @steps_left == old @steps_left or 0 <= @steps_left < old @steps_left

  match meaning(code) else fail unknown(code) {
    :element => return code
    :sequence => @enter_sequence(code)
    :change(change) => @changes.set(change)
    :widen(_) => fail Problem { fault: :bad_widening, code }
    :repeat(repeat) => if @begin_repeat(code, repeat, room) is some(count_code) {
      @take_step(count_code)
      return count_code
    }
  }

  none
}

fn Expansion.next_code(edit self) -> Code? {
  spec resumed = (old self).progress().resumed()

  claim result == resumed.codes.first()
  claim if result is not none { @progress() == resumed.without_codes(1) }

  while @current.at >= @current.codes.size {
    decreases (@outer.size, max(@current.last_repetition - @current.repetition, 0))
    invariant @progress().resumed() == resumed

    if @current.repetition < @current.last_repetition {
      @current.at = 0
      @current.repetition += 1
    } else {
      @current = try @outer.pop()
    }
  }

  @current.at += 1
  @current.codes[@current.at - 1]
}

fn Expansion.take_step(edit self, code: Code) fails Problem {
  if @steps_left <= 0 { fail Problem { fault: :work_limit_reached, code } }
  @steps_left -= 1
}

fn Expansion.slot(self, code: Code) -> Slot fails Problem {
  element = @tables.element(code) else fail unknown(code)
  changed = @changes.apply(element.field) else fail Problem { fault: :bad_change, code }
  field = @widenings.apply(code, changed)
  Slot { code, field, depth: @current.depth, repetition: @current.repetition }
}

fn Expansion.enter(edit self, take level: Level) {
  proved require level.depth <= @current.depth + 1
  proved require level.at == 0

  claim @progress() == (old self).progress()
    .entering(level.codes, 1 + max(level.last_repetition - level.repetition, 0))

  @outer.push(replace(edit @current, level))
}

fn Expansion.enter_sequence(edit self, code: Code) fails Problem {
  codes = @tables.sequence(code) else fail unknown(code)
  @enter(Level { codes, depth: @current.depth, repetition: @current.repetition })
}

// Returns the code of the repeat's count, if that has to be read first.
fn Expansion.begin_repeat(edit self, code: Code, repeat: Repeat, room: Int) -> Code? fails Problem {
  group = @tables.group(repeat, @current.codes[@current.at..]) catch fault {
    fail Problem { fault, code }
  }

  @current.at = @current.codes.size - group.rest.size

  repeated = Repeated { code, group: group.codes }
  if group.count_code is none {
    @repeat(repeated, repeat.times, room)
  } else {
    @awaiting_count = repeated
  }

  group.count_code
}

// Every repetition takes at least one field and one step, so a count that can't be met is refused
// before any of its work is done.
fn Expansion.repeat(edit self, repeated: Repeated, count: Int, room: Int) fails Problem {
  from repeated

  claim fails == (count > room or count > old @steps_left)
  claim if succeeds {
    @progress() == (old self).progress().repeating(repeated.as_codes(), count, room)
  }

  code = repeated.code
  if count > room { fail Problem { fault: :repeat_beyond_data, code } }
  if count > @steps_left { fail Problem { fault: :repeat_beyond_work_limit, code } }
  if count > 0 {
    @enter(Level { codes: repeated.group, depth: @current.depth + 1, last_repetition: count - 1 })
  }
}

fn unknown(code: Code) -> Problem { Problem { fault: :unknown_code, code } }
