// Expands a list of codes into fields, one at a time. The reader and the writer both follow it.
//
// It keeps its own stack, since the tables decide how deep it goes and a C thread's may be small.

must only panic explicitly

import ./code { Code, meaning }
import ./field { Field }
import ./problem { Problem }
import ./tables { Tables }

// One field of a message.
pub data Slot { code: Code, field: Field }

// A list of codes that's being followed.
type Level { rest: [Code] }

pub type Expansion {
  tables: read Tables,
  current: Level,
  outer: List<Level> = [],
  // Each code takes a step whenever it's followed, even one that reads no data.
  pub readonly steps_left: Int,
}

pub fn Expansion.new(tables: Tables, codes: [Code], work_limit: Int) -> Expansion fails Problem {
  claim if succeeds { result.steps_left == work_limit }

  tables.check(codes)
  Expansion { tables, current: Level { rest: codes }, steps_left: work_limit }
}

// Returns the next field, or none after the last.
pub fn Expansion.next(edit self) -> Slot? fails Problem {
  claim if succeeds and result is not none { 0 <= @steps_left < old @steps_left }
  claim terminates

  while @next_code() is some(code) {
    invariant @steps_left <= old @steps_left
    decreases max(@steps_left, 0)

    if @steps_left <= 0 { fail Problem { fault: :work_limit_reached, code } }
    @steps_left -= 1

    match meaning(code) else fail unknown(code) {
      :element => return @slot(code)
      :sequence => @enter(Level { rest: @tables.sequence(code) else fail unknown(code) })
    }
  }

  none
}

fn Expansion.next_code(edit self) -> Code? {
  while @current.rest.is_empty() { @current = try @outer.pop() }
  code = @current.rest[0]
  @current.rest = @current.rest[1..]
  code
}

fn Expansion.enter(edit self, take level: Level) { @outer.push(replace(edit @current, level)) }

fn Expansion.slot(self, code: Code) -> Slot fails Problem {
  element = @tables.element(code) else fail unknown(code)
  Slot { code, field: element.field }
}

fn unknown(code: Code) -> Problem { Problem { fault: :unknown_code, code } }
