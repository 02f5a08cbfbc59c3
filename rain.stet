// Reads and writes rainfall bulletins that carry their own list of field codes.
//
// These are the two main calls. The other exports are beside their types, in src/.

must only panic explicitly

import ./src/code { Code }
import ./src/decoder { Observation, as_entries, read_fields }
import ./src/encoder { Reading, are_same, cells_for, fit_in_frame, write_fields }
import ./src/format { entries_in }
import ./src/frame { checksum_shows_change, codes_in, has_marks_and_sizes, is_framed }
import ./src/problem { Problem }
import ./src/tables { Tables }

// Nothing here uses these two, but C only gets the exports of the modules that this file imports.
import ./src/record
import ./src/search

// A message's own codes, and the fields that they expand to, in order.
pub data Bulletin { codes: List<Code>, observations: List<Observation> }

// Decodes one whole message. The result can be used until the tables are freed. It checks the marks
// and sizes first, then the checksum, and only then follows any code.
//
// Each code takes one step of the work limit whenever it's followed, so that limit bounds both the
// time and the number of observations.
export fn decode(tables: Tables, message: [u8], work_limit: Int) -> Bulletin fails Problem {
  from tables

  // It gives just what the format's rules give, and refuses just what they do, for the same reason.
  claim if not is_framed(message) {
    fails problem and (problem.fault is :bad_checksum) == has_marks_and_sizes(message)
  }

  claim if is_framed(message) and entries_in(tables, message, work_limit) fails problem {
    fails problem
  }

  claim if is_framed(message) and entries_in(tables, message, work_limit) returns entries {
    succeeds and result.codes == codes_in(message) and as_entries(result.observations) == entries
  }

  claim if succeeds {
    every each in result.observations { each.is_labeled_from(tables) }
  }

  // A small message can't fill the caller's memory.
  claim if succeeds { result.observations.size <= max(work_limit, 0) }
  claim if succeeds { result.observations.size <= 8 * message.size }
  claim never panics
  claim terminates

  parts = frame.unwrap(message)
  observations = read_fields(tables, parts.codes, parts.data, work_limit)
  Bulletin { codes: parts.codes, observations }
}

// Changing one byte of a good message, and so any one bit, never gives other readings. It's refused
// whatever the reader's tables and work limit are.
pub proof fn damage_is_refused(tables: Tables, message: [u8], at: Int, byte: u8, work_limit: Int) {
  require is_framed(message), 0 <= at < message.size, byte != message[at]

  claim decode(tables, message.with_item_at(at, byte), work_limit) fails

  checksum_shows_change(message, at, byte)
}

// Writes one message. There has to be a reading for each field that the codes expand to, in order,
// including each count that a repeat takes from the data. An amount can be at any scale, as long as
// its field can hold it exactly.
//
// If a reading is too large for its field, or would be all ones, that element is widened, and the
// message's codes then begin with the instruction for that.
//
// It takes as many steps of the work limit as decoding the message will.
export fn encode(tables: Tables, codes: [Code], readings: [Reading], work_limit: Int) -> List<u8>
    fails Problem {
  // Decoding the message gives every reading back: missing as missing, a trace as a trace, and a
  // number as exactly that number.
  claim if succeeds {
    are_same(readings, as_entries(decode(tables, result, work_limit).observations))
  }

  // So would any other reader that follows the format's rules.
  claim if succeeds {
    is_framed(result) and are_same(readings, entries_in(tables, result, work_limit))
  }

  // It refuses readings that don't suit their fields, and otherwise only what a frame can't hold.
  claim if cells_for(tables, codes, readings, work_limit) fails problem {
    fails refusal and refusal.fault == problem.fault
  }

  claim if cells_for(tables, codes, readings, work_limit) returns cells {
    succeeds == fit_in_frame(codes, cells)
  }

  claim if cells_for(tables, codes, readings, work_limit) succeeds and fails refusal {
    refusal.fault is :too_many_codes | :too_much_data | :bad_code
  }

  claim never panics
  claim terminates

  (widenings, data) = write_fields(tables, codes, readings, work_limit)
  frame.wrap(widenings + codes, data)
}
