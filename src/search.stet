// Finds the whole messages in a file that may also have headings and damage.

must only panic explicitly

import ./checksums { Checksums }
import ./frame { unwrap, whole_size_at }
import ./problem { Fault }

const max_heading_size = 200

// A whole message or an unbroken stretch of damage. Its start counts from the start of the file.
pub data Stretch {
  start: Size,
  size: Size,
  // Why these bytes alone aren't a message. It's none if they are one.
  damage: Fault?,
}

// Lists a file's whole messages and its damage, in order. A message is whole if its marks, sizes
// and checksum are right, though the tables or the work limit may still refuse it. The search takes
// the one that starts earliest, and goes on from its end.
//
// Each unbroken stretch of other bytes is damage, unless it's a heading, and those aren't listed. A
// heading has at most 200 bytes, all of them printable ASCII, CR or LF, and ends with CR or LF.
export fn find_messages(file: [u8]) -> List<Stretch> {
  checksums = Checksums(file)
  var found = List<Stretch>(), gap_start = 0, at = 0
  while at < file.size {
    if whole_size_at(checksums, at) is some(size) {
      if damage_in(file, gap_start, at) is some(damage) { found.push(damage) }
      found.push(Stretch { start: at, size, damage: none })
      at += size
      gap_start = at
    } else {
      at += 1
    }
  }

  if damage_in(file, gap_start, at) is some(damage) { found.push(damage) }
  found
}

// Takes all the bytes between two whole messages, or between one and an end of the file.
fn damage_in(file: [u8], start: Size, end: Size) -> Stretch? {
  require start <= end <= file.size

  gap = file[start..end]
  if gap.is_empty() or is_heading(gap) { return none }
  Stretch { start, size: gap.size, damage: fault_in(gap) }
}

fn is_heading(bytes: [u8]) -> Bool {
  bytes.size <= max_heading_size
    and bytes.all(byte => byte is ' '..='~' | '\r' | '\n')
    and bytes.last() is some('\r' | '\n')
}

fn fault_in(bytes: [u8]) -> Fault? {
  _ = unwrap(bytes) catch problem { return problem.fault }
  none
}
