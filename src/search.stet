// Finds the whole messages in a file that may also have headings and damage.

must only panic explicitly

part proofs/search

import ../rain { decode }
import ./checksums { Checksums }
import ./frame { is_framed, unwrap, whole_size_at }
import ./problem { Fault }
import ./tables { Tables }

const max_heading_size = 200

// A whole message or an unbroken stretch of damage. Its start counts from the start of the file.
pub data Stretch {
  start: Size,
  size: Size,
  // Why these bytes alone aren't a message. It's none if they are one.
  damage: Fault?,
}

spec fn Stretch.end(self) -> Int { @start + @size }

spec fn is_heading_text(bytes: [u8]) -> Bool {
  1 <= bytes.size <= 200
    and (bytes[bytes.size - 1] == 13 or bytes[bytes.size - 1] == 10)
    and every byte in bytes { 32 <= byte <= 126 or byte == 13 or byte == 10 }
}

// Whether the stretch is what it says. Damage is neither a whole message nor a heading.
spec fn Stretch.is_true_of(self, file: [u8]) -> Bool {
  @start < @end() <= file.size
    and (@damage is none) == is_framed(file[@start..@end()])
    and (@damage is none or not is_heading_text(file[@start..@end()]))
}

// Where the first n stretches end, and where what comes after them starts.
spec fn end_of(found: [Stretch], n: Int) -> Int { found.get(n - 1)?.end() else 0 }

spec fn start_after(found: [Stretch], n: Int, file: [u8]) -> Int {
  found.get(n)?.start else file.size
}

spec fn is_damage(found: [Stretch], index: Int) -> Bool {
  found.get(index) is some(each) and each.damage is not none
}

// Whether the first n stretches are properly joined to what comes next, which starts at `next`.
// Either the two touch and aren't both damage, or there's a heading between them and neither is.
spec fn is_joined(file: [u8], found: [Stretch], n: Int, next: Int) -> Bool {
  end = end_of(found, n)
  if end == next { return not (is_damage(found, n - 1) and is_damage(found, n)) }
  0 <= end < next <= file.size
    and is_heading_text(file[end..next])
    and not (is_damage(found, n - 1) or is_damage(found, n))
}

spec fn is_in_a_message(found: [Stretch], at: Int) -> Bool {
  any each in found { each.damage is none and each.start <= at < each.end() }
}

spec fn starts_a_message(file: [u8], start: Int) -> Bool {
  0 <= start and any end in start..=file.size { is_framed(file[start..end]) }
}

// Lists a file's whole messages and its damage, in order. A message is whole if its marks, sizes
// and checksum are right, though the tables or the work limit may still refuse it. The search takes
// the one that starts earliest, and goes on from its end.
//
// Each unbroken stretch of other bytes is damage, unless it's a heading, and those aren't listed. A
// heading has at most 200 bytes, all of them printable ASCII, CR or LF, and ends with CR or LF.
export fn find_messages(file: [u8]) -> List<Stretch> {
  claim every each in result { each.is_true_of(file) }
  claim every each in result { each.damage == fault_in(file[each.start..each.end()]) }

  // The stretches are in order, and nothing but headings is left between them or at either end.
  claim every n in 0..=result.size { is_joined(file, result, n, start_after(result, n, file)) }

  // No whole message starts in a heading or in damage.
  claim every at in 0..file.size {
    if starts_a_message(file, at) { is_in_a_message(result, at) }
  }

  claim never panics
  claim terminates

  checksums = Checksums(file)
  var found = List<Stretch>(), gap_start = 0, at = 0
  while at < file.size {
    invariant 0 <= gap_start <= at <= file.size
    invariant gap_start == end_of(found, found.size) and not is_damage(found, found.size - 1)
    invariant every each in found { each.is_true_of(file) }
    invariant every each in found { each.damage == fault_in(file[each.start..each.end()]) }
    invariant every n in 0..found.size { is_joined(file, found, n, found[n].start) }
    invariant every start in gap_start..at { not starts_a_message(file, start) }
    invariant every start in 0..gap_start {
      if starts_a_message(file, start) { is_in_a_message(found, start) }
    }

    if whole_size_at(checksums, at) is some(size) {
      if damage_in(file, gap_start, at) is some(damage) { found.push(damage) }
      found.push(Stretch { start: at, size, damage: none })
      at += size
      gap_start = at
    } else {
      at += 1
    }
  }

  if damage_in(file, gap_start, at) is some(damage) { found.push(damage) }
  found
}

// Takes all the bytes between two whole messages, or between one and an end of the file.
fn damage_in(file: [u8], start: Size, end: Size) -> Stretch? {
  require start <= end <= file.size

  gap = file[start..end]
  if gap.is_empty() or is_heading(gap) { return none }
  Stretch { start, size: gap.size, damage: fault_in(gap) }
}

fn is_heading(bytes: [u8]) -> Bool {
  claim result == is_heading_text(bytes)

  bytes.size <= max_heading_size
    and bytes.all(byte => byte is ' '..='~' | '\r' | '\n')
    and bytes.last() is some('\r' | '\n')
}

fn fault_in(bytes: [u8]) -> Fault? {
  claim (result is none) == is_framed(bytes)
  claim if unwrap(bytes) fails problem { result == problem.fault }

  _ = unwrap(bytes) catch problem { return problem.fault }
  none
}

// Whatever comes before and after a whole message, it's found. Only another whole message that
// starts earlier and overlaps it can take its place.
pub proof fn no_message_is_lost(file: [u8], start: Size, size: Size) {
  require start + size <= file.size <= Size.max_items(), is_framed(file[start..start + size])
  require every from in 0..start {
    every to in start + 1..=file.size { not is_framed(file[from..to]) }
  }

  claim find_messages(file).has(Stretch { start, size, damage: none })

  found = find_messages(file)
  if found.first_where(each => each.damage is none and each.start <= start < each.end())
      is some(each) {
    prove is_framed(file[each.start..each.end()])
  }
}

// No byte is listed twice, and one that isn't listed is in a heading between its neighbors.
pub proof fn every_byte_has_one_place(file: [u8], at: Int) {
  require 0 <= at < file.size

  spec found = find_messages(file)

  claim every j in 0..found.size {
    every i in 0..j { found[i].end() <= found[j].start }
  }

  claim (any each in found { each.start <= at < each.end() }) or any n in 0..=found.size {
    end_of(found, n) <= at < start_after(found, n, file)
      and is_heading_text(file[end_of(found, n)..start_after(found, n, file)])
  }

  prove every j in 0..found.size {
    every i in 0..j { found[i].end() <= found[j].start }
  } by {
    earlier_ones_end_first(file, found, j)
  }

  has_a_place(file, found, at, found.size)
}

// A file of nothing but whole messages gives just those.
pub proof fn whole_file_gives_its_messages(file: [u8], messages: [Stretch]) {
  require every each in messages { each.damage is none and each.is_true_of(file) }
  require every n in 0..=messages.size { end_of(messages, n) == start_after(messages, n, file) }

  claim find_messages(file) == messages

  first_ones_agree(file, find_messages(file), messages, messages.size)
}

// The reason for damage is the one that `decode` gives for those bytes alone.
pub proof fn damage_has_its_own_reason(file: [u8], each: Stretch, tables: Tables, work_limit: Int) {
  require find_messages(file).has(each), each.damage is not none

  claim decode(tables, file[each.start..each.end()], work_limit) fails problem
    and each.damage == problem.fault
}
