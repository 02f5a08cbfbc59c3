import crc { crc32 }
import ./frame { wrap }

const heading = "ISRA01 SBBR 191200\r\r\n"

// A message of that many bytes.
fn sized(size: Int) -> List<u8> { wrap([], List.filled_by(size - 18, i => u8.wrap(i))) }

fn whole(start: Size, size: Size) -> Stretch { Stretch { start, size, damage: none } }

fn damaged(start: Size, size: Size, fault: Fault) -> Stretch {
  Stretch { start, size, damage: fault }
}

test "headings are passed over, wherever they are" {
  expect find_messages([]) == []
  expect find_messages(heading) == []
  expect find_messages(concat([heading, sized(58), "\r\n", heading, sized(32), "\r\n"]))
    == [whole(21, 58), whole(102, 32)]

  expect find_messages(concat(["RAINFALL 7777\n", sized(18)])) == [whole(14, 18)]
}

test "a heading has at most 200 bytes" {
  expect find_messages("x".repeat(199) + "\n") == []
  expect find_messages("x".repeat(200) + "\n") == [damaged(0, 201, :not_a_message)]
  expect find_messages("\n".repeat(201)) == [damaged(0, 201, :not_a_message)]
}

test "a heading has only printable ASCII and line endings, and ends with one of those" {
  byte = u8(each(0..256))
  is_ending = byte == 10 or byte == 13
  expect find_messages(['x', byte, '\n']).is_empty() == (is_ending or 32 <= byte <= 126)
  expect find_messages(['x', '\n', byte]).is_empty() == is_ending
}

test "a message that's cut anywhere costs neither of its neighbors" {
  size = each(1..32)
  expect find_messages(concat([sized(58), sized(32)[..size], sized(35)]))
    == [whole(0, 58), damaged(58, size, :truncated), whole(58 + size, 35)]
}

test "a message is found even if it ends just where a broken one would have" {
  expect find_messages(concat([sized(58)[..23], sized(35)]))
    == [damaged(0, 23, :truncated), whole(23, 35)]
}

test "a message with any one bit changed is damage" {
  var file = sized(20) + sized(32)
  file[each(0..20)] ^= u8(1) << each(0..8)
  found = find_messages(file)
  expect found.map(each => (each.start, each.size, each.damage is none))
    == [(0, 20, false), (20, 32, true)]
}

test "damage takes in the headings and the other damage that it touches" {
  cut = copy sized(32)[..20]
  expect find_messages(concat([heading, cut, cut, heading, sized(35)]))
    == [damaged(0, 82, :not_a_message), whole(82, 35)]
}

test "a right checksum doesn't make up for codes that don't fit" {
  covered = concat(["RAIN", [0, 0, 0, 19], [0, 1], [0]])
  expect find_messages(concat([covered, crc32(0, covered).be_bytes(), "7777"]))
    == [damaged(0, 19, :bad_size)]
}

test "a message inside another is found only if the outer one is damaged" {
  var outer = wrap([], sized(20))
  expect find_messages(outer) == [whole(0, 38)]

  outer[30] ^= 1
  expect find_messages(outer)
    == [damaged(0, 10, :truncated), whole(10, 20), damaged(30, 8, :not_a_message)]
}

test "of two whole messages that overlap, the one that starts earlier is taken" {
  first = wrap([], concat(["RAIN", [0, 0, 0, 26], [0, 0]]))
  file = concat([first, crc32(0, first[10..]).be_bytes(), "7777"])
  expect find_messages(file[10..]) == [whole(0, 26)]
  expect find_messages(file) == [whole(0, 28), damaged(28, 8, :not_a_message)]
}

test "a message that's cut within its first four bytes can pass for part of a heading" {
  expect find_messages(concat([sized(32)[..each(1..=4)], heading])) == []
  expect find_messages(concat([sized(32)[..5], heading])) == [damaged(0, 26, :truncated)]
}

test "a message is found behind thousands of false starts that end where it does" {
  (count, size) = (5000, 3000)
  var file = List<u8>()
  for left in reverse 1..=count {
    file.extend(concat(["RAIN", u32(10 * left + size).be_bytes(), [0, 0]]))
  }

  file.extend(sized(size))
  expect find_messages(file) == [damaged(0, 10 * count, :truncated), whole(10 * count, size)]
}

// The rules in the plainest way, which tries every start with every end.
fn plain_search(file: [u8]) -> List<Stretch> {
  var found = List<Stretch>(), from = 0
  loop {
    next = earliest_message(file, from)
    other = file[from..next?.start else file.size]
    is_text = other.all(byte => 32 <= byte <= 126 or byte == 10 or byte == 13)
    is_ended = other.ends_with("\r") or other.ends_with("\n")
    if other.size > 0 and not (other.size <= 200 and is_text and is_ended) {
      _ = unwrap(other) catch problem { found.push(damaged(from, other.size, problem.fault)) }
    }

    message = next else return found
    found.push(message)
    from = message.start + message.size
  }
}

fn earliest_message(file: [u8], from: Int) -> Stretch? {
  for start in from..file.size {
    if file[start] != 'R' { continue }
    for end in start..=file.size {
      _ = unwrap(file[start..end]) catch _ { continue }
      return whole(start, end - start)
    }
  }

  none
}

// One thing that's done to the end of a file.
type Step =
  | add_message(u8)
  | add_heading
  | add_letters(u8)
  | add_byte(u8)
  | cut(u8)
  | flip(u8)
  | enclose(u8)

fn file_after(steps: [Step]) -> List<u8> {
  var file = List<u8>()
  for step in steps {
    match step {
      :add_message(size) => file.extend(sized(18 + Int(size)))
      :add_heading => file.extend(heading)
      :add_letters(count) => file.extend("x".repeat(count))
      :add_byte(byte) => file.push(byte)
      :cut(count) => file.truncate(max(file.size - count, 0))
      :flip(back) => if back < file.size { file[file.size - 1 - back] ^= 1 }
      :enclose(count) => {
        inner = file.split_off(max(file.size - count, 0))
        file.extend(wrap([], inner))
      }
    }
  }

  file
}

test "the search agrees with a plain one" (steps: List<Step>) {
  file = file_after(steps)
  expect find_messages(file) == plain_search(file)
}
