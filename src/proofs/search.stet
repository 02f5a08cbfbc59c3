part of search

// What `find_messages` claims of the order of its result.
spec fn covers(found: [Stretch], file: [u8]) -> Bool {
  (every each in found { each.is_true_of(file) })
    and every n in 0..=found.size { is_joined(file, found, n, start_after(found, n, file)) }
}

proof fn earlier_ones_end_first(file: [u8], found: [Stretch], n: Int) {
  require covers(found, file), 0 <= n < found.size

  claim every i in 0..n { found[i].end() <= found[n].start }

  if n > 0 { earlier_ones_end_first(file, found, n - 1) }
}

proof fn has_a_place(file: [u8], found: [Stretch], at: Int, count: Int) {
  require covers(found, file), 0 <= count <= found.size, 0 <= at < start_after(found, count, file)

  claim (any each in found { each.start <= at < each.end() }) or any n in 0..=found.size {
    end_of(found, n) <= at < start_after(found, n, file)
      and is_heading_text(file[end_of(found, n)..start_after(found, n, file)])
  }

  if count > 0 and at < found[count - 1].start { has_a_place(file, found, at, count - 1) }
}

proof fn first_ones_agree(file: [u8], found: [Stretch], messages: [Stretch], n: Int) {
  require covers(found, file), 0 <= n <= messages.size
  require every at in 0..file.size {
    if starts_a_message(file, at) { is_in_a_message(found, at) }
  }

  require every each in messages { each.damage is none and each.is_true_of(file) }
  require every i in 0..=messages.size { end_of(messages, i) == start_after(messages, i, file) }

  claim n <= found.size and found[..n] == messages[..n]

  if n > 0 {
    first_ones_agree(file, found, messages, n - 1)

    // The next message starts in a listed one. That's neither an earlier one nor a later one.
    prove every j in 0..found.size {
      every i in 0..j { found[i].end() <= found[j].start }
    } by {
      earlier_ones_end_first(file, found, j)
    }
  }
}
