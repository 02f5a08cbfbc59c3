// Splits the text of the tables into rows and cells. What those mean is in tables.stet.

must only panic explicitly

import csv
import ./problem { Fault }

const byte_order_mark = "\u{feff}"
const line_endings = ascii_set("\r\n")

// An element's row has this many, and a sequence's has fewer.
const max_cells = 7

// Whether no line has begun, or the last has its ending.
pub spec fn is_between_lines(text: [u8]) -> Bool {
  text.is_empty() or text == "\u{feff}".bytes or text[text.size - 1] is '\n' | '\r'
}

// Some editors begin a file with a byte order mark.
pub fn without_first_mark(contents: [u8]) -> [u8] {
  contents.strip_prefix(byte_order_mark) else contents
}

// Returns the row on the text's first line, and the text after that line. There's no row if the
// line is blank or a comment. A line with several faults is refused for the first of those below.
pub fn next_row(text: [u8]) -> ([u8]?, [u8]) fails Fault {
  // What it takes from the text has a line ending last, and no zero byte.
  claim if succeeds {
    result.1.size < text.size and result.1 == text[text.size - result.1.size..]
  }

  claim if succeeds { text[text.size - result.1.size - 1] is '\n' | '\r' }
  claim if succeeds { not text[..text.size - result.1.size].has(0) }

  // A line needs its LF, CR LF or CR, since without one it may have been cut short.
  end = text.find_in(line_endings) else fail :no_line_ending
  rest = text[end..].strip_prefix("\r\n") else text[end + 1..]

  if text[..end].has(0) { fail :zero_byte }

  row = text[..end].trim()
  if row.is_empty() or row.starts_with("#") { return (none, rest) }

  // csv would skip this mark, taking the row for the start of a file.
  if row.starts_with(byte_order_mark) { fail :stray_mark }
  (row, rest)
}

// Returns a row's cells, without the blanks around them. Each takes memory, so this stops after the
// first that's one too many. Those are enough for the caller to refuse the row, and name its code.
pub fn cells_of(row: [u8]) -> List<Text> fails Fault {
  var reader = csv.reader(row.utf8() else fail :not_utf8, ',')
  reader.max_cells = max_cells + 1
  _ = reader.next() catch error {
    // At its limit, the reader still has the cells that it has read.
    if error.kind is not :too_many_cells { fail :bad_row }
  }

  reader.row.map(cell => Text(cell.trim()))
}
