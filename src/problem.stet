// The reasons for refusing a table, a message or a reading.

must not panic

import ./code { Code }

pub table Fault            | reason: Str {
  // Tables
  not_utf8                 | "the text isn't UTF-8"
  bad_row                  | "the row doesn't have the cells of a table entry"
  bad_code                 | "that isn't a code that can stand here"
  bad_element              | "the element's scale, reference or width isn't allowed"
  defined_twice            | "the code is defined twice"
  circular                 | "the sequence contains itself"

  // Lists of codes
  unknown_code             | "the code isn't in the tables"
  group_cut_short          | "the repeat covers more codes than follow it in its list or group"
  group_without_fields     | "the repeat covers no field"
  count_code_expected      | "the repeat isn't followed by the code of a count"
  bad_change               | "the changes in force put the field's width, scale or reference out of range"
  bad_widening             | "a widening has to come first, with a width of 1 to 56 and an element's code"
  bad_count                | "the repeat's count is missing"
  repeat_beyond_data       | "the repeat's count is beyond the remaining data"
  repeat_beyond_work_limit | "the repeat's count is beyond the work limit"
  work_limit_reached       | "the work limit was reached"

  // Messages
  not_a_message            | "the bytes don't begin with RAIN"
  truncated                | "the message is cut short"
  bad_size                 | "the message's size doesn't match its contents"
  too_many_codes           | "a message holds at most 65,535 codes"
  too_much_data            | "a message has to be under 4 GiB"
  data_ends_early          | "the data ends before the fields do"
  data_left_over           | "there's more data after the last field"

  // Readings
  wrong_code               | "the reading's code isn't that of the next field"
  too_few_readings         | "the readings end before the fields do"
  too_many_readings        | "there are more readings than fields"
  trace_not_allowed        | "only rainfall can be a trace"
  too_precise              | "the reading has more decimals than its field"
  too_small                | "the reading is below the least value of its field"
  too_large                | "the reading wouldn't fit in the widest field"

  // Messages again. A new fault goes last, so that the others keep their numbers in C.
  bad_checksum             | "the message's checksum doesn't match its bytes"

  // Tables again
  no_line_ending           | "the line has no line ending"
  zero_byte                | "the line has a zero byte"
  stray_mark               | "the line begins with a stray byte order mark"
}

// A fault, and as much as is known of where it is. It owns no memory, so C needn't free it.
pub data Problem {
  fault: Fault,
  code: Code? = none,
  // The line of the tables, counted from 1.
  line: Size? = none,
  // The index of the reading that was being written.
  reading: Size? = none,
}

Problem is Shown {
  fn text(self) -> Text {
    var text = ""
    if @line is some(line) { text.add("line {line}: ") }
    if @reading is some(index) { text.add("readings[{index}]: ") }
    if @code is some(code) { text.add("code {code.zero_pad(6)}: ") }
    text + @fault.reason
  }
}

// Says what's wrong and where, as in "line 7: code 013011: the code is defined twice".
export fn Problem.message(self) -> Text { @text() }
