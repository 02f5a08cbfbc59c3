part of widening

// This is `widenings_read_back`, for all but the first few pairs.
proof fn last_pairs_read_back(
  tables: Tables,
  widenings: Widenings,
  pairs: [Code],
  codes: [Code],
  skipped: Int,
) {
  require widenings.are_written_as(pairs), after_widenings(tables, codes) succeeds
  require widenings.are_for(tables)

  require 0 <= skipped <= widenings.least_widths.size
  decreases widenings.least_widths.size - skipped

  spec rest = pairs[2 * skipped..] + codes

  claim after_widenings(tables, rest) == after_widenings(tables, codes)
  claim every code: Code {
    is_left = widenings.least_widths.position(code) is some(at) and at >= skipped
    declared_width(rest, code)
      == max(if is_left { widenings.least_width(code) } else { 1 }, declared_width(codes, code))
  }

  if skipped < widenings.least_widths.size {
    last_pairs_read_back(tables, widenings, pairs, codes, skipped + 1)
  }
}
