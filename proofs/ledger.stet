// Lemmas about lists of lines, which help the prover.
part of ledger

proof fn volume_bounds_totals(lines: [Line]) {
  claim magnitude(total_of(lines)) <= volume_of(lines)
  claim every line in lines {
    magnitude(line.amount) + magnitude(total_of(lines) - line.amount) <= volume_of(lines)
  }

  if lines.size > 0 { volume_bounds_totals(lines[..lines.size - 1]) }
}

pub proof fn line_is_its_times_sum(lines: [Line]) {
  require is_oldest_first(lines)
  claim every line in lines { sum_at(lines, line.time) == line.amount }

  if lines.size > 0 { line_is_its_times_sum(lines[..lines.size - 1]) }
}

pub proof fn later_cutoff_decides(lines: [Line], first: Int, second: Int) {
  claim identical(
    later_than(later_than(lines, first), second),
    later_than(lines, max(first, second)),
  )

  if lines.size > 0 { later_cutoff_decides(lines[..lines.size - 1], first, second) }
}

pub proof fn oldest_line_leaves_first(lines: [Line], cutoff: Int) {
  require is_oldest_first(lines)
  claim if lines.size == 0 or cutoff < lines[0].time { identical(later_than(lines, cutoff), lines) }
  claim if lines.size > 0 and cutoff == lines[0].time {
    identical(later_than(lines, cutoff), lines[1..])
  }

  if lines.size > 0 and cutoff == lines[0].time {
    filter_all(lines[1..], line => line.time > cutoff)
    filter_join(lines[..1], lines[1..], line => line.time > cutoff)
  }
}

pub proof fn later_sums_stay(lines: [Line], cutoff: Int) {
  claim every time: Int {
    time <= cutoff or sum_at(later_than(lines, cutoff), time) == sum_at(lines, time)
  }

  if lines.size > 0 { later_sums_stay(lines[..lines.size - 1], cutoff) }
}

proof fn total_loses_one_time(lines: [Line], time: Int) {
  claim total_of(later_than(lines, time))
    == total_of(later_than(lines, time - 1)) - sum_at(lines, time)

  if lines.size > 0 { total_loses_one_time(lines[..lines.size - 1], time) }
}

// Adding up each time's amounts first doesn't change the total.
pub proof fn totals_go_by_times(lines: [Line], others: [Line], cutoff: Int) {
  require every time: Int {
    time <= cutoff or sum_at(lines, time) == sum_at(others, time)
  }

  claim total_of(later_than(lines, cutoff)) == total_of(later_than(others, cutoff))
  decreases Int.max_value() - cutoff

  if cutoff < Int.max_value() {
    total_loses_one_time(lines, cutoff + 1)
    total_loses_one_time(others, cutoff + 1)
    totals_go_by_times(lines, others, cutoff + 1)
  }
}

proof fn whole_has_parts_lines(part: [Line], whole: [Line]) {
  require is_oldest_first(part) and is_oldest_first(whole) and is_part_of(part, whole)
  claim every line in part { whole.has(line) }

  line_is_its_times_sum(part)
}

pub proof fn mutual_parts_are_identical(lines: [Line], others: [Line]) {
  require is_oldest_first(lines) and is_oldest_first(others)
  require is_part_of(lines, others) and is_part_of(others, lines)
  claim identical(lines, others)

  whole_has_parts_lines(lines, others)
  whole_has_parts_lines(others, lines)
}

proof fn fewer_lines_have_less_volume(part: [Line], whole: [Line]) {
  require is_oldest_first(part) and every line in part { whole.has(line) }
  claim volume_of(part) <= volume_of(whole)
  decreases part.size

  if part.last() is some(last) and whole.find(last) is some(at) {
    fewer_lines_have_less_volume(part[..part.size - 1], whole.without(at))
  }
}

// If a whole ledger fits, then a part of it has room for any line that it lacks.
pub proof fn part_has_room(part: [Line], whole: [Line], time: Int) {
  require is_oldest_first(part) and is_oldest_first(whole) and is_part_of(part, whole)
  require volume_of(whole) < 1 << 63 and has_time(whole, time) and not has_time(part, time)
  claim has_room(part, sum_at(whole, time), time)

  whole_has_parts_lines(part, whole)
  if whole.find_where(line => line.time == time) is some(at) {
    fewer_lines_have_less_volume(part, whole.without(at))
  }
}
