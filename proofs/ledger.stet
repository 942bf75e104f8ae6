// Lemmas about lists of lines, which help the prover.
part of ledger

proof fn volume_bounds_totals(lines: [Line]) {
  claim magnitude(total_of(lines)) <= volume_of(lines)
  claim every line in lines {
    magnitude(line.amount) + magnitude(total_of(lines) - line.amount) <= volume_of(lines)
  }

  if lines.size > 0 { volume_bounds_totals(lines[..lines.size - 1]) }
}

pub proof fn line_is_its_times_sum(lines: [Line]) {
  require is_oldest_first(lines)
  claim every line in lines { sum_at(lines, line.time) == line.amount }

  if lines.size > 0 { line_is_its_times_sum(lines[..lines.size - 1]) }
}
