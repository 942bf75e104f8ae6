// Lemmas about lists of entries, which help the prover.
part of ledger

proof fn volume_bounds_totals(entries: [LedgerEntry]) {
  claim magnitude(total_of(entries)) <= volume_of(entries)
  claim every entry in entries {
    magnitude(entry.amount) + magnitude(total_of(entries) - entry.amount) <= volume_of(entries)
  }

  if entries.size > 0 { volume_bounds_totals(entries[..entries.size - 1]) }
}

pub proof fn entry_is_its_times_sum(entries: [LedgerEntry]) {
  require is_oldest_first(entries)
  claim every entry in entries { sum_at(entries, entry.time) == entry.amount }

  if entries.size > 0 { entry_is_its_times_sum(entries[..entries.size - 1]) }
}

pub proof fn later_cutoff_decides(entries: [LedgerEntry], first: Int, second: Int) {
  claim identical(
    later_than(later_than(entries, first), second),
    later_than(entries, max(first, second)),
  )

  if entries.size > 0 {
    later_cutoff_decides(entries[..entries.size - 1], first, second)
  }
}

pub proof fn oldest_entry_leaves_first(entries: [LedgerEntry], cutoff: Int) {
  require is_oldest_first(entries)
  claim if entries.size == 0 or cutoff < entries[0].time {
    identical(later_than(entries, cutoff), entries)
  }

  claim if entries.size > 0 and cutoff == entries[0].time {
    identical(later_than(entries, cutoff), entries[1..])
  }

  if entries.size > 0 and cutoff == entries[0].time {
    filter_all(entries[1..], entry => entry.time > cutoff)
    filter_join(entries[..1], entries[1..], entry => entry.time > cutoff)
  }
}

pub proof fn later_sums_stay(entries: [LedgerEntry], cutoff: Int) {
  claim every time: Int {
    time <= cutoff or sum_at(later_than(entries, cutoff), time) == sum_at(entries, time)
  }

  if entries.size > 0 { later_sums_stay(entries[..entries.size - 1], cutoff) }
}

proof fn total_loses_one_time(entries: [LedgerEntry], time: Int) {
  claim total_of(later_than(entries, time))
    == total_of(later_than(entries, time - 1)) - sum_at(entries, time)

  if entries.size > 0 { total_loses_one_time(entries[..entries.size - 1], time) }
}

// Adding up each time's amounts first doesn't change the total.
pub proof fn totals_go_by_times(entries: [LedgerEntry], others: [LedgerEntry], cutoff: Int) {
  require every time: Int {
    time <= cutoff or sum_at(entries, time) == sum_at(others, time)
  }

  claim total_of(later_than(entries, cutoff)) == total_of(later_than(others, cutoff))
  decreases Int.max_value() - cutoff

  if cutoff < Int.max_value() {
    total_loses_one_time(entries, cutoff + 1)
    total_loses_one_time(others, cutoff + 1)
    totals_go_by_times(entries, others, cutoff + 1)
  }
}

proof fn whole_has_parts_entries(part: [LedgerEntry], whole: [LedgerEntry]) {
  require is_oldest_first(part) and is_oldest_first(whole) and is_part_of(part, whole)
  claim every entry in part { whole.has(entry) }

  entry_is_its_times_sum(part)
}

pub proof fn mutual_parts_are_identical(entries: [LedgerEntry], others: [LedgerEntry]) {
  require is_oldest_first(entries) and is_oldest_first(others)
  require is_part_of(entries, others) and is_part_of(others, entries)
  claim identical(entries, others)

  whole_has_parts_entries(entries, others)
  whole_has_parts_entries(others, entries)
}

proof fn fewer_entries_have_less_volume(part: [LedgerEntry], whole: [LedgerEntry]) {
  require is_oldest_first(part) and every entry in part { whole.has(entry) }
  claim volume_of(part) <= volume_of(whole)
  decreases part.size

  if part.last() is some(last) and whole.find(last) is some(at) {
    fewer_entries_have_less_volume(part[..part.size - 1], whole.without(at))
  }
}

// If a whole ledger fits, then a part of it has room for any entry that it lacks.
pub proof fn part_has_room(part: [LedgerEntry], whole: [LedgerEntry], time: Int) {
  require is_oldest_first(part) and is_oldest_first(whole) and is_part_of(part, whole)
  require volume_of(whole) < 1 << 63 and has_time(whole, time) and not has_time(part, time)
  claim has_room(part, sum_at(whole, time), time)

  whole_has_parts_entries(part, whole)
  if whole.find_where(entry => entry.time == time) is some(at) {
    fewer_entries_have_less_volume(part, whole.without(at))
  }
}
