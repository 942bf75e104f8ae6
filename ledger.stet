// One member's entries in a chart: an amount for each time, oldest first.

import ./sequence { Sequence }

part proofs/ledger

// A chart's `Entry` without the member, which a ledger needn't know.
pub data LedgerEntry { time: Int, amount: Int }

pub type Ledger {
  pub readonly total: Int,
  // The sum of the amounts, signs ignored. While it fits in an Int, so does the total of any of
  // them, so dropping an entry can't overflow.
  volume: Int,
  by_time: Sequence<LedgerEntry>,
}
  claim is_oldest_first(@by_time.items()) and @by_time.is_balanced()
  claim @total == total_of(@by_time.items()) and @volume == volume_of(@by_time.items())

pub fn Ledger.new() -> Ledger {
  claim result.entries().size == 0

  Ledger { total: 0, volume: 0, by_time: Sequence.new() }
}

pub fn Ledger.size(self) -> Size { @by_time.size }

// Copies the entries, oldest first.
pub fn Ledger.all(self) -> List<LedgerEntry> {
  claim identical(result, @entries())

  @by_time.slice(0, @by_time.size)
}

pub fn Ledger.oldest_time(self) -> Int? {
  if @by_time.size == 0 { return none }
  @by_time.at(0).time
}

// Adds an amount to its time's entry. Returns false, and changes nothing, if the volume wouldn't
// fit.
pub fn Ledger.add(edit self, amount: Int, time: Int) -> Bool {
  claim result == has_room((old self).entries(), amount, time)
  claim if result {
    is_with_amount(@entries(), (old self).entries(), amount, time)
  } else {
    identical(self, old self)
  }

  position = @by_time.partition_point(entry => entry.time < time)
  has_entry = position < @by_time.size and @by_time.at(position).time == time
  proof volume_bounds_totals(@entries())
  held = if has_entry { @by_time.at(position).amount } else { 0 }
  proof entry_is_its_times_sum(@entries())
  prove sum_at(@entries(), time) == held
  sum = held.checked_add(amount) else return false
  room = Int.max_value() - (@volume - held.abs())
  if sum > room or sum < -room { return false }

  if has_entry { _ = @by_time.remove(position) }
  @by_time.insert(position, LedgerEntry { time, amount: sum })
  proof volume_bounds_totals(@by_time.items())
  @volume = @volume - held.abs() + sum.abs()
  @total = @total - held + sum
  true
}

pub fn Ledger.drop_oldest(edit self) {
  require @size() > 0
  claim identical(@entries(), (old self).entries()[1..])

  entry = @by_time.remove(0)
  proof volume_bounds_totals(@by_time.items())
  @volume -= entry.amount.abs()
  @total -= entry.amount
}

// The claims here and in a chart are written in these terms, which are never compiled.

pub spec fn Ledger.entries(self) -> [LedgerEntry] { @by_time.items() }

// No two entries have the same time, either.
pub spec fn is_oldest_first(entries: [LedgerEntry]) -> Bool {
  every j in 0..entries.size {
    every i in 0..j { entries[i].time < entries[j].time }
  }
}

pub spec fn total_of(entries: [LedgerEntry]) -> Int { entries.sum(entry => entry.amount) }

pub spec fn volume_of(entries: [LedgerEntry]) -> Int {
  entries.sum(entry => magnitude(entry.amount))
}

spec fn magnitude(amount: Int) -> Int { max(amount, -amount) }

pub spec fn has_time(entries: [LedgerEntry], time: Int) -> Bool {
  any entry in entries { entry.time == time }
}

// All the amounts for one time, which come to 0 if there are none.
pub spec fn sum_at(entries: [LedgerEntry], time: Int) -> Int {
  claim has_time(entries, time) or result == 0

  entries.sum(entry => if entry.time == time { entry.amount } else { 0 })
}

// With this amount added to its time's, the amounts come to at most 2^63 - 1, signs ignored.
pub spec fn has_room(entries: [LedgerEntry], amount: Int, time: Int) -> Bool {
  held = sum_at(entries, time)
  volume_of(entries) - magnitude(held) + magnitude(held + amount) < 1 << 63
}

// The amount has been added to the total and to its time's entry, and no other entry has changed.
pub spec fn is_with_amount(
  entries: [LedgerEntry],
  before: [LedgerEntry],
  amount: Int,
  time: Int,
) -> Bool {
  total_of(entries) == total_of(before) + amount
    and (every other: Int {
      has_time(entries, other) == (has_time(before, other) or other == time)
    })
    and every other: Int {
      sum_at(entries, other) == sum_at(before, other) + if other == time { amount } else { 0 }
    }
}

// The entries that are left once those up to `cutoff` have gone.
pub spec fn later_than(entries: [LedgerEntry], cutoff: Int) -> [LedgerEntry] {
  opaque

  claim every time: Int {
    has_time(result, time) == (time > cutoff and has_time(entries, time))
  }

  entries.filter(entry => entry.time > cutoff)
}

// Each time that's in the part is in the whole, with the same amount.
pub spec fn is_part_of(part: [LedgerEntry], whole: [LedgerEntry]) -> Bool {
  every time: Int {
    if has_time(part, time) {
      has_time(whole, time) and sum_at(part, time) == sum_at(whole, time)
    }
  }
}
