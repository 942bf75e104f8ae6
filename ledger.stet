// One member's entries in a chart: an amount for each time, oldest first.

import ./sequence { Sequence }

part proofs/ledger

pub data Line { time: Int, amount: Int }

pub type Ledger {
  pub readonly total: Int,
  // The sum of the amounts, signs ignored. While it fits in an Int, so does the total of any of
  // them, so dropping a line can't overflow.
  volume: Int,
  by_time: Sequence<Line>,
}
  claim is_oldest_first(@by_time.items()) and @by_time.is_balanced()
  claim @total == total_of(@by_time.items()) and @volume == volume_of(@by_time.items())

pub fn Ledger.new() -> Ledger {
  claim result.lines().size == 0

  Ledger { total: 0, volume: 0, by_time: Sequence.new() }
}

pub fn Ledger.size(self) -> Size { @by_time.size }

// Copies the lines, oldest first.
pub fn Ledger.all(self) -> List<Line> {
  claim identical(result, @lines())

  @by_time.slice(0, @by_time.size)
}

pub fn Ledger.oldest_time(self) -> Int? {
  if @by_time.size == 0 { return none }
  @by_time.at(0).time
}

// Adds an amount to its time's line. Returns false, and changes nothing, if the volume wouldn't
// fit.
pub fn Ledger.add(edit self, amount: Int, time: Int) -> Bool {
  claim result == has_room((old self).lines(), amount, time)
  claim if result {
    is_with_amount(@lines(), (old self).lines(), amount, time)
  } else {
    identical(self, old self)
  }

  position = @by_time.partition_point(line => line.time < time)
  has_line = position < @by_time.size and @by_time.at(position).time == time
  proof volume_bounds_totals(@lines())
  held = if has_line { @by_time.at(position).amount } else { 0 }
  proof line_is_its_times_sum(@lines())
  prove sum_at(@lines(), time) == held
  sum = held.checked_add(amount) else return false
  room = Int.max_value() - (@volume - held.abs())
  if sum > room or sum < -room { return false }

  if has_line { _ = @by_time.remove(position) }
  @by_time.insert(position, Line { time, amount: sum })
  proof volume_bounds_totals(@by_time.items())
  @volume = @volume - held.abs() + sum.abs()
  @total = @total - held + sum
  true
}

pub fn Ledger.drop_oldest(edit self) {
  require @size() > 0
  claim identical(@lines(), (old self).lines()[1..])

  line = @by_time.remove(0)
  proof volume_bounds_totals(@by_time.items())
  @volume -= line.amount.abs()
  @total -= line.amount
}

// The claims here and in a chart are written in these terms, which are never compiled.

pub spec fn Ledger.lines(self) -> [Line] { @by_time.items() }

// No two lines have the same time, either.
pub spec fn is_oldest_first(lines: [Line]) -> Bool {
  every j in 0..lines.size {
    every i in 0..j { lines[i].time < lines[j].time }
  }
}

pub spec fn total_of(lines: [Line]) -> Int { lines.sum(line => line.amount) }

pub spec fn volume_of(lines: [Line]) -> Int { lines.sum(line => magnitude(line.amount)) }

spec fn magnitude(amount: Int) -> Int { max(amount, -amount) }

pub spec fn has_time(lines: [Line], time: Int) -> Bool {
  any line in lines { line.time == time }
}

// All the amounts for one time, which come to 0 if there are none.
pub spec fn sum_at(lines: [Line], time: Int) -> Int {
  claim has_time(lines, time) or result == 0

  lines.sum(line => if line.time == time { line.amount } else { 0 })
}

// With this amount added to its time's, the amounts come to at most 2^63 - 1, signs ignored.
pub spec fn has_room(lines: [Line], amount: Int, time: Int) -> Bool {
  held = sum_at(lines, time)
  volume_of(lines) - magnitude(held) + magnitude(held + amount) < 1 << 63
}

// The amount has been added to the total and to its time's line, and no other line has changed.
pub spec fn is_with_amount(lines: [Line], before: [Line], amount: Int, time: Int) -> Bool {
  total_of(lines) == total_of(before) + amount
    and (every other: Int {
      has_time(lines, other) == (has_time(before, other) or other == time)
    })
    and every other: Int {
      sum_at(lines, other) == sum_at(before, other) + if other == time { amount } else { 0 }
    }
}

// The lines that are left once those up to `cutoff` have gone.
pub spec fn later_than(lines: [Line], cutoff: Int) -> [Line] {
  opaque

  claim every time: Int {
    has_time(result, time) == (time > cutoff and has_time(lines, time))
  }

  lines.filter(line => line.time > cutoff)
}

// Each time that's in the part is in the whole, with the same amount.
pub spec fn is_part_of(part: [Line], whole: [Line]) -> Bool {
  every time: Int {
    if has_time(part, time) {
      has_time(whole, time) and sum_at(part, time) == sum_at(whole, time)
    }
  }
}
