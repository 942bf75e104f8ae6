// One member's entries in a chart: an amount for each time, oldest first.

import ./sequence { Sequence }

pub data Line { time: Int, amount: Int }

pub type Ledger {
  pub readonly total: Int,
  // The sum of the amounts, signs ignored. While it fits in an Int, so does the total of any of
  // them, so dropping a line can't overflow.
  volume: Int,
  by_time: Sequence<Line>,
}

pub fn Ledger.new() -> Ledger { Ledger { total: 0, volume: 0, by_time: Sequence.new() } }

pub fn Ledger.size(self) -> Size { @by_time.size }

// Copies the lines, oldest first.
pub fn Ledger.all(self) -> List<Line> { @by_time.slice(0, @by_time.size) }

pub fn Ledger.oldest_time(self) -> Int? {
  if @by_time.size == 0 { return none }
  @by_time.at(0).time
}

// Adds an amount to its time's line. Returns false, and changes nothing, if the volume wouldn't
// fit.
pub fn Ledger.add(edit self, amount: Int, time: Int) -> Bool {
  position = @by_time.partition_point(line => line.time < time)
  has_line = position < @by_time.size and @by_time.at(position).time == time
  held = if has_line { @by_time.at(position).amount } else { 0 }
  sum = held.checked_add(amount) else return false
  room = Int.max_value() - (@volume - held.abs())
  if sum > room or sum < -room { return false }

  if has_line { _ = @by_time.remove(position) }
  @by_time.insert(position, Line { time, amount: sum })
  @volume = @volume - held.abs() + sum.abs()
  @total = @total - held + sum
  true
}

pub fn Ledger.drop_oldest(edit self) {
  require @size() > 0

  line = @by_time.remove(0)
  @volume -= line.amount.abs()
  @total -= line.amount
}
