const largest = Int.max_value()
const smallest = Int.min_value()

fn ledger_of(amounts_and_times: [(Int, Int)]) -> Ledger {
  var ledger = Ledger.new()
  for (amount, time) in amounts_and_times { expect ledger.add(amount, time) }
  ledger
}

fn Ledger.shown(self) -> Text {
  @all().map(entry => "{entry.amount} at {entry.time}").join(", ")
}

test "amounts for one time make one entry, even a zero, and entries are oldest first" {
  ledger = ledger_of([(5, 3), (2, 1), (4, 2), (1, 3), (-4, 2)])
  expect ledger.shown() == "2 at 1, 0 at 2, 6 at 3" and ledger.total == 8
}

test "dropping the oldest entry takes it off the total" {
  var ledger = ledger_of([(5, 3), (-2, 1)])
  ledger.drop_oldest()
  expect ledger.total == 5 and ledger.oldest_time() == 3
  ledger.drop_oldest()
  expect ledger.total == 0 and ledger.oldest_time() is none
}

test "a full ledger refuses whatever would make an entry larger, until one is dropped" {
  var ledger = ledger_of([(-1, 1), (largest - 1, 2)])
  (amount, time) = each((1, 3), (-1, 3), (-1, 1), (3, 1), (1, 2), (largest, 2), (smallest, 1))
  expect not ledger.add(amount, time)
  expect ledger.shown() == "-1 at 1, {largest - 1} at 2" and ledger.total == largest - 2
  ledger.drop_oldest()
  expect ledger.add(1, 3) and ledger.total == largest
}

test "the smallest Int only fits against a positive entry" {
  var ledger = ledger_of([(1, 1)])
  expect not ledger.add(smallest, 2)
  expect ledger.add(smallest, 1) and ledger.total == -largest
}
