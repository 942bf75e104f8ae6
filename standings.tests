const nan = 0.0 / 0.0

test "the latest score counts, even if it's worse" {
  var board = Standings<Text, Int>.new(:latest)
  expect board.submit("ann", 50) and board.submit("ann", 30)
  expect not board.submit("ann", 30)
  expect board.score("ann") == 30 and board.size() == 1
}

test "the best score counts, whichever way is better" {
  (better, best) = each((Better.higher, 70), (Better.lower, 30))
  var board = Standings<Text, Int>.new(:best, better: better)
  for score in [50, 70, 30, 60] { board.submit("ann", score) }
  expect board.score("ann") == best
}

test "a removed member starts afresh" {
  var board = Standings<Text, Int>.new(:best)
  board.submit("ann", 50)
  expect board.remove("ann") == 50
  expect board.remove("ann") is none and not board.has("ann") and board.size() == 0
  board.submit("ann", 10)
  expect board.score("ann") == 10
}

test "NaN is refused, and changes nothing" {
  var board = Standings<Text, F64>.new(each(Keep.all))
  board.submit("ann", 1.5)
  expect board.submit(each("ann", "bo"), nan) fails Incomparable {}
  expect board.score("ann") == 1.5 and board.size() == 1
}

test "NaN is refused inside a larger score too" {
  var board = Standings<Text, (Int, F64)>.new(:latest)
  expect board.submit("ann", (1, nan)) fails Incomparable {}
}
