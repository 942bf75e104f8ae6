// Times each call on a million members, and checks the answers at that size.
import random
import standings { Standings, Ties }

const members = 1_000_000
const calls = 200_000

// How the first scores are chosen. Rising scores would tip an unbalanced tree into a list.
type Shape = scattered | rising | all_tied

// `call` returns a number from its answer, which is printed so that the work can't be dropped.
fn time<E>(name: Str, count: Int, call: fn(Int) -> Int fails E) fails E {
  start = Clock.monotonic()
  var total = 0
  for n in 0..count { total += call(n) }
  nanoseconds = (Clock.monotonic() - start).micros() * 1000 / count
  Console.print(
    "  {name.pad_end(18)} {nanoseconds.with_commas().pad_start(12)} ns  (total {total})"
  )
}

fn run(ties: Ties, shape: Shape) {
  Console.print("{ties.name}, {shape.name}")
  var board = Standings<Int, Int>.new(:latest, ties), rng = random.new(1)
  time("add", members, member => {
    score = match shape {
      :scattered => rng.below(members)
      :rising => member
      :all_tied => 0
    }

    Int(board.submit(member, score))
  })

  time("rank", calls, _ => board.rank(rng.below(members)) else never)
  time("around, 11 rows", calls, _ => (board.around(rng.below(members), 5, 5) else never).size)
  time("top 10", calls, _ => board.top(10).size)
  time("all", 1, _ => board.all().size)
  time("update", calls, _ => Int(board.submit(rng.below(members), rng.below(members))))
  check_ranks(board)
  time("last to first", 1, _ => {
    last = board.page(members - 1, 1)[0].member
    passed = board.submit_and_report(last, members).passed.size
    if passed != members - 1 { panic("the last member only passed {passed} others") }
    passed
  })

  time("remove", members, member => Int(board.remove(member) is not none))
  if board.size() != 0 { panic("{board.size()} members are left") }
}

// A listing works its ranks out row by row, and `rank` searches for each, so one checks the other.
fn check_ranks(board: Standings<Int, Int>) {
  rows = board.all()
  if rows.size != members { panic("{rows.size} members are listed") }
  for i, row in rows {
    if i > 0 and rows[i - 1].score < row.score { panic("row {i} is out of order") }
    if board.rank(row.member) != row.rank { panic("row {i} has the wrong rank") }
  }
}

fn main() {
  run(:shared_with_gaps, :scattered)
  run(:shared_without_gaps, :scattered)
  run(:first_come, :rising)
  run(:shared_with_gaps, :all_tied)
}
