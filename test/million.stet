// Times each call on a million members, and checks the answers at that size.
import random
import standings { Standings, Ties }
import standings/chart { Chart }

const members = 1_000_000
const calls = 200_000
const fewer_calls = 50_000

// How the first scores are chosen. Rising scores would tip an unbalanced tree into a list.
type Shape = scattered | rising | all_tied

// These are some 30 times what we measured, which leaves room for a slow or busy machine. A call
// that visited every member would take milliseconds. test/growth.py has the tight limits.
const time_for_call = 200us
const time_for_row = 5us

// `call` returns how many rows or members it was given, or 1 for a single answer.
fn time<E>(name: Str, count: Int, call: fn(Int) -> Int fails E) fails E {
  start = Clock.monotonic()
  var rows = 0
  for n in 0..count {
    rows += call(n)

    // Looking as it goes stops a slow call long before all of them have been made.
    is_due = n % 1024 == 0 or n == count - 1
    if is_due and Clock.monotonic() - start > time_for_call * count + time_for_row * rows {
      panic("{name} is too slow")
    }
  }

  nanoseconds = (Clock.monotonic() - start).micros() * 1000 / count
  Console.print("  {name.pad_end(18)} {nanoseconds.with_commas().pad_start(12)} ns  ({rows} rows)")
}

fn run(ties: Ties, shape: Shape) {
  Console.print("{ties.name}, {shape.name}")
  var board = Standings<Int, Int>.new(:latest, ties), rng = random.new(1)
  time("add", members, member => {
    score = match shape {
      :scattered => rng.below(members)
      :rising => member
      :all_tied => 0
    }

    Int(board.submit(member, score))
  })

  time("rank", calls, _ => Int(board.rank(rng.below(members)) is not none))
  time("around, 11 rows", calls, _ => (board.around(rng.below(members), 5, 5) else never).size)
  time("top 10", calls, _ => board.top(10).size)
  time("page of 10", fewer_calls, _ => board.page(rng.below(members), 10).size)

  // When all are tied, these two list everyone.
  tied_calls = if shape == :all_tied { 2 } else { fewer_calls }
  time("top 10 with ties", tied_calls, _ => board.top_with_ties(10).size)
  time("band of 10 scores", tied_calls, _ => {
    low = board.score(rng.below(members)) else never
    board.between(low, low + 9).size
  })

  time("all", 1, _ => board.all().size)
  time("update", calls, _ => Int(board.submit(rng.below(members), rng.below(members))))
  time("report a step up", fewer_calls, _ => step_up(edit board, rng.below(members)))
  time("rename and back", fewer_calls, _ => {
    member = rng.below(members)
    Int(board.rename(member, members) and board.rename(members, member))
  })

  check_ranks(board)
  time("last to first", 1, _ => {
    last = board.page(members - 1, 1)[0].member
    passed = board.submit_and_report(last, Int.max_value()).passed.size
    if passed != members - 1 { panic("the last member only passed {passed} others") }
    passed
  })

  time("remove", members, member => Int(board.remove(member) is not none))
  if board.size() != 0 { panic("{board.size()} members are left") }
}

// Raises a member's score by a little, and returns how many it passed. Leaving a huge tie would
// pass all of it, so those who have 0 just repeat their score.
fn step_up(edit board: Standings<Int, Int>, member: Int) -> Int {
  score = board.score(member) else never
  report = board.submit_and_report(member, if score == 0 { 0 } else { score + 5 })
  if not report.fell_behind.is_empty() { panic("{member} fell behind by rising") }
  report.passed.size
}

// A listing works its ranks out row by row, and `rank` searches for each, so one checks the other.
fn check_ranks(board: Standings<Int, Int>) {
  rows = board.all()
  if rows.size != members { panic("{rows.size} members are listed") }
  for i, row in rows {
    if i > 0 and rows[i - 1].score < row.score { panic("row {i} is out of order") }
    if board.rank(row.member) != row.rank { panic("row {i} has the wrong rank") }
  }
}

// A million entries, which are shared evenly among the members and the times.
fn run_chart(member_count: Int, time_count: Int) {
  Console.print("a chart of {member_count} members, at {time_count} times")
  var chart = Chart<Int>.new(period: time_count, now: time_count - 1), rng = random.new(1)
  var sum = 0
  time("record", members, n => {
    amount = rng.below(members)
    sum += amount
    Int(chart.record(n % member_count, amount, n * time_count / members))
  })

  time("rename and back", fewer_calls, _ => {
    member = rng.below(member_count)
    Int(chart.rename(member, members) and chart.rename(members, member))
  })

  if chart.all().sum(row => row.score) != sum {
    panic("the totals don't add up to what was recorded")
  }

  time("rank", calls, _ => Int(chart.rank(rng.below(member_count)) is not none))
  time("entries", 1, _ => chart.entries().size)

  // Each entry that's dropped is allowed the time of a call.
  start = Clock.monotonic()
  if chart.move_to(Int.max_value()).size != member_count or chart.size() != 0 {
    panic("not everyone dropped out")
  }

  taken = Clock.monotonic() - start
  if taken > time_for_call * members { panic("dropping every entry is too slow") }
  Console.print("  dropping every entry took {taken}")
}

fn main() {
  run(:shared_with_gaps, :scattered)
  run(:shared_without_gaps, :scattered)
  run(:first_come, :rising)
  run(:shared_with_gaps, :all_tied)
  run_chart(members, 1)
  run_chart(1_000, 1_000)
  run_chart(1, members)
}
