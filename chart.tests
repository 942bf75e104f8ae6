import ./helpers { listed }

const largest = Int.max_value()
const smallest = Int.min_value()

// Each recording is a member, an amount and a time, and has to count.
fn Chart.given(self, recordings: [(Member, Int, Int)]) -> Chart<Member> {
  var chart = copy self
  for (member, amount, time) in recordings { expect chart.record(member, amount, time) }
  chart
}

fn told<Member: Shown>(shifts: [Shift<Member>]) -> List<Text> {
  shifts.map(shift => {
    end = shift.after.map(place => "{place.rank} with {place.total}") else "out"
    "{shift.member} from {shift.before.rank} with {shift.before.total} to {end}"
  })
}

fn recordings_in(chart: Chart<Text>) -> List<(Text, Int, Int)> {
  chart.entries().map(entry => (entry.member, entry.amount, entry.time))
}

fn week() -> Chart<Text> {
  Chart<Text>.new(period: 7, now: 3)
    .given([("Ann", 5, 1), ("Bo", 4, 2), ("Cy", 4, 3), ("Ann", 2, 3)])
}

test "every query goes by the totals" {
  chart = week()
  expect listed(chart.all()) == "1 Ann 7, 2 Bo 4, 2 Cy 4"
  expect chart.size() == 3 and chart.has("Bo") and not chart.has("Di")
  expect chart.score("Ann") == 7 and chart.rank("Cy") == 2
  expect listed(chart.top(2)) == "1 Ann 7, 2 Bo 4" and chart.top_with_ties(2) == chart.all()
  expect listed(chart.page(2, 5)) == "2 Cy 4"
  expect chart.around("Bo", 0, 1).map(rows => listed(rows)) == "2 Bo 4, 2 Cy 4"
  expect listed(chart.between(5, 7)) == "1 Ann 7" and chart.between(7, 5).is_empty()
}

test "late sales and a refund" {
  var chart = Chart<Text>.new(period: 7, now: 10).given([("Ann", 5, 10), ("Bo", 3, 9)])
  expect chart.record_and_report("Bo", 4, 4)
    == Report { counted: true, old_rank: 2, rank: 1, passed: ["Ann"], fell_behind: [] }
  expect not chart.record("Cy", 9, 3)
  expect chart.record_and_report("Cy", 9, 3) is none
  expect chart.record("Cy", 9, 11) fails :after_now
  expect chart.record_and_report("Cy", 9, 11) fails :after_now
  expect chart.move_to(9) fails :backward
  expect not chart.has("Cy") and chart.now == 10
  expect chart.record_and_report("Bo", -7, 10)?.fell_behind == ["Ann"]
  expect listed(chart.all()) == "1 Ann 5, 2 Bo 0"
  expect told(chart.move_to(11)) == ["Bo from 2 with 0 to 2 with -4"]
}

test "a zero lists a newcomer, and leaves anyone else in its place" {
  var chart = week()
  expect chart.record_and_report("Bo", 0, 3)
    == Report { counted: false, old_rank: 2, rank: 2, passed: [], fell_behind: [] }
  expect chart.record("Bo", 0, 1) and chart.record("Di", 0, 1)
  expect listed(chart.all()) == "1 Ann 7, 2 Bo 4, 2 Cy 4, 4 Di 0"
}

test "removing a member forgets its entries" {
  var chart = Chart<Text>.new(5, 2, :shared_without_gaps, :lower)
    .given([("Ann", 9, 1), ("Bo", 2, 2), ("Bo", 1, 1), ("Cy", 4, 2)])
  expect chart.remove("Ann") == 9
  expect chart.remove("Ann") is none
  expect chart.record_and_report("Ann", 3, 2)
    == Report { counted: true, old_rank: none, rank: 1, passed: ["Cy"], fell_behind: [] }
  expect listed(chart.all()) == "1 Bo 3, 1 Ann 3, 2 Cy 4"
  expect told(chart.move_to(6)) == ["Bo from 1 with 3 to 1 with 2"]
  expect listed(chart.all()) == "1 Bo 2, 2 Ann 3, 3 Cy 4"
}

test "the largest totals" {
  var chart = Chart<Text>.new(period: 3, now: 3).given([("Ann", -1, 1), ("Ann", largest - 1, 2)])
  expect chart.record("Ann", 1, 3) fails :too_large
  expect chart.record_and_report("Ann", 1, 3) fails :too_large
  expect chart.record("Bo", smallest, 3) fails :too_large
  expect listed(chart.all()) == "1 Ann {largest - 2}"
  chart.move_to(4)
  expect chart.score("Ann") == largest - 1
  expect chart.record("Ann", 1, 3) and chart.score("Ann") == largest
}

test "a recording's time is looked at before its amount" {
  var chart = week()
  expect not chart.record("Ann", smallest, -4)
  expect chart.record("Ann", smallest, 4) fails :after_now
}

test "the longest period reaches back exactly that far" {
  (now, counts) = each((smallest, true), (-2, true), (-1, false), (largest, false))
  var chart = Chart<Text>.new(largest, now)
  expect chart.record("Ann", 1, smallest) == counts
}

test "a week's sales leave as they age" {
  var chart = week()
  expect chart.move_to(3).is_empty() and chart.move_to(7).is_empty()
  expect told(chart.move_to(8)) == ["Ann from 1 with 7 to 3 with 2"]
  expect listed(chart.top_with_ties(1)) == "1 Bo 4, 1 Cy 4"
  expect told(chart.move_to(9)) == ["Bo from 1 with 4 to out"]
  expect listed(chart.all()) == "1 Cy 4, 2 Ann 2"
  expect told(chart.move_to(10)) == ["Cy from 1 with 4 to out", "Ann from 2 with 2 to out"]
  expect chart.size() == 0 and chart.now == 10
}

// Everyone is left with 5: Bo at time 4, and Cy and Ann together at time 5.
fn converging() -> Chart<Text> {
  Chart<Text>.new(3, 3, :first_come)
    .given([("Ann", 2, 2), ("Bo", 1, 1), ("Cy", 4, 2)])
    .given([("Ann", 5, 3), ("Bo", 5, 3), ("Cy", 5, 3), ("Di", 5, 3)])
}

fn expect_to_converge(take chart: Chart<Text>) {
  expect listed(chart.all()) == "1 Cy 9, 2 Ann 7, 3 Bo 6, 4 Di 5"
  expect told(chart.move_to(5)) == [
    "Cy from 1 with 9 to 3 with 5",
    "Ann from 2 with 7 to 4 with 5",
    "Bo from 3 with 6 to 2 with 5",
  ]
  expect listed(chart.all()) == "1 Di 5, 2 Bo 5, 3 Cy 5, 4 Ann 5"
}

test "a jump lists ties by who got there first" { expect_to_converge(converging()) }

test "two steps list ties as the jump does" {
  var chart = converging()
  chart.move_to(4)
  chart.move_to(5)
  expect listed(chart.all()) == "1 Di 5, 2 Bo 5, 3 Cy 5, 4 Ann 5"
}

test "recording the entries in order restores a chart" {
  entries = recordings_in(converging())
  expect entries == [
    ("Cy", 4, 2),
    ("Cy", 5, 3),
    ("Ann", 2, 2),
    ("Ann", 5, 3),
    ("Bo", 1, 1),
    ("Bo", 5, 3),
    ("Di", 5, 3),
  ]
  expect_to_converge(Chart<Text>.new(3, 3, :first_come).given(entries))
}

test "leaving a total and coming back loses a place, unless the amounts are for one time" {
  (refund_time, listing, rank) = each((2, "1 Bo 5, 2 Ann 5", 2), (1, "1 Ann 5, 2 Bo 5", 1))
  var chart = Chart<Text>.new(3, 3, :first_come)
    .given([("Ann", 5, 3), ("Ann", 2, 1), ("Ann", -2, refund_time), ("Bo", 5, 3)])
  expect told(chart.move_to(5)) == ["Ann from 1 with 5 to {rank} with 5"]
  expect listed(chart.all()) == listing
}

test "the longest jump" {
  var chart = Chart<Text>.new(each(1, 7, largest), smallest).given([("Ann", 1, smallest)])
  expect told(chart.move_to(largest)) == ["Ann from 1 with 1 to out"]
}

test "with no period, nothing is ever too old" {
  var chart = Chart<Text>.new(none, smallest).given([("Ann", 1, smallest)])
  expect chart.move_to(largest).is_empty() and listed(chart.all()) == "1 Ann 1"
  expect chart.record("Ann", 1, smallest) and chart.record("Ann", 1, largest)
}

test "a product keeps its entries under its new code" {
  var chart = week()
  expect chart.rename("Ann", "Eve") and chart.record("Eve", 1, 3)
  expect recordings_in(chart) == [("Eve", 5, 1), ("Eve", 3, 3), ("Bo", 4, 2), ("Cy", 4, 3)]
  expect told(chart.move_to(8)) == ["Eve from 1 with 8 to 3 with 3"]
  expect chart.remove("Eve") == 3
}

test "members that get to a total together keep their order through a rename and a restore" {
  empty = Chart<Text>.new(3, 3, :first_come)
  var chart = empty.given([("Ann", 2, 1), ("Ann", 5, 3), ("Bo", 2, 1), ("Bo", 5, 3), ("Cy", 5, 3)])
  expect chart.rename("Ann", "Zed")
  if each(false, true) { chart = empty.given(recordings_in(chart)) }
  expect told(chart.move_to(4)) == ["Zed from 1 with 7 to 2 with 5", "Bo from 2 with 7 to 3 with 5"]
  expect listed(chart.all()) == "1 Cy 5, 2 Zed 5, 3 Bo 5"
}

test "whoever uses the old name next has none of its entries" {
  var chart = week()
  chart.rename("Ann", "Eve")
  expect chart.record_and_report("Ann", 1, 3)
    == Report { counted: true, old_rank: none, rank: 4, passed: [], fell_behind: [] }
  expect told(chart.move_to(8)) == ["Eve from 1 with 7 to 3 with 2"]
}

test "renaming someone who isn't a member, or a member to its own name, changes nothing" {
  var chart = week()
  expect not chart.rename("Di", "Eve") and not chart.rename("Di", "Bo")
  expect not chart.rename("Bo", "Bo")
  expect chart.all() == week().all() and chart.entries() == week().entries()
}

test "another member's name is refused until that member has dropped out" {
  var chart = week()
  expect chart.rename("Ann", "Bo") fails NameTaken {}
  expect chart.all() == week().all() and chart.entries() == week().entries()
  chart.move_to(9)
  expect chart.rename("Ann", "Bo")
  expect recordings_in(chart) == [("Cy", 4, 3), ("Bo", 2, 3)]
}

test "the queries go by the totals that a move leaves" {
  var chart = Chart<Text>.new(5, 4, :shared_without_gaps, :lower)
    .given([("Ann", -3, 1), ("Bo", 2, 2), ("Cy", 2, 4), ("Ann", 2, 4), ("Di", 6, 3)])
  expect told(chart.move_to(6)) == ["Ann from 1 with -1 to 1 with 2"]
  expect listed(chart.top_with_ties(1)) == "1 Bo 2, 1 Cy 2, 1 Ann 2"
  expect chart.around("Ann", 1, 1).map(rows => listed(rows)) == "1 Cy 2, 1 Ann 2, 2 Di 6"
  expect listed(chart.between(2, 6)) == "1 Bo 2, 1 Cy 2, 1 Ann 2, 2 Di 6"
  expect chart.between(6, 2).is_empty()
}

test "a tie outlasts a crowd that drops out" {
  var chart = Chart<Int>.new(2, 2, :first_come)
    .given(List.filled_by(1_000, member => (member, 7, if member % 250 == 0 { 2 } else { 1 })))
  crowd = chart.move_to(3)
  expect crowd.size == 996 and crowd.all(shift => shift.after is none)
  chart.record(1, 7, 3)
  expect listed(chart.all()) == "1 0 7, 2 250 7, 3 500 7, 4 750 7, 5 1 7"
  expect told(chart.move_to(4)) == [
    "0 from 1 with 7 to out",
    "250 from 2 with 7 to out",
    "500 from 3 with 7 to out",
    "750 from 4 with 7 to out",
  ]
  expect listed(chart.all()) == "1 1 7"
}

test "the limit on amounts follows a rename" {
  var chart = Chart<Text>.new(period: 3, now: 3).given([("Ann", 1, 3), ("Ann", smallest, 3)])
  chart.rename("Ann", "Eve")
  expect chart.record("Eve", 1, 2) fails :too_large
  expect chart.record("Ann", 1, 2)
  expect recordings_in(chart) == [("Ann", 1, 2), ("Eve", -largest, 3)]
}

expect "{Refusal.after_now}" == "an amount can't be recorded at a time after the chart's now"

expect "{Refusal.too_large}"
  == "a member's entries can't add up to over 2^63 - 1, with their signs ignored"

expect "{Refusal.backward}" == "a chart's now can't move backward"
