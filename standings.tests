import ./helpers { listed }

const nan = 0.0 / 0.0

// Bo got to 7 before Cy did.
fn contest(ties: Ties = :shared_with_gaps) -> Standings<Text, Int> {
  var board = Standings<Text, Int>.new(:latest, ties)
  for (name, score) in [("di", 5), ("bo", 7), ("ann", 9), ("cy", 7)] { board.submit(name, score) }
  board
}

fn ranks(board: Standings<Text, Int>) -> List<Int> {
  ["ann", "bo", "cy", "di"].filter_map(name => board.rank(name))
}

test "the latest score counts, even if it's worse" {
  var board = Standings<Text, Int>.new(:latest)
  expect board.submit("ann", 50) and board.submit("ann", 30)
  expect not board.submit("ann", 30)
  expect board.score("ann") == 30 and board.size() == 1
}

test "the best score counts, whichever way is better" {
  (better, best) = each((Better.higher, 70), (Better.lower, 30))
  var board = Standings<Text, Int>.new(:best, better: better)
  for score in [50, 70, 30, 60] { board.submit("ann", score) }
  expect board.score("ann") == best
}

test "a removed member starts afresh" {
  var board = Standings<Text, Int>.new(:best)
  board.submit("ann", 50)
  expect board.remove("ann") == 50
  expect board.remove("ann") is none and not board.has("ann") and board.size() == 0
  board.submit("ann", 10)
  expect board.score("ann") == 10
}

test "a tie outlasts a cut that gives memory back" {
  var board = Standings<Int, Int>.new(:latest, :first_come)
  for member in 0..20_000 { board.submit(member, 7) }
  for member in 0..20_000 {
    if member % 2_000 != 0 { board.remove(member) }
  }

  board.submit(1, 7)
  expect board.size() == 11 and board.rank(1) == 11
  for place in 0..10 { expect board.rank(place * 2_000) == place + 1 }
}

test "NaN is refused, and changes nothing" {
  var board = Standings<Text, F64>.new(each(Keep.all))
  board.submit("ann", 1.5)
  expect board.submit(each("ann", "bo"), nan) fails Incomparable {}
  expect board.submit_and_report("ann", nan) fails Incomparable {}
  expect board.score("ann") == 1.5 and board.size() == 1
}

test "NaN is refused inside a larger score too" {
  var board = Standings<Text, (Int, F64)>.new(:latest)
  expect board.submit("ann", (1, nan)) fails Incomparable {}
}

test "in a list of floats, NaN is refused and the two zeros tie" {
  var board = Standings<Int, List<F64>>.new(:latest, :shared_without_gaps)
  expect board.submit(0, [1.0, nan]) fails Incomparable {}
  board.submit(1, [0.0, 1.0])
  board.submit(2, [-0.0, 1.0])
  board.submit(3, [-0.0, 2.0])
  expect board.all().map(row => (row.rank, row.member)) == [(1, 3), (2, 1), (2, 2)]
}

test "by default, higher is better and ties share a rank with gaps" {
  board = Standings<Text, Int>.new(:latest)
  expect board.ties == :shared_with_gaps and board.better == :higher
}

expect ranks(contest(:shared_with_gaps)) == [1, 2, 2, 4]
expect ranks(contest(:shared_without_gaps)) == [1, 2, 2, 3]
expect ranks(contest(:first_come)) == [1, 2, 3, 4]
expect contest().rank("nobody") is none

test "repeating a score keeps a member's place, and coming back to it doesn't" {
  var board = contest(:first_come)
  board.submit("bo", 7)
  expect ranks(board) == [1, 2, 3, 4]
  board.submit("bo", 8)
  board.submit("bo", 7)
  expect ranks(board) == [1, 3, 2, 4]
}

test "without gaps, a score takes up a rank until its last holder leaves" {
  var board = contest(:shared_without_gaps)
  board.remove("bo")
  expect board.rank("di") == 3
  board.submit("cy", 9)
  expect board.rank("di") == 2
}

test "the two zeros tie, and the infinities are at the ends" {
  var board = Standings<Int, F64>.new(:latest, :shared_without_gaps)
  for member, score in [-F64.infinity(), -0.0, 0.0, F64.infinity()] { board.submit(member, score) }
  expect [0, 1, 2, 3].filter_map(member => board.rank(member)) == [3, 2, 2, 1]
  board.remove(1)
  board.remove(2)
  expect board.rank(0) == 2
}

expect listed(contest().all()) == "1 ann 9, 2 bo 7, 2 cy 7, 4 di 5"
expect listed(contest().top(2)) == "1 ann 9, 2 bo 7"
expect listed(contest().top_with_ties(2)) == "1 ann 9, 2 bo 7, 2 cy 7"
expect listed(contest(:first_come).top_with_ties(2)) == "1 ann 9, 2 bo 7, 3 cy 7"
expect contest().top_with_ties(0).is_empty()

test "a page that starts inside a tied group has that group's rank" {
  expect listed(contest(:shared_with_gaps).page(2, 5)) == "2 cy 7, 4 di 5"
  expect listed(contest(:shared_without_gaps).page(2, 5)) == "2 cy 7, 3 di 5"
}

test "submitting a listing in order rebuilds the standings, with ties in the same order" {
  board = contest(each(Ties.all))
  var rebuilt = Standings<Text, Int>.new(board.keep, board.ties, board.better)
  for row in board.all() { rebuilt.submit(row.member, row.score) }
  expect rebuilt.all() == board.all()
}

expect contest().around("cy", 1, 1).map(rows => listed(rows)) == "2 bo 7, 2 cy 7, 4 di 5"
expect contest().around("ann", 2, 1).map(rows => listed(rows)) == "1 ann 9, 2 bo 7"
expect contest().around("nobody", 1, 1) is none
expect listed(contest().between(5, 7)) == "2 bo 7, 2 cy 7, 4 di 5"
expect contest().between(7, 5).is_empty()

test "a count may be as large as any Int" {
  board = contest()
  huge = each(Size.largest(), Size.largest() + 1, Int.max_value())
  expect board.top(huge) == board.all() and board.top_with_ties(huge) == board.all()
  expect listed(board.page(1, huge)) == "2 bo 7, 2 cy 7, 4 di 5"
  expect board.page(huge, huge).is_empty()
  expect board.around("cy", huge, huge) == board.all()
}

test "a band is given from low to high even when lower is better" {
  var laps = Standings<Text, Duration>.new(:best, better: :lower)
  for (name, time) in [("ann", 62s), ("bo", 59s), ("cy", 75s)] { laps.submit(name, time) }
  expect laps.between(59s, 70s).map(row => row.member) == ["bo", "ann"]
}

test "NaN can't be the end of a band" {
  board = Standings<Text, F64>.new(:latest)
  expect board.between(nan, 1.0) fails Incomparable {}
  expect board.between(1.0, nan) fails Incomparable {}
}

test "a rise reports who was passed, and a fall who got ahead" {
  var board = contest()
  expect board.submit_and_report("di", 8)
    == Report { counted: true, old_rank: 4, rank: 2, passed: ["bo", "cy"], fell_behind: [] }
  expect board.submit_and_report("ann", 0)
    == Report { counted: true, old_rank: 1, rank: 4, passed: [], fell_behind: ["di", "bo", "cy"] }
}

test "drawing level passes nobody, and pulling out of a tie does" {
  var board = contest(each(:shared_with_gaps, :shared_without_gaps))
  expect board.submit_and_report("di", 7).passed.is_empty()
  expect board.submit_and_report("di", 8).passed == ["bo", "cy"]
  expect board.submit_and_report("di", 7).fell_behind.is_empty()
  expect board.submit_and_report("di", 6).fell_behind == ["bo", "cy"]
}

test "under first-come ranking, dropping to a score falls behind those who hold it" {
  var board = contest(:first_come)
  expect board.submit_and_report("ann", 7).fell_behind == ["bo", "cy"]
}

test "a newcomer passes everyone below it, and falls behind nobody" {
  var board = contest()
  expect board.submit_and_report("ed", 7)
    == Report { counted: true, old_rank: none, rank: 2, passed: ["di"], fell_behind: [] }
}

test "a score that doesn't count overtakes nobody" {
  var board = Standings<Text, Int>.new(:best)
  board.submit("ann", 9)
  board.submit("bo", 7)
  expect board.submit_and_report("ann", 1)
    == Report { counted: false, old_rank: 1, rank: 1, passed: [], fell_behind: [] }
}

fn Standings.given(self, scores: [(Member, Score)]) -> Standings<Member, Score> {
  var board = copy self
  for (member, score) in scores { board.submit(member, score) }
  board
}

test "a renamed member keeps its place in the middle of a tie" {
  var board = Standings<Text, Int>.new(:latest, :first_come)
    .given([("Ann", 7), ("Bo", 7), ("Cy", 7), ("Di", 9)])
  expect board.rename("Bo", "Zed")
  expect listed(board.all()) == "1 Di 9, 2 Ann 7, 3 Zed 7, 4 Cy 7"
  expect board.rank("Bo") is none and board.size() == 4
  expect board.rename("Zed", "Bo")
  expect listed(board.all()) == "1 Di 9, 2 Ann 7, 3 Bo 7, 4 Cy 7"
}

test "a renamed member's best lap still stands" {
  var laps = Standings<Text, Int>.new(:best, :shared_without_gaps, :lower)
    .given([("Ann", 50), ("Bo", 60), ("Cy", 60)])
  expect laps.rename("Ann", "Eve")
  expect not laps.submit("Eve", 55)
  expect laps.submit_and_report("Cy", 40)
    == Report { counted: true, old_rank: 2, rank: 1, passed: ["Eve", "Bo"], fell_behind: [] }
  expect listed(laps.all()) == "1 Cy 40, 2 Eve 50, 3 Bo 60"
}

test "whoever uses the old name next is a newcomer" {
  var board = Standings<Text, Int>.new(:latest).given([("Ann", 5), ("Bo", 3)])
  expect board.rename("Ann", "Eve")
  expect board.submit_and_report("Ann", 5)
    == Report { counted: true, old_rank: none, rank: 1, passed: ["Bo"], fell_behind: [] }
  expect listed(board.all()) == "1 Eve 5, 1 Ann 5, 3 Bo 3"
}

test "renaming someone who isn't a member changes nothing, whatever the new name is" {
  var board = Standings<Text, Int>.new(:latest).given([("Ann", 5)])
  expect not board.rename("Bo", each("Cy", "Bo", "Ann"))
  expect listed(board.all()) == "1 Ann 5"
}

test "renaming a member to its own name changes nothing" {
  var board = contest()
  expect not board.rename("bo", "bo")
  expect board.all() == contest().all()
}

test "another member's name is refused until that member has gone" {
  var board = contest()
  expect board.rename("bo", "ann") fails NameTaken {}
  expect board.all() == contest().all()
  board.remove("ann")
  expect board.rename("bo", "ann")
  expect listed(board.all()) == "1 ann 7, 1 cy 7, 3 di 5"
}

test "a name is any value of the members' type, even none or an empty text" {
  var board = Standings<Text?, Int>.new(:latest)
  board.submit("Ann", 5)
  expect board.rename("Ann", none) and board.score(none) == 5
  expect board.rename(none, "") and board.score("") == 5 and board.size() == 1
}

test "a top list counts members, and not ranks" {
  board = Standings<Text, Int>.new(:latest, :shared_without_gaps)
    .given([("Ann", 9), ("Bo", 9), ("Cy", 7), ("Di", 7), ("Ed", 5)])
  expect listed(board.top_with_ties(3)) == "1 Ann 9, 1 Bo 9, 2 Cy 7, 2 Di 7"
  expect board.rank("Ed") == 3
}

test "the other zero is a repeat" {
  var board = Standings<Text, F64>.new(:latest, :first_come).given([("Ann", 0.0), ("Bo", 0.0)])
  expect not board.submit("Ann", -0.0)
  expect board.rank("Ann") == 1 and board.score("Ann")?.bits() == 0
}

test "a copy goes its own way" {
  var board = Standings<Int, Int>.new(:latest).given(List.filled_by(100, n => (n, n)))
  var twin = copy board
  for member in 0..98 { board.remove(member) }
  board.rename(99, 100)
  expect listed(board.all()) == "1 100 99, 2 98 98"
  expect twin.size() == 100 and twin.rank(99) == 1
  expect twin.submit_and_report(0, 2)
    == Report { counted: true, old_rank: 100, rank: 98, passed: [1], fell_behind: [] }
}

expect "{Incomparable {}}" == "a score can't be compared with others, as it isn't equal to itself"
expect "{NameTaken {}}" == "a member can't be renamed, as another member has the new name"
