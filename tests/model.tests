// Compares the package with a slow model that's written from SPEC.md, and shares no code with it.
import random
import standings { Better, Keep, NameTaken, Report, Standing, Standings, Ties }

// There are few members and scores, so that updates and ties are common.
type Member = Int where 0 <= it < 8
type Score = Int where 0 <= it < 5
type Step = submit(Member, Score) | report(Member, Score) | remove(Member) | rename(Member, Member)

// The scores are in the order that they were reached.
type Model { keep: Keep, ties: Ties, better: Better, scores: List<(Int, Int)> = [] }

// A score as a number for which more is always better.
fn Model.merit(self, score: Int) -> Int {
  if @better == :higher { score } else { -score }
}

fn Model.score(self, member: Int) -> Int? { @scores.first_where(((who, _)) => who == member)?.1 }

// A stable sort leaves equal scores in the order that they were reached.
fn Model.best_first(self) -> List<(Int, Int)> { @scores.sorted_by(((_, score)) => -@merit(score)) }

fn Model.rank(self, member: Int) -> Int? {
  own = try @score(member)
  better_scores = @scores.map(((_, score)) => score).filter(score => @merit(score) > @merit(own))
  1 + match @ties {
    :shared_with_gaps => better_scores.size
    :shared_without_gaps => Set.of(better_scores).size
    :first_come => try @best_first().find((member, own))
  }
}

fn Model.rows(self) -> List<Standing<Int, Int>> {
  @best_first().map(((member, score)) => Standing { rank: @rank(member) else never, member, score })
}

fn Model.remove(edit self, member: Int) -> Int? {
  score = @score(member)
  @scores.retain(((who, _)) => who != member)
  score
}

fn Model.submit(edit self, member: Int, score: Int) -> Bool {
  if @score(member) is some(held) {
    if held == score or (@keep == :best and @merit(held) > @merit(score)) { return false }
  }

  _ = @remove(member)
  @scores.push((member, score))
  true
}

// Returns none if two members would then have the same name.
fn Model.renamed(self, member: Int, new_name: Int) -> Model? {
  scores = @scores.map(((who, score)) => (if who == member { new_name } else { who }, score))
  if scores.count(((who, _)) => who == new_name) > 1 { return none }
  Model { ..self, scores }
}

fn Model.outranks(self, member: Int, other: Int) -> Bool {
  @rank(member) is some(own) and @rank(other) is some(theirs) and own < theirs
}

// Compares the member's rank with each other's, before and after.
fn Model.submit_and_report(edit self, member: Int, score: Int) -> Report<Int> {
  before = copy self
  counted = @submit(member, score)
  old_rank = before.rank(member)
  everyone = @best_first().map(((who, _)) => who)
  Report {
    counted,
    old_rank,
    rank: @rank(member) else never,
    passed: everyone.filter(
      other => @outranks(member, other) and not before.outranks(member, other)
    ),
    fell_behind: everyone.filter(
      other => old_rank is not none
        and @outranks(other, member)
        and not before.outranks(other, member)
    ),
  }
}

fn rename_both(edit board: Standings<Int, Int>, edit model: Model, member: Int, new_name: Int) {
  if model.renamed(member, new_name) is some(renamed) {
    expect board.rename(member, new_name) == (renamed != model)
    model = renamed
  } else {
    expect board.rename(member, new_name) fails NameTaken {}
  }
}

fn take_step(edit board: Standings<Int, Int>, edit model: Model, step: Step) {
  match step {
    :submit(member, score) => expect board.submit(member, score) == model.submit(member, score)
    :report(member, score) => {
      expect board.submit_and_report(member, score) == model.submit_and_report(member, score)
    }
    :remove(member) => expect board.remove(member) == model.remove(member)
    :rename(member, new_name) => rename_both(edit board, edit model, member, new_name)
  }
}

fn expect_same_member(board: Standings<Int, Int>, model: Model, member: Int) {
  expect board.score(member) == model.score(member)
  expect board.rank(member) == model.rank(member)
  expect board.has(member) == (model.score(member) is not none)

  rows = model.rows()
  at = rows.find_where(row => row.member == member)
  for (above, below) in [(0, 0), (1, 2), (9, 1), (0, 9)] {
    expect board.around(member, above, below)
      == at.map(i => rows[..i].last_items(above) + rows[i..].first_items(below + 1))
  }
}

fn expect_same_listings(board: Standings<Int, Int>, rows: [Standing<Int, Int>]) {
  expect board.all() == rows
  for count in 0..=rows.size + 1 {
    top = rows.first_items(count)
    expect board.top(count) == top
    expect board.top_with_ties(count)
      == rows.filter(row => top.any(kept => kept.score == row.score))
    expect board.page(count, 3) == rows[top.size..].first_items(3)
  }

  for low in -1..=5 {
    for high in -1..=5 {
      expect board.between(low, high) == rows.filter(row => low <= row.score <= high)
    }
  }
}

fn expect_same(board: Standings<Int, Int>, model: Model) {
  expect board.size() == model.scores.size
  expect_same_listings(board, model.rows())
  for member in 0..8 { expect_same_member(board, model, member) }
}

test "every query agrees with the model after every step" (
  keep: Keep,
  ties: Ties,
  better: Better,
  steps: List<Step>,
) {
  var board = Standings<Int, Int>.new(keep, ties, better), model = Model { keep, ties, better }
  for step in steps {
    take_step(edit board, edit model, step)
    expect_same(board, model)
  }
}

fn rebuilt(board: Standings<Int, Int>) -> Standings<Int, Int> {
  var fresh = Standings<Int, Int>.new(board.keep, board.ties, board.better)
  for row in board.all() { fresh.submit(row.member, row.score) }
  fresh
}

// The model isn't rebuilt, so it still knows the order in which every score was really reached.
test "standings that are rebuilt from their listing go on as the old ones would" (
  keep: Keep,
  ties: Ties,
  better: Better,
  before: List<Step>,
  after: List<Step>,
) {
  var board = Standings<Int, Int>.new(keep, ties, better), model = Model { keep, ties, better }
  for step in before { take_step(edit board, edit model, step) }
  board = rebuilt(board)
  expect_same(board, model)
  for step in after {
    take_step(edit board, edit model, step)
    expect_same(board, model)
  }
}

// Generated histories are short and have few members, so their trees are shallow.
test "a long contest that's rebuilt now and then agrees with the model, under every rule" {
  (keep, ties, better) = (each(Keep.all), each(Ties.all), each(Better.all))
  var board = Standings<Int, Int>.new(keep, ties, better), model = Model { keep, ties, better }
  var rng = random.new(1)
  for _ in 0..5 {
    for _ in 0..80 {
      (member, score) = (rng.below(60), rng.below(25))
      if rng.below(5) == 0 {
        expect board.remove(member) == model.remove(member)
      } else {
        expect board.submit_and_report(member, score) == model.submit_and_report(member, score)
      }

      rename_both(edit board, edit model, rng.below(60), rng.below(60))
    }

    expect board.all() == model.rows()
    board = rebuilt(board)
    expect board.all() == model.rows()
  }
}

// Standings give memory back as they empty, which the histories above seldom get to.
test "a contest that's emptied and filled again agrees with the model, under every rule" {
  (keep, ties, better) = (each(Keep.all), each(Ties.all), each(Better.all))
  var board = Standings<Int, Int>.new(keep, ties, better), model = Model { keep, ties, better }
  var rng = random.new(1), members = List.filled_by(40, member => member)
  for finalists in [2, 0, 7] {
    for member in members {
      score = rng.below(5)
      expect board.submit(member, score) == model.submit(member, score)
    }

    rng.shuffle(edit members)
    for member in members[finalists..] {
      expect board.remove(member) == model.remove(member)
      rows = model.rows()
      expect board.all() == rows
      expect rows.all(row => board.rank(row.member) == row.rank)
    }
  }
}
