// The calls whose work test/growth.py counts.
import standings { Better, Standings, Ties }

// In a crowd, everyone is tied but for a few members at each end.
pub type Shape = spread | crowd

// `nothing` only fills the standings, so that the work of filling them can be subtracted.
pub type Call =
  | nothing
  | look_up
  | rank
  | around
  | page
  | top
  | top_with_ties
  | between
  | list_all
  | submit
  | remove
  | rename
  | report_repeat
  | report_short_move
  | report_long_move
  | report_newcomer

const few = 10

// Members are numbered from the worst to the best.
type Contest { board: Standings<Int, Int>, shape: Shape, members: Int }

fn Contest.score_of(self, member: Int) -> Int {
  merit = if @shape == :crowd and few <= member < @members - few { few } else { member }
  if @board.better == :higher { merit } else { -merit }
}

// Returns how many members the report names.
fn Contest.report(edit self, member: Int, score: Int) -> Int {
  report = @board.submit_and_report(member, score)
  report.passed.size + report.fell_behind.size
}

// Makes a call about a member, and leaves the scores as they were. Returns how many rows or members
// it was given, where a single answer counts as one.
fn Contest.make(edit self, call: Call, member: Int) -> Int {
  score = @score_of(member)
  match call {
    :nothing => 0
    :look_up => Int(@board.has(member) and @board.score(member) == score and @board.size() > 0)
    :rank => Int(@board.rank(member) is not none)
    :around => (@board.around(member, 2, 2) else never).size
    :page => @board.page(member, 3).size
    :top => @board.top(3).size
    :top_with_ties => @board.top_with_ties(3).size
    :between => @board.between(score, score).size
    :list_all => @board.all().size
    :submit => Int(@board.submit(member, @score_of(@members)) and @board.submit(member, score))
    :remove => Int(@board.remove(member) is not none and @board.submit(member, score))
    :rename => Int(@board.rename(member, @members) and @board.rename(@members, member))
    :report_repeat => @report(member, score)
    :report_short_move => @report(member, @score_of(member + 2)) + @report(member, score)
    :report_long_move => @report(member, @score_of(@members)) + @report(member, score)
    :report_newcomer => {
      named = @report(@members, score)
      @board.remove(@members)
      named
    }
  }
}

// Fills the standings, and then makes a call about the member who's `percent` of the way up them.
pub fn run(
  call: Call,
  ties: Ties,
  better: Better,
  shape: Shape,
  members: Int,
  percent: Int,
) -> Int {
  var contest = Contest { board: Standings.new(:latest, ties, better), shape, members }
  for member in 0..members { contest.board.submit(member, contest.score_of(member)) }
  contest.make(call, (members - 1) * percent / 100)
}
