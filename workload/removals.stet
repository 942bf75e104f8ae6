// The runs of calls whose work test/growth.py counts, to see who pays for giving memory back.
import standings { Standings, Ties }

// Standings that have lost three quarters of their members are one removal from shrinking.
pub type Shape = fresh | cut_to_a_quarter

// `nothing` only fills the standings, so that the work of filling them can be subtracted.
pub type Call = nothing | update | rename | waver_while_emptying | waver_while_doubling

// Takes the size down by one and back up, twice. Returns how many calls changed something.
fn waver(edit board: Standings<Int, Int>, member: Int) -> Int {
  var calls = 0
  for _ in 0..2 {
    calls += Int(board.remove(member) is not none) + Int(board.submit(member, member))
  }

  calls
}

// Returns how many calls changed something. Only a run of removals may average its work.
fn make(edit board: Standings<Int, Int>, call: Call, member: Int) -> Int {
  members = board.size()
  var calls = 0
  match call {
    :nothing => {}
    :update => calls += Int(board.submit(member, -1))
    :rename => calls += Int(board.rename(member, -1))
    :waver_while_emptying => for n in 0..members {
      leaver = (member + n) % members
      calls += waver(edit board, leaver) + Int(board.remove(leaver) is not none)
    }
    :waver_while_doubling => for newcomer in members..2 * members {
      calls += Int(board.submit(newcomer, newcomer)) + waver(edit board, member)
    }
  }

  calls
}

// Fills the standings, and then starts with the member who's `percent` of the way up them.
pub fn run(call: Call, ties: Ties, shape: Shape, members: Int, percent: Int) -> Int {
  entrants = if shape == :fresh { members } else { 4 * members }
  var board = Standings<Int, Int>.new(:latest, ties)
  for member in 0..entrants { board.submit(member, member) }
  for member in members..entrants { board.remove(member) }
  make(edit board, call, (members - 1) * percent / 100)
}
