// The histories of standings whose memory test/memory.py measures. Each leaves few members.
import standings { Standings, Ties }

// A crowd comes and goes in different ways, or else newcomers pass through one at a time.
pub type History =
  | worst_leave
  | best_leave
  | tie_leaves
  | everyone_leaves
  | busy_crowd_leaves
  | crowd_returns
  | updating
  | removing
  | renaming

const few = 10

// Only the peak of memory can be measured. With this many boards kept, that's mostly what they're
// left holding, and not the crowd that one of them has for a moment.
const boards = 200

fn after(history: History, ties: Ties, calls: Int) -> Standings<Int, Int> {
  var board = Standings<Int, Int>.new(:latest, ties)
  for member in 0..few { board.submit(member, 0) }
  match history {
    :worst_leave => host_crowd(edit board, calls, member => -member)
    :best_leave => host_crowd(edit board, calls, member => member)
    :tie_leaves => host_crowd(edit board, calls, _ => 0)
    :everyone_leaves => {
      host_crowd(edit board, calls, member => member)
      for member in 0..few { board.remove(member) }
      for member in 0..few { board.submit(member, 0) }
    }
    :busy_crowd_leaves => {
      for member in few..calls { board.submit(member, member) }
      for member in few..calls {
        _ = board.submit_and_report(member, member + 1)
        board.rename(member, -member)
        board.remove(-member)
      }
    }
    :crowd_returns => for crowd in [calls, few, calls / 2] {
      host_crowd(edit board, crowd, member => member)
    }
    :updating => for n in 0..calls { board.submit(n % few, n) }
    :removing => for n in 0..calls {
      board.submit(few + n, n)
      board.remove(n)
    }
    :renaming => for n in 0..calls { board.rename(n, few + n) }
  }

  board
}

fn host_crowd(edit board: Standings<Int, Int>, crowd: Int, score_of: fn(Int) -> Int) {
  for member in few..few + crowd { board.submit(member, score_of(member)) }
  for member in few..few + crowd { board.remove(member) }
}

// Returns how many members the boards are left with.
pub fn run(history: History, ties: Ties, calls: Int) -> Int {
  List.filled_by(boards, _ => after(history, ties, calls)).sum(board => board.size())
}
