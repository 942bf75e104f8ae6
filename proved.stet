// This file is only here for the proofs, and the package's users can't import it. A generic
// function is proved for the types that it's called with, so this calls each one with several.
import ./standings { Standings }

// This covers the modules that are imported here. If it were in standings.stet, or if that had a
// `proved require`, each user's build would have to repeat the proofs for its own type of score,
// and for some, such as a list of floats, it can't.
must only panic explicitly

fn call_everything<Member: Key + Copy + Owned, Score: Ordered + Copy + Owned>(
  member: Member,
  score: Score,
) {
  var board = Standings<Member, Score>.new(:latest)
  board.submit(member, score)
  _ = board.rank(member)
  _ = (board.all(), board.top(3), board.top_with_ties(3), board.page(3, 3))
  _ = (board.around(member, 3, 3), board.between(score, score))
  _ = board.submit_and_report(member, score)
  board.remove(member)
}

pub fn with_whole_numbers(member: Text, score: Int) { call_everything(member, score) }

pub fn with_floats(member: Text, score: F64) { call_everything(member, score) }

pub fn with_pairs(member: Int, score: (Int, Int)) { call_everything(member, score) }

pub fn with_texts(member: Int, score: Text) { call_everything(member, score) }
