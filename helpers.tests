// Helpers that the tests of standings and of charts share.
import ./standings { Standing }

// Shows each row's rank, member and score, as in "1 Ann 9, 2 Bo 7".
pub fn listed<Member: Shown>(rows: [Standing<Member, Int>]) -> Text {
  rows.map(row => "{row.rank} {row.member} {row.score}").join(", ")
}
