// A program that uses the package: an arcade's high scores, which says who has been overtaken.
import standings { Standing, Standings }

fn print_rows(title: Str, rows: [Standing<Text, Int>]) {
  Console.print(title)
  for row in rows { Console.print("  {row.rank}. {row.member} {row.score}") }
}

fn main() {
  var board = Standings<Text, Int>.new(:best, :shared_with_gaps)
  for (player, score) in [("Ann", 900), ("Bo", 700), ("Cy", 700), ("Di", 500), ("Ed", 300)] {
    board.submit(player, score)
  }

  print_rows("Top two, with ties", board.top_with_ties(2))

  for (player, score) in [("Di", 800), ("Ann", 100)] {
    report = board.submit_and_report(player, score)
    if report.counted {
      Console.print("{player} scores {score}, and is now number {report.rank}")
    } else {
      Console.print("{player} scores {score}, which isn't a personal best")
    }

    for rival in report.passed { Console.print("  {rival} has been overtaken") }
  }

  if board.around("Bo", 1, 1) is some(rows) { print_rows("Around Bo", rows) }
  print_rows("From 300 to 700", board.between(300, 700))
}
