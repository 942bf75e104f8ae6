#!/bin/sh
# Releases and runs programs whose scores have floats in arrays or lists. Each makes its release
# repeat the package's proofs for its own type of score. Run it from the package's folder.
set -eu

. test/scratch.sh
enter_program_with_package

larger='fn larger(a: Int, b: Int) -> Int {
  claim result >= a

  max(a, b)
}'

# This and the next take a type of score, and a value of it.
with_unrelated_claim() {
  expect_output 2 1 << END
import acme/standings { Standings }

$larger

fn main() {
  Console.print("{larger(1, 2)}")
  var board = Standings<Text, $1>.new(:best)
  board.submit("Ann", $2)
  Console.print("{board.size()}")
}
END
}

with_claim_on_podium() {
  expect_output 1 << END
import acme/standings { Standings }

fn podium(score: $1) -> Int {
  claim if succeeds { result <= 3 }

  var board = Standings<Text, $1>.new(:best)
  board.submit("Ann", score)
  board.top(3).size
}

fn main() { Console.print("{podium($2)}") }
END
}

with_each_claim() {
  with_unrelated_claim "$@"
  with_claim_on_podium "$@"
}

with_each_claim '[F64; 3]' '[1.0, 2.0, 3.0]'
with_claim_on_podium '[F32; 3]' '[1.0, 2.0, 3.0]'
with_each_claim '[[F64; 2]; 2]' '[[1.0, 2.0], [3.0, 4.0]]'
with_each_claim 'List<[F64; 2]>' '[[1.0, 2.0]]'
with_each_claim 'List<List<F64>>' '[[1.0, 2.0], [3.0]]'

# This has no claim, but only the package's claims show that the index is in range.
expect_output 'gold Ann' << 'END'
import acme/standings { Standings }

must only panic explicitly

fn main() {
  var board = Standings<Text, [F64; 3]>.new(:best)
  board.submit("Ann", [1.0, 2.0, 3.0])
  medals = ["gold", "silver", "bronze"]
  for i, row in board.top(3) { Console.print("{medals[i]} {row.member}") }
}
END

expect_output 2 '1 Bo, 2 Ann, 2 Cy, 3 Di' '1 Ann, 1 Cy, 2 Di' << END
import acme/standings { Standings }

$larger

fn show(board: Standings<Text, [F64; 3]>) {
  Console.print(board.all().map(row => "{row.rank} {row.member}").join(", "))
}

fn main() {
  Console.print("{larger(1, 2)}")
  var board = Standings<Text, [F64; 3]>.new(:best, :shared_without_gaps)
  board.submit("Ann", [9.5, 9.0, 8.0])
  board.submit("Bo", [9.5, 9.0, 8.5])
  board.submit("Cy", [9.5, 9.0, 8.0])
  board.submit("Di", [9.0, 10.0, 10.0])
  show(board)
  board.remove("Bo")
  show(board)
}
END
