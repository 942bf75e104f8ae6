#!/bin/sh
# Publishes the package to a scratch folder. A program that trusts a published version only assumes
# its claims if each is proved for every importer, or excused. Run it from the package's folder.
set -eu

. test/scratch.sh

publish() {
  status=0
  stet publish "$scratch/host" standings "$@" > "$scratch/log" 2>&1 || status=$?
  cat "$scratch/log"
  [ "$status" = 0 ]

  if grep -q -e 'warning: not-assumed' -e 'will have to prove' "$scratch/log"; then
    echo "programs that trust the package would have to repeat its proofs" >&2
    exit 1
  fi
}

# Publishing writes package.proved beside the source, so this works on a copy, git's files and all.
cp -R "$package" "$scratch/standings"
cd "$scratch/standings"
publish 1.0.0

# What that left behind mustn't block the next version, as it would if git ignored it.
echo '// This is the next version.' >> standings.stet
publish 1.0.1

enter_new_program
echo "source acme $scratch/host" >> package.stet
stet add acme/standings 1.0.1
sed 's|^package acme/standings .*|& trusted|' package.stet > trusting
mv trusting package.stet

# The proofs can't be repeated for this type of score, so this only releases if they're assumed.
expect_output 1 << 'END'
import acme/standings { Standings }

fn larger(a: Int, b: Int) -> Int {
  claim result >= a

  max(a, b)
}

fn main() {
  var board = Standings<Text, [[[F64; 2]; 2]; 2]>.new(:best)
  board.submit("Ann", [[[1.0; 2]; 2]; 2])
  Console.print("{larger(0, board.size())}")
}
END

# A claim may rest on a trusted version's, if the program only renames and asks.
expect_output 0 << 'END'
import acme/standings { Standings }
import acme/standings/chart { Chart }

fn podium() -> Int {
  claim if succeeds { result <= 3 }

  var board = Standings<Int, Int>.new(:best), sales = Chart<Int>.new(period: 3, now: 0)
  board.rename(1, 2)
  min(board.top(3).size, sales.size())
}

fn main() { Console.print("{podium()}") }
END
