#!/bin/sh
# Adds the package to a new program, as README.md says to, and releases and runs four versions of
# that program. A release can be refused over a user's own score type when every test and proof
# here passes, so the last two are written below, where the package's own checks don't see them.
set -eu

. test/scratch.sh

# A release that had repeated the package's proofs would have saved the longest of them.
expect_no_proofs() {
  if [ -e proofs/found ]; then
    echo "a program with no claims of its own had to repeat the package's proofs" >&2
    exit 1
  fi
}

# Prints one of README.md's fenced blocks, given its language and its number among those.
readme_block() {
  awk -v opening="\`\`\`$1" -v wanted="$2" '
    /^```/ { is_inside = $0 == opening && ++seen == wanted; next }
    is_inside
  ' "$package/README.md"
}

mkdir "$scratch/app"
cd "$scratch/app"
readme_block sh 1 | sed 's|/path/to/standings|"$1"|' | sh -es "$package"

# Each example has to print what README.md says, both when it's released and when it's run.
for example in 1 2; do
  expected=$(readme_block text "$example")
  readme_block stet "$example" | expect_output "$expected"
  expect_no_proofs
  sh -ec "$(readme_block sh 2)" > "$scratch/ran"
  printf '%s\n' "$expected" | diff -u - "$scratch/ran"
done

expected=$(
  echo 'chart: true true true shop+home shop shop home shop+home home'
  for name in Decimal record Duration list 'list of floats' tuple Text; do
    echo "$name: bca true true 1d2b2c3a 1d2b 1d2b2c 2c 2c3a 2b2c3a"
  done
)

expect_output "$expected" << 'END'
import acme/standings { Standings }
import acme/standings/chart { Chart }

// A careful user asks for this, and it mustn't bring the package's proofs with it.
must only panic explicitly

type Usd = Decimal(2)

data Medals { gold: Int, silver: Int }

Medals is Ordered

// Makes every call, since only the functions that a program reaches are built for its types.
fn try_scores<Score: Ordered + Copy + Owned>(name: Str, low: Score, middle: Score, high: Score) {
  var board = Standings<Text, Score>.new(:best, :shared_without_gaps)
  for (member, score) in [("a", low), ("z", middle), ("c", middle), ("d", low), ("e", high)] {
    board.submit(member, score)
  }

  board.rename("z", "b")
  passed = board.submit_and_report("d", high).passed.join("")
  was_removed = board.remove("e") == high and not board.has("e")
  listings = [
    board.all(),
    board.top(2),
    board.top_with_ties(2),
    board.page(2, 1),
    board.around("a", 1, 1) else [],
    board.between(low, middle),
  ]

  shown = listings.map(rows => rows.map(row => "{row.rank}{row.member}").join(""))
  is_found = board.size() == 4 and board.score("d") == high and board.rank("a") == 3
  Console.print("{name}: {passed} {was_removed} {is_found} {shown.join(" ")}")
}

data Page { site: Text, number: Int }

fn try_chart() {
  (home, shop) = (Page { site: "home", number: 1 }, Page { site: "shop", number: 2 })
  var hits = Chart<Page>.new(period: 60, now: 30, ties: :first_come)
  hits.record(shop, 5, 10)
  hits.rename(shop, home)
  hits.record(home, 1, 30)
  passed = hits.record_and_report(shop, 7, 20)?.passed == [home]
  is_found = hits.size() == 2 and hits.has(home) and hits.score(home) == 6 and hits.rank(home) == 2
  listings = [
    hits.all(),
    hits.top(1),
    hits.top_with_ties(1),
    hits.page(1, 1),
    hits.around(home, 1, 1) else [],
    hits.between(0, 6),
  ]

  shown = listings.map(rows => rows.map(row => row.member.site).join("+")).join(" ")
  has_aged = hits.move_to(80).size == 2 and hits.entries().size == 1 and hits.remove(home) == 1
  Console.print("chart: {passed} {is_found} {has_aged} {shown}")
}

fn main() {
  try_chart()
  try_scores<Usd>("Decimal", -0.01, 9.99, 10.00)
  try_scores(
    "record",
    Medals { gold: 0, silver: 9 },
    Medals { gold: 1, silver: 0 },
    Medals { gold: 1, silver: 1 },
  )

  try_scores<Duration>("Duration", 900ms, 59s, 1m)
  try_scores<List<Int>>("list", [], [1, 9], [2])
  try_scores<List<F32>>("list of floats", [0.5], [0.5, 0.0], [1.5])
  try_scores<(Int, F64)>("tuple", (1, 9.5), (2, 0.5), (2, 1.5))
  try_scores<Text>("Text", "", "ab", "b")
}
END

expect_no_proofs

expect_output '[2, 1, 10] [3, 1, 10] [3, 12]' << 'END'
import acme/standings { Standings }
import acme/standings/chart { Chart }

// A claim that relies on the package has its proofs repeated, for this program's types.
fn podium<Score: Ordered + Copy + Owned>(scores: [Score]) -> List<Int> {
  claim if succeeds { result.size <= 3 }

  var board = Standings<Int, Score>.new(:best)
  for member, score in scores { board.submit(member, score) }
  board.rename(0, 10)
  board.top(3).map(row => row.member)
}

data Page { site: Text, number: Int }

fn busiest(pages: [Page]) -> List<Int> {
  claim if succeeds { result.size <= 3 }

  var hits = Chart<Page>.new(period: 3, now: 0)
  for time, page in pages {
    hits.move_to(time)
    hits.record(page, 1, time)
  }

  hits.rename(Page { site: "home", number: 2 }, Page { site: "shop", number: 12 })
  hits.top(3).map(row => row.member.number)
}

fn main() {
  pages = busiest([1, 1, 2, 3, 3].map(number => Page { site: "home", number }))
  medals = podium<[Int; 3]>([[0, 9, 9], [1, 0, 0], [1, 0, 2], [0, 0, 1]])
  jumps = podium<List<F32>>([[8.5], [8.5, 7.0], [7.5, 7.5], [9.0]])
  Console.print("{medals} {jumps} {pages}")
}
END
