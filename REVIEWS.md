# Reviews

## 2027-01-07, after renaming was added (0612c52)
No bug was found. One gap is for the owner to decide.

### For the owner
**A program with a proved claim can't be released if its scores are an array of three floats,** such as three judges' marks. README.md says that other types aren't proved here, so this isn't counted as a bug. But it named only `List<List<F64>>` as failing, and SPEC.md offers scores of any ordered type. Should these work too? Add the package to a new program, and run `stet release` on this:

```stet
import acme/standings { Standings }

fn podium(score: [F64; 3]) -> Int {
  claim if succeeds { result <= 3 }

  var board = Standings<Text, [F64; 3]>.new(:best)
  board.submit("Ann", score)
  board.top(3).size
}

fn main() { Console.print("{podium([1.0, 2.0, 3.0])}") }
```

- The claim is true, but the release fails with "2 claims aren't proved", at the package's proofs/standings.stet:61 and standings.stet:72. It also fails if the function returns `min(board.size(), 3)`, which meets the claim whatever the package answers.
- Such a claim also fails with `[F32; 3]`, `[[F64; 2]; 2]`, `List<[F64; 2]>` and `List<List<F64>>`.
- The program releases and prints 1 with a `tested claim`, or with no claim. It also releases as it is with `(F64, F64, F64)`, `List<F64>` or `[F64; 2]`.

### What was tried
All of it was from programs that add the package, as a user's would.
- **Answers.** 1.6 million calls in 4,000 histories agreed with a new model in Python. They made every call on standings and charts, under every rule, with large ties, restores, and renames to free, taken, reused and unchanged names. Scores, amounts, times, periods and counts went to the ends of Int. Names included empty text, NUL and two spellings of "é".
- **Types.** 14 pairs of member and score types ranked as the same order of Ints does. They included variants, optionals, records, nested lists, Box, Frozen, dates and `()`, with both zeros, the infinities and a NaN inside a larger score.
- **A caller's habits.** Passing a board's own score or member back to it, renaming in a loop over `all()`, keeping a copy across a rename, and writing rows and entries as JSON all worked. A period below 1 and a negative count panic, as README.md says.
- **Time.** Adding and renaming took under 1 µs on 300,000 members, with names chosen to hash alike. Renames at sizes around a hash table's growth, and removals around its shrinking, took under 2 µs. A member with 300,000 entries was renamed as fast as one with 1,000. test/million.stet's times were close to README.md's.
- **Memory.** A rolling chart with renames and removals peaked at 14 MB, after 10,000 ticks and after 3 million.
- **A user's claim** was released with nine other types of score, including records with floats, `List<(Int, F64)>` and `List<List<Int>>`.
- **What's called proved.** Each line was read against its claims. In a scratch copy, making `Chart.rank` one too low left every claim proved, though a move then reports wrong ranks. So the ranks in a move's report are only proved to be what `rank` gives.

## 2027-01-07, a second review of the same code (2572e25)
One bug was found, which stops a release and gives no wrong answer. Three gaps are for the owner to decide.

### Bug: with `[F64; 3]` scores, a claim that has nothing to do with the package stops a release
This is the failure of the review above, but it reaches programs that README.md doesn't warn. Add the package to a new program, and run `stet release` on this:

```stet
import acme/standings { Standings }

fn larger(a: Int, b: Int) -> Int {
  claim result >= a

  max(a, b)
}

fn main() {
  Console.print("{larger(1, 2)}")
  var board = Standings<Text, [F64; 3]>.new(:best)
  board.submit("Ann", [1.0, 2.0, 3.0])
  Console.print("{board.size()}")
}
```

- **The right answer** is a release that prints 2 and 1, as `stet run` does. SPEC.md offers scores of any ordered type. README.md makes an exception only where "a function of yours has a claim and calls the package", and no function here does both.
- **What happens:** "release: FAILED: the claim at deps/acme.standings/standings.stet:72 isn't proved." It also fails with `larger` in a module of its own, and with `List<List<F64>>` scores. So a user who follows README.md's advice of `tested claim` has to give up proofs that have nothing to do with standings.
- **A program with no claim at all can fail in the same way.** Take out `larger`, add `must only panic explicitly`, and end `main` with the two lines below. That releases with Int or tuple scores, or with `medals.get(i) else panic("why")`.

  ```stet
  medals = ["gold", "silver", "bronze"]
  for i, row in board.top(3) { Console.print("{medals[i]} {row.member}") }
  ```
- The first program releases with scores of Int, `(F64, F64, F64)`, `List<F64>`, `[F64; 5]`, `[F64; 10]`, or a record of an F64 and an `[F64; 3]`.

### For the owner
- **Should a published version spare its users the proofs?** `stet publish` passes, but warns that proofs/standings.stet:251 and four claims that depend on it aren't proved for every importer. It says that programs which trust the package will then have to prove every claim that they rely on. A user's release that repeated the proofs took 10 to 50 s here.
- **Should ordinary standings give memory back, as a chart does?** Standings that had 20,000 members, and have 10 left, still hold about 1.3 MB. Ones that only ever had 10 hold under 2 KB. Only a chart promises this, but it could matter to a program that keeps many boards.
- **Should a program that says `must not panic` be able to use the package?** Its release is refused, since the tree's recursion has no proved limit (sequence.stet:104 and four other places). README.md does say that a call can panic if the stack runs out. `must only panic explicitly` works.

### What was tried
The review above tried answers, types of score, times and a chart's memory. This one looked at other builds, types of member, and the programs around the package.
- **Other builds.** 180,000 calls in 1,500 histories agreed with a new model in Python, in a development build, a release and JavaScript. Scores, amounts and times included those around 2^31, 2^53 and the ends of Int. Each ran with six types of member: Text, Ints around 2^53, a variant, an optional, a list of texts and a Frozen tuple.
- **Scores in JavaScript.** Text with emoji and other high characters, u64, i128, and floats in lists and arrays ranked as they do natively. A NaN inside a score was refused.
- **Time.** From 4,000 to 128,000 members or entries, which is 32 times as many, calls took under four times as long, in a development build and in JavaScript too. The longest single call on a million members, hash tables' growth and shrinking included, was 41 ms.
- **A user's claim** was released with 12 more pairs of member and score types, on both standings and a chart. Members included a variant, an optional, a tuple, a Uuid, and refined and distinct types. `stet prove deps` passed in a user's program.
- **Sharing.** Four cores recorded, moved and renamed in one locked chart, and its totals added up to all 200,000 hits. Standings that were built as a constant could be copied and changed. Scores of 4 KB worked on 50,000 members inside a task.
- **Saving.** A chart with the largest amounts and times, and rows with an infinite score, came back the same from JSON and from bytes. A saved period of 0 was refused as it was read.
