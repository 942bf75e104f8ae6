# Reviews

## 2027-01-07, after renaming was added (0612c52)
No bug was found. One gap is for the owner to decide.

### For the owner
**A program with a proved claim can't be released if its scores are an array of three floats,** such as three judges' marks. README.md says that other types aren't proved here, so this isn't counted as a bug. But it named only `List<List<F64>>` as failing, and SPEC.md offers scores of any ordered type. Should these work too? Add the package to a new program, and run `stet release` on this:

```stet
import acme/standings { Standings }

fn podium(score: [F64; 3]) -> Int {
  claim if succeeds { result <= 3 }

  var board = Standings<Text, [F64; 3]>.new(:best)
  board.submit("Ann", score)
  board.top(3).size
}

fn main() { Console.print("{podium([1.0, 2.0, 3.0])}") }
```

- The claim is true, but the release fails with "2 claims aren't proved", at the package's proofs/standings.stet:61 and standings.stet:72. It also fails if the function returns `min(board.size(), 3)`, which meets the claim whatever the package answers.
- Such a claim also fails with `[F32; 3]`, `[[F64; 2]; 2]`, `List<[F64; 2]>` and `List<List<F64>>`.
- The program releases and prints 1 with a `tested claim`, or with no claim. It also releases as it is with `(F64, F64, F64)`, `List<F64>` or `[F64; 2]`.

### What was tried
All of it was from programs that add the package, as a user's would.
- **Answers.** 1.6 million calls in 4,000 histories agreed with a new model in Python. They made every call on standings and charts, under every rule, with large ties, restores, and renames to free, taken, reused and unchanged names. Scores, amounts, times, periods and counts went to the ends of Int. Names included empty text, NUL and two spellings of "é".
- **Types.** 14 pairs of member and score types ranked as the same order of Ints does. They included variants, optionals, records, nested lists, Box, Frozen, dates and `()`, with both zeros, the infinities and a NaN inside a larger score.
- **A caller's habits.** Passing a board's own score or member back to it, renaming in a loop over `all()`, keeping a copy across a rename, and writing rows and entries as JSON all worked. A period below 1 and a negative count panic, as README.md says.
- **Time.** Adding and renaming took under 1 µs on 300,000 members, with names chosen to hash alike. Renames at sizes around a hash table's growth, and removals around its shrinking, took under 2 µs. A member with 300,000 entries was renamed as fast as one with 1,000. test/million.stet's times were close to README.md's.
- **Memory.** A rolling chart with renames and removals peaked at 14 MB, after 10,000 ticks and after 3 million.
- **A user's claim** was released with nine other types of score, including records with floats, `List<(Int, F64)>` and `List<List<Int>>`.
- **What's called proved.** Each line was read against its claims. In a scratch copy, making `Chart.rank` one too low left every claim proved, though a move then reports wrong ranks. So the ranks in a move's report are only proved to be what `rank` gives.
