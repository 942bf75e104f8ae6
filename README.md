# standings
A Stet package for a contest, a sales chart or a list of the busiest pages. It keeps members in order of score as their scores change, with tie-aware ranks, neighborhoods around a member, and reports of who was overtaken. `Standings` rank by the scores that you submit, and a `Chart` ranks by totals over a recent period.

Add it with `stet add DIR acme/standings`, where DIR is this folder and `acme` is any scope you like.

```stet
import acme/standings { Standings }

fn main() {
  var board = Standings<Text, Int>.new(:best, :shared_with_gaps)
  board.submit("Ann", 900)
  board.submit("Bo", 700)
  board.submit("Cy", 700)
  board.submit("Di", 500)

  // 1. Ann, 2. Bo and 2. Cy, since a tie isn't cut apart.
  for row in board.top_with_ties(2) { Console.print("{row.rank}. {row.member}") }

  // Di is now number 2, past Bo and Cy
  report = board.submit_and_report("Di", 800)
  Console.print("Di is now number {report.rank}, past {report.passed.join(" and ")}")
}
```

A program that says `must not panic` can't be released with this package, since that forbids every panic in the package too, and its tree is recursive. One that says `must only panic explicitly` can.

demo/main.stet is a longer example, which `stet run demo/main.stet` builds and runs.

## Choosing the rules
`Standings<Member, Score>.new(keep, ties, better)` makes empty standings. A member is anything that can be a Map's key. A score is of any ordered type, such as a number, a Decimal, a Duration, or a tuple whose later parts break ties. It has to work with `<`, which `big.Nat` doesn't. Both have to own their data, so use Text and not Str.

| Choice | Value | Meaning |
|-|-|-|
| `keep` | `:latest` | Each score replaces the member's last one. |
| | `:best` | Only an improvement does. |
| `ties` | `:shared_with_gaps` (default) | Scores of 9, 7, 7, 5 rank 1, 2, 2, 4. |
| | `:shared_without_gaps` | They rank 1, 2, 2, 3. |
| | `:first_come` | They rank 1, 2, 3, 4, by who got to the score first. |
| `better` | `:higher` (default) | As for points. |
| | `:lower` | As for lap times. |

## Calls
| Call | What it does |
|-|-|
| `submit(member, score)` | Submits a score, adding the member if it's new. Returns whether anything changed. |
| `submit_and_report(member, score)` | The same, and returns a `Report` with `counted`, `old_rank`, `rank`, `passed` and `fell_behind`. |
| `remove(member)` | Removes a member, and returns its score. |
| `rename(member, new_name)` | Gives a member a new name. It keeps its score, its rank and its place among equal scores. Returns whether it was renamed. |
| `rank(member)`, `score(member)` | Its rank, from 1, and the score that counts. |
| `has(member)`, `size()` | Whether it's a member, and how many there are. |
| `around(member, above, below)` | The member, with up to that many rows on each side. |
| `between(low, high)` | Everyone with `low <= score <= high`, whichever way is better. |
| `top(count)` | The first `count` members. This may cut a tie. |
| `top_with_ties(count)` | Those, and everyone else with the last one's score. |
| `page(offset, count)`, `all()` | A stretch of the listing, or all of it. |

- The listings return `Standing { rank, member, score }` rows, best first. Equal scores are in the order they were reached. To save standings, keep `all()`, and submit those rows in order to new standings with the same rules.
- A count or an offset can be any Int from 0 up, so `top(Int.max_value())` lists everyone. A negative one is a mistake in the caller, and panics.
- `remove`, `rank`, `score` and `around` return none for someone who isn't a member.
- After a rename, whoever uses the old name next is a newcomer. Renaming someone who isn't a member, or a member to its own name, returns false. Giving a member another member's name fails with `NameTaken`. None of those three changes anything.
- A score or a bound that isn't equal to itself, such as NaN, fails with `Incomparable`.
- `passed` has those the member now outranks and didn't before, and `fell_behind` those who now outrank it and didn't before. So under shared ranks, drawing level passes nobody. A newcomer passes everyone below it, and falls behind nobody.

## Totals over a recent period
A chart adds up each member's amounts, and takes them off again as they age. This one ranks by the last seven days' sales.

```stet
import acme/standings/chart { Chart }

fn main() {
  var sales = Chart<Text>.new(period: 7, now: 3)
  sales.record("Ann", amount: 5, time: 1)
  sales.record("Bo", amount: 4, time: 2)
  sales.record("Cy", amount: 4, time: 3)
  sales.record("Ann", amount: 2, time: 3)

  // By day 9, the first two days no longer count. Ann goes from 1 to 2, and Bo drops out.
  for shift in sales.move_to(9) {
    if shift.after is some(place) {
      Console.print("{shift.member} goes from {shift.before.rank} to {place.rank}")
    } else {
      Console.print("{shift.member} drops out")
    }
  }

  // 1. Cy sold 4, and 2. Ann sold 2
  for row in sales.top(10) { Console.print("{row.rank}. {row.member} sold {row.score}") }
}
```

`Chart<Member>.new(period, now, ties, better)` makes an empty chart. The period is 1 or more ticks, or `none` for all-time totals. A smaller one is a mistake in the caller, and panics. `ties` and `better` are as above. Times and amounts are any Ints, in your own units. A chart reads no clock, so move its now before you record at a later time.

| Call | What it does |
|-|-|
| `record(member, amount, time)` | Records an amount, which counts while `now - period < time <= now`. A refund is negative. Returns false, and changes nothing, if it's already too old. |
| `record_and_report(member, amount, time)` | The same, and returns the `Report` for submitting the new total as a latest score, or none if it's too old. Its `counted` is false if the total is unchanged. |
| `move_to(now)` | Moves now forward. Returns a `Shift { member, before, after }` for each member that lost an entry, in the order listed before the move. Each end is a `Place { rank, total }`, and `after` is none if the member dropped out. |
| `remove(member)` | Forgets a member's entries, and returns its total. |
| `rename(member, new_name)` | As for standings. The member also keeps its entries, which leave when they would have. |
| `entries()` | Each `Entry { member, amount, time }`, by member in the listing's order, and oldest first. |
| `rank`, `score`, `has`, `size`, `around`, `between`, `top`, `top_with_ties`, `page`, `all` | As for standings, with the total as the score. |

- A member's amounts for one time add up to one entry. It's listed while it has an entry that counts, even a zero.
- Entries leave in order of time, and those of one time leave together. A member whose total this changes gets to its new total after those who keep that total, and members that get there together stay in their order. So one jump leaves the same chart as smaller steps.
- A `Refusal` changes nothing. It's `:after_now` for a recording's time, `:backward` for a move, or `:too_large` if the member's entries, signs ignored, would add up to over 2^63 − 1.
- To save a chart, keep its `period`, `now`, `ties`, `better` and `entries()`. Record those entries in order into a new chart that's made with the rest.

## Speed
A call takes logarithmic time, plus time for each row or member that it returns. That's on average for adding, renaming or removing a member, since a hash table has to grow or shrink now and then. Memory follows the members that there are now, with no call from you. With a million Int members and scores, we measured about 2 µs for a rank or a rename, 4 to 7 µs for an update, and a peak of 200 MB for their part of the benchmark, test/million.stet. A report can name nearly everyone, so load large standings with `submit`.

A call on a chart takes logarithmic time, and at most that again for each entry or member that it drops or returns, however many ticks pass. A rename takes no longer for a member with many entries. A chart's memory follows the entries that count. To keep it so, its hash tables shrink now and then too, so the time to drop a member is also an average. With a million members of one entry each, we measured about 3 µs for a recording or a rename, 8 s for a move that drops them all, and a peak of 420 MB.

## What's proved
Of standings:
- Each member is listed exactly once, best first. Equal scores are in the order they were reached.
- A score counts exactly when the chosen rule says so. One that counts puts the member right below everyone else whose score is at least as good. Submitting or removing changes nobody else's score, and leaves the others in the same order, even when a removal gives memory back. A score that's refused or doesn't count changes nothing.
- With gaps, a rank is one more than the number of members with better scores. Without gaps, it's one more than the number of different better scores. Under first-come, it's the member's place in the listing. One member has a better rank than another exactly when its score is better, or under first-come when it got to the same score first.
- A report names exactly the members that were passed or fallen behind, each once and in the listing's order.
- A top list with ties never cuts a tied group apart, and only a tie makes it longer than was asked for.
- A band has everyone within it and nobody else. A neighborhood, a page and a top list are the right stretch of the listing. Every row has its true rank.
- Submitting the rows of `all()` to new standings with the same rules gives the same `all()`, ranks included. The two still list the same rows after any further updates, removals and renames that both are given.
- A renamed member has the score, the rank and the place in the listing that it had just before, and so has everyone else. The old name is then no member. A rename fails or returns false exactly when the rules above say so, and then nothing changes.
- From then on, the new name has the score, the rank and the place that the old one would have had, whatever updates, removals and renames follow. This assumes that later calls use the new name where they would have used the old one, and the other way round. Each then counts or is refused just as it would have, and the listing differs only in those names.
- The trees beneath the standings stay balanced, and a balanced tree of n items is at most 2.41 log2(n + 1) deep. That a call only walks down them a few times is tested, and not proved.
- No index, lookup or sum goes wrong, however large a count you pass. A call can still panic on a negative count, on more than 2^56 members or 2^63 updates, or if the stack runs out.

Of a chart:
- After any calls, a member's total is exactly the sum of its accepted amounts within the period, since it was last removed, under whatever names it has had. It has a total exactly when there's such an amount.
- Moving now in one jump leaves the same listing and entries, order of ties included, as moving it there in any smaller steps. That order is the one that you get by applying the rule above a tick at a time.
- `entries()` has every entry once, in the order given above. Recording them into a new chart is never refused, and gives the same listing and entries. The two then accept and refuse the same calls, and still have the same listing and entries after any that both are given.
- A move reports exactly the members that lost an entry, each once and in the order listed before. It gives their totals before and after, and the ranks that `rank` returns then. That a chart's `rank` is right is only tested.
- A call is refused, or a recording is too old, exactly when the rules above say so, and then nothing changes. Any other recording lists the member as submitting its new total would. Recording or removing changes nobody else's entries.
- What's said of a rename above holds in a chart too, whatever recordings and moves follow. The new name also has just the entries that the old one would have had.
- No sum of amounts or difference of times overflows.

Standings are proved for Text members with Int, F64, `[F64; 3]` or `List<List<[F32; 2]>>` scores, and for Int members with Text, `(Int, Int)`, `[Int; 3]` or `List<F64>` scores (proved.stet). A chart is proved for Text and Int members. The bound on depth is proved for a tree of Ints, and a tree's shape doesn't depend on its items. Other types run the same code, but aren't proved here.

## Releasing your program
Your release may repeat the package's proofs for your own types. That works for nearly every score that we tried, including `[F64; 3]`, `[F32; 3]`, `[[F64; 2]; 2]`, `List<[F64; 2]>` and `List<List<F64>>`.

**It can fail for a score with a fixed-size array inside another,** other than `[[F64; 2]; 2]` itself, and even with a record between the two. It does for `[[F64; 2]; 3]`, `[[F64; 3]; 3]`, `[[[F64; 2]; 2]; 2]`, `List<[[F64; 2]; 2]>` and `[[[Int; 3]; 3]; 3]`. That stops three kinds of program:
- one with a claim about a function that uses standings
- one with any other claim, even if it has nothing to do with them
- one that says `must only panic explicitly`, and has an index or another guard that rests on the package's claims, such as that `top(3)` has at most three rows.

The way round it is a flat array, such as `[F64; 9]`, or a list for the outer array, such as `List<[F64; 3]>`. Either ranks in the same order.

A published version's claims are proved for every importer, so a program that marks it `trusted` in package.stet doesn't repeat them for a claim about something else. **But don't trust it if a claim or a guard of yours rests on the package's claims.** Once such a program submits or removes, Stet refuses its release, with any type of score, and says that this may be a gap in Stet. It releases without `trusted`.

## What's only tested
- That each call's work grows as Speed says. test/growth.py counts it on 500 and on 32,000 members or entries, with and without a huge tie, and test/million.stet has loose limits on the real time.
- That standings' memory follows their members, and a chart's its entries (test/memory.py and test/finalists.sh).
- That rebuilt standings and restored charts also give the old ones' reports, and their answers to the other queries.
- That after a rename, the reports and the other queries are also what they would have been, but for the name.
- A chart's queries other than `score` and `entries`, and the report of a recording. The chart gets those from proved standings of its totals, but handing them on is only tested.
- That a published version gives no warning about its claims (slow/publish.sh).
- That a program which adds the package releases and runs, with the examples above, with Decimal, record, Duration, list, tuple and Text scores, with a chart of records, and when it has a claim that relies on the package (test/users.sh). slow/scores.sh does the same for scores with floats in arrays and nested lists.

Every call on standings is also compared with a slow model on generated histories (tests/model.tests), and so are a chart's changes, reports, ranks, listing and entries (tests/chart_model.tests).
