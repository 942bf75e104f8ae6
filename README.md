# standings
This is a Stet package for a contest, a sales chart or a list of the busiest pages. It keeps members in order of score as their scores change. You can ask for a member's rank, the members around it, or everyone within a band of scores, and an update can tell you who was overtaken.

It has two types. `Standings` rank members by the scores that you submit. A `Chart` ranks them by their totals over a recent period, such as the last seven days.

## Getting started
In an empty folder, make a program and add the package to it. Put the path of this package's folder in place of `/path/to/standings`. You can use any scope in place of `acme`, if your imports use the same one.

```sh
stet new . tool empty
stet add /path/to/standings acme/standings
```

Replace src/main.stet with this program. Each player's best score counts, and tied players share a rank.

```stet
import acme/standings { Standings }

fn main() {
  var board = Standings<Text, Int>.new(:best, :shared_with_gaps)
  board.submit("Ann", 900)
  board.submit("Bo", 700)
  board.submit("Cy", 700)
  board.submit("Di", 500)

  // This lists three members, since Bo and Cy are tied.
  for row in board.top_with_ties(2) { Console.print("{row.rank}. {row.member}") }

  report = board.submit_and_report("Di", 800)
  Console.print("Di is now number {report.rank}, past {report.passed.join(" and ")}")
}
```

Then run it.

```sh
stet run
```

It prints this:

```text
1. Ann
2. Bo
2. Cy
Di is now number 2, past Bo and Cy
```

When you're ready to ship, `stet release` builds the program as out/main. A few kinds of program can't be released, and [Limits on releasing](#limits-on-releasing) lists them. For a longer example, run `stet run demo/main.stet` in this package's folder.

## Standings
### Choosing the rules
`Standings<Member, Score>.new(keep, ties, better)` makes empty standings. Its arguments choose which of a member's scores counts, how ties are ranked, and which way is better.

| Choice | Value | Meaning |
|-|-|-|
| `keep` | `:latest` | Each score replaces the member's last one. |
| | `:best` | Only an improvement does. |
| `ties` | `:shared_with_gaps` (default) | Scores of 9, 7, 7, 5 rank 1, 2, 2, 4. |
| | `:shared_without_gaps` | They rank 1, 2, 2, 3. |
| | `:first_come` | They rank 1, 2, 3, 4, by who got to the score first. |
| `better` | `:higher` (default) | As for points. |
| | `:lower` | As for lap times. |

A member is anything that can be a Map's key. A score is of any ordered type, such as a number, a Decimal, a Duration, or a tuple whose later parts break ties. It has to work with `<`, which `big.Nat` doesn't. Both have to own their data, so use Text and not Str.

### Calls
| Call | What it does |
|-|-|
| `submit(member, score)` | Submits a score, adding the member if it's new. Returns whether anything changed. |
| `submit_and_report(member, score)` | Does the same, and returns a `Report` with `counted`, `old_rank`, `rank`, `passed` and `fell_behind`. |
| `remove(member)` | Removes a member, and returns its score. |
| `rename(member, new_name)` | Gives a member a new name. It keeps its score, its rank and its place among equal scores. Returns whether it was renamed. |
| `rank(member)`, `score(member)` | Return its rank, where the best is 1, and the score that counts. |
| `has(member)`, `size()` | Return whether it's a member, and how many members there are. |
| `around(member, above, below)` | Lists the member, with up to that many rows on each side. |
| `between(low, high)` | Lists everyone with `low <= score <= high`, whichever way is better. It's empty if `low` is above `high`. |
| `top(count)` | Lists the first `count` members. This may cut a tie. |
| `top_with_ties(count)` | Lists those, and everyone else with the last one's score, even under first-come ranking. It counts members, and not ranks. |
| `page(offset, count)`, `all()` | List a stretch of the standings, or all of them. |

- A listing is a List of `Standing { rank, member, score }` rows, best first. Equal scores are in the order they were reached.
- In a report, `passed` has those the member now outranks and didn't before, and `fell_behind` has those who now outrank it and didn't before. So under shared ranks, moving into a tie neither passes nor falls behind anyone in it. A newcomer passes everyone below it, and falls behind nobody.
- `remove`, `rank`, `score` and `around` return none for someone who isn't a member.
- A score or a bound that isn't equal to itself, such as NaN, fails with `Incomparable`.
- A count or an offset can be any Int from 0 up, so `top(Int.max_value())` lists everyone. A negative one is a mistake in the caller, and panics.
- After a rename, whoever uses the old name next is a newcomer. Renaming someone who isn't a member returns false, whatever the new name is, and so does renaming a member to its own name. Giving a member another member's name fails with `NameTaken`. None of those three changes anything.
- To save standings, keep `all()`. To rebuild them, submit those rows in order to new standings with the same rules.

## Charts
A chart adds up each member's amounts, and takes them off again as they age. This program ranks by the last seven days' sales, and you can run it in place of the first one.

```stet
import acme/standings/chart { Chart }

fn main() {
  var sales = Chart<Text>.new(period: 7, now: 3)
  sales.record("Ann", amount: 5, time: 1)
  sales.record("Bo", amount: 4, time: 2)
  sales.record("Cy", amount: 4, time: 3)
  sales.record("Ann", amount: 2, time: 3)

  // By day 9, the first two days no longer count.
  for shift in sales.move_to(9) {
    if shift.after is some(place) {
      Console.print("{shift.member} goes from {shift.before.rank} to {place.rank}")
    } else {
      Console.print("{shift.member} drops out")
    }
  }

  for row in sales.top(10) { Console.print("{row.rank}. {row.member} sold {row.score}") }
}
```

It prints this:

```text
Ann goes from 1 to 2
Bo drops out
1. Cy sold 4
2. Ann sold 2
```

`Chart<Member>.new(period, now, ties, better)` makes an empty chart. Times and amounts are any Ints, in your own units, and a unit of time is called a tick. The period is 1 or more ticks, or `none` for all-time totals. A smaller one is a mistake in the caller, and panics. `ties` and `better` are the same as for standings. A chart reads no clock, so move its now before you record at a later time.

| Call | What it does |
|-|-|
| `record(member, amount, time)` | Records an amount, which counts while `now - period < time <= now`. A refund is negative. Returns false, and changes nothing, if it's already too old. |
| `record_and_report(member, amount, time)` | Does the same, and returns the `Report` for submitting the new total as a latest score, or none if it's too old. Its `counted` is false if the total is unchanged. |
| `move_to(now)` | Moves now forward. Returns a `Shift { member, before, after }` for each member that lost an entry, in the order listed before the move. Each end is a `Place { rank, total }`, and `after` is none if the member dropped out. |
| `remove(member)` | Forgets a member's entries, and returns its total. |
| `rename(member, new_name)` | Works as it does for standings. The member also keeps its entries, which leave when they would have. |
| `entries()` | Lists each `Entry { member, amount, time }`, by member in the listing's order, and oldest first. |
| `rank`, `score`, `has`, `size`, `around`, `between`, `top`, `top_with_ties`, `page`, `all` | Work as they do for standings, with the total as the score. |

- A member's amounts for one time add up to one entry. The member is listed while it has an entry that counts, even a zero.
- Entries leave in order of time, and those of one time leave together. A member whose total this changes gets to its new total after those who keep that total, and members that get there together stay in their order. So one jump leaves the same chart as smaller steps.
- A call that's refused fails with a `Refusal`, and changes nothing. That's `:after_now` for a recording later than now, `:backward` for a move to an earlier time, or `:too_large` if the member's entries, signs ignored, would add up to over 2^63 − 1.
- To save a chart, keep its `period`, `now`, `ties`, `better` and `entries()`. To restore it, make a new chart from the first four, and record the entries in order.

## Speed and memory
A call on standings takes logarithmic time, plus time for each row or member that it returns. A report can name nearly everyone, so load large standings with `submit`. A call on a chart takes logarithmic time, and at most that again for each entry or member that it drops or returns, however many ticks pass. A rename takes no longer for a member with many entries.

Memory follows the members that there are now, and in a chart the entries that count, with no call from you. A hash table has to grow or shrink now and then, so the time to add, rename, remove or drop a member is an average.

We measured these with a million Int members, in test/million.stet:
- In standings, a rank or a rename took about 2 µs, and an update 4 to 7 µs. Memory peaked at 200 MB.
- In a chart with one entry for each member, a recording or a rename took about 3 µs, and a move that dropped everyone took 8 s. Memory peaked at 420 MB.

## Limits on releasing
If your program has claims of its own, its release may repeat the package's proofs for your types. That works for nearly every score that we tried, including `[F64; 3]`, `[F32; 3]`, `[[F64; 2]; 2]`, `List<[F64; 2]>` and `List<List<F64>>`. We know of three things that can stop a release.

1. **A program that says `must not panic` can't be released.** That line forbids every panic in the package too, and the package's tree is recursive. Say `must only panic explicitly` instead.

2. **A score with a fixed-size array inside another can stop a release,** even with a record between the two arrays. `[[F64; 2]; 2]` itself works, but `[[F64; 2]; 3]`, `[[F64; 3]; 3]`, `[[[F64; 2]; 2]; 2]`, `List<[[F64; 2]; 2]>` and `[[[Int; 3]; 3]; 3]` don't. Use a flat array instead, such as `[F64; 9]`, or a list for the outer array, such as `List<[F64; 3]>`. Either ranks in the same order. This limit affects:
   - a program with any claim, even one that has nothing to do with standings
   - a program that says `must only panic explicitly`, and has an index or another guard that rests on the package's claims, such as that `top(3)` has at most three rows.

3. **A program whose claims or guards rest on the package's claims can't mark the package `trusted`.** If it does, and it submits, records, removes or moves a chart's now, Stet refuses its release with any type of score. The message may call this a gap in Stet. Leave `trusted` out of package.stet, and it releases. A program whose claims are about something else can trust a published version, and then doesn't repeat the proofs.

## What's proved
These promises matter most. They're proved for every history of calls, and not only for the ones that a test tries.

- **The listing is right.** Standings list each member once, best first, and equal scores are in the order they were reached.
- **Ranks are right.** In standings, every rank follows the rule that you chose for ties. With gaps, for example, it's one more than the number of members with better scores.
- **Reports are exact.** An update to standings reports just the members that were passed or fallen behind, each once and in the listing's order.
- **Ties stay together.** In standings, a top list with ties never cuts a tied group apart, and only a tie makes it longer than you asked for.
- **A chart's totals are exact.** A member's total is the sum of its accepted amounts within the period, since it was last removed, under whatever names it has had. It has a total exactly when there's such an amount.
- **A refusal changes nothing.** A score, a recording, a move or a rename is refused exactly when this page says so, and then everything is as it was.

The proofs are for particular types, which proved.stet lists. For standings, they're Text members with Int, F64, `[F64; 3]` or `List<List<[F32; 2]>>` scores, and Int members with Text, `(Int, Int)`, `[Int; 3]` or `List<F64>` scores. For a chart, they're Text and Int members. Other types run the same code, but aren't proved here.

The rest of this section has the smaller promises.

### Updates and queries in standings
- A score counts exactly when the chosen rule says so. One that counts puts the member right below everyone else whose score is at least as good, and one that doesn't changes nothing.
- Submitting or removing changes nobody else's score, and leaves the others in the same order.
- One member has a better rank than another exactly when its score is better, or under first-come ranking when it got to the same score first.
- A band has everyone within it and nobody else. A neighborhood, a page and a top list are the right stretch of the listing.

### Recordings and moves in a chart
- A recording is too old exactly when this page says so, and then nothing changes. One that's accepted lists the member as submitting its new total would.
- Recording or removing changes nobody else's entries.
- Moving now in one jump leaves the same listing and entries as moving it there in any smaller steps. Ties end up in the order that the rule under [Charts](#charts) gives, when it's applied a tick at a time.
- A move reports exactly the members that lost an entry, each once and in the order listed before. It gives their totals before and after, and the ranks that `rank` returns then. That a chart's `rank` is right is only tested.

### Renaming, in standings and in a chart
- A rename keeps everyone's score, rank, place in the listing and entries, and the old name is then no member. It returns false exactly when this page says so, and then nothing changes.
- Whatever changes follow, the new name has the score, the rank, the place and the entries that the old one would have had. Each change is accepted or refused just as it would have been. This assumes that later calls use the new name in place of the old one, and the other way round.

### Saving
- Standings that are rebuilt from `all()` list the same rows as the old ones, ranks included. They still do after both are given any further changes.
- A chart's `entries()` has every entry once, in the order given above. Restoring a chart from them is never refused, and gives the same listing and entries. The two charts then accept and refuse the same calls, and keep the same listing and entries.

### Crashes and balance
- No index, lookup or sum goes wrong, however large a count, an amount or a time you pass. A call can still panic on a negative count, on a period below 1, on more than 2^56 members or 2^63 updates, or if the stack runs out.
- The trees beneath the package stay balanced, and a balanced tree of n items is at most 2.41 log2(n + 1) deep. That bound is proved for a tree of Ints, and a tree's shape doesn't depend on its items.

## What's only tested
- **A chart's queries** other than `score` and `entries` are only tested, and so is the report of a recording. The chart gets those from proved standings of its totals, but handing them on isn't proved.
- **After a rebuild, a restore or a rename,** it's only tested that the reports and the queries not named above are what they would have been.
- **Speed** is only tested. test/growth.py counts each call's work on 500 and on 32,000 members or entries, with and without a huge tie. test/million.stet has loose limits on the real time.
- **Memory** is only tested, by test/memory.py and test/finalists.sh.
- **Releasing** is only tested. test/users.sh follows the commands and examples on this page. It also releases programs with Decimal, record, Duration, list, tuple and Text scores, with a chart of records, and with claims that rely on the package. slow/scores.sh does so for scores with floats in arrays and nested lists.
- **Publishing** is only tested. slow/publish.sh checks that it gives no warning about the claims, and that one version doesn't block the next.

Every call on standings is also compared with a slow model on generated histories, in tests/model.tests. tests/chart_model.tests does the same for a chart's changes, reports, ranks, listing and entries.
