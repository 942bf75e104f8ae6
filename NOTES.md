# Notes

## Open questions
- **Should a version be published while trusting it can stop a release?** Publishing no longer warns, so a program that marks the package `trusted` now assumes its claims. That spares it the proofs if its own claims are about something else. But if one rests on the package's, and it submits or removes, Stet refuses the release, and says that this may be a gap in Stet. While publishing warned, such a program repeated the proofs instead. It still can, by leaving out `trusted`, as README.md says.

## Rules that must always hold
1. I'm listed once, with the score that counts: my latest or my best, as was chosen, or my total in a chart. Nobody else's update changes it.
2. Nobody with a worse score is listed above me, and among equal scores whoever got there first is listed first.
3. Under shared ranking with gaps, my rank is one more than the number with better scores. Without gaps, it's one more than the number of different better scores. Under first-come ranking, it's my place in the list.
4. An update or a recording reports exactly the members I passed or fell behind, best first.
5. A top list that includes ties never cuts a tied group apart.
6. A band of scores has everyone within it and nobody else, and my neighborhood has the members right next to me.
7. A score that can't be compared, such as NaN, is refused and changes nothing.
8. A call takes logarithmic time, plus time for each row or member that it returns. On a chart it takes at most logarithmic time for each entry or member that it drops or returns, however many ticks pass. A rename takes logarithmic time, however many entries the member has and however large its tie is. Logarithmic on average is enough, so a hash table may grow or shrink now and then, but a size that goes up and down by one stays fast.
9. Standings that are rebuilt from `all()` with the same rules go on exactly as the old ones would.
10. Once I'm renamed, I have the score, the rank and the place in the listing that I had just before, and in a chart my entries. Whoever uses my old name next is a newcomer.
11. From then on, my new name gets the answers that my old one would have got. The other rules follow me through a rename.
12. Renaming me to another member's name fails, and changes nothing.
13. Renaming me to my own name changes nothing, tells the caller that nobody was renamed, and isn't a failure.
14. A score type that the package accepts doesn't stop my release, unless README.md names that limit.
15. My standings' memory follows the members that I have now, and not the most that I ever had.
16. Giving memory back changes nobody's score, rank or place in a tie.

In a chart:

17. My total is exactly the sum of my accepted amounts with now − period < time ≤ now, since I was last removed. I'm listed exactly while I have such an entry, even a zero.
18. Moving now in one jump leaves the same chart, order of ties included, as moving it there in any smaller steps.
19. A chart that's restored from `entries()`, with the same rules and now, goes on exactly as the old one would.
20. Entries leave in order of time, and those of one time leave together. If that changes my total, I get to the new one after those who keep it. Members that get there together stay in the order they had just before.
21. A move reports each member that lost an entry, once, in the order listed before the move, with its rank and total before and after the whole move.
22. A time after now, a move backward, and a recording that would take my entries over 2^63 − 1, signs ignored, are each refused in their own way, and change nothing. A recording that's too old changes nothing either, and isn't a failure.
23. Memory follows the entries that count, and not the number of recordings, removals or renames ever made.

## Other rules
- Sharing a rank isn't passing. A leader that drops into a tie reports nobody, though the runner-up becomes joint first.
- A newcomer starts below last place, so it passes everyone it lands ahead of, and falls behind nobody.
- Whoever has held a score the longest, by the order of the calls, got there first. Repeating a score keeps a member's place. Leaving a score and coming back to it doesn't. A late recording gets no credit for its earlier time.
- A band whose low end is above its high end is empty, even when lower scores are better.
- A score has to be `Ordered`. A type that only has a `compare` method, such as `big.Nat`, is refused when the program is compiled.
- Under first-come ranking, equal scores still count as a tied group for a top list with ties.
- A top list counts members and not ranks, so without gaps the top 3 with ties may not reach rank 3.
- A member that's removed and comes back starts afresh, even when the best score counts.
- 0.0 and -0.0 tie, and the infinities are ordinary scores.
- A recording's time is looked at before its amount, so one that's too old or after now is never refused as too large.
- The limit of 2^63 − 1 applies after an amount has been added to its time's entry, so even −2^63 can be accepted against a positive one.
- A rename's old name is looked at before its new one, so renaming someone who isn't a member is never refused.
