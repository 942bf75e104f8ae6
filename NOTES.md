# Notes

## Rules that must always hold
1. I'm listed once, with the score that counts: my latest or my best, as was chosen, or my total in a chart. Nobody else's update or removal changes it.
2. Nobody with a worse score is listed above me, and among equal scores whoever got there first is listed first.
3. Under shared ranking with gaps, my rank is one more than the number with better scores. Without gaps, it's one more than the number of different better scores. Under first-come ranking, it's my place in the list.
4. An update or a recording reports exactly the members I passed or fell behind, best first.
5. A top list that includes ties never cuts a tied group apart.
6. A band of scores has everyone within it and nobody else, and my neighborhood has the members right next to me.
7. A score that can't be compared, such as NaN, is refused and changes nothing.
8. Standings that are rebuilt from `all()`, or a chart that's restored from `entries()` with the same now, go on under the same rules exactly as the old ones would.
9. Once I'm renamed, I have the score, the rank, the place in the listing and the entries that I had just before, and my new name gets every answer that my old one would have got. Whoever uses my old name next is a newcomer.
10. Renaming me to another member's name fails. Renaming me to my own isn't a failure, and tells the caller that nobody was renamed. Neither changes anything.
11. A call takes logarithmic time, plus time for each row or member that it returns. On a chart it takes at most logarithmic time for each entry or member that it drops or returns, however many ticks pass. A rename takes logarithmic time, however many entries the member has and however large its tie is. Logarithmic on average is enough, so a hash table may grow or shrink now and then, but a size that goes up and down by one stays fast.
12. Memory follows the members that there are now, and in a chart the entries that count. It doesn't follow the most that there ever were, or the number of calls ever made.
13. A score type that the package accepts doesn't stop my release, unless README.md names that limit.

In a chart:

14. My total is exactly the sum of my accepted amounts with now − period < time ≤ now, since I was last removed. I'm listed exactly while I have such an entry, even a zero.
15. Entries leave in order of time, and those of one time leave together. If that changes my total, I get to the new one after those who keep it. Members that get there together stay in the order they had just before. So moving now in one jump leaves the same chart, order of ties included, as moving it there in any smaller steps.
16. A move reports each member that lost an entry, once, in the order listed before the move, with its rank and total before and after the whole move.
17. A time after now, a move backward, and a recording that would take my entries over 2^63 − 1, signs ignored, are each refused in their own way, and change nothing. A recording that's too old changes nothing either, and isn't a failure.

## Other rules
- Whoever has held a score the longest, by the order of the calls, got there first. Repeating a score keeps a member's place. Leaving a score and coming back to it doesn't. A late recording gets no credit for its earlier time.
- A member that's removed and comes back starts afresh, even when the best score counts.
- 0.0 and −0.0 tie, so submitting one to a member that has the other is a repeat. The infinities are ordinary scores.
- A recording's time is looked at before its amount, so one that's too old or after now is never refused as too large.
- The limit of 2^63 − 1 applies after an amount has been added to its time's entry, so even −2^63 can be accepted against a positive one.
