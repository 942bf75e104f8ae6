# Notes

## Open questions
SPEC.md leaves these open. Each has the answer that the package gives today.
- **Does sharing a rank count as passing?** No. A member passes those it is now ahead of and wasn't before, and falls behind those it is now behind and wasn't before. So drawing level passes nobody, and pulling out of a tie does. A leader that drops into a tie therefore reports nobody, though the runner-up becomes joint first.
- **Whom does a newcomer pass?** It starts below last place, so it passes everyone it lands ahead of, and falls behind nobody.
- **Who "got there first"?** Whoever has held the score the longest, by the order of the calls. Repeating a score keeps a member's place. Leaving a score and coming back to it doesn't.
- **What is a band whose low end is above its high end?** It's empty, even when lower scores are better. So bounds given the wrong way round find nobody, with no warning. They could be refused or swapped instead.
- **Is "any ordered type" wider than Stet's `Ordered`?** No. A type that only has a `compare` method, such as `big.Nat`, is refused when the program is compiled. To accept one, the standings would have to take a function that compares.

## Rules that must always hold
1. I'm listed once, with the score that counts: my latest or my best, as was chosen. Nobody else's update changes it.
2. Nobody with a worse score is listed above me, and among equal scores whoever got there first is listed first.
3. Under shared ranking with gaps, my rank is one more than the number with better scores. Without gaps, it's one more than the number of different better scores. Under first-come ranking, it's my place in the list.
4. An update reports exactly the members I passed or fell behind, best first.
5. A top list that includes ties never cuts a tied group apart.
6. A band of scores has everyone within it and nobody else, and my neighborhood has the members right next to me.
7. A score that can't be compared, such as NaN, is refused and changes nothing.
8. A call takes logarithmic time, plus time for each row or member that it returns.
9. Standings that are rebuilt from `all()` with the same rules go on exactly as the old ones would.

## Other rules
- Under first-come ranking, equal scores still count as a tied group for a top list with ties.
- A top list counts members and not ranks, so without gaps the top 3 with ties may not reach rank 3.
- A member that's removed and comes back starts afresh, even when the best score counts.
- 0.0 and -0.0 tie, and the infinities are ordinary scores.
