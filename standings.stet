// A collection that's looked up by member and ordered by score, as for a contest, a sales chart or
// a list of the busiest pages.

pub module

import ./sequence { Sequence }

part proofs/standings

// Which of a member's scores counts.
pub type Keep = latest | best

// How members with equal scores are ranked. Scores of 9, 7, 7 and 5 rank as 1, 2, 2, 4 with gaps,
// as 1, 2, 2, 3 without, and as 1, 2, 3, 4 when whoever got there first is ahead.
pub type Ties = shared_with_gaps | shared_without_gaps | first_come

// Which way scores improve. Points are better when they're higher, and lap times when lower.
pub type Better = higher | lower

// A number of rows. Unlike a Size it has no upper limit, so `Int.max_value()` can ask for them all.
pub type Count = Int where it >= 0

// A score that isn't equal to itself, such as NaN, has no place in any order.
pub data Incomparable {}

Incomparable is Shown {
  fn text(self) -> Text {
    "a score can't be compared with others, as it isn't equal to itself"
  }
}

// A member can't be given another's name, since one of the two would lose its score.
pub data NameTaken {}

NameTaken is Shown {
  fn text(self) -> Text {
    "a member can't be renamed, as another member has the new name"
  }
}

// One row of a listing.
pub data Standing<Member, Score> { rank: Int, member: Member, score: Score }

// What an update did to a member's standing.
pub data Report<Member> {
  // False if the score was a repeat, or a worse one when the best counts.
  counted: Bool,
  // This is none for a newcomer.
  old_rank: Int?,
  rank: Int,
  // Those it now outranks and didn't before, best first. For a newcomer, that's everyone below it.
  passed: List<Member>,
  // Those who now outrank it and didn't before, best first. For a newcomer, that's nobody.
  fell_behind: List<Member>,
}

// A member's score, and when it got there. Arrivals are numbered in order, so no two marks tie.
type Mark<Score> { score: Score, arrival: Int }

// What the order holds for each member.
type Slot<Member, Score> { member: Member, mark: Mark<Score> }

pub type Standings<Member: Key + Copy + Owned, Score: Ordered + Copy + Owned> {
  pub readonly keep: Keep,
  pub readonly ties: Ties,
  pub readonly better: Better,
  marks: Map<Member, Mark<Score>>,
  order: Sequence<Slot<Member, Score>>,
  // The different scores that are held, best first. Only ranking without gaps fills it.
  levels: Sequence<Score>,
  next_arrival: Int,
  // The most members that a removal has found since the hash table was last shrunk.
  peak_size: Size = 0,
}
  claim is_best_first(@better, @order.items())
  claim lists_exactly(@order.items(), @marks)
  claim if @ties == :shared_without_gaps { are_levels_of(@better, @levels.items(), @order.items()) }
  claim @order.is_balanced() and @levels.is_balanced()
  claim every slot in @order.items() {
    draws(slot.mark.score, slot.mark.score) and slot.mark.arrival < @next_arrival
  }

pub fn Standings.new(
  keep: Keep,
  ties: Ties = :shared_with_gaps,
  better: Better = :higher,
) -> Standings<Member, Score> {
  claim result.size() == 0
    and result.keep == keep
    and result.ties == ties
    and result.better == better

  Standings {
    keep,
    ties,
    better,
    marks: Map(),
    order: Sequence.new(),
    levels: Sequence.new(),
    next_arrival: 0,
  }
}

// The number of members.
pub fn Standings.size(self) -> Size {
  claim result == @slots().size

  @order.size
}

pub fn Standings.has(self, member: Member) -> Bool {
  claim result == any slot in @slots() { slot.member == member }

  @marks.has(member)
}

// The score that counts for a member.
pub fn Standings.score(self, member: Member) -> read Score? {
  from self
  claim (result is not none) == @has(member)
  claim every slot in @slots() {
    if slot.member == member { result is some(score) and identical(score, slot.mark.score) }
  }

  @marks.get(member)?.score
}

// A member's rank, where the best is 1.
pub fn Standings.rank(self, member: Member) -> Int? {
  claim (result is not none) == @has(member)
  claim if result is some(rank) {
    @marks.get(member) is some(mark) and rank == @true_rank(mark)
  }

  // However ties are ranked, a member has a smaller rank than just those that it outranks.
  claim if result is some(rank) {
    every other, theirs in @marks { (rank < @true_rank(theirs)) == @outranks(member, other) }
  }

  mark = try @marks.get(member)
  prove every _, theirs in @marks {
    (@true_rank(mark) < @true_rank(theirs)) == @mark_outranks(mark, theirs)
  } by {
    ranks_follow_order(self, mark, theirs)
  }

  @rank_of(mark)
}

// Everyone, best first. In every listing, equal scores are in the order that they were reached.
pub fn Standings.all(self) -> List<Standing<Member, Score>> {
  claim @are_rows(result, 0, @size())
  claim has_no_repeats(result.map(row => row.member))

  @rows(0, @size())
}

// Up to `count` members, after skipping the first `offset`.
pub fn Standings.page(self, offset: Count, count: Count) -> List<Standing<Member, Score>> {
  claim @are_rows(result, min(offset, @size()), min(offset + count, @size()))

  start = min(offset, @size())
  @rows(start, start + min(count, @size() - start))
}

// The first `count` members, or everyone if there are fewer. This may cut a tied group apart.
pub fn Standings.top(self, count: Count) -> List<Standing<Member, Score>> {
  claim @are_rows(result, 0, min(count, @size()))

  @page(0, count)
}

// The first `count` members, and everyone else who has the same score as the last of them.
pub fn Standings.top_with_ties(self, count: Count) -> List<Standing<Member, Score>> {
  claim @are_rows(result, 0, result.size) and result.size >= min(count, @size())

  // Nobody who's left out has the score of someone who's in.
  claim every left_out in @slots()[result.size..] {
    every row in result { beats(@better, row.score, left_out.mark.score) }
  }

  // Only a tie makes the list longer.
  claim every i in count..result.size {
    count > 0 and draws(result[i].score, result[count - 1].score)
  }

  if count == 0 or count >= @size() { return @top(count) }
  @rows(0, @count_as_good(@order.at(count - 1).mark.score))
}

// A member, with up to `above` rows before it and `below` rows after it. Near either end of the
// standings there are fewer.
pub fn Standings.around(
  self,
  member: Member,
  above: Count,
  below: Count,
) -> List<Standing<Member, Score>>? {
  claim (result is not none) == @has(member)
  claim if result is some(rows) {
    every position, slot in @slots() {
      if slot.member == member {
        @are_rows(rows, max(position - above, 0), min(position + below + 1, @size()))
      }
    }
  }

  position = @better.position_for(try @marks.get(member), @order)
  next = position + 1
  @rows(max(position - above, 0), next + min(below, @size() - next))
}

// Everyone with `low <= score <= high`, best first. `low` is the smaller bound even when lower
// scores are better.
pub fn Standings.between(self, low: Score, high: Score) -> List<Standing<Member, Score>>
    fails Incomparable {
  spec best_bound = if @better == :higher { high } else { low }
  spec first = @slots().count(slot => beats(@better, slot.mark.score, best_bound))
  claim fails == (low != low or high != high)
  claim if succeeds { @are_rows(result, first, first + result.size) }
  claim if succeeds {
    every position, slot in @slots() {
      (first <= position < first + result.size) == (low <= slot.mark.score <= high)
    }
  }

  if not is_comparable(low) or not is_comparable(high) { fail Incomparable {} }
  proof band_lies_between_bounds(@better, @slots(), low, high)
  if high < low { return [] }
  match @better {
    :higher => @rows(@count_better(high), @count_as_good(low))
    :lower => @rows(@count_better(low), @count_as_good(high))
  }
}

// Submits a score, and adds the member if it's new. Returns whether anything changed, which it
// doesn't for a repeat of the member's score, or for a worse one when the best counts.
pub fn Standings.submit(edit self, member: Member, score: Score) -> ignorable Bool
    fails Incomparable {
  claim fails == (score != score)
  claim if succeeds { result == (old self).would_count(member, score) }
  claim if succeeds { @follows_submit(old self, member, score) } else { identical(self, old self) }
  claim if succeeds {
    identical(@listing(), (old self).listing_after(member, score))
  }

  if not is_comparable(score) { fail Incomparable {} }
  if @score(member) is some(held) {
    counts = match @keep {
      :latest => not are_equal(score, held)
      :best => @better.prefers(score, held)
    }

    if not counts { return false }
    @take_out(member)
  }

  @add(member, score)
  true
}

// Does what `submit` does, and reports who was overtaken. It takes time for each member that it
// reports, so load large standings with `submit`.
pub fn Standings.submit_and_report(edit self, member: Member, score: Score) -> Report<Member>
    fails Incomparable {
  claim fails == (score != score)
  claim if succeeds { @follows_submit(old self, member, score) } else { identical(self, old self) }
  claim if succeeds {
    identical(@listing(), (old self).listing_after(member, score))
  }

  claim if succeeds { result.counted == (old self).would_count(member, score) }
  claim if succeeds {
    result.old_rank == (old self).rank(member) and result.rank == @rank(member)
  }

  claim if succeeds {
    every other: Member {
      result.passed.has(other)
        == (@outranks(member, other) and not (old self).outranks(member, other))
    }
  }

  claim if succeeds {
    every other: Member {
      result.fell_behind.has(other)
        == ((old self).has(member)
          and @outranks(other, member)
          and not (old self).outranks(other, member))
    }
  }

  claim if succeeds {
    has_no_repeats(result.passed) and has_no_repeats(result.fell_behind)
  }

  claim if succeeds {
    @are_in_order(result.passed) and @are_in_order(result.fell_behind)
  }

  old_rank = @rank(member)
  old_mark = copy @marks.get(member)
  counted = @submit(member, score)
  mark = @marks[member]
  (passed, fell_behind) = @crossed(old_mark, mark)
  Report { counted, old_rank, rank: @rank_of(mark), passed, fell_behind }
}

// Removes a member, and returns its score. If it comes back, it starts afresh.
pub fn Standings.remove(edit self, member: Member) -> ignorable Score? {
  claim identical(result, (old self).score(member))
  claim not @has(member) and @differs_only_in(member, old self)
  claim identical(@listing(), without_member((old self).listing(), member))
  claim @next_arrival == old @next_arrival

  @peak_size = max(@peak_size, @size())
  score = @take_out(member)

  // A hash table doesn't shrink by itself. The removals that got it this empty share the cost.
  if @size() < @peak_size / 4 {
    @marks.shrink_to_fit()
    @peak_size = @size()
  }

  score
}

// Gives a member a new name. It keeps its score and its place. Returns whether it was renamed,
// which it isn't if it's not a member, or if the two names are the same.
pub fn Standings.rename(edit self, member: Member, new_name: Member) -> ignorable Bool
    fails NameTaken {
  claim fails == ((old self).has(member) and (old self).has(new_name) and new_name != member)
  claim if succeeds { result == ((old self).has(member) and new_name != member) }
  claim if succeeds and result {
    not @has(member) and (old self).is_like_swapped(self, member, new_name)
  } else {
    identical(self, old self)
  }

  // Nobody gains or loses a rank or a score by it.
  claim if succeeds and result {
    every name: Member {
      @rank(swapped(name, member, new_name)) == (old self).rank(name)
        and identical(@score(swapped(name, member, new_name)), (old self).score(name))
    }
  }

  if not @has(member) or new_name == member { return false }
  if @has(new_name) { fail NameTaken {} }

  mark = @marks.swap_remove(member) else never
  position = @better.position_for(mark, @order)
  prove position < @order.size and identical(@order.items()[position], Slot { member, mark })
  proof slot_goes_with_mark(@better, @order.items(), old @marks, position, @marks)
  _ = @order.remove(position)
  spec others = @order.items()
  spec their_marks = @marks
  @order.insert(position, Slot { member: new_name, mark })
  @marks[new_name] = mark
  proof slot_comes_with_mark(others, their_marks, position, @order.items()[position], @marks)
  prove lists_exactly(@order.items(), @marks)
  prove every i, slot in (old self).slots() {
    @order.items()[i].member == swapped(slot.member, member, new_name)
      and identical(@order.items()[i].mark, slot.mark)
  }

  proof swapped_standings_answer_alike(old self, self, member, new_name)
  true
}

// Puts some of the members in the order they're listed.
internal fn Standings.in_listed_order(self, members: [Member]) -> List<Member> {
  require every member in members { @has(member) }
  claim every member: Member { result.has(member) == members.has(member) }
  claim if has_no_repeats(members) { @are_in_order(result) }

  var positions = members.map(member => @better.position_for(@marks[member], @order))
  prove every i, position in positions {
    position < @size() and @slots()[position].member == members[i]
  }

  prove if has_no_repeats(members) { has_no_repeats(positions) }
  positions.sort()
  prove every position in positions { position < @size() }
  prove if has_no_repeats(members) {
    every j in 0..positions.size {
      every i in 0..j { positions[i] < positions[j] }
    }
  }

  positions.map(position => @order.at(position).member)
}

// This keeps the member's room in the hash table, so an update never waits for that to shrink.
fn Standings.take_out(edit self, member: Member) -> ignorable Score? {
  claim identical(result, (old self).score(member))
  claim not @has(member) and @differs_only_in(member, old self)
  claim identical(@listing(), without_member((old self).listing(), member))
  claim @next_arrival == old @next_arrival

  mark = try @marks.swap_remove(member)
  position = @better.position_for(mark, @order)

  // The proof passes without the `prove` steps here and below, but only after a long search.
  prove position < @order.size and identical(@order.items()[position], Slot { member, mark })
  proof if @ties == :shared_without_gaps {
    levels_after_removal(@better, @levels.items(), @order.items(), position)
  }

  proof row_goes_with_slot(old self, position)
  proof slot_goes_with_mark(@better, @order.items(), old @marks, position, @marks)
  _ = @order.remove(position)
  prove lists_exactly(@order.items(), @marks)
  if @ties == :shared_without_gaps and not is_held_beside(@order, position, mark.score) {
    proof held_beside_or_nowhere(@better, @order.items(), position, mark)
    level = @better.level_for(mark.score, @levels)
    prove level < @levels.size and draws(@levels.items()[level], mark.score)
    prove are_levels_of(@better, @levels.items().without(level), @order.items())
    _ = @levels.remove(level)
  }

  mark.score
}

fn Standings.add(edit self, member: Member, score: Score) {
  require not @has(member) and is_comparable(score)
  claim identical(@marks.get(member), some(Mark { score, arrival: old @next_arrival }))
  claim @differs_only_in(member, old self)
  claim identical(@listing(), with_newcomer(@better, (old self).listing(), member, score))

  mark = Mark { score, arrival: @next_arrival }
  position = @better.position_for(mark, @order)
  prove splits_at(@listing(), position, ((_, held)) => not beats(@better, score, held))
  proof if @ties == :shared_without_gaps {
    levels_after_arrival(@better, @levels.items(), @order.items(), position, Slot { member, mark })
  }

  if @ties == :shared_without_gaps and not is_held_beside(@order, position, score) {
    proof held_beside_or_nowhere(@better, @order.items(), position, mark)
    level = @better.level_for(score, @levels)
    @levels.insert(level, score)
  }

  @order.insert(position, Slot { member, mark })
  @marks[member] = mark
  proof slot_comes_with_mark(
    (old self).slots(),
    old @marks,
    position,
    @order.items()[position],
    @marks,
  )
  @next_arrival += 1
}

// Only the first row's rank takes a search. Each of the others follows from the row above it.
fn Standings.rows(self, start: Int, end: Int) -> List<Standing<Member, Score>> {
  require 0 <= start <= end <= @size()
  claim @are_rows(result, start, end)

  var rows = List<Standing<Member, Score>>()
  for done, slot in take @order.slice(start, end) {
    // The rows so far are right, so the next can take its rank from the last.
    invariant @are_rows(rows, start, start + done)

    position = start + done
    rank = if rows.last() is some(above) {
      proof rank_follows_from_above(self, position, @slots()[position - 1].mark, slot.mark)
      is_tied = are_equal(above.score, slot.mark.score)
      match @ties {
        :shared_with_gaps => if is_tied { above.rank } else { position + 1 }
        :shared_without_gaps => if is_tied { above.rank } else { above.rank + 1 }
        :first_come => position + 1
      }
    } else {
      @rank_of(slot.mark)
    }

    rows.push(Standing { rank, member: slot.member, score: slot.mark.score })
  }

  rows
}

// Returns the members that are passed, and those that are fallen behind, in going from one mark to
// another. Each lot is one run of the listing.
fn Standings.crossed(
  self,
  old_mark: Mark<Score>?,
  mark: Mark<Score>,
) -> (List<Member>, List<Member>) {
  require is_comparable(mark.score), if old_mark is some(was) { is_comparable(was.score) }
  claim every other: Member {
    result.0.has(other)
      == (@marks.get(other) is some(theirs)
        and @mark_outranks(mark, theirs)
        and not (old_mark is some(was) and @mark_outranks(was, theirs)))
  }

  claim every other: Member {
    result.1.has(other)
      == (@marks.get(other) is some(theirs)
        and @mark_outranks(theirs, mark)
        and old_mark is some(was)
        and not @mark_outranks(theirs, was))
  }

  claim has_no_repeats(result.0) and has_no_repeats(result.1)
  claim @are_in_order(result.0) and @are_in_order(result.1)

  (ahead, not_behind) = @bounds_of(mark)
  was = old_mark else return (@members(not_behind, @size()), [])
  (were_ahead, were_not_behind) = @bounds_of(was)
  prove every i, slot in @slots() {
    @marks.get(slot.member) is some(theirs)
      and @mark_outranks(mark, theirs) == (i >= not_behind)
      and @mark_outranks(was, theirs) == (i >= were_not_behind)
      and @mark_outranks(theirs, mark) == (i < ahead)
      and @mark_outranks(theirs, was) == (i < were_ahead)
  }

  (@members(not_behind, were_not_behind), @members(were_ahead, ahead))
}

// Returns how many members outrank a mark, and how many it doesn't outrank.
fn Standings.bounds_of(self, mark: Mark<Score>) -> (Size, Size) {
  require is_comparable(mark.score)
  claim splits_at(@slots(), result.0, slot => @mark_outranks(slot.mark, mark))
  claim splits_at(@slots(), result.1, slot => not @mark_outranks(mark, slot.mark))

  if @ties != :first_come {
    return (@count_better(mark.score), @count_as_good(mark.score))
  }

  (
    @better.position_for(mark, @order),
    @order.partition_point(slot => not @better.puts_mark_above(mark, slot.mark)),
  )
}

// The members from `start` up to `end`, which is none of them if `end` comes first.
fn Standings.members(self, start: Size, end: Size) -> List<Member> {
  require start <= @size() and end <= @size()
  claim every member: Member {
    result.has(member) == any position in start..end { @slots()[position].member == member }
  }

  claim has_no_repeats(result) and @are_in_order(result)

  if end <= start { return [] }
  @order.slice(start, end).map(slot => slot.member)
}

fn Standings.rank_of(self, mark: Mark<Score>) -> Int {
  require is_comparable(mark.score)
  claim result == @true_rank(mark)

  1 + match @ties {
    :shared_with_gaps => @count_better(mark.score)
    :shared_without_gaps => @better.level_for(mark.score, @levels)
    :first_come => @better.position_for(mark, @order)
  }
}

fn Standings.count_better(self, score: Score) -> Size {
  require is_comparable(score)
  claim splits_at(@slots(), result, slot => beats(@better, slot.mark.score, score))

  @order.partition_point(slot => @better.prefers(slot.mark.score, score))
}

fn Standings.count_as_good(self, score: Score) -> Size {
  require is_comparable(score)
  claim splits_at(@slots(), result, slot => not beats(@better, score, slot.mark.score))

  @order.partition_point(slot => not @better.prefers(score, slot.mark.score))
}

// Whether a slot on either side of the gap before `position` has this score.
fn is_held_beside<Member: Owned, Score: Ordered + Owned>(
  order: Sequence<Slot<Member, Score>>,
  position: Size,
  score: Score,
) -> Bool {
  require position <= order.size

  (position > 0 and are_equal(order.at(position - 1).mark.score, score))
    or (position < order.size and are_equal(order.at(position).mark.score, score))
}

// The code compares scores by this and the next two, so that the proofs needn't look inside them.
fn are_equal<Score: Ordered>(score: Score, other: Score) -> Bool {
  claim result == draws(score, other)

  score == other
}

fn is_comparable<Score: Ordered>(score: Score) -> Bool {
  claim result == draws(score, score)

  are_equal(score, score)
}

fn Better.prefers<Score: Ordered>(self, score: Score, other: Score) -> Bool {
  claim result == beats(self, score, other)

  match self {
    :higher => other < score
    :lower => score < other
  }
}

// This is to `mark_is_above` as `prefers` is to `beats`: the code that works it out.
fn Better.puts_mark_above<Score: Ordered>(self, mark: Mark<Score>, other: Mark<Score>) -> Bool {
  if are_equal(mark.score, other.score) {
    mark.arrival < other.arrival
  } else {
    @prefers(mark.score, other.score)
  }
}

// Returns where a mark is listed, or would be.
fn Better.position_for<Member: Owned, Score: Ordered + Owned>(
  self,
  mark: Mark<Score>,
  order: Sequence<Slot<Member, Score>>,
) -> Size {
  require is_comparable(mark.score)
  claim if is_best_first(self, order.items()) {
    splits_at(order.items(), result, slot => mark_is_above(self, slot.mark, mark))
  }

  order.partition_point(slot => @puts_mark_above(slot.mark, mark))
}

// Returns where a score is among the levels, or would be.
fn Better.level_for<Score: Ordered + Owned>(self, score: Score, levels: Sequence<Score>) -> Size {
  require is_comparable(score)
  claim if is_falling(self, levels.items()) {
    splits_at(levels.items(), result, level => beats(self, level, score))
  }

  levels.partition_point(level => @prefers(level, score))
}

// The claims above are written in these terms, which are never compiled.

// Everyone, in the order they're listed.
spec fn Standings.slots(self) -> [Slot<Member, Score>] { @order.items() }

// What a user can see of the slots, which leaves out their arrival numbers.
internal spec fn Standings.listing(self) -> [(Member, Score)] {
  @slots().map(slot => (slot.member, slot.mark.score))
}

// What a name becomes when `a` and `b` change places.
internal spec fn swapped<Member: Key>(name: Member, a: Member, b: Member) -> Member {
  if name == a { b } else if name == b { a } else { name }
}

// The two have the same rules and the same listing, except that the names `a` and `b` have changed
// places. Their histories may differ.
internal spec fn Standings.is_like_swapped(
  self,
  other: Standings<Member, Score>,
  a: Member,
  b: Member,
) -> Bool {
  @keep == other.keep
    and @ties == other.ties
    and @better == other.better
    and is_swapped_listing(@listing(), other.listing(), a, b)
}

// Swapping a name with itself changes nothing, so the two have just the same rules and listing.
internal spec fn Standings.is_like(self, other: Standings<Member, Score>) -> Bool {
  every name: Member { @is_like_swapped(other, name, name) }
}

internal spec fn is_swapped_listing<Member: Key, Score>(
  listing: [(Member, Score)],
  other: [(Member, Score)],
  a: Member,
  b: Member,
) -> Bool {
  listing.size == other.size and every i in 0..listing.size {
    other[i].0 == swapped(listing[i].0, a, b) and identical(other[i].1, listing[i].1)
  }
}

internal spec fn without_member<Member: Key, Score>(
  listing: [(Member, Score)],
  member: Member,
) -> [(Member, Score)] {
  position = listing.find_where(((who, _)) => who == member) else return listing
  listing.without(position)
}

// A newcomer goes right below everyone whose score is at least as good.
spec fn with_newcomer<Member, Score: Ordered>(
  better: Better,
  listing: [(Member, Score)],
  member: Member,
  score: Score,
) -> [(Member, Score)] {
  position = listing.count(((_, held)) => not beats(better, score, held))
  listing[..position] + [(member, score)] + listing[position..]
}

internal spec fn Standings.listing_after(self, member: Member, score: Score) -> [(Member, Score)] {
  if not @would_count(member, score) { return @listing() }
  with_newcomer(@better, without_member(@listing(), member), member, score)
}

// The proofs go by the laws of this function and the next, in proofs/standings.stet. If they looked
// inside either, they'd get lost in how an array or a list is compared.
spec fn beats<Score: Ordered>(better: Better, score: Score, other: Score) -> Bool {
  opaque

  if better == :higher { score > other } else { score < other }
}

// A score that has a NaN in it draws with nothing, not even itself.
spec fn draws<Score: Ordered>(score: Score, other: Score) -> Bool {
  opaque

  score == other
}

// To be *above* is to come earlier in the listing, so of any two members, one is above the other.
spec fn mark_is_above<Score: Ordered>(
  better: Better,
  mark: Mark<Score>,
  other: Mark<Score>,
) -> Bool {
  beats(better, mark.score, other.score)
    or (draws(mark.score, other.score) and mark.arrival < other.arrival)
}

// The same, of two members. It's false unless both are listed.
internal spec fn Standings.is_above(self, member: Member, other: Member) -> Bool {
  @marks.get(member) is some(upper)
    and @marks.get(other) is some(lower)
    and mark_is_above(@better, upper, lower)
}

// To *outrank* is to have a better rank. That's the same as being above, except that where ranks
// are shared, nobody in a tie outranks another.
spec fn Standings.mark_outranks(self, mark: Mark<Score>, other: Mark<Score>) -> Bool {
  if @ties == :first_come {
    mark_is_above(@better, mark, other)
  } else {
    beats(@better, mark.score, other.score)
  }
}

// The same, of two members. It's false unless both are listed.
spec fn Standings.outranks(self, member: Member, other: Member) -> Bool {
  @marks.get(member) is some(own)
    and @marks.get(other) is some(theirs)
    and @mark_outranks(own, theirs)
}

spec fn is_best_first<Member, Score: Ordered>(
  better: Better,
  slots: [Slot<Member, Score>],
) -> Bool {
  every j in 0..slots.size {
    every i in 0..j { mark_is_above(better, slots[i].mark, slots[j].mark) }
  }
}

// Each slot has its member's mark, and each member has a slot.
spec fn lists_exactly<Member: Key, Score>(
  slots: [Slot<Member, Score>],
  marks: Map<Member, Mark<Score>>,
) -> Bool {
  (every slot in slots {
    marks.get(slot.member) is some(mark) and identical(mark, slot.mark)
  })
    and every member, _ in marks {
      any slot in slots { slot.member == member }
    }
}

// The items before `position` pass the test, and the rest don't.
spec fn splits_at<T: Exact>(items: [T], position: Int, passes: fn(T) -> Bool) -> Bool {
  claim if result { items.count(passes) == position }

  0 <= position <= items.size and every i, item in items { passes(item) == (i < position) }
}

internal spec fn has_no_repeats<Member: Key>(members: [Member]) -> Bool {
  every j in 0..members.size {
    every i in 0..j { members[i] != members[j] }
  }
}

spec fn is_falling<Score: Ordered>(better: Better, levels: [Score]) -> Bool {
  every j in 0..levels.size {
    every i in 0..j { beats(better, levels[i], levels[j]) }
  }
}

// The levels are the scores that someone holds, best first and each just once.
spec fn are_levels_of<Member, Score: Ordered>(
  better: Better,
  levels: [Score],
  slots: [Slot<Member, Score>],
) -> Bool {
  is_falling(better, levels)
    and (every level in levels {
      any slot in slots { draws(slot.mark.score, level) }
    })
    and every slot in slots {
      any level in levels { draws(slot.mark.score, level) }
    }
}

spec fn Standings.true_rank(self, mark: Mark<Score>) -> Int {
  1 + match @ties {
    :shared_with_gaps => @slots().count(other => beats(@better, other.mark.score, mark.score))
    :shared_without_gaps => @levels.items().count(level => beats(@better, level, mark.score))
    :first_come => @slots().count(other => mark_is_above(@better, other.mark, mark))
  }
}

// The rows show the slots from `start` up to `end`, each with its true rank.
spec fn Standings.are_rows(self, rows: [Standing<Member, Score>], start: Int, end: Int) -> Bool {
  0 <= start <= end <= @size() and rows.size == end - start and every i, row in rows {
    slot = @slots()[start + i]
    row.member == slot.member
      and identical(row.score, slot.mark.score)
      and row.rank == @true_rank(slot.mark)
  }
}

// Each of these members is listed above the ones that follow it.
internal spec fn Standings.are_in_order(self, members: [Member]) -> Bool {
  every j in 0..members.size {
    every i in 0..j {
      @marks.get(members[i]) is some(upper)
        and @marks.get(members[j]) is some(lower)
        and mark_is_above(@better, upper, lower)
    }
  }
}

spec fn Standings.would_count(self, member: Member, score: Score) -> Bool {
  held = @score(member) else return true
  beats(@better, score, held) or (@keep == :latest and beats(@better, held, score))
}

// A score that counts becomes the member's, and arrives after all the others. Nothing else changes.
internal spec fn Standings.follows_submit(
  self,
  before: Standings<Member, Score>,
  member: Member,
  score: Score,
) -> Bool {
  if not before.would_count(member, score) { return identical(self, before) }
  mark = @marks.get(member) else return false
  identical(mark.score, score)
    and @differs_only_in(member, before)
    and every slot in before.slots() { slot.mark.arrival < mark.arrival }
}

spec fn Standings.differs_only_in(self, member: Member, before: Standings<Member, Score>) -> Bool {
  @keep == before.keep
    and @ties == before.ties
    and @better == before.better
    and every other: Member {
      other == member or identical(@marks.get(other), before.marks.get(other))
    }
}
