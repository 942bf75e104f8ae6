// A collection that's looked up by member and ordered by score, as for a contest, a sales chart or
// a list of the busiest pages. This file has its types and public calls, and parts/ has the rest.

pub module

import ./sequence { Sequence }
import ./shrinker { Shrinker }

part parts/edits, parts/levels, parts/searches, parts/terms, proofs/standings

// Which of a member's scores counts.
pub type Keep = latest | best

// How members with equal scores are ranked. Scores of 9, 7, 7 and 5 rank as 1, 2, 2, 4 with gaps,
// as 1, 2, 2, 3 without, and as 1, 2, 3, 4 when whoever got there first is ahead.
pub type Ties = shared_with_gaps | shared_without_gaps | first_come

// Which way scores improve. Points are better when they're higher, and lap times when lower.
pub type Better = higher | lower

// A number of rows. Unlike a Size it has no upper limit, so `Int.max_value()` can ask for them all.
pub type Count = Int where it >= 0

// A score that isn't equal to itself, such as NaN, has no place in any order.
pub data Incomparable {}

Incomparable is Shown {
  fn text(self) -> Text {
    "a score can't be compared with others, as it isn't equal to itself"
  }
}

// A member can't be given another's name, since one of the two would lose its score.
pub data NameTaken {}

NameTaken is Shown {
  fn text(self) -> Text {
    "a member can't be renamed, as another member has the new name"
  }
}

// One row of a listing.
pub data Standing<Member, Score> { rank: Int, member: Member, score: Score }

// What an update did to a member's standing.
pub data Report<Member> {
  // False if the score was a repeat, or a worse one when the best counts.
  counted: Bool,
  // This is none for a newcomer.
  old_rank: Int?,
  rank: Int,
  // Those it now outranks and didn't before, best first. For a newcomer, that's everyone below it.
  passed: List<Member>,
  // Those who now outrank it and didn't before, best first. For a newcomer, that's nobody.
  fell_behind: List<Member>,
}

// A member's score, and when it got there. Arrivals are numbered in order, so no two marks tie.
type Mark<Score> { score: Score, arrival: Int }

// What the order holds for each member.
type Slot<Member, Score> { member: Member, mark: Mark<Score> }

pub type Standings<Member: Key + Copy + Owned, Score: Ordered + Copy + Owned> {
  pub readonly keep: Keep,
  pub readonly ties: Ties,
  pub readonly better: Better,
  marks: Map<Member, Mark<Score>>,
  shrinker: Shrinker,
  order: Sequence<Slot<Member, Score>>,
  // The different scores that are held, best first. Only ranking without gaps fills it.
  levels: Sequence<Score>,
  next_arrival: Int,
}
  claim is_best_first(@better, @order.items())
  claim lists_exactly(@order.items(), @marks)
  claim if @ties == :shared_without_gaps { are_levels_of(@better, @levels.items(), @order.items()) }
  claim @order.is_balanced() and @levels.is_balanced()
  claim every slot in @order.items() {
    draws(slot.mark.score, slot.mark.score) and slot.mark.arrival < @next_arrival
  }

pub fn Standings.new(
  keep: Keep,
  ties: Ties = :shared_with_gaps,
  better: Better = :higher,
) -> Standings<Member, Score> {
  claim result.size() == 0
    and result.keep == keep
    and result.ties == ties
    and result.better == better

  Standings {
    keep,
    ties,
    better,
    marks: Map(),
    shrinker: Shrinker.new(),
    order: Sequence.new(),
    levels: Sequence.new(),
    next_arrival: 0,
  }
}

// The number of members.
pub fn Standings.size(self) -> Size {
  claim result == @slots().size

  @order.size
}

pub fn Standings.has(self, member: Member) -> Bool {
  claim result == any slot in @slots() { slot.member == member }

  @marks.has(member)
}

// The score that counts for a member.
pub fn Standings.score(self, member: Member) -> read Score? {
  from self
  claim (result is not none) == @has(member)
  claim every slot in @slots() {
    if slot.member == member { result is some(score) and identical(score, slot.mark.score) }
  }

  @marks.get(member)?.score
}

// A member's rank, where the best is 1.
pub fn Standings.rank(self, member: Member) -> Int? {
  claim (result is not none) == @has(member)
  claim if result is some(rank) {
    @marks.get(member) is some(mark) and rank == @true_rank(mark)
  }

  // However ties are ranked, the ranks that are returned agree with `outranks`.
  claim if result is some(rank) {
    every other, theirs in @marks { (rank < @true_rank(theirs)) == @outranks(member, other) }
  }

  mark = try @marks.get(member)
  prove every _, theirs in @marks {
    (@true_rank(mark) < @true_rank(theirs)) == @mark_outranks(mark, theirs)
  } by {
    ranks_follow_order(self, mark, theirs)
  }

  @rank_of(mark)
}

// Everyone, best first. In every listing, equal scores are in the order that they were reached.
pub fn Standings.all(self) -> List<Standing<Member, Score>> {
  claim @are_rows(result, 0, @size())
  claim has_no_repeats(result.map(row => row.member))

  @rows(0, @size())
}

// Up to `count` members, after skipping the first `offset`.
pub fn Standings.page(self, offset: Count, count: Count) -> List<Standing<Member, Score>> {
  claim @are_rows(result, min(offset, @size()), min(offset + count, @size()))

  start = min(offset, @size())
  @rows(start, start + min(count, @size() - start))
}

// The first `count` members, or everyone if there are fewer. This may cut a tied group apart.
pub fn Standings.top(self, count: Count) -> List<Standing<Member, Score>> {
  claim @are_rows(result, 0, min(count, @size()))

  @page(0, count)
}

// The first `count` members, and everyone else who has the same score as the last of them.
pub fn Standings.top_with_ties(self, count: Count) -> List<Standing<Member, Score>> {
  claim @are_rows(result, 0, result.size) and result.size >= min(count, @size())

  // Nobody who's left out has the score of someone who's in.
  claim every left_out in @slots()[result.size..] {
    every row in result { beats(@better, row.score, left_out.mark.score) }
  }

  // Only a tie makes the list longer.
  claim every i in count..result.size {
    count > 0 and draws(result[i].score, result[count - 1].score)
  }

  if count == 0 or count >= @size() { return @top(count) }
  @rows(0, @count_as_good(@order.at(count - 1).mark.score))
}

// A member, with up to `above` rows before it and `below` rows after it. Near either end of the
// standings there are fewer.
pub fn Standings.around(
  self,
  member: Member,
  above: Count,
  below: Count,
) -> List<Standing<Member, Score>>? {
  claim (result is not none) == @has(member)
  claim if result is some(rows) {
    every position, slot in @slots() {
      if slot.member == member {
        @are_rows(rows, max(position - above, 0), min(position + below + 1, @size()))
      }
    }
  }

  position = @better.position_for(try @marks.get(member), @order)
  next = position + 1
  @rows(max(position - above, 0), next + min(below, @size() - next))
}

// Everyone with `low <= score <= high`, best first. `low` is the smaller bound even when lower
// scores are better.
pub fn Standings.between(self, low: Score, high: Score) -> List<Standing<Member, Score>>
    fails Incomparable {
  spec best_bound = if @better == :higher { high } else { low }
  spec first = @slots().count(slot => beats(@better, slot.mark.score, best_bound))
  claim fails == (low != low or high != high)
  claim if succeeds { @are_rows(result, first, first + result.size) }
  claim if succeeds {
    every position, slot in @slots() {
      (first <= position < first + result.size) == (low <= slot.mark.score <= high)
    }
  }

  if not is_comparable(low) or not is_comparable(high) { fail Incomparable {} }
  proof band_lies_between_bounds(@better, @slots(), low, high)
  if high < low { return [] }
  match @better {
    :higher => @rows(@count_better(high), @count_as_good(low))
    :lower => @rows(@count_better(low), @count_as_good(high))
  }
}

// Submits a score, and adds the member if it's new. Returns whether anything changed, which it
// doesn't for a repeat of the member's score, or for a worse one when the best counts.
pub fn Standings.submit(edit self, member: Member, score: Score) -> ignorable Bool
    fails Incomparable {
  claim fails == (score != score)
  claim if succeeds { result == (old self).would_count(member, score) }
  claim if succeeds { @follows_submit(old self, member, score) } else { identical(self, old self) }
  claim if succeeds {
    identical(@listing(), (old self).listing_after(member, score))
  }

  if not is_comparable(score) { fail Incomparable {} }
  if @score(member) is some(held) {
    counts = match @keep {
      :latest => not are_equal(score, held)
      :best => @better.prefers(score, held)
    }

    if not counts { return false }
    @take_out(member)
  }

  @add(member, score)
  true
}

// Does what `submit` does, and reports who was overtaken. It takes time for each member that it
// reports, so load large standings with `submit`.
pub fn Standings.submit_and_report(edit self, member: Member, score: Score) -> Report<Member>
    fails Incomparable {
  claim fails == (score != score)
  claim if succeeds { @follows_submit(old self, member, score) } else { identical(self, old self) }
  claim if succeeds {
    identical(@listing(), (old self).listing_after(member, score))
  }

  claim if succeeds { result.counted == (old self).would_count(member, score) }
  claim if succeeds {
    result.old_rank == (old self).rank(member) and result.rank == @rank(member)
  }

  claim if succeeds {
    every other: Member {
      result.passed.has(other)
        == (@outranks(member, other) and not (old self).outranks(member, other))
    }
  }

  claim if succeeds {
    every other: Member {
      result.fell_behind.has(other)
        == ((old self).has(member)
          and @outranks(other, member)
          and not (old self).outranks(other, member))
    }
  }

  claim if succeeds {
    has_no_repeats(result.passed) and has_no_repeats(result.fell_behind)
  }

  claim if succeeds {
    @are_in_order(result.passed) and @are_in_order(result.fell_behind)
  }

  old_rank = @rank(member)
  old_mark = copy @marks.get(member)
  counted = @submit(member, score)
  mark = @marks[member]
  (passed, fell_behind) = @crossed(old_mark, mark)
  Report { counted, old_rank, rank: @rank_of(mark), passed, fell_behind }
}

// Removes a member, and returns its score. If it comes back, it starts afresh.
pub fn Standings.remove(edit self, member: Member) -> ignorable Score? {
  claim identical(result, (old self).score(member))
  claim not @has(member) and @differs_only_in(member, old self)
  claim identical(@listing(), without_member((old self).listing(), member))
  claim @next_arrival == old @next_arrival

  score = try @take_out(member)
  @shrinker.after_removal(edit @marks)
  score
}

// Gives a member a new name. It keeps its score and its place. Returns whether it was renamed,
// which it isn't if it's not a member, or if the two names are the same.
pub fn Standings.rename(edit self, member: Member, new_name: Member) -> ignorable Bool
    fails NameTaken {
  claim fails == ((old self).has(member) and (old self).has(new_name) and new_name != member)
  claim if succeeds { result == ((old self).has(member) and new_name != member) }
  claim if succeeds and result {
    not @has(member) and (old self).is_like_swapped(self, member, new_name)
  } else {
    identical(self, old self)
  }

  // Nobody gains or loses a rank or a score by it.
  claim if succeeds and result {
    every name: Member {
      @rank(swapped(name, member, new_name)) == (old self).rank(name)
        and identical(@score(swapped(name, member, new_name)), (old self).score(name))
    }
  }

  if not @has(member) or new_name == member { return false }
  if @has(new_name) { fail NameTaken {} }

  // The proof steps have to stay among the work. A program that trusts a published version proves
  // again that a rename keeps the type's claims, and with the steps in lemmas, it can't be
  // released. slow/publish.sh checks this.
  mark = @marks.swap_remove(member) else never
  position = @better.position_for(mark, @order)
  prove position < @order.size and identical(@order.items()[position], Slot { member, mark })
  proof slot_goes_with_mark(@better, @order.items(), old @marks, position, @marks)
  _ = @order.remove(position)
  spec others = @order.items()
  spec their_marks = @marks
  @order.insert(position, Slot { member: new_name, mark })
  @marks[new_name] = mark
  proof slot_comes_with_mark(others, their_marks, position, @order.items()[position], @marks)
  prove lists_exactly(@order.items(), @marks)
  prove every i, slot in (old self).slots() {
    @order.items()[i].member == swapped(slot.member, member, new_name)
      and identical(@order.items()[i].mark, slot.mark)
  }

  proof swapped_standings_answer_alike(old self, self, member, new_name)
  true
}
