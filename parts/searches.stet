// The helpers that only read standings, to find positions, ranks and rows.
part of standings

// Only the first row's rank takes a search. Each of the others follows from the row above it.
fn Standings.rows(self, start: Int, end: Int) -> List<Standing<Member, Score>> {
  require 0 <= start <= end <= @size()
  claim @are_rows(result, start, end)

  var rows = List<Standing<Member, Score>>()
  for done, slot in take @order.slice(start, end) {
    // The rows so far are right, so the next can take its rank from the last.
    invariant @are_rows(rows, start, start + done)

    position = start + done
    rank = if rows.last() is some(above) {
      proof rank_follows_from_above(self, position, @slots()[position - 1].mark, slot.mark)
      is_tied = are_equal(above.score, slot.mark.score)
      match @ties {
        :shared_with_gaps => if is_tied { above.rank } else { position + 1 }
        :shared_without_gaps => if is_tied { above.rank } else { above.rank + 1 }
        :first_come => position + 1
      }
    } else {
      @rank_of(slot.mark)
    }

    rows.push(Standing { rank, member: slot.member, score: slot.mark.score })
  }

  rows
}

// Returns the members that are passed, and those that are fallen behind, in going from one mark to
// another. Each lot is one run of the listing.
fn Standings.crossed(
  self,
  old_mark: Mark<Score>?,
  mark: Mark<Score>,
) -> (List<Member>, List<Member>) {
  require is_comparable(mark.score), if old_mark is some(was) { is_comparable(was.score) }
  claim every other: Member {
    result.0.has(other)
      == (@marks.get(other) is some(theirs)
        and @mark_outranks(mark, theirs)
        and not (old_mark is some(was) and @mark_outranks(was, theirs)))
  }

  claim every other: Member {
    result.1.has(other)
      == (@marks.get(other) is some(theirs)
        and @mark_outranks(theirs, mark)
        and old_mark is some(was)
        and not @mark_outranks(theirs, was))
  }

  claim has_no_repeats(result.0) and has_no_repeats(result.1)
  claim @are_in_order(result.0) and @are_in_order(result.1)

  (ahead, not_behind) = @bounds_of(mark)
  was = old_mark else return (@members(not_behind, @size()), [])
  (were_ahead, were_not_behind) = @bounds_of(was)
  prove every i, slot in @slots() {
    @marks.get(slot.member) is some(theirs)
      and @mark_outranks(mark, theirs) == (i >= not_behind)
      and @mark_outranks(was, theirs) == (i >= were_not_behind)
      and @mark_outranks(theirs, mark) == (i < ahead)
      and @mark_outranks(theirs, was) == (i < were_ahead)
  }

  (@members(not_behind, were_not_behind), @members(were_ahead, ahead))
}

// Returns how many members outrank a mark, and how many it doesn't outrank.
fn Standings.bounds_of(self, mark: Mark<Score>) -> (Size, Size) {
  require is_comparable(mark.score)
  claim splits_at(@slots(), result.0, slot => @mark_outranks(slot.mark, mark))
  claim splits_at(@slots(), result.1, slot => not @mark_outranks(mark, slot.mark))

  if @ties != :first_come {
    return (@count_better(mark.score), @count_as_good(mark.score))
  }

  (
    @better.position_for(mark, @order),
    @order.partition_point(slot => not @better.puts_mark_above(mark, slot.mark)),
  )
}

// The members from `start` up to `end`, which is none of them if `end` comes first.
fn Standings.members(self, start: Size, end: Size) -> List<Member> {
  require start <= @size() and end <= @size()
  claim every member: Member {
    result.has(member) == any position in start..end { @slots()[position].member == member }
  }

  claim has_no_repeats(result) and @are_in_order(result)

  if end <= start { return [] }
  @order.slice(start, end).map(slot => slot.member)
}

// Puts some of the members in the order they're listed.
internal fn Standings.in_listed_order(self, members: [Member]) -> List<Member> {
  require every member in members { @has(member) }
  claim every member: Member { result.has(member) == members.has(member) }
  claim if has_no_repeats(members) { @are_in_order(result) }

  var positions = members.map(member => @better.position_for(@marks[member], @order))
  prove every i, position in positions {
    position < @size() and @slots()[position].member == members[i]
  }

  prove if has_no_repeats(members) { has_no_repeats(positions) }
  positions.sort()
  prove every position in positions { position < @size() }
  prove if has_no_repeats(members) {
    every j in 0..positions.size {
      every i in 0..j { positions[i] < positions[j] }
    }
  }

  positions.map(position => @order.at(position).member)
}

fn Standings.rank_of(self, mark: Mark<Score>) -> Int {
  require is_comparable(mark.score)
  claim result == @true_rank(mark)

  1 + match @ties {
    :shared_with_gaps => @count_better(mark.score)
    :shared_without_gaps => @better.level_for(mark.score, @levels)
    :first_come => @better.position_for(mark, @order)
  }
}

fn Standings.count_better(self, score: Score) -> Size {
  require is_comparable(score)
  claim splits_at(@slots(), result, slot => beats(@better, slot.mark.score, score))

  @order.partition_point(slot => @better.prefers(slot.mark.score, score))
}

fn Standings.count_as_good(self, score: Score) -> Size {
  require is_comparable(score)
  claim splits_at(@slots(), result, slot => not beats(@better, score, slot.mark.score))

  @order.partition_point(slot => not @better.prefers(score, slot.mark.score))
}

// Returns where a mark is listed, or would be.
fn Better.position_for<Member: Owned, Score: Ordered + Owned>(
  self,
  mark: Mark<Score>,
  order: Sequence<Slot<Member, Score>>,
) -> Size {
  require is_comparable(mark.score)
  claim if is_best_first(self, order.items()) {
    splits_at(order.items(), result, slot => mark_is_above(self, slot.mark, mark))
  }

  order.partition_point(slot => @puts_mark_above(slot.mark, mark))
}

// The code compares scores by this and the next two, so that the proofs needn't look inside them.
fn are_equal<Score: Ordered>(score: Score, other: Score) -> Bool {
  claim result == draws(score, other)

  score == other
}

fn is_comparable<Score: Ordered>(score: Score) -> Bool {
  claim result == draws(score, score)

  are_equal(score, score)
}

fn Better.prefers<Score: Ordered>(self, score: Score, other: Score) -> Bool {
  claim result == beats(self, score, other)

  match self {
    :higher => other < score
    :lower => score < other
  }
}

// This is to `mark_is_above` as `prefers` is to `beats`: the code that works it out.
fn Better.puts_mark_above<Score: Ordered>(self, mark: Mark<Score>, other: Mark<Score>) -> Bool {
  if are_equal(mark.score, other.score) {
    mark.arrival < other.arrival
  } else {
    @prefers(mark.score, other.score)
  }
}
