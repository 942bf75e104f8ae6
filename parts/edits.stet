// The helpers that change standings, and keep their marks, order and levels in step.
part of standings

// This keeps the member's room in the hash table, so an update never waits for that to shrink.
fn Standings.take_out(edit self, member: Member) -> ignorable Score? {
  claim identical(result, (old self).score(member))
  claim not @has(member) and @differs_only_in(member, old self)
  claim identical(@listing(), without_member((old self).listing(), member))
  claim @next_arrival == old @next_arrival

  mark = try @marks.swap_remove(member)
  position = @better.position_for(mark, @order)

  // The proof passes without the `prove` steps here and below, but only after a long search.
  prove position < @order.size and identical(@order.items()[position], Slot { member, mark })
  proof if @ties == :shared_without_gaps {
    levels_after_removal(@better, @levels.items(), @order.items(), position)
  }

  proof row_goes_with_slot(old self, position)
  proof slot_goes_with_mark(@better, @order.items(), old @marks, position, @marks)
  _ = @order.remove(position)
  prove lists_exactly(@order.items(), @marks)
  if @ties == :shared_without_gaps and not is_held_beside(@order, position, mark.score) {
    proof held_beside_or_nowhere(@better, @order.items(), position, mark)
    level = @better.level_for(mark.score, @levels)
    prove level < @levels.size and draws(@levels.items()[level], mark.score)
    prove are_levels_of(@better, @levels.items().without(level), @order.items())
    _ = @levels.remove(level)
  }

  mark.score
}

fn Standings.add(edit self, member: Member, score: Score) {
  require not @has(member) and is_comparable(score)
  claim identical(@marks.get(member), some(Mark { score, arrival: old @next_arrival }))
  claim @differs_only_in(member, old self)
  claim identical(@listing(), with_newcomer(@better, (old self).listing(), member, score))

  mark = Mark { score, arrival: @next_arrival }
  position = @better.position_for(mark, @order)
  prove splits_at(@listing(), position, ((_, held)) => not beats(@better, score, held))
  proof if @ties == :shared_without_gaps {
    levels_after_arrival(@better, @levels.items(), @order.items(), position, Slot { member, mark })
  }

  if @ties == :shared_without_gaps and not is_held_beside(@order, position, score) {
    proof held_beside_or_nowhere(@better, @order.items(), position, mark)
    level = @better.level_for(score, @levels)
    @levels.insert(level, score)
  }

  @order.insert(position, Slot { member, mark })
  @marks[member] = mark
  proof slot_comes_with_mark(
    (old self).slots(),
    old @marks,
    position,
    @order.items()[position],
    @marks,
  )
  @next_arrival += 1
}

// Returns where a score is among the levels, or would be.
fn Better.level_for<Score: Ordered + Owned>(self, score: Score, levels: Sequence<Score>) -> Size {
  require is_comparable(score)
  claim if is_falling(self, levels.items()) {
    splits_at(levels.items(), result, level => beats(self, level, score))
  }

  levels.partition_point(level => @prefers(level, score))
}

// Whether a slot on either side of the gap before `position` has this score.
fn is_held_beside<Member: Owned, Score: Ordered + Owned>(
  order: Sequence<Slot<Member, Score>>,
  position: Size,
  score: Score,
) -> Bool {
  require position <= order.size

  (position > 0 and are_equal(order.at(position - 1).mark.score, score))
    or (position < order.size and are_equal(order.at(position).mark.score, score))
}
