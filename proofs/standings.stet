// Lemmas that help the prover. The claims that they support are in standings.stet and parts/.
part of standings

// A user's release may have to repeat these first lemmas for a deeply nested score, item by item.
// So each says as little as it can.
proof fn less_is_one_way<Score: Ordered>(a: Score, b: Score) {
  claim if a < b { not (b < a) and a != b and b != a }
}

proof fn less_or_equal_or_greater<Score: Ordered>(a: Score, b: Score) {
  claim if a == a and b == b { a < b or b < a or a == b }
}

proof fn less_carries_over<Score: Ordered>(a: Score, b: Score, c: Score) {
  claim if a < b and b < c { a < c }
}

proof fn equals_are_less_alike<Score: Ordered>(a: Score, b: Score, c: Score) {
  claim if a == b and b < c { a < c }
}

proof fn equals_are_greater_alike<Score: Ordered>(a: Score, b: Score, c: Score) {
  claim if a < b and b == c { a < c }
}

proof fn identical_scores_draw<Score: Ordered>(a: Score, b: Score) {
  claim if identical(a, b) and draws(a, a) { draws(a, b) }
}

// The lemmas with an `about` are the laws of an order. The prover applies them wherever it meets
// `draws` or `beats`.
proof fn drawing_is_mutual<Score: Ordered>(a: Score, b: Score) {
  about draws(a, b)
  claim if draws(a, b) { draws(b, a) and draws(a, a) and draws(b, b) }
}

proof fn drawing_carries_over<Score: Ordered>(a: Score, b: Score, c: Score) {
  about draws(a, b), draws(b, c)
  claim if draws(a, b) and draws(b, c) { draws(a, c) }
}

proof fn beating_is_one_way<Score: Ordered>(better: Better, a: Score, b: Score) {
  about beats(better, a, b)
  claim if beats(better, a, b) {
    not beats(better, b, a) and not draws(a, b) and not draws(b, a)
  }

  claim if draws(a, a) and draws(b, b) { beats(better, a, b) or beats(better, b, a) or draws(a, b) }

  // The types in proved.stet do without these, but a user's may not.
  less_is_one_way(a, b)
  less_is_one_way(b, a)           // This is for when higher is better.
  less_or_equal_or_greater(a, b)  // This is for the second claim.
}

proof fn drawn_scores_beat_alike<Score: Ordered>(better: Better, a: Score, b: Score, c: Score) {
  about draws(a, b), beats(better, b, c)
  claim if draws(a, b) and beats(better, b, c) { beats(better, a, c) }

  if better == :higher { equals_are_greater_alike(c, b, a) } else { equals_are_less_alike(a, b, c) }
}

proof fn drawn_scores_lose_alike<Score: Ordered>(better: Better, a: Score, b: Score, c: Score) {
  about beats(better, a, b), draws(b, c)
  claim if beats(better, a, b) and draws(b, c) { beats(better, a, c) }

  if better == :higher { equals_are_less_alike(c, b, a) } else { equals_are_greater_alike(a, b, c) }
}

proof fn beating_carries_over<Score: Ordered>(better: Better, a: Score, b: Score, c: Score) {
  about beats(better, a, b), beats(better, b, c)
  claim if beats(better, a, b) and beats(better, b, c) { beats(better, a, c) }

  if better == :higher { less_carries_over(c, b, a) } else { less_carries_over(a, b, c) }
}

proof fn no_score_is_off_the_scale<Score: Ordered>(better: Better, a: Score, b: Score, c: Score) {
  about beats(better, a, b), beats(better, a, c)
  about beats(better, a, c), beats(better, b, c)
  claim if draws(a, a) and draws(b, b) and beats(better, a, c) {
    beats(better, a, b) or beats(better, b, c)
  }
}

// A chart's proofs compare its totals as plain numbers.
proof fn whole_numbers_draw_if_equal(a: Int, b: Int) {
  require Int.min_value() <= a <= Int.max_value() and Int.min_value() <= b <= Int.max_value()

  about draws(a, b)
  claim draws(a, b) == (a == b)
}

proof fn at_most_is_not_greater<Score: Ordered>(better: Better, low: Score, high: Score) {
  require draws(low, low) and draws(high, high)
  claim (low <= high) == not (high < low)
  claim (high < low)
    == if better == :higher { beats(better, low, high) } else { beats(better, high, low) }
}

// A band is given in terms of `<=`, and this puts it in terms of `beats`.
proof fn band_lies_between_bounds<Member, Score: Ordered>(
  better: Better,
  slots: [Slot<Member, Score>],
  low: Score,
  high: Score,
) {
  require draws(low, low) and draws(high, high)
  require every slot in slots { draws(slot.mark.score, slot.mark.score) }

  spec best = if better == :higher { high } else { low }
  spec worst = if better == :higher { low } else { high }
  claim (high < low) == beats(better, worst, best)
  claim every slot in slots {
    (low <= slot.mark.score <= high)
      == (not beats(better, slot.mark.score, best) and not beats(better, worst, slot.mark.score))
  } by {
    at_most_is_not_greater(better, low, slot.mark.score)
    at_most_is_not_greater(better, slot.mark.score, high)
  }

  at_most_is_not_greater(better, low, high)
}

proof fn held_beside_or_nowhere<Member, Score: Ordered>(
  better: Better,
  slots: [Slot<Member, Score>],
  position: Int,
  mark: Mark<Score>,
) {
  require belongs_at(better, slots, position, mark)
  require position == 0 or not draws(slots[position - 1].mark.score, mark.score)
  require position == slots.size or not draws(slots[position].mark.score, mark.score)
  claim every slot in slots { not draws(slot.mark.score, mark.score) }
}

proof fn rank_follows_from_above<Member: Key + Copy + Owned, Score: Ordered + Copy + Owned>(
  board: Standings<Member, Score>,
  position: Int,
  above: Mark<Score>,
  mark: Mark<Score>,
) {
  require 0 < position < board.size()

  require identical(above, board.slots()[position - 1].mark)
  require identical(mark, board.slots()[position].mark)
  claim board.true_rank(mark)
    == if board.ties != :first_come and draws(above.score, mark.score) {
      board.true_rank(above)
    } else if board.ties == :shared_without_gaps {
      board.true_rank(above) + 1
    } else {
      position + 1
    }

  if board.ties == :first_come {
    prove splits_at(board.slots(), position, other => mark_is_above(board.better, other.mark, mark))
  } else if not draws(above.score, mark.score) {
    if board.ties == :shared_with_gaps {
      prove splits_at(
        board.slots(),
        position,
        other => beats(board.better, other.mark.score, mark.score),
      )
    } else {
      levels = board.levels.items()
      if levels.find_where(level => draws(level, above.score)) is some(at) {
        prove splits_at(levels, at, level => beats(board.better, level, above.score))
        prove splits_at(levels, at + 1, level => beats(board.better, level, mark.score))
      }
    }
  }
}

proof fn ranks_follow_order<Member: Key + Copy + Owned, Score: Ordered + Copy + Owned>(
  board: Standings<Member, Score>,
  mark: Mark<Score>,
  other: Mark<Score>,
) {
  require any slot in board.slots() { identical(slot.mark, mark) }
  require draws(other.score, other.score)
  claim if board.mark_outranks(mark, other) {
    board.true_rank(mark) < board.true_rank(other)
  } else {
    board.true_rank(mark) >= board.true_rank(other)
  }

  better = board.better

  // Under each rule, a rank counts what's ahead. The last two cases pass without the lemma, but
  // only after a long search, which a user's release would have to repeat.
  if board.ties == :shared_without_gaps {
    counts_compare(
      board.levels.items(),
      level => beats(better, level, mark.score),
      level => beats(better, level, other.score),
    )
  } else if board.ties == :shared_with_gaps {
    counts_compare(
      board.slots(),
      slot => beats(better, slot.mark.score, mark.score),
      slot => beats(better, slot.mark.score, other.score),
    )
  } else {
    counts_compare(
      board.slots(),
      slot => mark_is_above(better, slot.mark, mark),
      slot => mark_is_above(better, slot.mark, other),
    )
  }
}

proof fn counts_compare<T: Exact>(items: [T], first: fn(T) -> Bool, second: fn(T) -> Bool) {
  claim if items.all(item => first(item) or not second(item)) {
    items.count(first) >= items.count(second)
  }

  claim if items.all(item => second(item) or not first(item)) {
    items.count(first) + Int(items.any(item => second(item) and not first(item)))
      <= items.count(second)
  }

  if items.size > 0 { counts_compare(items[..items.size - 1], first, second) }
}

// A score that nobody held gets a level of its own, and any other shares its holders'.
proof fn levels_after_arrival<Member, Score: Ordered>(
  better: Better,
  levels: [Score],
  slots: [Slot<Member, Score>],
  position: Int,
  slot: Slot<Member, Score>,
) {
  require 0 <= position <= slots.size and are_levels_of(better, levels, slots)
  require draws(slot.mark.score, slot.mark.score)

  spec score = slot.mark.score
  spec all = with_slot(slots, position, slot)
  claim if any other in slots { draws(other.mark.score, score) } {
    are_levels_of(better, levels, all)
  } else {
    every at in 0..=levels.size {
      if splits_at(levels, at, level => beats(better, level, score)) {
        are_levels_of(better, levels[..at] + [score] + levels[at..], all)
      }
    }
  }
}

// A slot's level stays if someone else holds that score, and otherwise goes with it.
proof fn levels_after_removal<Member, Score: Ordered>(
  better: Better,
  levels: [Score],
  rest: [Slot<Member, Score>],
  position: Int,
  slot: Slot<Member, Score>,
) {
  require 0 <= position <= rest.size
    and are_levels_of(better, levels, with_slot(rest, position, slot))

  spec score = slot.mark.score
  claim any level in levels { draws(score, level) }
  claim if any other in rest { draws(other.mark.score, score) } {
    are_levels_of(better, levels, rest)
  } else {
    every at, level in levels {
      if draws(level, score) { are_levels_of(better, levels.without(at), rest) }
    }
  }

  slots = with_slot(rest, position, slot)
  if not rest.any(other => draws(other.mark.score, score)) {
    prove every at, level in levels {
      if draws(level, score) { are_levels_of(better, levels.without(at), rest) }
    } by {
      level_goes_with_slot(better, levels, slots, at, position)
    }
  }
}

proof fn level_goes_with_slot<Member, Score: Ordered>(
  better: Better,
  levels: [Score],
  slots: [Slot<Member, Score>],
  at: Int,
  position: Int,
) {
  require 0 <= at < levels.size and 0 <= position < slots.size
  require are_levels_of(better, levels, slots) and draws(levels[at], slots[position].mark.score)
  require every slot in slots.without(position) {
    not draws(slot.mark.score, slots[position].mark.score)
  }

  claim are_levels_of(better, levels.without(at), slots.without(position))

  // No two levels draw, so none of the others was this slot's.
  prove every level in levels.without(at) { not draws(slots[position].mark.score, level) }
}

// A member has just one slot, so taking that out and its mark too leaves the two in agreement.
proof fn slot_goes_with_mark<Member: Key, Score: Ordered>(
  better: Better,
  slots: [Slot<Member, Score>],
  marks: Map<Member, Mark<Score>>,
  position: Int,
  marks_left: Map<Member, Mark<Score>>,
) {
  require 0 <= position < slots.size
  require is_best_first(better, slots) and lists_exactly(slots, marks)
  require not marks_left.has(slots[position].member)
  require every other: Member {
    other == slots[position].member or identical(marks_left.get(other), marks.get(other))
  }

  claim lists_exactly(slots.without(position), marks_left)
}

proof fn row_goes_with_slot<Member: Key + Copy + Owned, Score: Ordered + Copy + Owned>(
  board: Standings<Member, Score>,
  position: Int,
) {
  require 0 <= position < board.size()

  spec member = board.slots()[position].member
  claim identical(
    without_member(board.listing(), member),
    board.slots().without(position).map(slot => (slot.member, slot.mark.score)),
  )
}

proof fn slot_comes_with_mark<Member: Key, Score>(
  slots: [Slot<Member, Score>],
  marks: Map<Member, Mark<Score>>,
  position: Int,
  slot: Slot<Member, Score>,
  all_marks: Map<Member, Mark<Score>>,
) {
  require 0 <= position <= slots.size and lists_exactly(slots, marks)
  require not marks.has(slot.member) and identical(all_marks.get(slot.member), some(slot.mark))
  require every other: Member {
    other == slot.member or identical(all_marks.get(other), marks.get(other))
  }

  spec all = slots[..position] + [slot] + slots[position..]
  claim lists_exactly(all, all_marks)
}

// This and the next have the steps of `take_out` and `add`. Each is given the standings as they
// were before the call.
proof fn taking_out_keeps_step<Member: Key + Copy + Owned, Score: Ordered + Copy + Owned>(
  board: Standings<Member, Score>,
  member: Member,
  position: Int,
  marks_left: Map<Member, Mark<Score>>,
) {
  require board.marks.get(member) is some(mark)
    and belongs_at(board.better, board.slots(), position, mark)
  require not marks_left.has(member)
  require every other: Member {
    other == member or identical(marks_left.get(other), board.marks.get(other))
  }

  spec slot = Slot { member, mark: board.marks[member] }
  spec rest = board.slots().without(position)
  claim position < board.size() and identical(board.slots()[position], slot)
  claim belongs_at(board.better, rest, position, slot.mark)
  claim identical(with_slot(rest, position, slot), board.slots())
  claim lists_exactly(rest, marks_left)
  claim identical(
    without_member(board.listing(), member),
    rest.map(left => (left.member, left.mark.score)),
  )

  prove position < board.size() and identical(board.slots()[position], slot)
  row_goes_with_slot(board, position)
  slot_goes_with_mark(board.better, board.slots(), board.marks, position, marks_left)
}

proof fn adding_keeps_step<Member: Key + Copy + Owned, Score: Ordered + Copy + Owned>(
  board: Standings<Member, Score>,
  position: Int,
  slot: Slot<Member, Score>,
  all_marks: Map<Member, Mark<Score>>,
) {
  require belongs_at(board.better, board.slots(), position, slot.mark)
  require slot.mark.arrival == board.next_arrival
  require not board.marks.has(slot.member)
    and identical(all_marks.get(slot.member), some(slot.mark))
  require every other: Member {
    other == slot.member or identical(all_marks.get(other), board.marks.get(other))
  }

  claim lists_exactly(with_slot(board.slots(), position, slot), all_marks)
  claim splits_at(
    board.listing(),
    position,
    ((_, held)) => not beats(board.better, slot.mark.score, held),
  )
}

proof fn first_rank_is_one<Member: Key + Copy + Owned, Score: Ordered + Copy + Owned>(
  board: Standings<Member, Score>,
) {
  require board.size() > 0
  claim board.true_rank(board.slots()[0].mark) == 1

  mark = board.slots()[0].mark

  // No score beats the first one's.
  prove splits_at(board.slots(), 0, other => beats(board.better, other.mark.score, mark.score))
  prove splits_at(board.slots(), 0, other => mark_is_above(board.better, other.mark, mark))
  if board.ties == :shared_without_gaps {
    prove splits_at(board.levels.items(), 0, level => beats(board.better, level, mark.score))
  }
}

// The two rank by the same rules, and list the same scores, whoever holds them.
spec fn Standings.has_scores_of(self, other: Standings<Member, Score>) -> Bool {
  @ties == other.ties
    and @better == other.better
    and @size() == other.size()
    and every i in 0..@size() { identical(@listing()[i].1, other.listing()[i].1) }
}

// Each rank follows from the one above it, so the same scores have the same ranks all the way down.
proof fn ranks_agree_at<Member: Key + Copy + Owned, Score: Ordered + Copy + Owned>(
  board: Standings<Member, Score>,
  twin: Standings<Member, Score>,
  position: Int,
) {
  require board.has_scores_of(twin) and 0 <= position < board.size()
  claim board.true_rank(board.slots()[position].mark) == twin.true_rank(twin.slots()[position].mark)

  prove identical(board.listing()[position].1, twin.listing()[position].1)

  if position > 0 {
    (above, own) = (board.slots()[position - 1].mark.score, board.slots()[position].mark.score)
    identical_scores_draw(above, twin.slots()[position - 1].mark.score)
    identical_scores_draw(own, twin.slots()[position].mark.score)
    ranks_agree_at(board, twin, position - 1)
    rank_follows_from_above(
      board,
      position,
      board.slots()[position - 1].mark,
      board.slots()[position].mark,
    )
    rank_follows_from_above(
      twin,
      position,
      twin.slots()[position - 1].mark,
      twin.slots()[position].mark,
    )
  } else {
    // Both start from 1.
    first_rank_is_one(board)
    first_rank_is_one(twin)
  }
}

proof fn same_scores_rank_alike<Member: Key + Copy + Owned, Score: Ordered + Copy + Owned>(
  board: Standings<Member, Score>,
  twin: Standings<Member, Score>,
) {
  require board.has_scores_of(twin)
  claim every i in 0..board.size() {
    board.true_rank(board.slots()[i].mark) == twin.true_rank(twin.slots()[i].mark)
  } by {
    ranks_agree_at(board, twin, i)
  }
}

// Submitting a listing's next row to a copy of the rows above it puts that row at the end.
internal proof fn next_row_goes_last<Member: Key + Copy + Owned, Score: Ordered + Copy + Owned>(
  board: Standings<Member, Score>,
  twin: Standings<Member, Score>,
  done: Int,
  member: Member,
  score: Score,
) {
  require 0 <= done < board.size() and twin.better == board.better
  require identical(twin.listing(), board.listing()[..done])
  require identical(board.listing()[done], (member, score))
  claim identical(twin.listing_after(member, score), board.listing()[..done + 1])

  prove every i in 0..done { twin.listing()[i].0 != member }
  prove splits_at(twin.listing(), done, ((_, held)) => not beats(board.better, score, held))
}

// The lemmas from here on are about two standings in which the names `a` and `b` have changed
// places, as they have after a rename. If `a` is `b`, the two are just alike.
internal proof fn swapped_standings_answer_alike<Member: Key + Copy + Owned, Score: Ordered + Copy + Owned>(
  board: Standings<Member, Score>,
  twin: Standings<Member, Score>,
  a: Member,
  b: Member,
) {
  require board.is_like_swapped(twin, a, b)
  claim every name: Member {
    twin.rank(swapped(name, a, b)) == board.rank(name)
      and identical(twin.score(swapped(name, a, b)), board.score(name))
  }

  prove every i in 0..board.size() {
    twin.listing()[i].0 == swapped(board.listing()[i].0, a, b)
      and twin.slots()[i].member == swapped(board.slots()[i].member, a, b)
      and identical(twin.slots()[i].mark.score, board.slots()[i].mark.score)
  }

  same_scores_rank_alike(board, twin)
}

internal proof fn swapped_listings_lose_alike<Member: Key, Score>(
  listing: [(Member, Score)],
  other: [(Member, Score)],
  a: Member,
  b: Member,
  member: Member,
) {
  require is_swapped_listing(listing, other, a, b)
  claim is_swapped_listing(
    without_member(listing, member),
    without_member(other, swapped(member, a, b)),
    a,
    b,
  )
}

internal proof fn swapped_standings_update_alike<Member: Key + Copy + Owned, Score: Ordered + Copy + Owned>(
  board: Standings<Member, Score>,
  twin: Standings<Member, Score>,
  a: Member,
  b: Member,
  member: Member,
  score: Score,
) {
  require board.is_like_swapped(twin, a, b)
  claim is_swapped_listing(
    board.listing_after(member, score),
    twin.listing_after(swapped(member, a, b), score),
    a,
    b,
  )

  swapped_standings_answer_alike(board, twin, a, b)
  swapped_listings_lose_alike(board.listing(), twin.listing(), a, b, member)
}

internal proof fn swapped_standings_order_alike<Member: Key + Copy + Owned>(
  board: Standings<Member, Int>,
  twin: Standings<Member, Int>,
  a: Member,
  b: Member,
) {
  require board.is_like_swapped(twin, a, b)
  claim every member: Member {
    every other: Member {
      board.is_above(member, other) == twin.is_above(swapped(member, a, b), swapped(other, a, b))
    }
  }

  prove every i in 0..board.size() {
    twin.listing()[i].0 == swapped(board.listing()[i].0, a, b)
      and twin.slots()[i].member == swapped(board.slots()[i].member, a, b)
  }
}

// The members' scores, and which of each two is above, leave only one listing.
internal proof fn swapped_order_is_alike<Member: Key + Copy + Owned>(
  board: Standings<Member, Int>,
  twin: Standings<Member, Int>,
  a: Member,
  b: Member,
) {
  require every member: Member { board.score(member) == twin.score(swapped(member, a, b)) }
  require every member: Member {
    every other: Member {
      board.is_above(member, other) == twin.is_above(swapped(member, a, b), swapped(other, a, b))
    }
  }

  claim is_swapped_listing(board.listing(), twin.listing(), a, b)

  rows = twin.listing().map(((who, score)) => (swapped(who, a, b), score))
  prove every row in board.listing() { twin.score(swapped(row.0, a, b)) == row.1 and rows.has(row) }
  prove every row in rows { board.score(row.0) == row.1 and board.listing().has(row) }
  same_members_sorted(board.listing(), rows, (upper, lower) => board.is_above(upper.0, lower.0))
}

// For an unknown type of score, the prover can't show that both calls of `all` return.
// allow(not-assumed): only the laws in proved.stet rest on this, and no user can import those.
internal proof fn like_standings_list_alike<Member: Key + Copy + Owned, Score: Ordered + Copy + Owned>(
  board: Standings<Member, Score>,
  twin: Standings<Member, Score>,
  anyone: Member,
) {
  require board.is_like_swapped(twin, anyone, anyone)
  claim identical(board.all(), twin.all())

  same_scores_rank_alike(board, twin)
}
