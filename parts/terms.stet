// The terms that standings' claims are written in. These are never compiled.
part of standings

// Everyone, in the order they're listed.
spec fn Standings.slots(self) -> [Slot<Member, Score>] { @order.items() }

// What a user can see of the slots, which leaves out their arrival numbers.
internal spec fn Standings.listing(self) -> [(Member, Score)] {
  @slots().map(slot => (slot.member, slot.mark.score))
}

// What a name becomes when `a` and `b` change places.
internal spec fn swapped<Member: Key>(name: Member, a: Member, b: Member) -> Member {
  if name == a { b } else if name == b { a } else { name }
}

// The two have the same rules and the same listing, except that the names `a` and `b` have changed
// places. Their histories may differ.
internal spec fn Standings.is_like_swapped(
  self,
  other: Standings<Member, Score>,
  a: Member,
  b: Member,
) -> Bool {
  @keep == other.keep
    and @ties == other.ties
    and @better == other.better
    and is_swapped_listing(@listing(), other.listing(), a, b)
}

// Swapping a name with itself changes nothing, so the two have just the same rules and listing.
internal spec fn Standings.is_like(self, other: Standings<Member, Score>) -> Bool {
  every name: Member { @is_like_swapped(other, name, name) }
}

internal spec fn is_swapped_listing<Member: Key, Score>(
  listing: [(Member, Score)],
  other: [(Member, Score)],
  a: Member,
  b: Member,
) -> Bool {
  listing.size == other.size and every i in 0..listing.size {
    other[i].0 == swapped(listing[i].0, a, b) and identical(other[i].1, listing[i].1)
  }
}

internal spec fn without_member<Member: Key, Score>(
  listing: [(Member, Score)],
  member: Member,
) -> [(Member, Score)] {
  position = listing.find_where(((who, _)) => who == member) else return listing
  listing.without(position)
}

// A newcomer goes right below everyone whose score is at least as good.
spec fn with_newcomer<Member, Score: Ordered>(
  better: Better,
  listing: [(Member, Score)],
  member: Member,
  score: Score,
) -> [(Member, Score)] {
  position = listing.count(((_, held)) => not beats(better, score, held))
  listing[..position] + [(member, score)] + listing[position..]
}

internal spec fn Standings.listing_after(self, member: Member, score: Score) -> [(Member, Score)] {
  if not @would_count(member, score) { return @listing() }
  with_newcomer(@better, without_member(@listing(), member), member, score)
}

// The proofs go by the laws of this function and the next, in proofs/standings.stet. If they looked
// inside either, they'd get lost in how an array or a list is compared.
spec fn beats<Score: Ordered>(better: Better, score: Score, other: Score) -> Bool {
  opaque

  if better == :higher { score > other } else { score < other }
}

// A score that has a NaN in it draws with nothing, not even itself.
spec fn draws<Score: Ordered>(score: Score, other: Score) -> Bool {
  opaque

  score == other
}

// To be *above* is to come earlier in the listing, so of any two members, one is above the other.
spec fn mark_is_above<Score: Ordered>(
  better: Better,
  mark: Mark<Score>,
  other: Mark<Score>,
) -> Bool {
  beats(better, mark.score, other.score)
    or (draws(mark.score, other.score) and mark.arrival < other.arrival)
}

// The same, of two members. It's false unless both are listed.
internal spec fn Standings.is_above(self, member: Member, other: Member) -> Bool {
  @marks.get(member) is some(upper)
    and @marks.get(other) is some(lower)
    and mark_is_above(@better, upper, lower)
}

// To *outrank* is to have a better rank. That's the same as being above, except that where ranks
// are shared, nobody in a tie outranks another.
spec fn Standings.mark_outranks(self, mark: Mark<Score>, other: Mark<Score>) -> Bool {
  if @ties == :first_come {
    mark_is_above(@better, mark, other)
  } else {
    beats(@better, mark.score, other.score)
  }
}

// The same, of two members. It's false unless both are listed.
spec fn Standings.outranks(self, member: Member, other: Member) -> Bool {
  @marks.get(member) is some(own)
    and @marks.get(other) is some(theirs)
    and @mark_outranks(own, theirs)
}

spec fn is_best_first<Member, Score: Ordered>(
  better: Better,
  slots: [Slot<Member, Score>],
) -> Bool {
  every j in 0..slots.size {
    every i in 0..j { mark_is_above(better, slots[i].mark, slots[j].mark) }
  }
}

// The slots are in order, and the mark would be listed at `position` among them.
spec fn belongs_at<Member, Score: Ordered>(
  better: Better,
  slots: [Slot<Member, Score>],
  position: Int,
  mark: Mark<Score>,
) -> Bool {
  is_best_first(better, slots)
    and draws(mark.score, mark.score)
    and splits_at(slots, position, slot => mark_is_above(better, slot.mark, mark))
}

spec fn with_slot<Member, Score>(
  slots: [Slot<Member, Score>],
  position: Int,
  slot: Slot<Member, Score>,
) -> [Slot<Member, Score>] {
  slots[..position] + [slot] + slots[position..]
}

// Each slot has its member's mark, and each member has a slot.
spec fn lists_exactly<Member: Key, Score>(
  slots: [Slot<Member, Score>],
  marks: Map<Member, Mark<Score>>,
) -> Bool {
  (every slot in slots {
    marks.get(slot.member) is some(mark) and identical(mark, slot.mark)
  })
    and every member, _ in marks {
      any slot in slots { slot.member == member }
    }
}

// The items before `position` pass the test, and the rest don't.
spec fn splits_at<T: Exact>(items: [T], position: Int, passes: fn(T) -> Bool) -> Bool {
  claim if result { items.count(passes) == position }

  0 <= position <= items.size and every i, item in items { passes(item) == (i < position) }
}

internal spec fn has_no_repeats<Member: Key>(members: [Member]) -> Bool {
  every j in 0..members.size {
    every i in 0..j { members[i] != members[j] }
  }
}

spec fn is_falling<Score: Ordered>(better: Better, levels: [Score]) -> Bool {
  every j in 0..levels.size {
    every i in 0..j { beats(better, levels[i], levels[j]) }
  }
}

// The levels are the scores that someone holds, best first and each just once.
spec fn are_levels_of<Member, Score: Ordered>(
  better: Better,
  levels: [Score],
  slots: [Slot<Member, Score>],
) -> Bool {
  is_falling(better, levels)
    and (every level in levels {
      any slot in slots { draws(slot.mark.score, level) }
    })
    and every slot in slots {
      any level in levels { draws(slot.mark.score, level) }
    }
}

spec fn Standings.true_rank(self, mark: Mark<Score>) -> Int {
  1 + match @ties {
    :shared_with_gaps => @slots().count(other => beats(@better, other.mark.score, mark.score))
    :shared_without_gaps => @levels.items().count(level => beats(@better, level, mark.score))
    :first_come => @slots().count(other => mark_is_above(@better, other.mark, mark))
  }
}

// The rows show the slots from `start` up to `end`, each with its true rank.
spec fn Standings.are_rows(self, rows: [Standing<Member, Score>], start: Int, end: Int) -> Bool {
  0 <= start <= end <= @size() and rows.size == end - start and every i, row in rows {
    slot = @slots()[start + i]
    row.member == slot.member
      and identical(row.score, slot.mark.score)
      and row.rank == @true_rank(slot.mark)
  }
}

// Each of these members is listed above the ones that follow it.
internal spec fn Standings.are_in_order(self, members: [Member]) -> Bool {
  every j in 0..members.size {
    every i in 0..j {
      @marks.get(members[i]) is some(upper)
        and @marks.get(members[j]) is some(lower)
        and mark_is_above(@better, upper, lower)
    }
  }
}

spec fn Standings.would_count(self, member: Member, score: Score) -> Bool {
  held = @score(member) else return true
  beats(@better, score, held) or (@keep == :latest and beats(@better, held, score))
}

// A score that counts becomes the member's, and arrives after all the others. Nothing else changes.
internal spec fn Standings.follows_submit(
  self,
  before: Standings<Member, Score>,
  member: Member,
  score: Score,
) -> Bool {
  if not before.would_count(member, score) { return identical(self, before) }
  mark = @marks.get(member) else return false
  identical(mark.score, score)
    and @differs_only_in(member, before)
    and every slot in before.slots() { slot.mark.arrival < mark.arrival }
}

spec fn Standings.differs_only_in(self, member: Member, before: Standings<Member, Score>) -> Bool {
  @keep == before.keep
    and @ties == before.ties
    and @better == before.better
    and every other: Member {
      other == member or identical(@marks.get(other), before.marks.get(other))
    }
}
