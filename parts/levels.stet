// The upkeep of the levels, which are the different scores that are held, best first. A rank
// without gaps is a position among them.
//
// These are called partway through a change, while the standings' own claims don't hold. So they
// take just the fields that they need.
part of standings

// Gives a level to a slot that's about to go in at `position`, unless its score has one.
fn Better.add_level<Member: Owned, Score: Ordered + Copy + Owned>(
  self,
  edit levels: Sequence<Score>,
  order: Sequence<Slot<Member, Score>>,
  position: Size,
  slot: Slot<Member, Score>,
) {
  require position <= order.size

  level = @own_level(levels, order, position, slot) else return
  levels.insert(level, slot.mark.score)
}

// Drops the level of a slot that was just taken from `position`, unless its score is still held.
// It's `inline` because only its caller knows that the level exists.
inline fn Better.drop_level<Member: Owned, Score: Ordered + Copy + Owned>(
  self,
  edit levels: Sequence<Score>,
  order: Sequence<Slot<Member, Score>>,
  position: Size,
  slot: Slot<Member, Score>,
) {
  level = @own_level(levels, order, position, slot) else return
  _ = levels.remove(level)
}

// Returns where a slot's level is or would be, or none if a slot in the order shares its score. The
// slot itself isn't in the order, and belongs at `position`.
fn Better.own_level<Member: Owned, Score: Ordered + Owned>(
  self,
  levels: Sequence<Score>,
  order: Sequence<Slot<Member, Score>>,
  position: Size,
  slot: Slot<Member, Score>,
) -> Size? {
  require position <= order.size
  spec belongs = belongs_at(self, order.items(), position, slot.mark)
  spec all = with_slot(order.items(), position, slot)
  spec is_coming = belongs and are_levels_of(self, levels.items(), order.items())
  spec is_going = belongs and are_levels_of(self, levels.items(), all)
  claim if result is some(at) { at <= levels.size }

  // Adding or dropping that level, if there is one, brings the levels back in step.
  claim if is_coming {
    if result is some(at) {
      are_levels_of(self, levels.items()[..at] + [slot.mark.score] + levels.items()[at..], all)
    } else {
      are_levels_of(self, levels.items(), all)
    }
  }

  claim if is_going {
    if result is some(at) {
      at < levels.size and are_levels_of(self, levels.items().without(at), order.items())
    } else {
      are_levels_of(self, levels.items(), order.items())
    }
  }

  proof if is_coming {
    levels_after_arrival(self, levels.items(), order.items(), position, slot)
  }

  proof if is_going {
    levels_after_removal(self, levels.items(), order.items(), position, slot)
  }

  if is_held_beside(order, position, slot.mark.score) { return none }
  proof if belongs {
    held_beside_or_nowhere(self, order.items(), position, slot.mark)
  }

  level = @level_for(slot.mark.score, levels)
  prove if is_going {
    level < levels.size and draws(levels.items()[level], slot.mark.score)
  }

  level
}

// Returns where a score is among the levels, or would be.
fn Better.level_for<Score: Ordered + Owned>(self, score: Score, levels: Sequence<Score>) -> Size {
  claim if draws(score, score) and is_falling(self, levels.items()) {
    splits_at(levels.items(), result, level => beats(self, level, score))
  }

  levels.partition_point(level => @prefers(level, score))
}

// Whether a slot on either side of the gap before `position` has this score.
fn is_held_beside<Member: Owned, Score: Ordered + Owned>(
  order: Sequence<Slot<Member, Score>>,
  position: Size,
  score: Score,
) -> Bool {
  require position <= order.size

  (position > 0 and are_equal(order.at(position - 1).mark.score, score))
    or (position < order.size and are_equal(order.at(position).mark.score, score))
}
