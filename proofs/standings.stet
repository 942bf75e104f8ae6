// Lemmas that help the prover. The claims that they support are in standings.stet.
part of standings

proof fn held_beside_or_nowhere<Member, Score: Ordered>(
  better: Better,
  entries: [Entry<Member, Score>],
  position: Int,
  mark: Mark<Score>,
) {
  require is_best_first(better, entries)
  require splits_at(entries, position, entry => is_listed_above(better, entry.mark, mark))
  require position == 0 or entries[position - 1].mark.score != mark.score
  require position == entries.size or entries[position].mark.score != mark.score
  claim every entry in entries { entry.mark.score != mark.score }
}

proof fn rank_follows_from_above<Member: Key + Copy + Owned, Score: Ordered + Copy + Owned>(
  board: Standings<Member, Score>,
  position: Int,
  above: Mark<Score>,
  mark: Mark<Score>,
) {
  require 0 < position < board.size()

  require identical(above, board.entries()[position - 1].mark)
  require identical(mark, board.entries()[position].mark)
  claim board.true_rank(mark)
    == if board.ties != :first_come and above.score == mark.score {
      board.true_rank(above)
    } else if board.ties == :shared_without_gaps {
      board.true_rank(above) + 1
    } else {
      position + 1
    }

  if board.ties == :first_come {
    prove splits_at(
      board.entries(),
      position,
      other => is_listed_above(board.better, other.mark, mark),
    )
  } else if above.score != mark.score {
    if board.ties == :shared_with_gaps {
      prove splits_at(
        board.entries(),
        position,
        other => beats(board.better, other.mark.score, mark.score),
      )
    } else {
      levels = board.levels.items()
      if levels.find_where(level => level == above.score) is some(at) {
        prove splits_at(levels, at, level => beats(board.better, level, above.score))
        prove splits_at(levels, at + 1, level => beats(board.better, level, mark.score))
      }
    }
  }
}

proof fn ranks_follow_order<Member: Key + Copy + Owned, Score: Ordered + Copy + Owned>(
  board: Standings<Member, Score>,
  mark: Mark<Score>,
  other: Mark<Score>,
) {
  require any entry in board.entries() { identical(entry.mark, mark) }
  require other.score == other.score
  claim if board.is_ahead(mark, other) {
    board.true_rank(mark) < board.true_rank(other)
  } else {
    board.true_rank(mark) >= board.true_rank(other)
  }
}

// An entry's level stays if someone else holds that score, and otherwise goes with it.
proof fn levels_after_removal<Member, Score: Ordered>(
  better: Better,
  levels: [Score],
  entries: [Entry<Member, Score>],
  position: Int,
) {
  require 0 <= position < entries.size and are_levels_of(better, levels, entries)

  spec score = entries[position].mark.score
  spec rest = entries.without(position)
  claim if any entry in rest { entry.mark.score == score } {
    are_levels_of(better, levels, rest)
  } else {
    every at, level in levels {
      if level == score { are_levels_of(better, levels.without(at), rest) }
    }
  }
}

// Each rank follows from the one above it, so like standings have the same ranks all the way down.
proof fn ranks_agree_at<Member: Key + Copy + Owned, Score: Ordered + Copy + Owned>(
  board: Standings<Member, Score>,
  twin: Standings<Member, Score>,
  position: Int,
) {
  require board.is_like(twin) and 0 <= position < board.size()
  claim board.true_rank(board.entries()[position].mark)
    == twin.true_rank(twin.entries()[position].mark)

  prove identical(board.listing()[position], twin.listing()[position])

  if position > 0 {
    ranks_agree_at(board, twin, position - 1)
    rank_follows_from_above(
      board,
      position,
      board.entries()[position - 1].mark,
      board.entries()[position].mark,
    )
    rank_follows_from_above(
      twin,
      position,
      twin.entries()[position - 1].mark,
      twin.entries()[position].mark,
    )
  }
}

internal proof fn like_standings_list_alike<Member: Key + Copy + Owned, Score: Ordered + Copy + Owned>(
  board: Standings<Member, Score>,
  twin: Standings<Member, Score>,
) {
  require board.is_like(twin)
  claim identical(board.all(), twin.all())

  prove every i in 0..board.size() {
    board.true_rank(board.entries()[i].mark) == twin.true_rank(twin.entries()[i].mark)
  } by {
    ranks_agree_at(board, twin, i)
  }
}

internal proof fn like_standings_update_alike<Member: Key + Copy + Owned, Score: Ordered + Copy + Owned>(
  board: Standings<Member, Score>,
  twin: Standings<Member, Score>,
  member: Member,
  score: Score,
) {
  require board.is_like(twin)
  claim identical(board.listing_after(member, score), twin.listing_after(member, score))

  prove identical(board.score(member), twin.score(member))
}
