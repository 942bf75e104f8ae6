// A collection that's looked up by member and ordered by score, as for a contest, a sales chart or
// a list of the busiest pages.

pub module

import ./sequence { Sequence }

// Which of a member's scores counts.
pub type Keep = latest | best

// Which way scores improve. Points are better when they're higher, and lap times when lower.
pub type Better = higher | lower

// A score that isn't equal to itself, such as NaN, has no place in any order.
pub data Incomparable {}

Incomparable is Shown {
  fn text(self) -> Text {
    "a score can't be compared with others, as it isn't equal to itself"
  }
}

// A member's score, and when it got there. Arrivals are numbered in order, so no two marks tie.
type Mark<Score> { score: Score, arrival: Int }

type Entry<Member, Score> { member: Member, mark: Mark<Score> }

pub type Standings<Member: Key + Copy + Owned, Score: Ordered + Copy + Owned> {
  pub readonly keep: Keep,
  pub readonly better: Better,
  marks: Map<Member, Mark<Score>>,
  order: Sequence<Entry<Member, Score>>,
  next_arrival: Int,
}
  claim is_best_first(@better, @order.items())
  claim lists_exactly(@order.items(), @marks)
  claim every entry in @order.items() {
    entry.mark.score == entry.mark.score and entry.mark.arrival < @next_arrival
  }

pub fn Standings.new(keep: Keep, better: Better = :higher) -> Standings<Member, Score> {
  claim result.size() == 0 and result.keep == keep and result.better == better

  Standings { keep, better, marks: Map(), order: Sequence.new(), next_arrival: 0 }
}

// The number of members.
pub fn Standings.size(self) -> Size { @order.size }

pub fn Standings.has(self, member: Member) -> Bool { @marks.has(member) }

// The score that counts for a member.
pub fn Standings.score(self, member: Member) -> read Score? {
  from self

  @marks.get(member)?.score
}

// Submits a score, and adds the member if it's new. Returns whether anything changed, which it
// doesn't for a repeat of the member's score, or for a worse one when the best counts.
pub fn Standings.submit(edit self, member: Member, score: Score) -> ignorable Bool
    fails Incomparable {
  claim fails == (score != score)
  claim if succeeds { result == (old self).would_count(member, score) }
  claim if succeeds and result {
    @marks.get(member) is some(mark)
      and identical(mark.score, score)
      and every entry in (old self).entries() { entry.mark.arrival < mark.arrival }
  } else {
    identical(self, old self)
  }

  claim @differs_only_in(member, old self)

  if score != score { fail Incomparable {} }
  if @score(member) is some(held) {
    counts = match @keep {
      :latest => score != held
      :best => @better.prefers(score, held)
    }

    if not counts { return false }
    @remove(member)
  }

  @add(member, score)
  true
}

// Removes a member, and returns its score. If it comes back, it starts afresh.
pub fn Standings.remove(edit self, member: Member) -> ignorable Score? {
  claim identical(result, (old self).score(member))
  claim not @has(member) and @differs_only_in(member, old self)
  claim @next_arrival == old @next_arrival

  mark = try @marks.swap_remove(member)
  position = @better.position_for(mark, @order)
  _ = @order.remove(position)
  mark.score
}

fn Standings.add(edit self, member: Member, score: Score) {
  proved require not @has(member) and score == score
  claim identical(@marks.get(member), some(Mark { score, arrival: old @next_arrival }))
  claim @differs_only_in(member, old self)

  mark = Mark { score, arrival: @next_arrival }
  position = @better.position_for(mark, @order)
  @order.insert(position, Entry { member, mark })
  @marks[member] = mark
  @next_arrival += 1
}

fn Better.prefers<Score: Ordered>(self, score: Score, other: Score) -> Bool {
  match self {
    :higher => other < score
    :lower => score < other
  }
}

// Returns where a mark is listed, or would be.
fn Better.position_for<Member: Owned, Score: Ordered + Owned>(
  self,
  mark: Mark<Score>,
  order: Sequence<Entry<Member, Score>>,
) -> Size {
  order.partition_point(entry => {
    other = entry.mark
    if other.score == mark.score {
      other.arrival < mark.arrival
    } else {
      @prefers(other.score, mark.score)
    }
  })
}

// The claims above are written in these terms, which are never compiled.

// Everyone, in the order they're listed.
spec fn Standings.entries(self) -> [Entry<Member, Score>] { @order.items() }

spec fn beats<Score: Ordered>(better: Better, score: Score, other: Score) -> Bool {
  if better == :higher { score > other } else { score < other }
}

spec fn is_listed_above<Score: Ordered>(
  better: Better,
  mark: Mark<Score>,
  other: Mark<Score>,
) -> Bool {
  beats(better, mark.score, other.score)
    or (mark.score == other.score and mark.arrival < other.arrival)
}

spec fn is_best_first<Member, Score: Ordered>(
  better: Better,
  entries: [Entry<Member, Score>],
) -> Bool {
  every j in 0..entries.size {
    every i in 0..j { is_listed_above(better, entries[i].mark, entries[j].mark) }
  }
}

// Each entry has its member's mark, and each member has an entry.
spec fn lists_exactly<Member: Key, Score>(
  entries: [Entry<Member, Score>],
  marks: Map<Member, Mark<Score>>,
) -> Bool {
  (every entry in entries {
    marks.get(entry.member) is some(mark) and identical(mark, entry.mark)
  })
    and every member, _ in marks {
      any entry in entries { entry.member == member }
    }
}

spec fn Standings.would_count(self, member: Member, score: Score) -> Bool {
  held = @score(member) else return true
  beats(@better, score, held) or (@keep == :latest and beats(@better, held, score))
}

spec fn Standings.differs_only_in(self, member: Member, before: Standings<Member, Score>) -> Bool {
  @keep == before.keep and @better == before.better and every other: Member {
    other == member or identical(@marks.get(other), before.marks.get(other))
  }
}
