// Every member's entries in a chart, and whose are the next to leave.

import ./ledger {
  Ledger, Line, has_room, has_time, is_oldest_first, is_with_amount, total_of, volume_of,
}
import ./standings { Standings, has_no_repeats, swapped }

pub type Ledgers<Member: Key + Copy + Owned> {
  // A member only has a ledger while there's a line in it.
  by_member: Map<Member, Ledger>,
  // A queue of the members, each scored by the time of its oldest line.
  oldest: Standings<Member, Int>,
}
  claim @oldest.keep == :latest and @oldest.better == :lower
  claim every member: Member {
    if @by_member.get(member) is some(ledger) {
      ledger.lines().size > 0 and @oldest.score(member) == ledger.lines()[0].time
    } else {
      @oldest.score(member) is none
    }
  }

pub fn Ledgers.new() -> Ledgers<Member> {
  claim every member: Member { result.lines(member).size == 0 }

  Ledgers { by_member: Map(), oldest: Standings.new(:latest, :first_come, :lower) }
}

pub fn Ledgers.line_count(self, member: Member) -> Size {
  claim result == @lines(member).size

  @by_member.get(member)?.size() else 0
}

// Copies a member's lines, oldest first.
pub fn Ledgers.all_of(self, member: Member) -> List<Line> {
  require @line_count(member) > 0
  claim identical(result, @lines(member))

  @by_member[member].all()
}

// The time of the oldest line that anyone has.
pub fn Ledgers.oldest_time(self) -> Int? {
  claim every member: Member {
    every line in @lines(member) { result is some(time) and time <= line.time }
  }

  claim if result is some(time) {
    any member: Member { has_time(@lines(member), time) }
  }

  [row] = @oldest.top(1) else return none
  prove @oldest.score(row.member) == row.score
  prove has_time(@lines(row.member), row.score)
  row.score
}

// The members that have a line at this time or before it.
pub fn Ledgers.due_by(self, time: Int) -> List<Member> {
  claim every member: Member { result.has(member) == @is_due(member, time) }
  claim has_no_repeats(result)

  rows = @oldest.between(Int.min_value(), time) catch _ { never }
  rows.map(row => row.member)
}

// Returns the member's new total, or else none if its ledger refuses the amount.
pub fn Ledgers.add(edit self, member: Member, amount: Int, time: Int) -> Int? {
  spec before = (old self).lines(member)
  claim (result is not none) == has_room(before, amount, time)
  claim if result is some(total) {
    is_with_amount(@lines(member), before, amount, time) and total == total_of(@lines(member))
  } else {
    identical(self, old self)
  }

  claim @differs_only_in(member, old self)

  if edit @by_member.get(member) is some(held) {
    if not held.add(amount, time) { return none }
  } else {
    var opened = Ledger.new()
    if not opened.add(amount, time) { return none }
    @by_member[member] = opened
  }

  ledger = @by_member[member]
  _ = @oldest.submit(member, ledger.oldest_time() else never) catch _ { never }
  ledger.total
}

// Drops the oldest of a member's lines, and returns the total of the others.
pub fn Ledgers.drop_oldest(edit self, member: Member) -> Int {
  require @line_count(member) > 1
  claim identical(@lines(member), (old self).lines(member)[1..])
  claim result == total_of(@lines(member)) and @differs_only_in(member, old self)

  edit ledger = @by_member[member]
  ledger.drop_oldest()
  _ = @oldest.submit(member, ledger.oldest_time() else never) catch _ { never }
  ledger.total
}

pub fn Ledgers.remove(edit self, member: Member) {
  claim @lines(member).size == 0 and @differs_only_in(member, old self)

  @by_member.swap_remove(member)
  @oldest.remove(member)
}

// The ledger is moved and not copied, so its size doesn't matter.
pub fn Ledgers.rename(edit self, member: Member, new_name: Member) {
  require @line_count(member) > 0 and @line_count(new_name) == 0
  claim every name: Member {
    identical(@lines(name), (old self).lines(swapped(name, member, new_name)))
  }

  ledger = @by_member.swap_remove(member) else never
  @by_member[new_name] = ledger
  _ = @oldest.rename(member, new_name) catch _ { never }
}

pub fn Ledgers.shrink_to_fit(edit self) {
  claim every member: Member { identical(@lines(member), (old self).lines(member)) }

  @by_member.shrink_to_fit()
}

// The claims here and in a chart are written in these terms, which are never compiled.

pub spec fn Ledgers.lines(self, member: Member) -> [Line] {
  opaque

  claim is_oldest_first(result) and volume_of(result) < 1 << 63
  claim result.size == 0 or has_time(result, result[0].time)

  ledger = @by_member.get(member) else return []
  ledger.lines()
}

pub spec fn Ledgers.is_due(self, member: Member, time: Int) -> Bool {
  @lines(member).size > 0 and @lines(member)[0].time <= time
}

pub spec fn Ledgers.differs_only_in(self, member: Member, before: Ledgers<Member>) -> Bool {
  every other: Member {
    other == member or identical(@lines(other), before.lines(other))
  }
}
