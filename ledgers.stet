// Every member's entries in a chart, and whose are the next to leave.

import ./ledger { Ledger, Line }
import ./standings { Standings }

pub type Ledgers<Member: Key + Copy + Owned> {
  // A member only has a ledger while there's a line in it.
  by_member: Map<Member, Ledger>,
  // A queue of the members, each scored by the time of its oldest line.
  oldest: Standings<Member, Int>,
}

pub fn Ledgers.new() -> Ledgers<Member> {
  Ledgers { by_member: Map(), oldest: Standings.new(:latest, :first_come, :lower) }
}

pub fn Ledgers.line_count(self, member: Member) -> Size { @by_member.get(member)?.size() else 0 }

// Copies a member's lines, oldest first.
pub fn Ledgers.all_of(self, member: Member) -> List<Line> {
  require @line_count(member) > 0

  @by_member[member].all()
}

// The time of the oldest line that anyone has.
pub fn Ledgers.oldest_time(self) -> Int? { @oldest.top(1).first()?.score }

// The members that have a line at this time or before it.
pub fn Ledgers.due_by(self, time: Int) -> List<Member> {
  rows = @oldest.between(Int.min_value(), time) catch _ { never }
  rows.map(row => row.member)
}

// Returns the member's new total, or else none if its ledger refuses the amount.
pub fn Ledgers.add(edit self, member: Member, amount: Int, time: Int) -> Int? {
  if edit @by_member.get(member) is some(held) {
    if not held.add(amount, time) { return none }
  } else {
    var opened = Ledger.new()
    if not opened.add(amount, time) { return none }
    @by_member[member] = opened
  }

  ledger = @by_member[member]
  _ = @oldest.submit(member, ledger.oldest_time() else never) catch _ { never }
  ledger.total
}

// Drops the oldest of a member's lines, and returns the total of the others.
pub fn Ledgers.drop_oldest(edit self, member: Member) -> Int {
  require @line_count(member) > 1

  edit ledger = @by_member[member]
  ledger.drop_oldest()
  _ = @oldest.submit(member, ledger.oldest_time() else never) catch _ { never }
  ledger.total
}

pub fn Ledgers.remove(edit self, member: Member) {
  @by_member.swap_remove(member)
  @oldest.remove(member)
}

pub fn Ledgers.shrink_to_fit(edit self) {
  @by_member.shrink_to_fit()
  @oldest.shrink_to_fit()
}
