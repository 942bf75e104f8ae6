// Every member's entries in a chart.

import ./ledger { Ledger }

// A member only has a ledger while there's a line in it.
pub type Ledgers<Member: Key + Copy + Owned> { by_member: Map<Member, Ledger> }

pub fn Ledgers.new() -> Ledgers<Member> { Ledgers { by_member: Map() } }

// Returns the member's new total, or else none if its ledger refuses the amount.
pub fn Ledgers.add(edit self, member: Member, amount: Int, time: Int) -> Int? {
  if edit @by_member.get(member) is some(held) {
    if not held.add(amount, time) { return none }
  } else {
    var opened = Ledger.new()
    if not opened.add(amount, time) { return none }
    @by_member[member] = opened
  }

  @by_member[member].total
}

pub fn Ledgers.remove(edit self, member: Member) { @by_member.swap_remove(member) }
