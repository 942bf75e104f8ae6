// Every member's entries in a chart, and whose are the next to leave.

import ./ledger {
  Ledger, LedgerEntry, has_room, has_time, is_oldest_first, is_with_amount, total_of, volume_of,
}
import ./shrinker { Shrinker }
import ./standings { Standings, has_no_repeats, swapped }

pub type EntryStore<Member: Key + Copy + Owned> {
  // A member only has a ledger while there's an entry in it.
  by_member: Map<Member, Ledger>,
  shrinker: Shrinker,
  // A queue of the members, each scored by the time of its oldest entry.
  oldest: Standings<Member, Int>,
}
  claim @oldest.keep == :latest and @oldest.better == :lower
  claim every member: Member {
    if @by_member.get(member) is some(ledger) {
      ledger.entries().size > 0 and @oldest.score(member) == ledger.entries()[0].time
    } else {
      @oldest.score(member) is none
    }
  }

pub fn EntryStore.new() -> EntryStore<Member> {
  claim every member: Member { result.entries_of(member).size == 0 }

  EntryStore {
    by_member: Map(),
    shrinker: Shrinker.new(),
    oldest: Standings.new(:latest, :first_come, :lower),
  }
}

pub fn EntryStore.entry_count(self, member: Member) -> Size {
  claim result == @entries_of(member).size

  @by_member.get(member)?.size() else 0
}

// Copies a member's entries, oldest first.
pub fn EntryStore.copy_entries_of(self, member: Member) -> List<LedgerEntry> {
  require @entry_count(member) > 0
  claim identical(result, @entries_of(member))

  @by_member[member].all()
}

// The time of the oldest entry that anyone has.
pub fn EntryStore.oldest_time(self) -> Int? {
  claim every member: Member {
    every entry in @entries_of(member) { result is some(time) and time <= entry.time }
  }

  claim if result is some(time) {
    any member: Member { has_time(@entries_of(member), time) }
  }

  [row] = @oldest.top(1) else return none
  prove @oldest.score(row.member) == row.score
  prove has_time(@entries_of(row.member), row.score)
  row.score
}

// The members that have an entry at this time or before it.
pub fn EntryStore.due_by(self, time: Int) -> List<Member> {
  claim every member: Member { result.has(member) == @is_due(member, time) }
  claim has_no_repeats(result)

  rows = @oldest.between(Int.min_value(), time) catch _ { never }
  rows.map(row => row.member)
}

// Returns the member's new total, or else none if its ledger refuses the amount.
pub fn EntryStore.add(edit self, member: Member, amount: Int, time: Int) -> Int? {
  spec before = (old self).entries_of(member)
  claim (result is not none) == has_room(before, amount, time)
  claim if result is some(total) {
    is_with_amount(@entries_of(member), before, amount, time)
      and total == total_of(@entries_of(member))
  } else {
    identical(self, old self)
  }

  claim @differs_only_in(member, old self)

  if edit @by_member.get(member) is some(held) {
    if not held.add(amount, time) { return none }
  } else {
    var opened = Ledger.new()
    if not opened.add(amount, time) { return none }
    @by_member[member] = opened
  }

  ledger = @by_member[member]
  _ = @oldest.submit(member, ledger.oldest_time() else never) catch _ { never }
  ledger.total
}

// Drops the oldest of a member's entries, and returns the total of the others.
pub fn EntryStore.drop_oldest(edit self, member: Member) -> Int {
  require @entry_count(member) > 1
  claim identical(@entries_of(member), (old self).entries_of(member)[1..])
  claim result == total_of(@entries_of(member)) and @differs_only_in(member, old self)

  edit ledger = @by_member[member]
  ledger.drop_oldest()
  _ = @oldest.submit(member, ledger.oldest_time() else never) catch _ { never }
  ledger.total
}

pub fn EntryStore.remove(edit self, member: Member) {
  claim @entries_of(member).size == 0 and @differs_only_in(member, old self)

  if @by_member.swap_remove(member) is none { return }
  @shrinker.after_removal(edit @by_member)
  @oldest.remove(member)
}

// The ledger is moved and not copied, so its size doesn't matter.
pub fn EntryStore.rename(edit self, member: Member, new_name: Member) {
  require @entry_count(member) > 0 and @entry_count(new_name) == 0
  claim every name: Member {
    identical(@entries_of(name), (old self).entries_of(swapped(name, member, new_name)))
  }

  ledger = @by_member.swap_remove(member) else never
  @by_member[new_name] = ledger
  _ = @oldest.rename(member, new_name) catch _ { never }
}

// The claims here and in a chart are written in these terms, which are never compiled.

pub spec fn EntryStore.entries_of(self, member: Member) -> [LedgerEntry] {
  opaque

  claim is_oldest_first(result) and volume_of(result) < 1 << 63
  claim result.size == 0 or has_time(result, result[0].time)

  ledger = @by_member.get(member) else return []
  ledger.entries()
}

pub spec fn EntryStore.is_due(self, member: Member, time: Int) -> Bool {
  @entries_of(member).size > 0 and @entries_of(member)[0].time <= time
}

pub spec fn EntryStore.differs_only_in(self, member: Member, before: EntryStore<Member>) -> Bool {
  every other: Member {
    other == member or identical(@entries_of(other), before.entries_of(other))
  }
}
