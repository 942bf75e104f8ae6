// Standings by each member's total over a recent period, such as the last seven days' sales or the
// last hour's hits. Times and amounts are in the user's own units, and no clock is read.

pub module

import ./ledger {
  LedgerEntry, has_room, has_time, is_oldest_first, is_with_amount, later_cutoff_decides,
  later_than, entry_is_its_times_sum, is_part_of, mutual_parts_are_identical,
  oldest_entry_leaves_first, sum_at, total_of,
}
import ./entry_store { EntryStore }
import ./standings {
  Better, Count, NameTaken, Report, Standing, Standings, Ties, like_standings_list_alike, swapped,
  is_swapped_listing, swapped_listings_lose_alike, swapped_order_is_alike,
  swapped_standings_answer_alike, swapped_standings_order_alike, swapped_standings_update_alike,
  without_member,
}

part proofs/chart

// For how many ticks an entry counts.
pub type Period = Int where it >= 1

// Why a call was refused. The chart is then as it was.
pub type Refusal = after_now | too_large | backward

Refusal is Shown {
  fn text(self) -> Text {
    match self {
      :after_now => "an amount can't be recorded at a time after the chart's now"
      :too_large => "a member's entries can't add up to over 2^63 - 1, with their signs ignored"
      :backward => "a chart's now can't move backward"
    }
  }
}

// All that a member has recorded for one time.
pub data Entry<Member> { member: Member, amount: Int, time: Int }

pub data Place { rank: Int, total: Int }

// What a whole move of now did to a member that lost an entry.
pub data Shift<Member> {
  member: Member,
  before: Place,
  // This is none if the member dropped out.
  after: Place?,
}

pub type Chart<Member: Key + Copy + Owned> {
  // This is none for all-time totals.
  pub readonly period: Period?,
  pub readonly now: Int,
  pub readonly ties: Ties,
  pub readonly better: Better,
  store: EntryStore<Member>,
  // Any Int can be compared, so these never fail with Incomparable.
  totals: Standings<Member, Int>,
}
  claim @totals.keep == :latest and @totals.ties == @ties and @totals.better == @better
  // A member is listed exactly while it has an entry, and its score is their total.
  claim every member: Member {
    entries = @store.entries_of(member)
    if @totals.score(member) is some(total) {
      entries.size > 0 and total == total_of(entries)
    } else {
      entries.size == 0
    }
  }
  // Only the entries that count are kept.
  claim every member: Member {
    every time: Int {
      if has_time(@store.entries_of(member), time) { exact_cutoff(@now, @period) < time <= @now }
    }
  }

pub fn Chart.new(
  period: Period?,
  now: Int,
  ties: Ties = :shared_with_gaps,
  better: Better = :higher,
) -> Chart<Member> {
  claim result.period == period
    and result.now == now
    and result.ties == ties
    and result.better == better
  claim result.size() == 0 and every member: Member { result.entries_of(member).size == 0 }

  totals = Standings<Member, Int>.new(:latest, ties, better)
  Chart { period, now, ties, better, store: EntryStore.new(), totals }
}

// The number of members that have an entry which counts.
pub fn Chart.size(self) -> Size { @totals.size() }

pub fn Chart.has(self, member: Member) -> Bool { @totals.has(member) }

// A member's total.
pub fn Chart.score(self, member: Member) -> Int? { @totals.score(member) }

// A member's rank, where the best is 1.
pub fn Chart.rank(self, member: Member) -> Int? { @totals.rank(member) }

// Everyone, best first. In every listing, equal totals are in the order that they were reached.
pub fn Chart.all(self) -> List<Standing<Member, Int>> { @totals.all() }

// Up to `count` members, after skipping the first `offset`.
pub fn Chart.page(self, offset: Count, count: Count) -> List<Standing<Member, Int>> {
  @totals.page(offset, count)
}

// The first `count` members, or everyone if there are fewer. This may cut a tied group apart.
pub fn Chart.top(self, count: Count) -> List<Standing<Member, Int>> { @totals.top(count) }

// The first `count` members, and everyone else who has the same total as the last of them.
pub fn Chart.top_with_ties(self, count: Count) -> List<Standing<Member, Int>> {
  @totals.top_with_ties(count)
}

// A member, with up to `above` rows before it and `below` rows after it.
pub fn Chart.around(
  self,
  member: Member,
  above: Count,
  below: Count,
) -> List<Standing<Member, Int>>? {
  @totals.around(member, above, below)
}

// Everyone with `low <= total <= high`, whichever way is better.
pub fn Chart.between(self, low: Int, high: Int) -> List<Standing<Member, Int>> {
  @totals.between(low, high) catch _ { never }
}

// The entries that count, by member in the listing's order, and oldest first. Recording them in
// this order into a new chart, with the same rules and now, restores this one.
pub fn Chart.entries(self) -> List<Entry<Member>> {
  claim @are_entries_above(result, @size())

  var entries = List<Entry<Member>>()
  for done, row in @all() {
    // So far, it has the entries of everyone above this row.
    invariant @are_entries_above(entries, done)

    own = @copy_entries_of(row.member)
    proof next_members_entries_go_last(self, entries, done, own)
    entries.append(own)
  }

  entries
}

// Adds an amount to a member's total, for as long as `now - period < time`. A refund is negative.
// Returns false, and changes nothing, if the time is already too old.
pub fn Chart.record(edit self, member: Member, amount: Int, time: Int) -> ignorable Bool
    fails Refusal {
  claim if (old self).refusal(member, amount, time) is some(reason) {
    fails given and given == reason
  } else {
    succeeds
  }

  claim if succeeds { result == (time > @cutoff()) }
  claim if succeeds and result {
    @follows_recording(old self, member, amount, time)
  } else {
    identical(self, old self)
  }

  total = add_entry(edit @store, @now, @period, member, amount, time) else return false
  _ = @totals.submit(member, total) catch _ { never }
  true
}

// Does what `record` does, and reports who was overtaken, as if the new total were submitted as a
// latest score. Returns none if the time is too old.
pub fn Chart.record_and_report(edit self, member: Member, amount: Int, time: Int) -> Report<Member>?
    fails Refusal {
  claim if (old self).refusal(member, amount, time) is some(reason) {
    fails given and given == reason
  } else {
    succeeds
  }

  claim if succeeds { (result is not none) == (time > @cutoff()) }
  claim if succeeds and result is not none {
    @follows_recording(old self, member, amount, time)
  } else {
    identical(self, old self)
  }

  total = try add_entry(edit @store, @now, @period, member, amount, time)
  @totals.submit_and_report(member, total) catch _ { never }
}

// Moves now forward, and drops the entries that no longer count. Reports each member that lost one,
// in the order they were listed before the move.
pub fn Chart.move_to(edit self, now: Int) -> ignorable List<Shift<Member>> fails Refusal {
  claim if now < old @now {
    fails :backward and identical(self, old self)
  } else {
    succeeds and @now == now
  }

  claim if succeeds { @is_aged(old self, (old self).cutoff(), @cutoff()) }
  claim if succeeds {
    every member: Member {
      (any shift in result { shift.member == member }) == (old @store).is_due(member, @cutoff())
    }
  }

  claim if succeeds {
    (old @totals).are_in_order(result.map(shift => shift.member))
  }

  claim if succeeds {
    every shift in result {
      (old self).is_at(shift.member, shift.before) and @is_at(shift.member, shift.after)
    }
  }

  if now < @now { fail :backward }
  cutoff = cutoff_at(now, @period) else {
    proof nothing_ages_early(self, @cutoff(), exact_cutoff(now, @period))
    @now = now
    return []
  }

  losers = @due_by(cutoff).map(member => (member, @place(member) else never))
  spec start = @cutoff()
  spec var reached = start

  // Each time around, the chart is as it would be if its cutoff had got to `reached` tick by tick.
  proof nothing_ages_early(self, start, start)
  while @store.oldest_time() is some(time) and time <= cutoff {
    // Now itself only moves once every entry that has aged is gone.
    invariant @now == old @now and start <= reached <= cutoff
    invariant @is_aged(old self, start, reached)
    decreases cutoff - reached

    // The ticks that are jumped over have no entries, so they would have changed nothing.
    proof skip_quiet_ticks(old self, self, start, reached, time - 1)
    spec just_before = self
    @drop_entries_at(time)
    proof aging_adds_up(old self, just_before, self, start, time - 1, time)
    spec reached = time
  }

  proof skip_quiet_ticks(old self, self, start, reached, cutoff)
  @now = now
  losers.map(((member, before)) => Shift { member, before, after: @place(member) })
}

// Removes a member and forgets its entries. Returns its total.
pub fn Chart.remove(edit self, member: Member) -> ignorable Int? {
  claim result == (old self).score(member)
  claim @entries_of(member).size == 0 and @differs_only_in(member, old self)
  claim identical(@totals.listing(), without_member((old @totals).listing(), member))

  @store.remove(member)
  @totals.remove(member)
}

// Gives a member a new name. It keeps its entries and its place. Returns whether it was renamed,
// which it isn't if it's not a member, or if the two names are the same.
pub fn Chart.rename(edit self, member: Member, new_name: Member) -> ignorable Bool fails NameTaken {
  claim fails == ((old self).has(member) and (old self).has(new_name) and new_name != member)
  claim if succeeds { result == ((old self).has(member) and new_name != member) }
  claim if succeeds and result {
    not @has(member) and (old self).is_like_swapped(self, member, new_name)
  } else {
    identical(self, old self)
  }

  // Nobody gains or loses a rank or a total by it.
  claim if succeeds and result {
    every name: Member {
      @rank(swapped(name, member, new_name)) == (old self).rank(name)
        and @score(swapped(name, member, new_name)) == (old self).score(name)
    }
  }

  if not @totals.rename(member, new_name) { return false }
  @store.rename(member, new_name)
  true
}

// Checks a recording, and stores it. Returns the member's new total, or none if the time is too
// old. The order of the checks is a rule, as NOTES.md says. This isn't a method, since the chart's
// claims don't hold until the caller has submitted that total.
fn add_entry<Member: Key + Copy + Owned>(
  edit store: EntryStore<Member>,
  now: Int,
  period: Period?,
  member: Member,
  amount: Int,
  time: Int,
) -> Int? fails Refusal {
  if time > now { fail :after_now }
  if cutoff_at(now, period) is some(cutoff) and time <= cutoff { return none }
  total = store.add(member, amount, time) else fail :too_large
  total
}

// Drops the entries of the oldest time. It goes in the listing's order, so that members who get to
// a total together stay in the order that they had.
fn Chart.drop_entries_at(edit self, time: Int) {
  claim if (old self).has_none_due(time - 1) { @is_aged(old self, time - 1, time) }
  claim @now == old @now

  due = @due_by(time)
  for done, member in due {
    invariant @has_rules_of(old self) and @now == old @now
    invariant every other: Member {
      entries = (old self).entries_of(other)
      identical(@entries_of(other), if due[..done].has(other) { entries[1..] } else { entries })
    }

    invariant @ties_follow_change(old self)

    prove every other in due[..done] { other != member and (old @totals).is_above(other, member) }
    prove @score(member) == (old self).score(member)
    prove every other: Member {
      @score(other) == (old self).score(other) or (old @totals).is_above(other, member)
    }

    @drop_oldest(member)
  }

  proof if (old self).has_none_due(time - 1) { one_tick_ages(old self, self, time) }
}

fn Chart.drop_oldest(edit self, member: Member) {
  spec entries = (old self).entries_of(member)
  claim entries.size == 0 or identical(@entries_of(member), entries[1..])
  claim @differs_only_in(member, old self) and @ties_follow_change(old self)

  if @store.entry_count(member) > 1 {
    total = @store.drop_oldest(member)
    _ = @totals.submit(member, total) catch _ { never }
  } else {
    @remove(member)
  }
}

// The members that have an entry at this time or before it, in the order they're listed.
fn Chart.due_by(self, time: Int) -> List<Member> {
  claim every member: Member { result.has(member) == @store.is_due(member, time) }
  claim @totals.are_in_order(result)

  @totals.in_listed_order(@store.due_by(time))
}

fn Chart.copy_entries_of(self, member: Member) -> List<Entry<Member>> {
  require @has(member)
  claim @are_entries_of(result, member)

  own = @store.copy_entries_of(member)
  own.map(entry => Entry { member, amount: entry.amount, time: entry.time })
}

fn Chart.place(self, member: Member) -> Place? {
  claim @is_at(member, result)

  Place { rank: try @rank(member), total: try @score(member) }
}

// The latest time that's too old to count, or none if no Int is that old.
fn cutoff_at(now: Int, period: Period?) -> Int? { now.checked_sub(try period) }

// The claims above are written in these terms, which are never compiled.

// A member's entries, oldest first.
internal spec fn Chart.entries_of(self, member: Member) -> [LedgerEntry] {
  @store.entries_of(member)
}

// An entry counts if its time is after this, which may be below any Int.
internal spec fn Chart.cutoff(self) -> Int { exact_cutoff(@now, @period) }

spec fn exact_cutoff(now: Int, period: Period?) -> Int {
  if period is some(ticks) { now - ticks } else { Int.min_value() - 1 }
}

spec fn Chart.refusal(self, member: Member, amount: Int, time: Int) -> Refusal? {
  if time > @now { return :after_now }
  if time > @cutoff() and not has_room(@entries_of(member), amount, time) {
    :too_large
  } else {
    none
  }
}

// The amount is among the member's entries, and their total was submitted as its latest score.
spec fn Chart.follows_recording(
  self,
  before: Chart<Member>,
  member: Member,
  amount: Int,
  time: Int,
) -> Bool {
  total = @totals.score(member) else return false
  is_with_amount(@entries_of(member), before.entries_of(member), amount, time)
    and @differs_only_in(member, before)
    and @totals.follows_submit(before.totals, member, total)
    and identical(@totals.listing(), before.totals.listing_after(member, total))
}

spec fn Chart.differs_only_in(self, member: Member, before: Chart<Member>) -> Bool {
  @has_rules_of(before) and @now == before.now and @store.differs_only_in(member, before.store)
}

internal spec fn Chart.has_rules_of(self, other: Chart<Member>) -> Bool {
  @period == other.period and @ties == other.ties and @better == other.better
}

// The two have the same rules, now, listing and entries, except that the names `a` and `b` have
// changed places. Their histories may differ.
internal spec fn Chart.is_like_swapped(self, other: Chart<Member>, a: Member, b: Member) -> Bool {
  @has_rules_of(other)
    and @now == other.now
    and @totals.is_like_swapped(other.totals, a, b)
    and every member: Member {
      identical(@entries_of(member), other.entries_of(swapped(member, a, b)))
    }
}

// Swapping a name with itself changes nothing, so the two are just alike.
internal spec fn Chart.is_like(self, other: Chart<Member>) -> Bool {
  every name: Member { @is_like_swapped(other, name, name) }
}

spec fn Chart.are_entries_of(self, entries: [Entry<Member>], member: Member) -> Bool {
  entries.size == @entries_of(member).size and every i, entry in @entries_of(member) {
    entries[i].member == member
      and entries[i].amount == entry.amount
      and entries[i].time == entry.time
  }
}

// These are all the entries of the first `count` members, in the listing's order and oldest first.
internal spec fn Chart.are_entries_above(self, entries: [Entry<Member>], count: Int) -> Bool {
  0 <= count <= @size()
    and (every member: Member {
      every time: Int {
        has_entry(entries, member, time)
          == (has_time(@entries_of(member), time)
            and any i in 0..count { @totals.listing()[i].0 == member })
      }
    })
    and (every entry in entries {
      has_entry(entries, entry.member, entry.time)
        and entry.amount == sum_at(@entries_of(entry.member), entry.time)
    })
    and every j in 0..entries.size {
      every i in 0..j {
        if entries[i].member == entries[j].member {
          entries[i].time < entries[j].time
        } else {
          @totals.is_above(entries[i].member, entries[j].member)
        }
      }
    }
}

internal spec fn has_entry<Member: Key>(
  entries: [Entry<Member>],
  member: Member,
  time: Int,
) -> Bool {
  any entry in entries { entry.member == member and entry.time == time }
}

spec fn Chart.is_at(self, member: Member, place: Place?) -> Bool {
  place?.rank == @rank(member) and place?.total == @score(member)
}

spec fn Chart.has_none_due(self, time: Int) -> Bool {
  every member: Member { not @store.is_due(member, time) }
}

// In a tie, those who have kept their total since `before` are above those who haven't. Otherwise
// they're in the order that they had.
internal spec fn Chart.ties_follow_change(self, before: Chart<Member>) -> Bool {
  every member: Member {
    every other: Member {
      if @score(member) is not none and @score(member) == @score(other) {
        (kept, they_kept) =
          (@score(member) == before.score(member), @score(other) == before.score(other))
        @totals.is_above(member, other)
          == if kept != they_kept { kept } else { before.totals.is_above(member, other) }
      }
    }
  }
}

// This is what `before` becomes as its cutoff goes from one time to another.
internal spec fn Chart.is_aged(self, before: Chart<Member>, start: Int, end: Int) -> Bool {
  @has_rules_of(before)
    and (every member: Member {
      identical(@entries_of(member), later_than(before.entries_of(member), end))
    })
    and every member: Member {
      every other: Member {
        if @entries_of(member).size > 0 and @entries_of(other).size > 0 {
          @totals.is_above(member, other) == ends_above(
            @better,
            before.entries_of(member),
            before.entries_of(other),
            before.totals.is_above(member, other),
            start,
            end,
          )
        }
      }
    }
}

// The order of two members, worked out a tick at a time. The better total is above. In a tie, it's
// the one that kept its total over the last tick, and otherwise the one that was above just before.
spec fn ends_above(
  better: Better,
  own: [LedgerEntry],
  theirs: [LedgerEntry],
  was_above: Bool,
  start: Int,
  end: Int,
) -> Bool {
  opaque

  decreases end - start

  if end <= start { return was_above }
  (total, their_total) = (total_of(later_than(own, end)), total_of(later_than(theirs, end)))
  if total != their_total { return (total > their_total) == (better == :higher) }
  kept = total == total_of(later_than(own, end - 1))
  they_kept = their_total == total_of(later_than(theirs, end - 1))
  if kept != they_kept { kept } else { ends_above(better, own, theirs, was_above, start, end - 1) }
}
