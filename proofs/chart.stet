// Lemmas that help the prover. The claims that they support are in chart.stet and proved.stet.
part of chart

// While neither of two members loses an entry, their order stands.
proof fn order_stands(
  better: Better,
  own: [LedgerEntry],
  theirs: [LedgerEntry],
  was_above: Bool,
  start: Int,
  end: Int,
) {
  require is_oldest_first(own) and own.size > 0 and end < own[0].time
  require is_oldest_first(theirs) and theirs.size > 0 and end < theirs[0].time
  require total_of(own) == total_of(theirs)
    or was_above == ((total_of(own) > total_of(theirs)) == (better == :higher))
  claim ends_above(better, own, theirs, was_above, start, end) == was_above
  decreases end - start

  if start < end {
    oldest_entry_leaves_first(own, end)
    oldest_entry_leaves_first(own, end - 1)
    oldest_entry_leaves_first(theirs, end)
    oldest_entry_leaves_first(theirs, end - 1)
    order_stands(better, own, theirs, was_above, start, end - 1)
  }
}

// Two members' order at the end follows from their order and their entries at any time on the way.
proof fn order_resumes(
  better: Better,
  own: [LedgerEntry],
  theirs: [LedgerEntry],
  was_above: Bool,
  start: Int,
  middle: Int,
  end: Int,
) {
  require start <= middle <= end

  spec is_above = ends_above(better, own, theirs, was_above, start, middle)
  claim ends_above(better, own, theirs, was_above, start, end) == ends_above(
    better,
    later_than(own, middle),
    later_than(theirs, middle),
    is_above,
    middle,
    end,
  )

  decreases end - middle

  if middle < end {
    later_cutoff_decides(own, middle, end)
    order_resumes(better, own, theirs, was_above, start, middle, end - 1)
  }
}

proof fn nothing_ages_early<Member: Key + Copy + Owned>(
  chart: Chart<Member>,
  start: Int,
  end: Int,
) {
  require chart.has_none_due(end)
  claim chart.is_aged(chart, start, end)

  prove every member: Member {
    identical(chart.entries_of(member), later_than(chart.entries_of(member), end))
  } by {
    oldest_entry_leaves_first(chart.entries_of(member), end)
  }

  prove every member: Member {
    every other: Member {
      if chart.entries_of(member).size > 0 and chart.entries_of(other).size > 0 {
        is_above = chart.totals.is_above(member, other)
        is_above == ends_above(
          chart.better,
          chart.entries_of(member),
          chart.entries_of(other),
          is_above,
          start,
          end,
        )
      }
    }
  } by {
    order_stands(
      chart.better,
      chart.entries_of(member),
      chart.entries_of(other),
      chart.totals.is_above(member, other),
      start,
      end,
    )
  }
}

internal proof fn aging_adds_up<Member: Key + Copy + Owned>(
  first: Chart<Member>,
  second: Chart<Member>,
  third: Chart<Member>,
  start: Int,
  middle: Int,
  end: Int,
) {
  require start <= middle <= end
  require second.is_aged(first, start, middle) and third.is_aged(second, middle, end)
  claim third.is_aged(first, start, end)

  prove every member: Member {
    identical(third.entries_of(member), later_than(first.entries_of(member), end))
  } by {
    later_cutoff_decides(first.entries_of(member), middle, end)
  }

  prove every member: Member {
    every other: Member {
      if third.entries_of(member).size > 0 and third.entries_of(other).size > 0 {
        third.totals.is_above(member, other) == ends_above(
          first.better,
          first.entries_of(member),
          first.entries_of(other),
          first.totals.is_above(member, other),
          start,
          end,
        )
      }
    }
  } by {
    order_resumes(
      first.better,
      first.entries_of(member),
      first.entries_of(other),
      first.totals.is_above(member, other),
      start,
      middle,
      end,
    )
  }
}

proof fn skip_quiet_ticks<Member: Key + Copy + Owned>(
  before: Chart<Member>,
  chart: Chart<Member>,
  start: Int,
  middle: Int,
  end: Int,
) {
  require start <= middle <= end
  require chart.is_aged(before, start, middle) and chart.has_none_due(end)
  claim chart.is_aged(before, start, end)

  nothing_ages_early(chart, middle, end)
  aging_adds_up(before, chart, chart, start, middle, end)
}

proof fn one_tick_ages<Member: Key + Copy + Owned>(
  before: Chart<Member>,
  chart: Chart<Member>,
  time: Int,
) {
  require before.has_none_due(time - 1)
    and chart.has_rules_of(before)
    and chart.ties_follow_change(before)
  require every member: Member {
    entries = before.entries_of(member)
    identical(
      chart.entries_of(member),
      if before.store.is_due(member, time) { entries[1..] } else { entries },
    )
  }

  claim chart.is_aged(before, time - 1, time)

  prove every member: Member {
    identical(before.entries_of(member), later_than(before.entries_of(member), time - 1))
      and identical(chart.entries_of(member), later_than(before.entries_of(member), time))
  } by {
    oldest_entry_leaves_first(before.entries_of(member), time - 1)
    oldest_entry_leaves_first(before.entries_of(member), time)
  }
}

proof fn next_members_entries_go_last<Member: Key + Copy + Owned>(
  chart: Chart<Member>,
  entries: [Entry<Member>],
  done: Int,
  own: [Entry<Member>],
) {
  require 0 <= done < chart.size() and chart.are_entries_above(entries, done)
  require chart.are_entries_of(own, chart.totals.listing()[done].0)
  claim chart.are_entries_above(entries + own, done + 1)

  next = chart.totals.listing()[done].0
  entry_is_its_times_sum(chart.entries_of(next))
  prove every entry in entries {
    entry.member != next and chart.totals.is_above(entry.member, next)
  }

  prove every member: Member {
    every time: Int {
      has_entry(own, member, time) == (member == next and has_time(chart.entries_of(next), time))
    }
  }

  prove every member: Member {
    every time: Int {
      has_entry(entries + own, member, time)
        == (has_entry(entries, member, time) or has_entry(own, member, time))
    }
  }
}

// This has just these of the chart's entries, and its ties are in the chart's order.
internal spec fn Chart.is_restored_up_to(
  self,
  chart: Chart<Member>,
  entries: [Entry<Member>],
) -> Bool {
  @has_rules_of(chart)
    and @now == chart.now
    and (every member: Member { is_part_of(@entries_of(member), chart.entries_of(member)) })
    and (every member: Member {
      every time: Int {
        has_time(@entries_of(member), time) == has_entry(entries, member, time)
      }
    })
    and every member: Member {
      every other: Member {
        if @score(member) is not none and @score(member) == @score(other) {
          @totals.is_above(member, other) == chart.totals.is_above(member, other)
        }
      }
    }
}

internal proof fn next_entry_restores_more<Member: Key + Copy + Owned>(
  chart: Chart<Member>,
  entries: [Entry<Member>],
  done: Int,
  before: Chart<Member>,
  twin: Chart<Member>,
) {
  require chart.are_entries_above(entries, chart.size()) and 0 <= done < entries.size
  require before.is_restored_up_to(chart, entries[..done])
  require twin.follows_recording(
    before,
    entries[done].member,
    entries[done].amount,
    entries[done].time,
  )
  claim twin.is_restored_up_to(chart, entries[..done + 1])

  next = entries[done]
  prove not has_time(before.entries_of(next.member), next.time)
  prove every other: Member {
    before.entries_of(other).size == 0
      or other == next.member
      or chart.totals.is_above(other, next.member)
  }

  // The others keep their totals and their order. The types in proved.stet do without this step and
  // the next, but publishing has to prove the claim for any type of member.
  prove every member: Member {
    every other: Member {
      if member != next.member and other != next.member {
        twin.score(member) == before.score(member)
          and twin.totals.is_above(member, other) == before.totals.is_above(member, other)
      }
    }
  }

  // In both charts, the entry's member is below anyone that it's now tied with.
  prove every other: Member {
    if other != next.member and twin.score(other) == twin.score(next.member) {
      before.score(other) is not none
        and chart.totals.is_above(other, next.member)
        and not chart.totals.is_above(next.member, other)
        and twin.totals.is_above(other, next.member)
        and not twin.totals.is_above(next.member, other)
    }
  }
}

internal proof fn all_entries_restore_it<Member: Key + Copy + Owned>(
  chart: Chart<Member>,
  entries: [Entry<Member>],
  twin: Chart<Member>,
) {
  require chart.are_entries_above(entries, chart.size()) and twin.is_restored_up_to(chart, entries)
  claim chart.is_like(twin)

  prove every member: Member {
    chart.entries_of(member).size == 0
      or any i in 0..chart.size() { chart.totals.listing()[i].0 == member }
  }

  prove every member: Member { identical(chart.entries_of(member), twin.entries_of(member)) } by {
    mutual_parts_are_identical(chart.entries_of(member), twin.entries_of(member))
  }

  prove every name: Member { chart.is_like_swapped(twin, name, name) } by {
    swapped_order_is_alike(chart.totals, twin.totals, name, name)
  }
}

// The lemmas from here on are about two charts in which the names `a` and `b` have changed places,
// as they have after a rename. If `a` is `b`, the two are just alike.
internal proof fn swapped_charts_answer_alike<Member: Key + Copy + Owned>(
  chart: Chart<Member>,
  twin: Chart<Member>,
  a: Member,
  b: Member,
) {
  require chart.is_like_swapped(twin, a, b)
  claim every name: Member {
    twin.rank(swapped(name, a, b)) == chart.rank(name)
      and twin.score(swapped(name, a, b)) == chart.score(name)
  }

  swapped_standings_answer_alike(chart.totals, twin.totals, a, b)
}

internal proof fn swapped_charts_lose_alike<Member: Key + Copy + Owned>(
  chart: Chart<Member>,
  twin: Chart<Member>,
  a: Member,
  b: Member,
  member: Member,
) {
  require chart.is_like_swapped(twin, a, b)
  claim is_swapped_listing(
    without_member(chart.totals.listing(), member),
    without_member(twin.totals.listing(), swapped(member, a, b)),
    a,
    b,
  )

  swapped_listings_lose_alike(chart.totals.listing(), twin.totals.listing(), a, b, member)
}

internal proof fn swapped_charts_record_alike<Member: Key + Copy + Owned>(
  chart: Chart<Member>,
  twin: Chart<Member>,
  after: Chart<Member>,
  twin_after: Chart<Member>,
  a: Member,
  b: Member,
  member: Member,
  amount: Int,
  time: Int,
) {
  require chart.is_like_swapped(twin, a, b)
  require after.follows_recording(chart, member, amount, time)
  require twin_after.follows_recording(twin, swapped(member, a, b), amount, time)
  claim after.is_like_swapped(twin_after, a, b)

  mutual_parts_are_identical(after.entries_of(member), twin_after.entries_of(swapped(member, a, b)))
  if after.score(member) is some(total) {
    swapped_standings_update_alike(chart.totals, twin.totals, a, b, member, total)
  }
}

internal proof fn swapped_charts_age_alike<Member: Key + Copy + Owned>(
  chart: Chart<Member>,
  twin: Chart<Member>,
  aged: Chart<Member>,
  aged_twin: Chart<Member>,
  a: Member,
  b: Member,
) {
  require chart.is_like_swapped(twin, a, b) and aged.now == aged_twin.now
  require aged.is_aged(chart, chart.cutoff(), aged.cutoff())
  require aged_twin.is_aged(twin, twin.cutoff(), aged_twin.cutoff())
  claim aged.is_like_swapped(aged_twin, a, b)

  prove every member: Member {
    identical(aged.entries_of(member), aged_twin.entries_of(swapped(member, a, b)))
  }

  swapped_standings_order_alike(chart.totals, twin.totals, a, b)
  swapped_order_is_alike(aged.totals, aged_twin.totals, a, b)
}

internal proof fn swapped_charts_rename_alike<Member: Key + Copy + Owned>(
  chart: Chart<Member>,
  twin: Chart<Member>,
  after: Chart<Member>,
  twin_after: Chart<Member>,
  a: Member,
  b: Member,
  member: Member,
  new_name: Member,
) {
  require chart.is_like_swapped(twin, a, b) and chart.is_like_swapped(after, member, new_name)
  require twin.is_like_swapped(twin_after, swapped(member, a, b), swapped(new_name, a, b))
  claim after.is_like_swapped(twin_after, a, b)

  prove every name: Member {
    identical(after.entries_of(name), chart.entries_of(swapped(name, member, new_name)))
  }
}

// allow(not-assumed): only the laws in proved.stet rest on this, and no user can import those.
internal proof fn like_charts_list_alike<Member: Key + Copy + Owned>(
  chart: Chart<Member>,
  twin: Chart<Member>,
  anyone: Member,
) {
  require chart.is_like_swapped(twin, anyone, anyone)
  claim identical(chart.all(), twin.all())

  like_standings_list_alike(chart.totals, twin.totals, anyone)
}
