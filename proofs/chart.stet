// Lemmas that help the prover. The claims that they support are in chart.stet and proved.stet.
part of chart

// While neither of two members loses an entry, their order stands.
proof fn order_stands(
  better: Better,
  own: [Line],
  theirs: [Line],
  was_above: Bool,
  start: Int,
  end: Int,
) {
  require is_oldest_first(own) and own.size > 0 and end < own[0].time
  require is_oldest_first(theirs) and theirs.size > 0 and end < theirs[0].time
  require total_of(own) == total_of(theirs)
    or was_above == ((total_of(own) > total_of(theirs)) == (better == :higher))
  claim ends_above(better, own, theirs, was_above, start, end) == was_above
  decreases end - start

  if start < end {
    oldest_line_leaves_first(own, end)
    oldest_line_leaves_first(own, end - 1)
    oldest_line_leaves_first(theirs, end)
    oldest_line_leaves_first(theirs, end - 1)
    order_stands(better, own, theirs, was_above, start, end - 1)
  }
}

// Two members' order at the end follows from their order and their entries at any time on the way.
proof fn order_resumes(
  better: Better,
  own: [Line],
  theirs: [Line],
  was_above: Bool,
  start: Int,
  middle: Int,
  end: Int,
) {
  require start <= middle <= end

  spec is_above = ends_above(better, own, theirs, was_above, start, middle)
  claim ends_above(better, own, theirs, was_above, start, end) == ends_above(
    better,
    later_than(own, middle),
    later_than(theirs, middle),
    is_above,
    middle,
    end,
  )

  decreases end - middle

  if middle < end {
    later_cutoff_decides(own, middle, end)
    later_cutoff_decides(own, middle, end - 1)
    later_cutoff_decides(theirs, middle, end)
    later_cutoff_decides(theirs, middle, end - 1)
    order_resumes(better, own, theirs, was_above, start, middle, end - 1)
  }
}

internal proof fn nothing_ages_early<Member: Key + Copy + Owned>(
  chart: Chart<Member>,
  start: Int,
  end: Int,
) {
  require chart.has_none_due(end)
  claim chart.is_aged(chart, start, end)

  prove every member: Member {
    identical(chart.lines(member), later_than(chart.lines(member), end))
  } by {
    oldest_line_leaves_first(chart.lines(member), end)
  }

  prove every member: Member {
    every other: Member {
      if chart.lines(member).size > 0 and chart.lines(other).size > 0 {
        is_above = chart.totals.is_above(member, other)
        is_above
          == ends_above(chart.better, chart.lines(member), chart.lines(other), is_above, start, end)
      }
    }
  } by {
    order_stands(
      chart.better,
      chart.lines(member),
      chart.lines(other),
      chart.totals.is_above(member, other),
      start,
      end,
    )
  }
}

internal proof fn aging_adds_up<Member: Key + Copy + Owned>(
  first: Chart<Member>,
  second: Chart<Member>,
  third: Chart<Member>,
  start: Int,
  middle: Int,
  end: Int,
) {
  require start <= middle <= end
  require second.is_aged(first, start, middle) and third.is_aged(second, middle, end)
  claim third.is_aged(first, start, end)

  prove every member: Member {
    identical(third.lines(member), later_than(first.lines(member), end))
  } by {
    later_cutoff_decides(first.lines(member), middle, end)
  }

  prove every member: Member {
    every other: Member {
      if third.lines(member).size > 0 and third.lines(other).size > 0 {
        third.totals.is_above(member, other) == ends_above(
          first.better,
          first.lines(member),
          first.lines(other),
          first.totals.is_above(member, other),
          start,
          end,
        )
      }
    }
  } by {
    order_resumes(
      first.better,
      first.lines(member),
      first.lines(other),
      first.totals.is_above(member, other),
      start,
      middle,
      end,
    )
  }
}

proof fn skip_quiet_ticks<Member: Key + Copy + Owned>(
  before: Chart<Member>,
  chart: Chart<Member>,
  start: Int,
  middle: Int,
  end: Int,
) {
  require start <= middle <= end
  require chart.is_aged(before, start, middle) and chart.has_none_due(end)
  claim chart.is_aged(before, start, end)

  nothing_ages_early(chart, middle, end)
  aging_adds_up(before, chart, chart, start, middle, end)
}

proof fn one_tick_ages<Member: Key + Copy + Owned>(
  before: Chart<Member>,
  chart: Chart<Member>,
  time: Int,
) {
  require before.has_none_due(time - 1)
    and chart.has_rules_of(before)
    and chart.ties_follow_change(before)
  require every member: Member {
    lines = before.lines(member)
    identical(
      chart.lines(member),
      if before.ledgers.is_due(member, time) { lines[1..] } else { lines },
    )
  }

  claim chart.is_aged(before, time - 1, time)

  prove every member: Member {
    identical(before.lines(member), later_than(before.lines(member), time - 1))
      and identical(chart.lines(member), later_than(before.lines(member), time))
  } by {
    oldest_line_leaves_first(before.lines(member), time - 1)
    oldest_line_leaves_first(before.lines(member), time)
  }
}

internal proof fn like_charts_age_alike<Member: Key + Copy + Owned>(
  chart: Chart<Member>,
  twin: Chart<Member>,
  aged: Chart<Member>,
  aged_twin: Chart<Member>,
) {
  require chart.is_like(twin) and aged.now == aged_twin.now
  require aged.is_aged(chart, chart.cutoff(), aged.cutoff())
  require aged_twin.is_aged(twin, twin.cutoff(), aged_twin.cutoff())
  claim aged.is_like(aged_twin)

  like_standings_order_alike(chart.totals, twin.totals)
  same_order_is_alike(aged.totals, aged_twin.totals)
}

internal proof fn like_charts_list_alike<Member: Key + Copy + Owned>(
  chart: Chart<Member>,
  twin: Chart<Member>,
) {
  require chart.is_like(twin)
  claim identical(chart.all(), twin.all())

  like_standings_list_alike(chart.totals, twin.totals)
}
