// This file is only here for the proofs, and the package's users can't import it. A generic
// function is proved for the types that it's called with, so this calls each one with several.
import ./chart {
  Chart, Period, Refusal, aging_adds_up, all_entries_restore_it, next_entry_restores_more,
  like_charts_list_alike, swapped_charts_age_alike, swapped_charts_answer_alike,
  swapped_charts_lose_alike, swapped_charts_record_alike, swapped_charts_rename_alike,
}
import ./ledger {
  LedgerEntry, has_time, later_sums_stay, later_than, oldest_entry_leaves_first, part_has_room,
  sum_at, total_of, totals_go_by_times,
}
import ./standings {
  Better, Standings, Ties, like_standings_list_alike, next_row_goes_last, swapped,
  swapped_listings_lose_alike, swapped_standings_answer_alike, swapped_standings_update_alike,
}

// This covers the modules that are imported here. If it were in standings.stet, or if that had a
// `proved require`, each user's build would have to repeat the proofs for its own type of score,
// which is slow, and may not succeed for a type that we haven't tried.
must only panic explicitly

type BoardChange<Member, Score> =
  | submit(Member, Score)
  | report(Member, Score)
  | remove(Member)
  | rename(Member, Member)

// Returns whether anything changed, or none if the change was refused.
fn apply_to_board<Member: Key + Copy + Owned, Score: Ordered + Copy + Owned>(
  edit board: Standings<Member, Score>,
  change: BoardChange<Member, Score>,
) -> ignorable Bool? {
  {
    match change {
      :submit(member, score) => board.submit(member, score)
      :report(member, score) => board.submit_and_report(member, score).counted
      :remove(member) => board.remove(member) is not none
      :rename(member, new_name) => board.rename(member, new_name)
    }
  } catch _ {
    return none
  }
}

// Applies a change to a board, and to its twin with the names `a` and `b` swapped. Returns whether
// it had the same outcome on both. Every law about twins goes through this. One that swaps no names
// passes anyone at all as both `a` and `b`.
fn apply_to_both_boards<Member: Key + Copy + Owned, Score: Ordered + Copy + Owned>(
  edit board: Standings<Member, Score>,
  edit twin: Standings<Member, Score>,
  a: Member,
  b: Member,
  change: BoardChange<Member, Score>,
) -> ignorable Bool {
  claim if (old board).is_like_swapped(old twin, a, b) {
    result and board.is_like_swapped(twin, a, b)
  }

  twins_change: BoardChange<Member, Score> = match change {
    :submit(member, score) => :submit(swap_name(member, a, b), score)
    :report(member, score) => :report(swap_name(member, a, b), score)
    :remove(member) => :remove(swap_name(member, a, b))
    :rename(member, new_name) => :rename(swap_name(member, a, b), swap_name(new_name, a, b))
  }

  outcome = apply_to_board(edit board, change)
  twins_outcome = apply_to_board(edit twin, twins_change)
  proof if (old board).is_like_swapped(old twin, a, b) {
    swapped_standings_answer_alike(old board, old twin, a, b)
    match change {
      :submit(member, score) | :report(member, score) => {
        swapped_standings_update_alike(old board, old twin, a, b, member, score)
        prove board.is_like_swapped(twin, a, b)
      }
      :remove(member) => {
        swapped_listings_lose_alike((old board).listing(), (old twin).listing(), a, b, member)
        prove board.is_like_swapped(twin, a, b)
      }
      :rename(_, _) => { prove board.is_like_swapped(twin, a, b) }
    }
  }

  outcome == twins_outcome
}

fn swap_name<Member: Key + Copy + Owned>(name: Member, a: Member, b: Member) -> Member {
  claim result == swapped(name, a, b)

  if name == a { b } else if name == b { a } else { name }
}

// Standings that are rebuilt from `all()` list the same rows as the old ones, and still do after
// both have been given any further changes.
// allow(not-assumed): no user can call this, and it rests on `like_standings_list_alike`.
fn rebuilding_loses_nothing<Member: Key + Copy + Owned, Score: Ordered + Copy + Owned>(
  edit board: Standings<Member, Score>,
  anyone: Member,
  changes: [BoardChange<Member, Score>],
) -> Standings<Member, Score> {
  claim succeeds and identical(result.all(), board.all())

  var twin = rebuilt(board)
  for change in changes {
    // Their arrival numbers differ, but no change depends on those.
    invariant board.is_like_swapped(twin, anyone, anyone)

    apply_to_both_boards(edit board, edit twin, anyone, anyone, change)
  }

  proof like_standings_list_alike(board, twin, anyone)
  twin
}

// This is README.md's way to get saved standings back.
fn rebuilt<Member: Key + Copy + Owned, Score: Ordered + Copy + Owned>(
  board: Standings<Member, Score>,
) -> Standings<Member, Score> {
  claim succeeds and board.is_like(result)

  var twin = Standings<Member, Score>.new(board.keep, board.ties, board.better)
  for done, row in board.all() {
    // The twin is made with the board's rules, and keeps them.
    invariant twin.keep == board.keep and twin.ties == board.ties and twin.better == board.better

    // It lists just the rows that have been submitted so far.
    invariant identical(twin.listing(), board.listing()[..done])

    proof next_row_goes_last(board, twin, done, row.member, row.score)
    twin.submit(row.member, row.score)
  }

  twin
}

// Renames a member in a copy of the standings. Then both are given any changes, with the two names
// swapped for the copy. Each change has the same outcome, and each name the other's answers.
fn new_name_gets_old_answers<Member: Key + Copy + Owned, Score: Ordered + Copy + Owned>(
  edit board: Standings<Member, Score>,
  member: Member,
  new_name: Member,
  changes: [BoardChange<Member, Score>],
) -> (Standings<Member, Score>, Bool)? {
  claim (result is not none) == ((old board).has(member) and not (old board).has(new_name))
  claim if result is some((twin, outcomes_agree)) {
    outcomes_agree
      and board.is_like_swapped(twin, member, new_name)
      and twin.rank(new_name) == board.rank(member)
      and identical(twin.score(new_name), board.score(member))
  }

  var twin = copy board, outcomes_agree = true
  if apply_to_board(edit twin, :rename(member, new_name)) != true { return none }
  for change in changes {
    // Only the names differ, and a change does no more with names than to tell them apart.
    invariant board.is_like_swapped(twin, member, new_name) and outcomes_agree

    if not apply_to_both_boards(edit board, edit twin, member, new_name, change) {
      outcomes_agree = false
    }
  }

  proof swapped_standings_answer_alike(board, twin, member, new_name)
  (twin, outcomes_agree)
}

fn call_everything<Member: Key + Copy + Owned, Score: Ordered + Copy + Owned>(
  member: Member,
  score: Score,
) {
  var board = Standings<Member, Score>.new(:latest)
  board.submit(member, score)
  _ = board.rank(member)
  _ = (board.all(), board.top(3), board.top_with_ties(3), board.page(3, 3))
  _ = (board.around(member, 3, 3), board.between(score, score))
  _ = board.submit_and_report(member, score)
  board.rename(member, member)
  board.remove(member)
  _ = rebuilding_loses_nothing(edit board, member, [:submit(member, score)])
  _ = new_name_gets_old_answers(edit board, member, member, [:submit(member, score)])
}

pub fn with_whole_numbers(member: Text, score: Int) { call_everything(member, score) }

pub fn with_floats(member: Text, score: F64) { call_everything(member, score) }

pub fn with_pairs(member: Int, score: (Int, Int)) { call_everything(member, score) }

pub fn with_texts(member: Int, score: Text) { call_everything(member, score) }

// A user's release may repeat the proofs for their own type of score. The rest of these are
// compared item by item, so they only pass if the proofs go by the laws of an order, and never look
// inside a score. Floats are the hardest, since equal ones needn't be identical.
pub fn with_arrays(member: Int, score: [Int; 3]) { call_everything(member, score) }

pub fn with_lists_of_floats(member: Int, score: List<F64>) { call_everything(member, score) }

pub fn with_arrays_of_floats(member: Text, score: [F64; 3]) { call_everything(member, score) }

pub fn with_nested_floats(member: Text, score: List<List<[F32; 2]>>) {
  call_everything(member, score)
}

// A recording is a member, an amount and a time.
type ChartChange<Member> =
  | record(Member, Int, Int)
  | report(Member, Int, Int)
  | move(Int)
  | remove(Member)
  | rename(Member, Member)

type Outcome = accepted | too_old | refused(Refusal) | not_renamed | name_taken

fn apply_to_chart<Member: Key + Copy + Owned>(
  edit chart: Chart<Member>,
  change: ChartChange<Member>,
) -> Outcome {
  {
    match change {
      :record(member, amount, time) => if not chart.record(member, amount, time) { return :too_old }
      :report(member, amount, time) => if chart.record_and_report(member, amount, time) is none {
        return :too_old
      }
      :move(now) => chart.move_to(now)
      :remove(member) => chart.remove(member)
      :rename(member, new_name) => {
        is_renamed = chart.rename(member, new_name) catch _ { return :name_taken }
        if not is_renamed { return :not_renamed }
      }
    }
  } catch reason {
    return :refused(reason)
  }

  :accepted
}

// Does for two charts what `apply_to_both_boards` does for standings.
fn apply_to_both_charts<Member: Key + Copy + Owned>(
  edit chart: Chart<Member>,
  edit twin: Chart<Member>,
  a: Member,
  b: Member,
  change: ChartChange<Member>,
) -> Bool {
  claim if (old chart).is_like_swapped(old twin, a, b) {
    result and chart.is_like_swapped(twin, a, b)
  }

  twins_change: ChartChange<Member> = match change {
    :record(member, amount, time) => :record(swap_name(member, a, b), amount, time)
    :report(member, amount, time) => :report(swap_name(member, a, b), amount, time)
    :move(now) => :move(now)
    :remove(member) => :remove(swap_name(member, a, b))
    :rename(member, new_name) => :rename(swap_name(member, a, b), swap_name(new_name, a, b))
  }

  outcome = apply_to_chart(edit chart, change)
  twins_outcome = apply_to_chart(edit twin, twins_change)
  proof if (old chart).is_like_swapped(old twin, a, b) {
    swapped_charts_answer_alike(old chart, old twin, a, b)
    prove outcome == twins_outcome
    if outcome == :accepted {
      match change {
        :record(member, amount, time) | :report(member, amount, time) =>
          swapped_charts_record_alike(old chart, old twin, chart, twin, a, b, member, amount, time)
        :move(_) => swapped_charts_age_alike(old chart, old twin, chart, twin, a, b)
        :remove(member) => swapped_charts_lose_alike(old chart, old twin, a, b, member)
        :rename(member, new_name) =>
          swapped_charts_rename_alike(old chart, old twin, chart, twin, a, b, member, new_name)
      }
    }
  }

  outcome == twins_outcome
}

// Applies any changes to a new chart, and logs a member's accepted amounts since it was last
// removed, under whatever names it has had. It's listed exactly if some of those are within the
// period, and its total is their sum.
fn total_is_what_was_accepted<Member: Key + Copy + Owned>(
  period: Period?,
  now: Int,
  ties: Ties,
  better: Better,
  member: Member,
  changes: [ChartChange<Member>],
) -> (Chart<Member>, List<LedgerEntry>) {
  claim if result.0.score(member) is some(total) {
    counting = later_than(result.1, result.0.cutoff())
    counting.size > 0 and total == total_of(counting)
  } else {
    every entry in result.1 { entry.time <= result.0.cutoff() }
  }

  var chart = Chart<Member>.new(period, now, ties, better), logs = Map<Member, List<LedgerEntry>>()
  for change in changes {
    invariant agrees_with_logs(chart, logs)

    apply_and_log(edit chart, edit logs, change)
  }

  log = log_of(logs, member)
  proof oldest_entry_leaves_first(chart.entries_of(member), chart.cutoff())
  proof totals_go_by_times(chart.entries_of(member), log, chart.cutoff())
  prove every entry in log { has_time(log, entry.time) }
  (chart, log)
}

fn apply_and_log<Member: Key + Copy + Owned>(
  edit chart: Chart<Member>,
  edit logs: Map<Member, List<LedgerEntry>>,
  change: ChartChange<Member>,
) {
  claim if agrees_with_logs(old chart, old logs) { agrees_with_logs(chart, logs) }

  if apply_to_chart(edit chart, change) != :accepted { return }
  match change {
    :record(member, amount, time) | :report(member, amount, time) => {
      var log = log_of(logs, member)
      log.push(LedgerEntry { time, amount })
      logs[member] = log
    }
    :remove(member) => logs.swap_remove(member)
    :rename(member, new_name) => {
      logs[new_name] = log_of(logs, member)
      logs.swap_remove(member)
    }
    :move(_) => {
      prove every member: Member {
        every time: Int {
          if time > chart.cutoff() {
            sum_at(chart.entries_of(member), time) == sum_at((old chart).entries_of(member), time)
          }
        }
      } by {
        later_sums_stay((old chart).entries_of(member), chart.cutoff())
      }
    }
  }
}

fn log_of<Member: Key + Copy + Owned>(
  logs: Map<Member, List<LedgerEntry>>,
  member: Member,
) -> List<LedgerEntry> {
  log = logs.get(member) else return []
  log
}

// Within the period, each member has an entry for just the times in its log, with their sum.
spec fn agrees_with_logs<Member: Key + Copy + Owned>(
  chart: Chart<Member>,
  logs: Map<Member, List<LedgerEntry>>,
) -> Bool {
  every member: Member {
    every time: Int {
      if time > chart.cutoff() {
        has_time(chart.entries_of(member), time) == has_time(log_of(logs, member), time)
          and sum_at(chart.entries_of(member), time) == sum_at(log_of(logs, member), time)
      }
    }
  }
}

// Moving now by way of any stops leaves the same chart as one jump to the last of them.
// allow(not-assumed): no user can call this, and it rests on `like_standings_list_alike`.
fn steps_match_a_jump<Member: Key + Copy + Owned>(
  edit chart: Chart<Member>,
  anyone: Member,
  stops: [Int],
) -> Chart<Member> {
  claim if succeeds {
    result.is_like(chart) and identical(result.all(), chart.all())
  }

  var jumper = copy chart
  spec start = chart.cutoff()
  for stop in stops {
    // The steps so far have done what one move would.
    invariant chart.now >= jumper.now and chart.is_aged(jumper, start, chart.cutoff())

    spec just_before = chart
    chart.move_to(stop)
    proof aging_adds_up(jumper, just_before, chart, start, just_before.cutoff(), chart.cutoff())
  }

  jumper.move_to(chart.now)
  proof swapped_charts_age_alike(old chart, old chart, jumper, chart, anyone, anyone)
  proof like_charts_list_alike(jumper, chart, anyone)
  jumper
}

// A chart that's restored from `entries()` has the old one's listing and entries, and still does
// after both have been given any further changes. It accepts and refuses the same ones.
// allow(not-assumed): no user can call this, and it rests on `like_standings_list_alike`.
fn restoring_loses_nothing<Member: Key + Copy + Owned>(
  edit chart: Chart<Member>,
  anyone: Member,
  changes: [ChartChange<Member>],
) -> (Chart<Member>, Bool) {
  claim succeeds and chart.is_like(result.0) and identical(chart.all(), result.0.all()) and result.1

  var twin = restored(chart), outcomes_agree = true
  for change in changes {
    // Their arrival numbers differ, but no change depends on those.
    invariant chart.is_like_swapped(twin, anyone, anyone) and outcomes_agree

    if not apply_to_both_charts(edit chart, edit twin, anyone, anyone, change) {
      outcomes_agree = false
    }
  }

  proof like_charts_list_alike(chart, twin, anyone)
  (twin, outcomes_agree)
}

// This is README.md's way to get a saved chart back.
fn restored<Member: Key + Copy + Owned>(chart: Chart<Member>) -> Chart<Member> {
  claim succeeds and chart.is_like(result)

  var twin = Chart<Member>.new(chart.period, chart.now, chart.ties, chart.better)
  entries = chart.entries()
  for done, entry in entries {
    invariant twin.is_restored_up_to(chart, entries[..done])

    proof part_has_room(twin.entries_of(entry.member), chart.entries_of(entry.member), entry.time)
    spec before = twin
    twin.record(entry.member, entry.amount, entry.time)
    proof next_entry_restores_more(chart, entries, done, before, twin)
  }

  proof all_entries_restore_it(chart, entries, twin)
  twin
}

// Renames a member in a copy of the chart. Then both are given any changes, with the two names
// swapped for the copy. Each change has the same outcome, and each name the other's answers and
// entries.
fn new_name_gets_old_answers_in_a_chart<Member: Key + Copy + Owned>(
  edit chart: Chart<Member>,
  member: Member,
  new_name: Member,
  changes: [ChartChange<Member>],
) -> (Chart<Member>, Bool)? {
  claim (result is not none) == ((old chart).has(member) and not (old chart).has(new_name))
  claim if result is some((twin, outcomes_agree)) {
    outcomes_agree
      and chart.is_like_swapped(twin, member, new_name)
      and twin.rank(new_name) == chart.rank(member)
      and twin.score(new_name) == chart.score(member)
  }

  var twin = copy chart, outcomes_agree = true
  if apply_to_chart(edit twin, :rename(member, new_name)) != :accepted { return none }
  for change in changes {
    // Only the names differ, and a change does no more with names than to tell them apart.
    invariant chart.is_like_swapped(twin, member, new_name) and outcomes_agree

    if not apply_to_both_charts(edit chart, edit twin, member, new_name, change) {
      outcomes_agree = false
    }
  }

  proof swapped_charts_answer_alike(chart, twin, member, new_name)
  (twin, outcomes_agree)
}

fn call_all_of_a_chart<Member: Key + Copy + Owned>(member: Member, period: Period?, time: Int) {
  var chart = Chart<Member>.new(period, time)
  chart.record(member, 5, time)
  _ = (chart.size(), chart.has(member), chart.score(member), chart.rank(member))
  _ = (chart.all(), chart.top(3), chart.top_with_ties(3), chart.page(3, 3))
  _ = (chart.around(member, 3, 3), chart.between(3, 7), chart.entries())
  _ = chart.record_and_report(member, 5, time)
  chart.move_to(time)
  chart.rename(member, member)
  chart.remove(member)
  _ = total_is_what_was_accepted(period, time, chart.ties, chart.better, member, [:move(time)])
  _ = restoring_loses_nothing(edit chart, member, [:move(time)])
  _ = new_name_gets_old_answers_in_a_chart(edit chart, member, member, [:move(time)])
  _ = steps_match_a_jump(edit chart, member, [time])
}

pub fn with_a_chart_of_texts(member: Text, period: Period?, time: Int) {
  call_all_of_a_chart(member, period, time)
}

pub fn with_a_chart_of_numbers(member: Int, period: Period?, time: Int) {
  call_all_of_a_chart(member, period, time)
}
