// Compares a chart with a slow model that's written from its rules, and shares no code with it.
import random
import standings { Better, NameTaken, Report, Standing, Ties }
import standings/chart { Chart, Entry, Place, Refusal, Shift }

// There are few members, amounts and times, so that ties and shared entries are common.
type Member = Int where 0 <= it < 5
type Small = Int where -2 <= it <= 3
type Amount = small(Small) | any_size(Int)
type Period = Int where 1 <= it <= 5

// A recording's age, or a move's length. A negative one is refused.
type Ticks = Int where -1 <= it <= 5

type Step =
  | record(Member, Small, Ticks)
  | report(Member, Amount, Ticks)
  | move(Ticks)
  | remove(Member)
  | rename(Member, Member)

type Model {
  period: Int?,
  now: Int,
  ties: Ties,
  better: Better,
  // Each accepted recording that still counts.
  log: List<Entry<Int>> = [],
  // The members, in the order that they got to their totals.
  arrivals: List<Int> = [],
}

fn Model.is_too_old(self, time: Int) -> Bool {
  @period is some(period) and i128(time) <= i128(@now) - period
}

fn sum_of(recordings: [Entry<Int>]) -> i128 {
  var sum = i128(0)
  for recording in recordings { sum += recording.amount }
  sum
}

fn times_of(recordings: [Entry<Int>]) -> List<Int> {
  Set.of(recordings.map(recording => recording.time)).keys().sorted()
}

// Each of a member's times, with the sum of its amounts.
fn sums_by_time(log: [Entry<Int>], member: Int) -> List<(Int, i128)> {
  own = log.filter(recording => recording.member == member)
  times_of(own).map(time => (time, sum_of(own.filter(recording => recording.time == time))))
}

fn Model.total(self, member: Int) -> Int? {
  own = @log.filter(recording => recording.member == member)
  if own.is_empty() { none } else { Int(sum_of(own)) }
}

// A total as a number for which more is always better.
fn Model.merit(self, total: Int) -> Int {
  if @better == :higher { total } else { -total }
}

// A stable sort leaves equal totals in the order that they were reached.
fn Model.rows(self) -> List<Standing<Int, Int>> {
  listing = @arrivals
    .map(member => (member, @total(member) else never))
    .sorted_by(((_, total)) => -@merit(total))
  listing.map(((member, score)) => {
    better_totals =
      listing.map(((_, total)) => total).filter(total => @merit(total) > @merit(score))
    ahead = match @ties {
      :shared_with_gaps => better_totals.size
      :shared_without_gaps => Set.of(better_totals).size
      :first_come => listing.find((member, score)) else never
    }

    Standing { rank: ahead + 1, member, score }
  })
}

fn Model.entries(self) -> List<Entry<Int>> {
  @rows().flat_map(row => {
    sums_by_time(@log, row.member)
      .map(((time, sum)) => Entry { member: row.member, amount: Int(sum), time })
  })
}

// A member whose total has changed is the latest to arrive, unless it has no entry left.
fn Model.settle(edit self, member: Int, old_total: Int?) {
  if @total(member) == old_total { return }
  @arrivals.retain(other => other != member)
  if @total(member) is not none { @arrivals.push(member) }
}

fn place_in(rows: [Standing<Int, Int>], member: Int) -> Place? {
  row = try rows.first_where(row => row.member == member)
  Place { rank: row.rank, total: row.score }
}

fn outranks(rows: [Standing<Int, Int>], member: Int, other: Int) -> Bool {
  place_in(rows, member) is some(own)
    and place_in(rows, other) is some(theirs)
    and own.rank < theirs.rank
}

fn Model.refusal(self, recording: Entry<Int>) -> Refusal? {
  if recording.time > @now { return :after_now }
  if @is_too_old(recording.time) { return none }
  var volume = i128(0)
  for (_, sum) in sums_by_time(@log + [recording], recording.member) { volume += sum.abs() }
  if volume > Int.max_value() { :too_large } else { none }
}

fn Model.record(edit self, recording: Entry<Int>) -> Report<Int>? {
  if @is_too_old(recording.time) { return none }
  (member, before, old_total) = (recording.member, @rows(), @total(recording.member))
  @log.push(recording)
  @settle(member, old_total)
  after = @rows()
  everyone = after.map(row => row.member)
  Report {
    counted: @total(member) != old_total,
    old_rank: place_in(before, member)?.rank,
    rank: place_in(after, member)?.rank else never,
    passed: everyone.filter(
      other => outranks(after, member, other) and not outranks(before, member, other)
    ),
    fell_behind: everyone.filter(
      other => old_total is not none
        and outranks(after, other, member)
        and not outranks(before, other, member)
    ),
  }
}

fn Model.move_to(edit self, now: Int) -> List<Shift<Int>> {
  before = @rows()
  @now = now
  leaving = @log.filter(recording => @is_too_old(recording.time))
  for time in times_of(leaving) {
    just_before = @rows()
    @log.retain(recording => recording.time != time)
    for row in just_before { @settle(row.member, row.score) }
  }

  after = @rows()
  losers = before.filter(row => leaving.any(recording => recording.member == row.member))
  losers.map(row => Shift {
    member: row.member,
    before: Place { rank: row.rank, total: row.score },
    after: place_in(after, row.member),
  })
}

fn Model.remove(edit self, member: Int) -> Int? {
  total = @total(member)
  @log.retain(recording => recording.member != member)
  @settle(member, total)
  total
}

// Returns none if two members would then have the same name.
fn Model.renamed(self, member: Int, new_name: Int) -> Model? {
  arrivals = @arrivals.map(who => if who == member { new_name } else { who })
  if arrivals.count(who => who == new_name) > 1 { return none }
  log = @log.map(entry => if entry.member == member {
    Entry { ..entry, member: new_name }
  } else {
    entry
  })

  Model { ..self, log, arrivals }
}

// A chart and its model, which are given the same calls.
type Pair { chart: Chart<Int>, model: Model }

fn Pair.new(period: Period?, now: Int, ties: Ties, better: Better) -> Pair {
  Pair { chart: Chart.new(period, now, ties, better), model: Model { period, now, ties, better } }
}

fn Pair.record(edit self, member: Int, amount: Int, time: Int) {
  recording = Entry { member, amount, time }
  if @model.refusal(recording) is some(reason) {
    expect @chart.record(member, amount, time) fails given and given == reason
  } else {
    expect @chart.record(member, amount, time) == (@model.record(recording) is not none)
  }
}

fn Pair.report(edit self, member: Int, amount: Int, time: Int) {
  recording = Entry { member, amount, time }
  if @model.refusal(recording) is some(reason) {
    expect @chart.record_and_report(member, amount, time) fails given and given == reason
  } else {
    expect @chart.record_and_report(member, amount, time) == @model.record(recording)
  }
}

fn Pair.rename(edit self, member: Int, new_name: Int) {
  if @model.renamed(member, new_name) is some(renamed) {
    expect @chart.rename(member, new_name) == (renamed != @model)
    @model = renamed
  } else {
    expect @chart.rename(member, new_name) fails NameTaken {}
  }
}

fn Pair.take_step(edit self, step: Step) {
  now = @model.now
  match step {
    :record(member, amount, age) => @record(member, amount, now - age)
    :report(member, :small(amount), age) => @report(member, amount, now - age)
    :report(member, :any_size(amount), age) => @report(member, amount, now - age)
    :move(ticks) if ticks < 0 => expect @chart.move_to(now + ticks) fails :backward
    :move(ticks) => expect @chart.move_to(now + ticks) == @model.move_to(now + ticks)
    :remove(member) => expect @chart.remove(member) == @model.remove(member)
    :rename(member, new_name) => @rename(member, new_name)
  }

  @expect_same()
}

fn Pair.expect_same(self) {
  rows = @model.rows()
  expect @chart.now == @model.now and @chart.size() == rows.size
  expect @chart.all() == rows and @chart.entries() == @model.entries()
  for member in 0..5 {
    place = place_in(rows, member)
    expect @chart.has(member) == (place is not none)
    expect @chart.rank(member) == place?.rank and @chart.score(member) == place?.total
  }
}

// The model isn't restored, so it still knows the order in which every total was really reached.
fn Pair.restore(edit self) {
  var fresh = Chart<Int>.new(@chart.period, @chart.now, @chart.ties, @chart.better)
  for entry in @chart.entries() { expect fresh.record(entry.member, entry.amount, entry.time) }
  @chart = fresh
  @expect_same()
}

test "a chart agrees with the model after every step, before and after it's restored" (
  period: Period?,
  ties: Ties,
  better: Better,
  before: List<Step>,
  after: List<Step>,
) {
  var pair = Pair.new(period, 0, ties, better)
  for step in before { pair.take_step(step) }
  pair.restore()
  for step in after { pair.take_step(step) }
}

// Generated histories are short, so it's rare for several members to get to one total in a move.
test "a busy chart agrees with the model, and with a copy that moves a tick at a time" {
  var pair =
    Pair.new(5, each(Int.min_value() + 5, Int.max_value() - 60), each(Ties.all), each(Better.all))
  var rng = random.new(1)
  for round in 0..15 {
    for _ in 0..30 {
      pair.report(rng.below(16), rng.below(4) - 1, pair.model.now - rng.below(6))
    }

    for _ in 0..8 { pair.rename(rng.below(16), rng.below(16)) }
    pair.take_step(:remove(rng.below(5)))
    if round % 3 == 0 { pair.restore() }

    var stepper = copy pair.chart
    pair.take_step(:move(rng.below(5)))
    while stepper.now < pair.chart.now { stepper.move_to(stepper.now + 1) }
    expect stepper.all() == pair.chart.all() and stepper.entries() == pair.chart.entries()
  }
}
