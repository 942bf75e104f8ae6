// The calls on a chart whose work test/growth.py counts.
import standings { Ties }
import standings/chart { Chart }

// Each entry has a member of its own, with totals that differ or are all tied, or else one member
// has all the entries.
pub type Shape = spread | crowd | one_member

// `nothing` only fills the chart, so that the work of filling it can be subtracted.
pub type Call =
  | nothing
  | queries
  | record
  | refuse
  | report
  | remove
  | rename
  | entries
  | move_past_none
  | move_past_few
  | move_past_all

// The entries are this far apart, so a move that took time for each tick would never finish.
const gap = 1_000_000_000_000

// Returns how many entries or members the call dropped or returned, and at least 1 for any call.
fn make(edit chart: Chart<Int>, call: Call, entries: Int, member: Int, time: Int) -> Int {
  match call {
    :nothing => 0
    :queries => {
      rank = chart.rank(member) else never
      (chart.around(member, 2, 2) else never).size + chart.page(rank, 3).size + chart.top(3).size
    }
    :record => Int(chart.record(member, 1, time) and chart.record(member, 1, time - 1))
    :refuse => Int(chart.record(member, Int.max_value(), time) catch :too_large { true })
    :report => 1 + (chart.record_and_report(member, 2, time) else never).passed.size
    :remove => {
      dropped = entries / chart.size()
      chart.remove(member)
      dropped
    }
    :rename => Int(chart.rename(member, new_name: entries))
    :entries => chart.entries().size
    :move_past_none => 1 + chart.move_to(chart.now + gap - 1).size
    :move_past_few => 3 + chart.move_to(chart.now + 3 * gap).size
    :move_past_all => entries + chart.move_to(Int.max_value()).size
  }
}

// Fills a chart, and then makes a call about the entry that's `percent` of the way through time.
pub fn run(call: Call, ties: Ties, shape: Shape, entries: Int, percent: Int) -> Int {
  var chart = Chart<Int>.new(entries * gap, (entries - 1) * gap, ties)
  for n in 0..entries {
    chart.record(member_for(shape, n), if shape == :spread { n + 1 } else { 1 }, n * gap)
  }

  chosen = (entries - 1) * percent / 100
  make(edit chart, call, entries, member_for(shape, chosen), chosen * gap)
}

fn member_for(shape: Shape, entry: Int) -> Int {
  if shape == :one_member { 0 } else { entry }
}
