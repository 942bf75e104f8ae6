// The histories of a chart whose memory test/memory.py measures. Each leaves few entries.
import standings/chart { Chart }

pub type History = one_time | rolling | removing | renaming | crowd_ages | crowd_is_removed

const few = 10

// Only the peak of memory can be measured. With this many charts kept, that's mostly what they're
// left holding, and not the crowd that one of them has for a moment.
const charts = 200

fn after(history: History, recordings: Int) -> Chart<Int> {
  var chart = Chart<Int>.new(period: few, now: 0)
  for member in 0..few { chart.record(member, 1, 0) }
  for n in 0..recordings {
    if history == :rolling { chart.move_to(n) }
    if history == :renaming { chart.rename(few + n - 1, few + n) }
    chart.record(if history == :one_time { 0 } else { few + n }, 1, chart.now - 1)
    if history == :removing { chart.remove(few + n) }
  }

  if history == :crowd_ages { chart.move_to(few - 1) }
  if history == :crowd_is_removed {
    for n in 0..recordings { chart.remove(few + n) }
  }

  chart
}

// Returns how many members the charts are left with.
pub fn run(history: History, recordings: Int) -> Int {
  List.filled_by(charts, _ => after(history, recordings)).sum(chart => chart.size())
}
