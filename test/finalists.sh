#!/bin/sh
# Releases a program that keeps many boards, each cut down to its finalists, and checks its real
# memory. This isn't a .stet script, since one of those is told that stet's own peak is its peak.
set -eu

. test/scratch.sh
enter_program_with_package

release << 'END'
import acme/standings { Standings }
import unix

const entrants = 20_000
const finalists = 10
const max_peak_bytes = 20_000_000

fn final_board() -> Standings<Int, Int> {
  var board = Standings<Int, Int>.new(:best)
  for member in 0..entrants { board.submit(member, member) }
  for member in finalists..entrants { board.remove(member) }
  board
}

fn main() {
  boards = List.filled_by(200, _ => final_board())
  if boards.any(board => board.size() != finalists) { panic("a board has the wrong size") }

  :ok(_, _, peak) = Process.resource_usage() else panic("the peak of memory can't be read")
  Console.print("{boards.size} boards peaked at {peak.with_commas()} bytes")
  if peak >= max_peak_bytes { panic("the boards keep the memory of members who have gone") }
}
END

out/main
