// The helpers that change standings, and keep their marks, order and levels in step.
part of standings

// This keeps the member's room in the hash table, so an update never waits for that to shrink.
fn Standings.take_out(edit self, member: Member) -> ignorable Score? {
  claim identical(result, (old self).score(member))
  claim not @has(member) and @differs_only_in(member, old self)
  claim identical(@listing(), without_member((old self).listing(), member))
  claim @next_arrival == old @next_arrival

  mark = try @marks.swap_remove(member)
  position = @better.position_for(mark, @order)
  proof taking_out_keeps_step(old self, member, position, @marks)
  slot = @order.remove(position)
  if @ties == :shared_without_gaps { @better.drop_level(edit @levels, @order, position, slot) }
  mark.score
}

fn Standings.add(edit self, member: Member, score: Score) {
  require not @has(member) and is_comparable(score)
  claim identical(@marks.get(member), some(Mark { score, arrival: old @next_arrival }))
  claim @differs_only_in(member, old self)
  claim identical(@listing(), with_newcomer(@better, (old self).listing(), member, score))

  mark = Mark { score, arrival: @next_arrival }
  position = @better.position_for(mark, @order)
  slot = Slot { member, mark }
  if @ties == :shared_without_gaps { @better.add_level(edit @levels, @order, position, slot) }
  @order.insert(position, slot)
  @marks[member] = mark
  proof adding_keeps_step(old self, position, @order.items()[position], @marks)
  @next_arrival += 1
}
