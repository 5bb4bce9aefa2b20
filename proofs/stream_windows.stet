// Why a stream, which only has a window on its input, decides gaps as the whole input would.
part of boundaries

spec fn is_window(window: [Class], whole: [Class], offset: Int) -> Bool {
  offset >= 0
    and offset + window.size <= whole.size
    and every position in 0..window.size { window[position] == whole[offset + position] }
}

spec fn RuleOrder.is_final_before(self, classes: [Class], end: Int) -> Bool {
  every at in 1..end { @is_final(classes, at) }
}

// Where a rule's left steps from `index` on would end up if each of their tests passed.
spec fn RuleOrder.reach(self, rule: Int, index: Int, classes: [Class], position: Int) -> Int {
  claim result <= position
  decreases (max(@steps_of(rule, :left).size - index, 0), max(position + 1, 0))

  steps = @steps_of(rule, :left)
  if index < 0 or index >= steps.size { return position }
  if @is_passed(rule, :left, index, classes, position) {
    return @reach(rule, index, classes, position - 1)
  }

  @reach(rule, index + 1, classes, if steps[index].takes_a_run() { position } else { position - 1 })
}

// No rule gets from this gap to the first symbol, which would seem to have nothing before it.
spec fn RuleOrder.has_left_context(self, classes: [Class], at: Int) -> Bool {
  at > 1 and every rule in 0..@list.size { @reach(rule, 0, classes, at - 1) > 0 }
}

// A walk that has fewer steps left, and starts no further left, never overtakes another.
proof fn reach_is_monotonic(
  order: RuleOrder,
  rule: Int,
  classes: [Class],
  index: Int,
  position: Int,
  later_index: Int,
  later_position: Int,
) {
  require 0 <= index <= later_index, position <= later_position
  claim order.reach(rule, index, classes, position)
    <= order.reach(rule, later_index, classes, later_position)

  spec steps = order.steps_of(rule, :left)

  decreases (
    max(steps.size - index, 0) + max(steps.size - later_index, 0),
    max(position + 1, 0) + max(later_position + 1, 0),
  )

  if later_index >= steps.size { return }
  is_passed = order.is_passed(rule, :left, index, classes, position)
  is_later_passed = order.is_passed(rule, :left, later_index, classes, later_position)
  onward = if steps[index].takes_a_run() { position } else { position - 1 }
  later_onward = if steps[later_index].takes_a_run() { later_position } else { later_position - 1 }
  if is_passed {
    reach_is_monotonic(order, rule, classes, index, position - 1, later_index, later_position)
  } else if index < later_index {
    reach_is_monotonic(order, rule, classes, index + 1, onward, later_index, later_position)
  } else if is_later_passed {
    reach_is_monotonic(order, rule, classes, index, position, index, later_position - 1)
  } else {
    reach_is_monotonic(order, rule, classes, index + 1, onward, index + 1, later_onward)
  }
}

proof fn later_gaps_have_context(order: RuleOrder, classes: [Class], at: Int, later: Int) {
  require order.has_left_context(classes, at), at <= later
  claim order.has_left_context(classes, later)

  prove every rule in 0..order.list.size { order.reach(rule, 0, classes, later - 1) > 0 } by {
    reach_is_monotonic(order, rule, classes, 0, at - 1, 0, later - 1)
  }
}

proof fn a_window_reaches_as_far(
  order: RuleOrder,
  rule: Int,
  index: Int,
  window: [Class],
  whole: [Class],
  offset: Int,
  position: Int,
) {
  require is_window(window, whole, offset), position < window.size
  require offset == 0 or order.reach(rule, index, whole, offset + position) > offset
  claim offset + order.reach(rule, index, window, position)
    == order.reach(rule, index, whole, offset + position)

  spec steps = order.steps_of(rule, :left)

  decreases (max(steps.size - index, 0), max(position + 1, 0))

  if index < 0 or index >= steps.size { return }
  if order.is_passed(rule, :left, index, window, position) {
    a_window_reaches_as_far(order, rule, index, window, whole, offset, position - 1)
  } else {
    onward = if steps[index].takes_a_run() { position } else { position - 1 }
    a_window_reaches_as_far(order, rule, index + 1, window, whole, offset, onward)
  }
}

// A gap keeps its left context when symbols are added at the end, or dropped from beyond its reach.
proof fn context_is_kept(order: RuleOrder, window: [Class], whole: [Class], offset: Int, at: Int) {
  require is_window(window, whole, offset), 1 < at <= window.size
  require offset == 0
    or every rule in 0..order.list.size { order.reach(rule, 0, whole, offset + at - 1) > offset }
  claim if offset == 0 {
    order.has_left_context(window, at) == order.has_left_context(whole, at)
  } else {
    order.has_left_context(window, at)
  }

  prove every rule in 0..order.list.size {
    offset + order.reach(rule, 0, window, at - 1) == order.reach(rule, 0, whole, offset + at - 1)
  } by {
    a_window_reaches_as_far(order, rule, 0, window, whole, offset, at - 1)
  }
}

// A walk that stays clear of the positions where a window was cut goes as it would in the whole.
proof fn a_window_walks_the_same(
  order: RuleOrder,
  rule: Int,
  side: Side,
  index: Int,
  window: [Class],
  whole: [Class],
  offset: Int,
  position: Int,
  counted: Int,
) {
  spec walk = order.walk(rule, side, index, window, position, counted)

  require is_window(window, whole, offset)
  require if side is :left {
    position < window.size and (offset == 0 or order.reach(rule, index, window, position) > 0)
  } else {
    position > 0 and (offset + window.size == whole.size or not walk.runs_out)
  }

  claim walk == order.walk(rule, side, index, whole, offset + position, counted)
  spec steps = order.steps_of(rule, side)

  decreases (max(steps.size - index, 0), symbols_ahead(side, window, position))

  if index < 0 or index >= steps.size or position < 0 or position >= window.size { return }
  onward = if side is :left { position - 1 } else { position + 1 }
  if order.is_passed(rule, side, index, window, position) {
    more = Int(order.is_counted(rule, side, index, window, position))
    a_window_walks_the_same(order, rule, side, index, window, whole, offset, onward, counted + more)
  } else if steps[index].takes_a_run() and steps[index].allows(counted) {
    a_window_walks_the_same(order, rule, side, index + 1, window, whole, offset, position, 0)
  } else if steps[index].kind is :one_symbol and steps[index].classes[window[position]] {
    a_window_walks_the_same(order, rule, side, index + 1, window, whole, offset, onward, 0)
  }
}

proof fn a_window_agrees(order: RuleOrder, window: [Class], whole: [Class], offset: Int, at: Int) {
  require is_window(window, whole, offset), 0 < at < window.size
  require offset == 0 or order.has_left_context(window, at)
  require offset + window.size == whole.size or order.is_final(window, at)
  claim order.first_match(window, at, 0) == order.first_match(whole, offset + at, 0)
  claim order.is_final(window, at) == order.is_final(whole, offset + at)

  prove every rule in 0..=order.first_match(window, at, 0) {
    order.is_match(rule, window, at) == order.is_match(rule, whole, offset + at)
      and order.is_waiting(rule, window, at) == order.is_waiting(rule, whole, offset + at)
  } by {
    a_window_walks_the_same(order, rule, :left, 0, window, whole, offset, at - 1, 0)
    if order.walk(rule, :left, 0, window, at - 1, 0).is_match {
      a_window_walks_the_same(order, rule, :right, 0, window, whole, offset, at, 0)
    }
  }
}

proof fn new_symbols_change_no_count(
  order: RuleOrder,
  id: StepId,
  start: [Class],
  whole: [Class],
  end: Int,
) {
  require is_window(start, whole, 0), end <= start.size
  claim order.counted_in_prefix(id, start, end) == order.counted_in_prefix(id, whole, end)
  decreases max(end, 0)

  if end > 0 {
    new_symbols_change_no_count(order, id, start, whole, end - 1)
  }
}

// The runs that a stream remembers are still right when a chunk is added.
proof fn runs_outlast_new_symbols(
  order: RuleOrder,
  trail: Trail,
  start: [Class],
  whole: [Class],
  at: Int,
) {
  require is_window(start, whole, 0)
  require order.are_runs(trail.runs, start) and order.has_led_to(trail, start, at)
  claim order.are_runs(trail.runs, whole)

  // A run's count is the difference between the counts before its ends, and neither of those moves.
  prove every id, run in trail.runs { order.has_its_count(id, whole, run) } by {
    // Both ends are among the symbols that had already come.
    new_symbols_change_no_count(order, id, start, whole, run.first)
    new_symbols_change_no_count(order, id, start, whole, run.last + 1)
  }
}

// More input changes nothing about the gaps that were final.
proof fn final_gaps_stay(order: RuleOrder, start: [Class], whole: [Class], end: Int) {
  require is_window(start, whole, 0), order.is_final_before(start, end)
  claim order.is_final_before(whole, end)
  claim order.boundaries_before(start, end) == order.boundaries_before(whole, end)
  decreases max(end, 0)

  if end <= 1 { return }
  final_gaps_stay(order, start, whole, end - 1)
  a_window_agrees(order, start, whole, 0, end - 1)
}
