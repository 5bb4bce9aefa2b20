// Why scans and streams take linear time.
//
// The size of the rules limits the time that a gap takes, apart from three things, which are
// counted as work: each pass of the loop that goes through a long run, each pass of the loop that
// counts one, and for each trim of a stream, all that's kept, once for each rule. The code keeps
// that tally itself, so a new loop over symbols has to add to `Trail.work`, or these proofs won't
// see it.
//
// Each step of a rule remembers its latest run, and that only moves the way the scan does. So the
// work in runs is paid for by how far they have moved, which is at most the size of the sequence
// for each step.
part of boundaries

spec data Work { count: Int }

spec fn Work.plus(self, more: Int) -> Work { Work { count: @count + more } }

// The first position, going outward from this one, that a step doesn't pass over.
spec fn RuleOrder.past_run(
  self,
  rule: Int,
  side: Side,
  index: Int,
  classes: [Class],
  position: Int,
) -> Int {
  claim if side is :left { result <= position } else { result >= position }
  decreases symbols_ahead(side, classes, position)

  if not @is_passed(rule, side, index, classes, position) { return position }
  @past_run(rule, side, index, classes, if side is :left { position - 1 } else { position + 1 })
}

// Where a step starts from a gap, if the steps before it match.
spec fn RuleOrder.start_of(
  self,
  rule: Int,
  side: Side,
  index: Int,
  classes: [Class],
  at: Int,
) -> Int {
  decreases max(index, 0)

  steps = @steps_of(rule, side)
  if index <= 0 or index > steps.size {
    return if side is :left { at - 1 } else { at }
  }

  end = @past_run(rule, side, index - 1, classes, @start_of(rule, side, index - 1, classes, at))
  if steps[index - 1].takes_a_run() { end } else if side is :left { end - 1 } else { end + 1 }
}

// Whether a run was found from this gap, or from one that a scan came to before it. A run that
// faces back the way the scan came has to be whole, or it would be followed further each time.
spec fn RuleOrder.is_found_by(
  self,
  id: StepId,
  run: Run,
  toward: Side,
  classes: [Class],
  at: Int,
) -> Bool {
  start = @start_of(id.rule, id.side, id.step, classes, at)
  found_from = if id.side is :left { run.last } else { run.first }
  beyond = if id.side is :left { run.first - 1 } else { run.last + 1 }
  id.step < @steps_of(id.rule, id.side).size
    and 0 <= run.first <= run.last < classes.size
    and (run.counted is not none) == @is_counting_step(id)
    and (if toward is :left { found_from >= start } else { found_from <= start })
    and (id.side == toward or not @is_passed(id.rule, id.side, id.step, classes, beyond))
}

// Every remembered run could have been found by a scan on its way to this gap.
spec fn RuleOrder.has_led_to(self, trail: Trail, classes: [Class], at: Int) -> Bool {
  every id, run in trail.runs { @is_found_by(id, run, trail.toward, classes, at) }
}

// How far a run's front is from where a scan could begin. If it's counted, a symbol is read again
// as its front gets there, and once more as its back leaves.
spec fn Run.progress(self, toward: Side, size: Int) -> Int {
  front = if toward is :left { size - @first } else { @last + 1 }
  back = if toward is :left { size - 1 - @last } else { @first }
  if @counted is none { front } else { 2 * front + back }
}

spec fn Trail.progress(self, size: Int) -> Int {
  @runs.values().sum(run => run.progress(@toward, size))
}

// Whether all but `extra` of the work since `earlier` has moved runs on.
spec fn Trail.is_paid_since(self, earlier: Trail, size: Int, extra: Int) -> Bool {
  0 <= @work.count - earlier.work.count <= extra + @progress(size) - earlier.progress(size)
}

// The most work in going outward from `start` to `end`, if this run is known and takes one jump.
spec fn Run.work_to_cross(self, side: Side, start: Int, end: Int) -> Int {
  match side {
    :left => @positions_outside(end + 1, start) + Int(end < @first)
    :right => @positions_outside(start, end - 1) + Int(end > @last)
  }
}

// How many of the positions from `first` to `last` are outside a run.
spec fn Run.positions_outside(self, first: Int, last: Int) -> Int {
  last + 1 - first - max(min(last, @last) + 1 - max(first, @first), 0)
}

proof fn a_run_ends_where_it_is_left(
  order: RuleOrder,
  id: StepId,
  classes: [Class],
  start: Int,
  end: Int,
) {
  require order.passes_up_to(id, classes, start, end)
  require not order.is_passed(id.rule, id.side, id.step, classes, end)
  claim order.past_run(id.rule, id.side, id.step, classes, start) == end
  decreases max(start - end, end - start)

  if start != end {
    a_run_ends_where_it_is_left(
      order,
      id,
      classes,
      if id.side is :left { start - 1 } else { start + 1 },
      end,
    )
  }
}

proof fn past_run_is_monotonic(
  order: RuleOrder,
  rule: Int,
  side: Side,
  index: Int,
  classes: [Class],
  low: Int,
  high: Int,
) {
  require low <= high
  claim order.past_run(rule, side, index, classes, low)
    <= order.past_run(rule, side, index, classes, high)
  decreases high - low

  if low == high { return }
  match side {
    :left => past_run_is_monotonic(order, rule, side, index, classes, low, high - 1)
    :right => past_run_is_monotonic(order, rule, side, index, classes, low + 1, high)
  }
}

// From a later gap, a step never starts at an earlier position.
proof fn starts_are_monotonic(
  order: RuleOrder,
  rule: Int,
  side: Side,
  index: Int,
  classes: [Class],
  low: Int,
  high: Int,
) {
  require low <= high
  claim order.start_of(rule, side, index, classes, low)
    <= order.start_of(rule, side, index, classes, high)
  decreases max(index, 0)

  if index <= 0 { return }
  starts_are_monotonic(order, rule, side, index - 1, classes, low, high)
  past_run_is_monotonic(
    order,
    rule,
    side,
    index - 1,
    classes,
    order.start_of(rule, side, index - 1, classes, low),
    order.start_of(rule, side, index - 1, classes, high),
  )
}

// A scan can take its trail along to any gap that's further on.
proof fn a_trail_leads_on(order: RuleOrder, trail: Trail, classes: [Class], at: Int, next: Int) {
  require order.has_led_to(trail, classes, at),
    if trail.toward is :left { next <= at } else { next >= at }
  claim order.has_led_to(trail, classes, next)

  prove every id, run in trail.runs { order.is_found_by(id, run, trail.toward, classes, next) } by {
    starts_are_monotonic(order, id.rule, id.side, id.step, classes, min(at, next), max(at, next))
  }
}

proof fn new_symbols_only_lengthen_runs(
  order: RuleOrder,
  rule: Int,
  side: Side,
  index: Int,
  start: [Class],
  whole: [Class],
  position: Int,
) {
  require is_window(start, whole, 0), side is :right or position < start.size

  spec before = order.past_run(rule, side, index, start, position)
  spec after = order.past_run(rule, side, index, whole, position)
  claim if side is :left { before == after } else { before <= after }

  decreases symbols_ahead(side, start, position)

  if order.is_passed(rule, side, index, start, position) {
    new_symbols_only_lengthen_runs(
      order,
      rule,
      side,
      index,
      start,
      whole,
      if side is :left { position - 1 } else { position + 1 },
    )
  }
}

proof fn new_symbols_only_move_starts_on(
  order: RuleOrder,
  rule: Int,
  side: Side,
  index: Int,
  start: [Class],
  whole: [Class],
  at: Int,
) {
  require is_window(start, whole, 0), at <= start.size

  spec before = order.start_of(rule, side, index, start, at)
  spec after = order.start_of(rule, side, index, whole, at)
  claim if side is :left { before == after and before < at } else { before <= after }

  decreases max(index, 0)

  if index <= 0 { return }
  spec earlier = order.start_of(rule, side, index - 1, start, at)
  new_symbols_only_move_starts_on(order, rule, side, index - 1, start, whole, at)
  new_symbols_only_lengthen_runs(order, rule, side, index - 1, start, whole, earlier)
  past_run_is_monotonic(
    order,
    rule,
    side,
    index - 1,
    whole,
    earlier,
    order.start_of(rule, side, index - 1, whole, at),
  )
}

// A stream can keep its trail when a chunk is added.
proof fn a_trail_outlasts_new_symbols(
  order: RuleOrder,
  trail: Trail,
  start: [Class],
  whole: [Class],
  at: Int,
) {
  require is_window(start, whole, 0), at <= max(start.size, 1)
  require order.has_led_to(trail, start, at), trail.toward is :right
  claim order.has_led_to(trail, whole, at)

  prove every id, run in trail.runs { order.is_found_by(id, run, :right, whole, at) } by {
    new_symbols_only_move_starts_on(order, id.rule, id.side, id.step, start, whole, at)
  }
}

// Each step has at most one run, and that can only cross the sequence once.
proof fn progress_is_limited(order: RuleOrder, trail: Trail, classes: [Class], at: Int) {
  require order.has_led_to(trail, classes, at)
  claim 0 <= trail.progress(classes.size) <= 2 * order.weight() * classes.size

  spec width = longest_side(order.list) + 1
  spec ids = trail.runs.keys()
  pigeonhole_in_range(
    ids,
    id => 2 * (id.rule * width + id.step) + Int(id.side is :left),
    0,
    2 * order.list.size * width,
  )
  spec most = if order.has_a_count() { 3 * classes.size } else { classes.size }
  sum_bounds(trail.runs.values(), run => run.progress(trail.toward, classes.size), 0, most)
}

// Whether a scan's work is covered by the gaps behind it, and by how far its runs have moved.
spec fn Scan.is_paid_for(self) -> Bool {
  gaps = if @toward is :left { @classes.size - 1 - @at } else { @at - 1 }
  0 <= gaps <= @classes.size
    and @trail.work.count <= 2 * @rules.order.weight() * gaps + @trail.progress(@classes.size)
}

// The work that a stream has put by for the symbols that it has: to decide their gaps, to go
// through their runs, and for the next trim, which reads what's kept and forgets the runs.
spec fn Stream.work_left(self) -> Int {
  since_trim = max(2 * @kept.size + trim_interval - @trim_at_size, 0)
  @rules.order.weight() * (2 * (max(@kept.size, 1) - @at) + 2 * @kept.size + 3 * since_trim)
    - @trail.progress(@kept.size)
}

// Whether all but `extra` of a stream's work since `earlier` came out of what it had put by.
spec fn Stream.is_paid_since(self, earlier: Stream, extra: Int) -> Bool {
  0 <= @trail.work.count - earlier.trail.work.count <= extra + earlier.work_left() - @work_left()
}

// However the input is cut up, a stream's work is linear in its symbols and its chunks.
// Nothing calls this. It's here to carry its claim.
fn a_stream_does_linear_work(rules: Rules, classes: [Class], chunk_sizes: [Size]) -> Stream {
  claim result.trail.work.count <= rules.order.work_limit(classes.size + chunk_sizes.size)

  var stream = rules.stream(), fed = 0
  for index, size in chunk_sizes {
    invariant stream.rules.order == rules.order and fed <= classes.size
    invariant stream.trail.work.count + stream.work_left()
      <= 10 * rules.order.weight() * (fed + index)

    end = min(fed + size, classes.size)
    _ = stream.push(classes[fed..end])
    fed = end
  }

  proof progress_is_limited(rules.order, stream.trail, stream.kept, stream.at)
  stream
}
