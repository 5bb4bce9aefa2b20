// Why a step can jump over a run that it remembers, and reuse that run's count.
part of boundaries

// Every remembered run really is one, and has the right count.
spec fn RuleOrder.are_runs(self, runs: Map<StepId, Run>, classes: [Class]) -> Bool {
  every id, run in runs {
    @is_run(id, classes, run.first, run.last) and @has_its_count(id, classes, run)
  }
}

spec fn RuleOrder.is_run(self, id: StepId, classes: [Class], first: Int, last: Int) -> Bool {
  every position in first..=last { @is_passed(id.rule, id.side, id.step, classes, position) }
}

// Whether a position is in the sequence, or just beyond the edge on this side.
spec fn can_start_at(side: Side, classes: [Class], start: Int) -> Bool {
  if side is :left { -1 <= start < classes.size } else { 0 <= start <= classes.size }
}

// Whether a step passes over all from `start` up to `end`, but maybe not `end` itself.
spec fn RuleOrder.passes_up_to(self, id: StepId, classes: [Class], start: Int, end: Int) -> Bool {
  match id.side {
    :left => -1 <= end <= start and @is_run(id, classes, end + 1, start)
    :right => start <= end <= classes.size and @is_run(id, classes, start, end - 1)
  }
}

spec fn RuleOrder.is_counting_step(self, id: StepId) -> Bool {
  steps = @steps_of(id.rule, id.side)
  id.step < steps.size and steps[id.step].kind is :count(_)
}

// How many of the symbols before `end` a step would count.
spec fn RuleOrder.counted_in_prefix(self, id: StepId, classes: [Class], end: Int) -> Int {
  claim 0 <= result <= max(end, 0)
  claim @is_counting_step(id) or result == 0
  decreases max(end, 0)

  if end <= 0 { return 0 }
  @counted_in_prefix(id, classes, end - 1)
    + Int(@is_counted(id.rule, id.side, id.step, classes, end - 1))
}

spec fn RuleOrder.counted_in_range(
  self,
  id: StepId,
  classes: [Class],
  start: Int,
  end: Int,
) -> Int {
  @counted_in_prefix(id, classes, end) - @counted_in_prefix(id, classes, start)
}

// How many a step counts as it goes outward from `start`, and stops short of `end`.
spec fn RuleOrder.counted_going_outward(
  self,
  id: StepId,
  classes: [Class],
  start: Int,
  end: Int,
) -> Int {
  match id.side {
    :left => @counted_in_range(id, classes, end + 1, start + 1)
    :right => @counted_in_range(id, classes, start, end)
  }
}

spec fn RuleOrder.has_its_count(self, id: StepId, classes: [Class], run: Run) -> Bool {
  counted = run.counted else return not @is_counting_step(id)
  @is_counting_step(id) and counted == @counted_in_range(id, classes, run.first, run.last + 1)
}

proof fn a_row_counts_as_its_size(
  order: RuleOrder,
  id: StepId,
  classes: [Class],
  start: Int,
  end: Int,
) {
  require 0 <= start <= end
  require every position in start..end {
    order.is_counted(id.rule, id.side, id.step, classes, position)
  }

  claim order.counted_in_range(id, classes, start, end) == end - start
  decreases end - start

  if start < end { a_row_counts_as_its_size(order, id, classes, start, end - 1) }
}

proof fn a_run_only_adds_its_count(
  order: RuleOrder,
  id: StepId,
  classes: [Class],
  start: Int,
  end: Int,
) {
  require order.passes_up_to(id, classes, start, end)

  spec counted = order.counted_going_outward(id, classes, start, end)
  claim order.walk(id.rule, id.side, id.step, classes, start, 0)
    == order.walk(id.rule, id.side, id.step, classes, end, counted)

  decreases max(start - end, end - start)

  if start != end {
    nearer = if id.side is :left { end + 1 } else { end - 1 }
    a_run_only_adds_its_count(order, id, classes, start, nearer)
  }
}
