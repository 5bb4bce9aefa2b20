// Matches one rule against the symbols around one gap.
part of boundaries

// The rules, in order. The last one has no context, so it matches every gap. Those after position
// `mark_rule` treat `marks` as part of what they follow.
type RuleOrder { list: List<Rule>, marks: Marks, mark_rule: Size }
  claim @list.size > 0
    and @list[@list.size - 1].left.is_empty()
    and @list[@list.size - 1].right.is_empty()
  claim @mark_rule < @list.size and (@list[@mark_rule].marks else no_marks) == @marks
  claim every index, rule in @list { rule.marks is none or index == @mark_rule }
  claim every rule in @list { not rule.has_bad_count() }

// Which step of which rule.
type StepId { rule: Size, side: Side, step: Size }

// The positions from `first` to `last`, which a step passes over. If that step counts, `counted` is
// how many of them it counts.
type Run { first: Int, last: Int, counted: Int? = none }

// An empty run, for a step that hasn't passed over a long one yet. With this instead of an
// optional, one lookup serves both to read a step's run and to replace it.
const no_run_yet = Run { first: 0, last: -1 }

// The first position beyond a run, and how many symbols a step has counted on the way there.
type RunEnd { position: Int, counted: Int }

// What matching has learned about a sequence so far.
type Trail {
  // The latest long run that each step has passed over. Without this, every gap in or beyond a run
  // would go through it again, and a scan would take quadratic time. One run for each step is
  // enough, since a scan moves one way and so do the positions where a step starts.
  runs: Map<StepId, Run> = Map(),

  // Whether a rule has looked for a symbol after the last one, so that more input could change it.
  has_hit_end: Bool = false,

  // Which way the scan is going.
  toward: ProofOnly<Side> = proof_only(:right),

  // Counts the work that the size of the rules puts no limit on, as proofs/work.stet defines it.
  work: ProofOnly<Work> = proof_only(Work { count: 0 }),
}

// It's quicker to go through a run that's this short than to look it up.
const short_run = 8

fn RuleOrder.matches(self, rule: Size, classes: [Class], at: Size, edit trail: Trail) -> Bool {
  require rule < @list.size, 0 < at < classes.size
  proved require @are_runs(trail.runs, classes) and @has_led_to(trail, classes, at)
  claim @are_runs(trail.runs, classes)
  claim result == @is_match(rule, classes, at)
  claim trail.has_hit_end == (old trail.has_hit_end or @is_waiting(rule, classes, at))
  claim @has_led_to(trail, classes, at) and trail.toward == old trail.toward
  claim trail.is_paid_since(old trail, classes.size, 2 * (longest_side(@list) + 1))

  @side_matches(rule, :left, classes, at, edit trail)
    and @side_matches(rule, :right, classes, at, edit trail)
}

inline fn RuleOrder.side_matches(
  self,
  rule: Size,
  side: Side,
  classes: [Class],
  at: Size,
  edit trail: Trail,
) -> Bool {
  require rule < @list.size, 0 < at < classes.size
  proved require @are_runs(trail.runs, classes) and @has_led_to(trail, classes, at)
  spec whole = @walk(rule, side, 0, classes, side.nearest(at), 0)
  claim @are_runs(trail.runs, classes)
  claim result == whole.is_match
  claim trail.has_hit_end == (old trail.has_hit_end or (side is :right and whole.runs_out))
  claim @has_led_to(trail, classes, at) and trail.toward == old trail.toward
  claim trail.is_paid_since(old trail, classes.size, @steps_of(rule, side).size)

  steps = @list[rule].steps(side)
  var position = side.nearest(at)
  for index, step in steps {
    invariant @walk(rule, side, index, classes, position, 0) == whole
    invariant position == @start_of(rule, side, index, classes, at)
    invariant @has_led_to(trail, classes, at) and trail.toward == old trail.toward
    invariant trail.is_paid_since(old trail, classes.size, index)

    // A step of any kind may have a run to cross. For one symbol, that's just the hidden marks.
    // This test is only for speed, and it was measured to be quicker if a count doesn't look first.
    var counted = 0
    if step.kind is :count(_) or @passes_over(rule, step, classes, position) {
      id = StepId { rule, side, step: index }
      end = @end_of_run(id, classes, position, proof_only(at), edit trail)
      proof a_run_only_adds_its_count(self, id, classes, position, end.position)
      proof a_run_ends_where_it_is_left(self, id, classes, position, end.position)
      position = end.position
      counted = end.counted
    }

    class = classes.get(position) else {
      if side is :right { trail.has_hit_end = true }
      return step.accepts_edge
        and step.accepts_count(counted)
        and steps[index + 1..].all(rest => rest.accepts_edge and rest.accepts_count(0))
    }

    match step.kind {
      :one_symbol => {
        if not step.classes[class] { return false }
        position += side.stride
      }
      :filler => {}
      :count(_) => if not step.accepts_count(counted) { return false }
    }
  }

  true
}

fn RuleOrder.step(self, id: StepId) -> read Step {
  require id.rule < @list.size, id.step < @list[id.rule].steps(id.side).size

  @list[id.rule].steps(id.side)[id.step]
}

// Goes outward from `start` to the first position that a step doesn't pass over. If the run is
// long, it replaces the one that the trail knew for this step.
inline fn RuleOrder.end_of_run(
  self,
  id: StepId,
  classes: [Class],
  start: Int,
  at: ProofOnly<Int>,
  edit trail: Trail,
) -> RunEnd {
  require id.rule < @list.size, id.step < @list[id.rule].steps(id.side).size
  proved require can_start_at(id.side, classes, start)
  proved require @are_runs(trail.runs, classes) and @has_led_to(trail, classes, at)
  proved require start == @start_of(id.rule, id.side, id.step, classes, at)
  claim @are_runs(trail.runs, classes)
  claim trail.has_hit_end == old trail.has_hit_end
  claim @passes_up_to(id, classes, start, result.position)
  claim result.counted == @counted_going_outward(id, classes, start, result.position)
  claim not @is_passed(id.rule, id.side, id.step, classes, result.position)
  claim @has_led_to(trail, classes, at) and trail.toward == old trail.toward
  claim trail.is_paid_since(old trail, classes.size, 1)

  // Two inlined calls give counts a loop of their own. With one call, the loop tests the step's
  // kind at each symbol, and a scan that counts quotes was measured to take 14% longer.
  short = if @step(id).kind is :count(_) {
    @end_of_short_run(id, classes, start, is_count: true)
  } else {
    @end_of_short_run(id, classes, start, is_count: false)
  }

  if short is some(end) { return end }

  edit known = trail.runs.get_or_insert(id, no_run_yet)
  position = @end_of_long_run(id, classes, start, known, edit trail.work)
  var run = match id.side {
    :left => Run { first: position + 1, last: start }
    :right => Run { first: start, last: position - 1 }
  }

  if @step(id).kind is :count(_) {
    run.counted = @count_reusing_known_run(id, classes, run, known, edit trail.work)
  }

  known = run
  RunEnd { position, counted: run.counted else 0 }
}

// Reads and counts a run a symbol at a time. Returns none if it has `short_run` symbols or more.
inline fn RuleOrder.end_of_short_run(
  self,
  id: StepId,
  classes: [Class],
  start: Int,
  is_count: Bool,
) -> RunEnd? {
  require id.rule < @list.size, id.step < @list[id.rule].steps(id.side).size
  proved require can_start_at(id.side, classes, start) and is_count == @is_counting_step(id)
  claim if result is some(end) {
    @passes_up_to(id, classes, start, end.position)
      and not @is_passed(id.rule, id.side, id.step, classes, end.position)
      and end.counted == @counted_going_outward(id, classes, start, end.position)
  } else {
    @passes_up_to(id, classes, start, start + short_run * id.side.stride)
  }

  step = @step(id)
  var position = start, counted = 0
  for _ in 0..short_run {
    invariant counted == @counted_going_outward(id, classes, start, position)

    if not @passes_over(id.rule, step, classes, position) { return RunEnd { position, counted } }
    if is_count and @counts_symbol_at(id.rule, step, classes, position) { counted += 1 }
    position += id.side.stride
  }

  none
}

// Goes on from where `end_of_short_run` gave up, and jumps over the `known` run if it meets that.
fn RuleOrder.end_of_long_run(
  self,
  id: StepId,
  classes: [Class],
  start: Int,
  known: Run,
  edit work: ProofOnly<Work>,
) -> Int {
  require id.rule < @list.size, id.step < @list[id.rule].steps(id.side).size
  proved require can_start_at(id.side, classes, start)
  proved require @passes_up_to(id, classes, start, start + short_run * id.side.stride)
  proved require @is_run(id, classes, known.first, known.last)
  claim @passes_up_to(id, classes, start, result) and (result - start).abs() >= short_run
  claim not @is_passed(id.rule, id.side, id.step, classes, result)
  claim 0 <= work.count - (old work).count <= known.work_to_cross(id.side, start, result)

  step = @step(id)
  var position = start + short_run * id.side.stride
  while @passes_over(id.rule, step, classes, position) {
    // All that's been gone by is part of the run, even after a jump over the one that's known.
    invariant @passes_up_to(id, classes, start, position)

    // The known run costs one pass, however long it is.
    invariant 0 <= work.count - (old work).count <= known.work_to_cross(id.side, start, position)
    decreases symbols_ahead(id.side, classes, position)

    work = proof_only(work.plus(1))
    if known.first <= position <= known.last {
      position = if id.side is :left { known.first } else { known.last }
    }

    position += id.side.stride
  }

  position
}

// Whether there's a symbol at this position, and the step goes by it without testing it.
inline fn RuleOrder.passes_over(
  self,
  rule: Size,
  step: Step,
  classes: [Class],
  position: Int,
) -> Bool {
  class = classes.get(position) else return false
  (step.kind is not :one_symbol and step.classes[class]) or @is_hidden(rule, classes, position)
}

// Whether the symbol at this position is an attached mark that a rule doesn't see.
inline fn RuleOrder.is_hidden(self, rule: Size, classes: [Class], position: Int) -> Bool {
  require 0 <= position < classes.size

  @hides(rule, classes[position]) and position > 0 and @marks.follow[classes[position - 1]]
}

// Whether a symbol of this class is hidden from a rule when it's attached to another.
fn RuleOrder.hides(self, rule: Size, class: Class) -> Bool {
  @marks.classes[class] and rule > @mark_rule
}
