// Finds boundaries in a sequence that arrives in chunks.
part of boundaries

// A stream takes in at least this many symbols between one trim and the next.
const trim_interval = 64

// A position has to fit in a Size. At a symbol each nanosecond, this would take over two years.
const max_symbols = (1 << 56) - 1

// A sequence that's still arriving. Its memory goes by its largest chunk, and by the most symbols
// that a rule could still look at. It's unique so that it can't be fed after it's been finished,
// which could withdraw a boundary.
pub unique type Stream {
  rules: Frozen<Rules>,
  dropped: Size = 0,  // The number of symbols that came before `kept`.
  kept: List<Class> = [],
  at: Size = 1,  // The first gap in `kept` that hasn't been decided.
  trail: Trail = Trail {},
  trim_at_size: Int = trim_interval,
  input: ProofOnly<List<Class>> = proof_only([]),  // Every symbol that's been pushed.
}
  claim 0 < @at <= max(@kept.size, 1) and @rules.order.are_runs(@trail.runs, @kept)
  claim @rules.order.has_led_to(@trail, @kept, @at) and @trail.toward is :right
  claim is_window(@kept, @input, @dropped) and @dropped + @kept.size == @input.size <= max_symbols
  claim @dropped == 0 or @rules.order.has_left_context(@kept, @at)
  claim @rules.order.is_final_before(@input, @dropped + @at)

// Starts a stream that has its own copy of all the compiled rules, which can take megabytes. To
// share them, use `Stream.new`.
pub fn Rules.stream(self) -> Stream {
  claim never panics
  claim result.rules.order == @order and result.input.is_empty() and result.output().is_empty()
  claim result.trail.work.count == 0 and result.work_left() == 0

  Stream.new(Frozen.of(self))
}

// Starts a stream that shares its rules, for when there are many.
pub fn Stream.new(take rules: Frozen<Rules>) -> Stream {
  claim never panics
  claim result.rules.order == (old rules).order
    and result.input.is_empty()
    and result.output().is_empty()
  claim result.trail.work.count == 0 and result.work_left() == 0

  Stream { rules }
}

// Adds symbols, and returns the boundaries that are now decided, in order. No later input can
// change them. Their positions count from the start of the stream. A gap is held back, with those
// after it, for as long as a rule that could decide it has a step left that tests a symbol yet to
// come, or that counts a run which hasn't ended.
pub fn Stream.push(edit self, chunk: [Class]) -> List<Gap> {
  claim terminates
  claim never panics except [Stream.append]
  claim @input == old @input + chunk and @rules.order == old @rules.order
  claim @output() == (old self).output() + result
  claim not @rules.order.is_final(@input, @settled())

  // One push may be slow, but only by as much as the earlier ones were quick.
  claim @is_paid_since(old self, @rules.order.work_limit(chunk.size))

  // Apart from this chunk, what's kept goes by the most that the rules have needed.
  claim @kept.size <= max(old @trim_at_size, (old self).symbols_needed()) + chunk.size
  claim @trim_at_size <= max(old @trim_at_size, 2 * (old self).symbols_needed() + 64)

  if @kept.size >= @trim_at_size { @trim() }
  @append(chunk)
  @settle()
}

// Ends the sequence, and returns the boundaries that were held back.
pub fn Stream.finish(take self) -> List<Gap> {
  claim never panics
  claim terminates
  claim (old self).output() + result
    == (old @rules.order).boundaries_before(old @input, old @input.size)

  var found = List<Gap>(), trail = Trail {}
  for at in @at..@kept.size {
    invariant @output() + found == @rules.order.boundaries_before(@input, @dropped + at)

    gap = @rules.decide_gap(@kept, at, edit trail)
    proof a_trail_leads_on(@rules.order, trail, @kept, at, at + 1)
    proof if @dropped > 0 { later_gaps_have_context(@rules.order, @kept, @at, at) }
    proof a_window_agrees(@rules.order, @kept, @input, @dropped, at)
    if gap.is_boundary() { found.push(Gap { ..gap, at: @dropped + at }) }
  }

  found
}

// Every boundary before this position has been returned. It's 0 until a symbol has come.
pub fn Stream.settled(self) -> Size {
  claim never panics
  claim @output() == @rules.order.boundaries_before(@input, result)
  claim @rules.order.is_final_before(@input, result)

  // It's a position in the input, so that can be cut there.
  claim min(@input.size, 1) <= result <= @input.size

  @dropped + min(@at, @kept.size)
}

// Takes in symbols, but decides nothing.
fn Stream.append(edit self, chunk: [Class]) {
  claim @input == old @input + chunk and @rules.order == old @rules.order
  claim @output() == (old self).output()
  claim @is_paid_since(old self, 10 * @rules.order.weight() * chunk.size)

  if chunk.size > max_symbols - @dropped - @kept.size { panic("a stream has 2^56 symbols") }
  @kept.extend(chunk)
  @input = proof_only(@input + chunk)
  proof final_gaps_stay(@rules.order, old @input, @input, @dropped + @at)
  proof if @dropped > 0 { context_is_kept(@rules.order, old @kept, @kept, 0, @at) }
  proof runs_outlast_new_symbols(@rules.order, @trail, old @kept, @kept, @at)
  proof a_trail_outlasts_new_symbols(@rules.order, @trail, old @kept, @kept, @at)
}

// Decides gaps until it comes to one that more input could change.
fn Stream.settle(edit self) -> List<Gap> {
  claim @input == old @input and @rules.order == old @rules.order
  claim @output() == (old self).output() + result
  claim not @rules.order.is_final(@input, @dropped + @at)
  claim @is_paid_since(old self, 2 * @rules.order.weight())

  var found = List<Gap>()
  while @at < @kept.size {
    invariant @is_paid_since(old self, 0)

    // What's been found is right for the whole input, and not just for the part that's kept.
    invariant @rules.order.boundaries_before(@input, @dropped + @at) == (old self).output() + found

    @trail.has_hit_end = false
    gap = @rules.decide_gap(@kept, @at, edit @trail)
    proof a_window_agrees(@rules.order, @kept, @input, @dropped, @at)
    if @trail.has_hit_end { break }
    if gap.is_boundary() { found.push(Gap { ..gap, at: @dropped + @at }) }
    proof if @dropped > 0 { later_gaps_have_context(@rules.order, @kept, @at, @at + 1) }
    proof a_trail_leads_on(@rules.order, @trail, @kept, @at, @at + 1)
    @at += 1
  }

  found
}

// Drops the symbols that no gap from here on can depend on.
fn Stream.trim(edit self) {
  claim @input == old @input and @rules.order == old @rules.order
  claim @dropped + @at == old @dropped + old @at
  claim @kept.size <= (old self).symbols_needed()
    and @trim_at_size <= 2 * @kept.size + trim_interval

  // A trim that's due has been paid for.
  claim @is_paid_since(
    old self,
    3 * @rules.order.weight() * max(old @trim_at_size - old @kept.size, 0),
  )

  proof progress_is_limited(@rules.order, @trail, @kept, @at)
  unneeded = @rules.order.first_needed(@kept, @at)
  @kept.remove_range(0, unneeded)
  @dropped += unneeded
  @at -= unneeded
  @trail = Trail { work: proof_only(@trail.work.plus(@rules.order.list.size * old @kept.size)) }
  proof if unneeded > 0 {
    context_is_kept(@rules.order, @kept, old @kept, unneeded, @at)
  }

  // A trim may go through all that's kept, so waiting for that to double keeps the total linear.
  @trim_at_size = 2 * @kept.size + trim_interval
}

// The position of the first symbol that a rule could look at, from this gap or a later one.
fn RuleOrder.first_needed(self, classes: [Class], at: Size) -> Size {
  require 0 < at <= max(classes.size, 1)
  claim result == 0
    or (result < at - 1
      and every rule in 0..@list.size { @reach(rule, 0, classes, at - 1) > result })
  claim result >= @furthest_reach(@list.size, classes, at) - 1

  var furthest = at - 1
  for rule in 0..@list.size { furthest = min(furthest, @left_reach(rule, classes, at)) }

  // It takes one more to tell whether that symbol is an attached mark.
  max(furthest, 1) - 1
}

// Where the left side of a rule would end up if each of its tests passed. It can't stop at one that
// fails, since from a later gap that step would be testing another symbol.
fn RuleOrder.left_reach(self, rule: Size, classes: [Class], at: Size) -> Int {
  require rule < @list.size
  claim result == @reach(rule, 0, classes, at - 1)

  var position = at - 1
  for index, step in @list[rule].left {
    invariant @reach(rule, index, classes, position) == @reach(rule, 0, classes, at - 1)
    invariant position >= -1 - index

    while @passes_over(rule, step, classes, position) {
      invariant @reach(rule, index, classes, position) == @reach(rule, 0, classes, at - 1)
      decreases max(position + 1, 0)

      position -= 1
    }

    if step.kind is :one_symbol { position -= 1 }
  }

  position
}
