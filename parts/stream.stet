// Finds boundaries in a sequence that arrives in chunks.
part of boundaries

// A stream takes in at least this many symbols between one trim and the next.
const trim_interval = 64

// A sequence that's still arriving. It only needs memory for the latest chunk and the symbols that
// a rule could still look at. It's unique so that it can't be fed after it's been finished, which
// could withdraw a boundary.
pub unique type Stream {
  rules: Frozen<Rules>,
  dropped: Size = 0,  // The number of symbols that came before `kept`.
  kept: List<Class> = [],
  at: Size = 1,  // The first gap in `kept` that hasn't been decided.
  trail: Trail = Trail {},
  trim_at_size: Int = trim_interval,
}
  claim @at > 0 and @rules.order.are_runs(@trail.runs, @kept)

// Starts a stream that has its own copy of the rules.
pub fn Rules.stream(self) -> Stream { Stream.new(Frozen.of(self)) }

// Starts a stream that shares its rules, for when there are many.
pub fn Stream.new(take rules: Frozen<Rules>) -> Stream { Stream { rules } }

// Adds symbols, and returns the boundaries that no later input can change, in order. Their
// positions count from the start of the stream. A gap is held back, with those after it, for as
// long as a rule that could decide it is waiting for a symbol.
pub fn Stream.push(edit self, chunk: [Class]) -> List<Gap> {
  if @kept.size >= @trim_at_size { @trim() }
  @kept.extend(chunk)
  @settle(is_complete: false)
}

// Ends the sequence, and returns the boundaries that were held back.
pub fn Stream.finish(take self) -> List<Gap> {
  var stream = take self
  stream.settle(is_complete: true)
}

// Every boundary before this position has been returned.
pub fn Stream.settled(self) -> Size { @dropped + @at }

fn Stream.settle(edit self, is_complete: Bool) -> List<Gap> {
  var found = List<Gap>()
  while @at < @kept.size {
    @trail.has_hit_end = false
    gap = @rules.decide_gap(@kept, @at, edit @trail)
    if @trail.has_hit_end and not is_complete { break }
    if gap.is_boundary() { found.push(Gap { ..gap, at: @dropped + gap.at }) }
    @at += 1
  }

  found
}

// Drops the symbols that no gap from here on can depend on.
fn Stream.trim(edit self) {
  unneeded = @rules.order.first_needed(@kept, @at)
  @kept.remove_range(0, unneeded)
  @dropped += unneeded
  @at -= unneeded
  @trail = Trail {}

  // A trim may go through all that's kept, so waiting for that to double keeps the total linear.
  @trim_at_size = 2 * @kept.size + trim_interval
}

// The position of the first symbol that a rule could look at, from this gap or a later one.
fn RuleOrder.first_needed(self, classes: [Class], at: Size) -> Size {
  var furthest = at - 1
  for rule in 0..@list.size { furthest = min(furthest, @left_reach(rule, classes, at)) }

  // It takes one more to tell whether that symbol is an attached mark.
  max(furthest - 1, 0)
}

// Where the left side of a rule would end up if each of its tests passed. It can't stop at one that
// fails, since from a later gap that step would be testing another symbol.
fn RuleOrder.left_reach(self, rule: Size, classes: [Class], at: Size) -> Int {
  var position = at - 1
  for step in @list[rule].left {
    while @passes_over(rule, step, classes, position) { position -= 1 }
    if not step.skips { position -= 1 }
  }

  position
}
