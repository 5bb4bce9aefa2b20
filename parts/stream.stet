// Finds boundaries in a sequence that arrives in chunks.
part of boundaries

// A sequence that's still arriving. It's unique so that it can't be fed after it's been finished,
// which could withdraw a boundary.
pub unique type Stream {
  rules: Rules,
  kept: List<Class> = [],
  at: Size = 1,  // The first gap that hasn't been decided.
  trail: Trail = Trail {},
}

pub fn Rules.stream(self) -> Stream { Stream { rules: self } }

// Adds symbols, and returns the boundaries that no later input can change, in order. Their
// positions count from the start of the stream. A gap is held back, with those after it, for as
// long as a rule that could decide it is waiting for a symbol.
pub fn Stream.push(edit self, chunk: [Class]) -> List<Gap> {
  @kept.extend(chunk)
  @settle(is_complete: false)
}

// Ends the sequence, and returns the boundaries that were held back.
pub fn Stream.finish(take self) -> List<Gap> {
  var stream = take self
  stream.settle(is_complete: true)
}

// Every boundary before this position has been returned.
pub fn Stream.settled(self) -> Size { @at }

fn Stream.settle(edit self, is_complete: Bool) -> List<Gap> {
  var found = List<Gap>()
  while @at < @kept.size {
    @trail.has_hit_end = false
    gap = @rules.decide_gap(@kept, @at, edit @trail)
    if @trail.has_hit_end and not is_complete { break }
    if gap.is_boundary() { found.push(gap) }
    @at += 1
  }

  found
}
