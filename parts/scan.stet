// Finds boundaries in a whole sequence, in either direction and from any position.
part of boundaries

// The nearest boundary that's after `at`, which can be any number.
pub fn Rules.next(self, classes: [Class], at: Int) -> Gap? {
  var scan = @forward(classes, at)
  scan.next()
}

// The nearest boundary that's before `at`, which can be any number.
pub fn Rules.previous(self, classes: [Class], at: Int) -> Gap? {
  var scan = @backward(classes, at)
  scan.next()
}

// All of the boundaries, in order.
pub fn Rules.boundaries(self, classes: [Class]) -> List<Gap> {
  var found = List<Gap>()
  for gap in @forward(classes) { found.push(gap) }
  found
}

// Goes through the boundaries that are after a position, nearest first.
pub fn Rules.forward(self, classes: [Class], after: Int = 0) -> Scan {
  Scan { rules: self, classes, toward: :right, at: after.clamp(0, classes.size) + 1 }
}

// Goes through the boundaries that are before a position, nearest first.
pub fn Rules.backward(self, classes: [Class], before: Int = Int.max_value()) -> Scan {
  Scan { rules: self, classes, toward: :left, at: before.clamp(0, classes.size) - 1 }
}

// An iterator over boundaries. `at` is the next gap to decide, if there is one.
pub type Scan {
  rules: read Rules,
  classes: [Class],
  toward: Side,
  at: Int,
  trail: Trail = Trail {},
}
  claim @rules.order.are_runs(@trail.runs, @classes)

pub Scan is Iterator {
  fn next(edit self) -> Gap? {
    while 0 < @at < @classes.size {
      gap = @rules.decide_gap(@classes, @at, edit @trail)
      @at += @toward.stride
      if gap.is_boundary() { return gap }
    }

    none
  }
}
