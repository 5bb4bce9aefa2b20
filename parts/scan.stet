// Finds boundaries in a whole sequence, in either direction and from any position.
part of boundaries

// The nearest boundary that's after `at`, which can be any number. Each call starts afresh, so to
// go through many boundaries use `forward`, which doesn't read a long run again.
pub fn Rules.next(self, classes: [Class], at: Int) -> Gap? {
  claim never panics
  claim terminates
  claim @order.is_nearest(result, classes, at, :right)

  var scan = @forward(classes, at)
  scan.next()
}

// The nearest boundary that's before `at`, which can be any number.
pub fn Rules.previous(self, classes: [Class], at: Int) -> Gap? {
  claim never panics
  claim terminates
  claim @order.is_nearest(result, classes, at, :left)

  var scan = @backward(classes, at)
  scan.next()
}

// All of the boundaries, in order.
pub fn Rules.boundaries(self, classes: [Class]) -> List<Gap> {
  claim never panics
  claim terminates
  claim result == @order.boundaries_before(classes, classes.size)

  var found = List<Gap>(), scan = @forward(classes)
  loop {
    invariant found == @order.boundaries_before(classes, scan.at)
    decreases max(classes.size - scan.at, 0)

    spec start = scan.at
    gap = scan.next() else {
      proof no_boundary_is_added(@order, classes, start, max(classes.size, start))
      break
    }

    proof no_boundary_is_added(@order, classes, start, gap.at)
    found.push(gap)
  }

  found
}

// Goes through the boundaries that are after a position, nearest first.
pub fn Rules.forward(self, classes: [Class], after: Int = 0) -> Scan {
  claim never panics
  claim result.is_over(self, classes, :right) and result.at == min(max(after, 0), classes.size) + 1

  Scan { rules: self, classes, toward: :right, at: after.clamp(0, classes.size) + 1 }
}

// Goes through the boundaries that are before a position, nearest first.
pub fn Rules.backward(self, classes: [Class], before: Int = Int.max_value()) -> Scan {
  claim never panics
  claim result.is_over(self, classes, :left) and result.at == min(max(before, 0), classes.size) - 1

  trail = Trail { toward: proof_only(:left) }
  Scan { rules: self, classes, toward: :left, at: before.clamp(0, classes.size) - 1, trail }
}

// An iterator over boundaries. `at` is the next gap to decide, if there is one.
pub type Scan {
  rules: read Rules,
  classes: [Class],
  toward: Side,
  at: Int,
  trail: Trail = Trail {},
}
  claim @rules.order.are_runs(@trail.runs, @classes)
  claim @rules.order.has_led_to(@trail, @classes, @at) and @trail.toward == @toward
  claim if @toward is :left { @at < @classes.size } else { @at > 0 }
  claim @is_paid_for()

pub Scan is Iterator {
  fn next(edit self) -> Gap? {
    spec start = old @at - old @toward.stride
    claim terminates
    claim never panics
    claim @is_over(old @rules, old @classes, old @toward)
    claim @rules.order.is_nearest(result, @classes, start, @toward)
    claim if result is some(gap) {
      @at == gap.at + @toward.stride
    } else {
      not (0 < @at < @classes.size)
    }

    // However many calls are made, the work of them all is linear.
    claim old @trail.work.count <= @trail.work.count <= @rules.order.work_limit(@classes.size) by {
      progress_is_limited(@rules.order, @trail, @classes, @at)
    }

    while 0 < @at < @classes.size {
      invariant if @toward is :left { @at < start } else { @at > start }
      invariant @rules.order.has_none_between(@classes, start, @at)
      invariant @is_paid_for() and @trail.work.count >= old @trail.work.count
      decreases symbols_ahead(@toward, @classes, @at)

      gap = @rules.decide_gap(@classes, @at, edit @trail)
      proof a_trail_leads_on(@rules.order, @trail, @classes, @at, @at + @toward.stride)
      @at += @toward.stride
      if gap.is_boundary() { return gap }
    }

    none
  }
}
