// Rules about what several calls have in common, and about what must never happen.
part of boundaries

// The list from a whole scan is in order, and has just the gaps that `decide` calls boundaries.
pub proof fn a_scan_agrees_with_deciding_each_gap(rules: Rules, classes: [Class], at: Int) {
  spec all = rules.boundaries(classes)
  claim are_in_order(all)
  claim every gap in all { gap.is_boundary() and rules.decide(classes, gap.at) == gap }
  claim if rules.decide(classes, at) is some(gap) { all.has(gap) == gap.is_boundary() }

  what_boundaries_are_listed(rules.order, classes, classes.size)
}

// Jumping to any position and looking either way finds that list's nearest boundary.
pub proof fn a_jump_agrees_with_a_scan(rules: Rules, classes: [Class], at: Int) {
  spec all = rules.boundaries(classes)
  claim rules.next(classes, at) == all.first_where(gap => gap.at > at)
  claim rules.previous(classes, at) == all.last_where(gap => gap.at < at)

  what_boundaries_are_listed(rules.order, classes, classes.size)
}

// A whole scan backward finds that list in reverse.
// Nothing calls this. It's here to carry its claim.
fn a_backward_scan_agrees_with_a_forward_one(rules: Rules, classes: [Class]) -> List<Gap> {
  claim result.reversed() == rules.order.boundaries_before(classes, classes.size)

  var found = List<Gap>(), scan = rules.backward(classes)
  loop {
    invariant rules.order.boundaries_before(classes, scan.at + 1) + found.reversed()
      == rules.order.boundaries_before(classes, classes.size)
    decreases scan.at + 1

    spec end = scan.at + 1
    gap = scan.next() else {
      proof no_boundary_is_added(rules.order, classes, 0, end)
      return found
    }

    proof no_boundary_is_added(rules.order, classes, gap.at + 1, end)
    found.push(gap)
  }
}

// A mark is never split from what it follows, unless a rule before the one for marks says so.
pub proof fn a_mark_stays_with_what_it_follows(rules: Rules, classes: [Class], at: Int) {
  require rules.order.is_attached(classes, at)
  claim rules.decide(classes, at) is some(gap)
    and (gap.verdict is :must_not or gap.rule < rules.order.mark_rule)

  the_mark_rule_matches(rules.order, classes, at)
}

proof fn the_mark_rule_matches(order: RuleOrder, classes: [Class], at: Int) {
  require order.is_attached(classes, at)
  claim order.list[order.mark_rule].verdict is :must_not
  claim order.is_match(order.mark_rule, classes, at)
  claim order.is_joined(classes, at)
}

// Whatever comes next, the boundaries that a stream has returned are the first ones of the whole.
pub proof fn no_boundary_is_withdrawn(stream: Stream, whole: [Class]) {
  require stream.input.is_prefix_of(whole)
  claim stream.output().is_prefix_of(stream.rules.boundaries(whole))

  spec settled = stream.dropped + stream.at
  final_gaps_stay(stream.rules.order, stream.input, whole, settled)
  boundaries_are_only_added(stream.rules.order, whole, settled, max(whole.size, 1))
}

// However a sequence is cut into chunks, a stream returns just the boundaries of the whole.
// Nothing calls this. It's here to carry its claim.
fn a_stream_agrees_with_a_scan(rules: Rules, classes: [Class], chunk_sizes: [Size]) -> List<Gap> {
  claim result == rules.boundaries(classes)

  var stream = rules.stream(), found = List<Gap>(), fed = 0
  for size in chunk_sizes {
    // What the calls have returned is the output that `no_boundary_is_withdrawn` is about.
    invariant stream.rules.order == rules.order and stream.output() == found

    end = min(fed + size, classes.size)
    found.append(stream.push(classes[fed..end]))
    fed = end
  }

  found.append(stream.push(classes[fed..]))
  found + stream.finish()
}

// Only a stream that reaches 2^56 symbols can panic.
// Nothing calls this. It's here to carry its claim.
fn only_a_full_stream_can_panic(edit stream: Stream, chunk: [Class]) -> List<Gap> {
  proved require stream.input.size + chunk.size < 1 << 56
  claim never panics

  stream.push(chunk)
}
