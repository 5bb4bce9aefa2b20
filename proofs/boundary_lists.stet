// What the list of boundaries before a position has in it, and how it grows with that position.
part of boundaries

proof fn no_boundary_is_added(order: RuleOrder, classes: [Class], start: Int, end: Int) {
  require start <= end, every at in start..end { not order.is_boundary(classes, at) }
  claim order.boundaries_before(classes, end) == order.boundaries_before(classes, start)
  decreases end - start

  if start < end { no_boundary_is_added(order, classes, start, end - 1) }
}

proof fn what_boundaries_are_listed(order: RuleOrder, classes: [Class], end: Int) {
  spec all = order.boundaries_before(classes, end)
  claim are_in_order(all)
  claim every gap in all {
    gap.at < end and order.is_boundary(classes, gap.at) and gap == order.decision(classes, gap.at)
  }

  claim every at: Size {
    if at < end and order.is_boundary(classes, at) { all.has(order.decision(classes, at)) }
  }

  decreases max(end, 0)

  if end > 1 { what_boundaries_are_listed(order, classes, end - 1) }
}

proof fn boundaries_are_only_added(order: RuleOrder, classes: [Class], start: Int, end: Int) {
  require start <= end
  claim order.boundaries_before(classes, start).is_prefix_of(order.boundaries_before(classes, end))
  decreases end - start

  if start < end { boundaries_are_only_added(order, classes, start, end - 1) }
}
