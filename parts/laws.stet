// Rules about what several calls have in common, and about what must never happen.
part of boundaries

// The list from a whole scan is in order, and has just the gaps that `decide` calls boundaries.
pub proof fn a_scan_agrees_with_deciding_each_gap(rules: Rules, classes: [Class], at: Int) {
  spec all = rules.boundaries(classes)
  claim are_in_order(all)
  claim every gap in all { gap.is_boundary() and rules.decide(classes, gap.at) == gap }
  claim if rules.decide(classes, at) is some(gap) { all.has(gap) == gap.is_boundary() }

  what_boundaries_are_listed(rules.order, classes, classes.size)
}

// Jumping to any position and looking either way finds that list's nearest boundary.
pub proof fn a_jump_agrees_with_a_scan(rules: Rules, classes: [Class], at: Int) {
  spec all = rules.boundaries(classes)
  claim rules.next(classes, at) == all.first_where(gap => gap.at > at)
  claim rules.previous(classes, at) == all.last_where(gap => gap.at < at)

  what_boundaries_are_listed(rules.order, classes, classes.size)
}

// A mark is never split from what it follows, unless a rule before the one for marks says so.
pub proof fn a_mark_stays_with_what_it_follows(rules: Rules, classes: [Class], at: Int) {
  require rules.order.is_attached(classes, at)
  claim rules.decide(classes, at) is some(gap)
    and (gap.verdict is :must_not or gap.rule < rules.order.mark_rule)

  the_mark_rule_matches(rules.order, classes, at)
}
