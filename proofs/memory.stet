// Why a stream's memory doesn't grow with its input.
part of boundaries

// The furthest left that any of the first `count` rules could get from a gap.
spec fn RuleOrder.furthest_reach(self, count: Int, classes: [Class], at: Int) -> Int {
  decreases max(count, 0)

  if count <= 0 { return at - 1 }
  min(@furthest_reach(count - 1, classes, at), @reach(count - 1, 0, classes, at - 1))
}

// The symbols from the furthest that a rule could still get to, and one more for a mark to follow.
spec fn Stream.symbols_needed(self) -> Int {
  @kept.size + 1 - @rules.order.furthest_reach(@rules.order.list.size, @kept, @at)
}

// Whether there are no runs and no marks, so that each step takes one symbol.
spec fn RuleOrder.has_fixed_context(self) -> Bool {
  @marks == no_marks and every rule in @list {
    (every step in rule.left { step.kind is :one_symbol })
      and every step in rule.right { step.kind is :one_symbol }
  }
}

// With such rules, how far a stream lags and how much it keeps don't depend on its length.
// Nothing calls this. It's here to carry its claims.
fn fixed_context_bounds_lag_and_memory(
  rules: Rules,
  classes: [Class],
  chunk_sizes: [Size],
  largest: Size,
) -> Stream {
  proved require rules.order.has_fixed_context() and every size in chunk_sizes { size <= largest }
  spec longest = longest_side(rules.order.list)
  claim result.input.size - result.settled() <= longest
  claim result.kept.size <= largest + 4 * longest + 100

  var stream = rules.stream(), fed = 0
  for size in chunk_sizes {
    invariant stream.input.size - stream.settled() <= longest
    invariant stream.trim_at_size <= 4 * longest + 100
    invariant stream.kept.size <= largest + 4 * longest + 100

    end = min(fed + size, classes.size)
    proof fixed_rules_stay_near(rules.order, rules.order.list.size, stream.kept, stream.at)
    _ = stream.push(classes[fed..end])
    proof a_gap_far_from_the_end_is_final(rules.order, stream.input, stream.settled())
    fed = end
  }

  stream
}

proof fn a_fixed_rule_stays_near(
  order: RuleOrder,
  rule: Int,
  index: Int,
  classes: [Class],
  position: Int,
) {
  require order.has_fixed_context(), index >= 0

  spec steps_left = max(order.steps_of(rule, :left).size - index, 0)
  claim order.reach(rule, index, classes, position) == position - steps_left

  decreases steps_left

  if steps_left > 0 {
    a_fixed_rule_stays_near(order, rule, index + 1, classes, position - 1)
  }
}

proof fn fixed_rules_stay_near(order: RuleOrder, count: Int, classes: [Class], at: Int) {
  require order.has_fixed_context()
  claim order.furthest_reach(count, classes, at) >= at - 1 - longest_side(order.list)
  decreases max(count, 0)

  if count <= 0 { return }
  fixed_rules_stay_near(order, count - 1, classes, at)
  a_fixed_rule_stays_near(order, count - 1, 0, classes, at - 1)
}

proof fn a_fixed_rule_has_room(
  order: RuleOrder,
  rule: Int,
  index: Int,
  classes: [Class],
  position: Int,
) {
  spec steps_left = max(order.steps_of(rule, :right).size - index, 0)

  require order.has_fixed_context(), index >= 0, 0 <= position <= classes.size - steps_left

  claim not order.walk(rule, :right, index, classes, position, 0).runs_out

  decreases steps_left

  if steps_left > 0 {
    a_fixed_rule_has_room(order, rule, index + 1, classes, position + 1)
  }
}

proof fn a_gap_far_from_the_end_is_final(order: RuleOrder, classes: [Class], at: Int) {
  require order.has_fixed_context()
  claim if 0 < at < classes.size - longest_side(order.list) { order.is_final(classes, at) }

  if 0 < at < classes.size - longest_side(order.list) {
    prove every rule in 0..order.list.size { not order.is_waiting(rule, classes, at) } by {
      a_fixed_rule_has_room(order, rule, 0, classes, at)
    }
  }
}
