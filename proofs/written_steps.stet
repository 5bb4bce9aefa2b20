// Lemmas that tie the written steps of wording.stet to the walk that parts/meaning.stet defines.
part of boundaries

proof fn each_step_takes_one_symbol(
  order: RuleOrder,
  rule: Int,
  side: Side,
  index: Int,
  classes: [Class],
  nearest: Int,
) {
  spec steps = order.steps_of(rule, side)

  require rule <= order.mark_rule or order.marks == no_marks
  require 0 <= nearest < classes.size, 0 <= index
  require every step in steps { step.kind is :one_symbol }

  claim order.walk(rule, side, index, classes, nearest + index * side.stride, 0).is_match
    == every rest in index..steps.size { steps[rest].fits(classes, nearest + rest * side.stride) }

  decreases max(steps.size - index, 0)

  if index < steps.size {
    each_step_takes_one_symbol(order, rule, side, index + 1, classes, nearest)
  }
}

spec fn RuleOrder.marks_hidden_from(self, rule: Int) -> Marks {
  if rule > @mark_rule { @marks } else { no_marks }
}

proof fn filler_matches_anything(symbols: [Class], outward: [Step]) {
  require every step in outward { step.is_filler() }
  claim begins_with(symbols, outward)
  decreases outward.size

  if outward.first() is some(step) {
    filler_matches_anything(symbols[step.run_size(symbols)..], outward[1..])
  }
}

proof fn what_matches_at_an_edge(outward: [Step]) {
  claim begins_with([], outward) == every step in outward { step.accepts_edge and step.allows(0) }
  decreases outward.size

  if not outward.is_empty() { what_matches_at_an_edge(outward[1..]) }
}

// Like `begins_with`, but the first step is partway through its run, and has counted this many.
spec fn goes_on_with(symbols: [Class], outward: [Step], counted: Int) -> Bool {
  if outward.first() is some(step) and step.takes_a_run() {
    step.allows(counted + step.count_in_run(symbols))
      and begins_with(symbols[step.run_size(symbols)..], outward[1..])
  } else {
    begins_with(symbols, outward)
  }
}

proof fn a_walk_follows_the_written_steps(
  order: RuleOrder,
  rule: Int,
  side: Side,
  outward: [Step],
  index: Int,
  classes: [Class],
  position: Int,
  counted: Int,
) {
  spec steps = order.steps_of(rule, side)
  spec seen = seen_from(classes, position, side, order.marks_hidden_from(rule))

  require lacks_only_outer_filler(steps, outward), 0 <= index <= steps.size

  claim order.walk(rule, side, index, classes, position, counted).is_match
    == goes_on_with(seen, outward[index..], counted)

  decreases (steps.size - index, symbols_ahead(side, classes, position))

  onward = if side is :left { position - 1 } else { position + 1 }
  if index == steps.size {
    filler_matches_anything(seen, outward[index..])
  } else if position < 0 or position >= classes.size {
    what_matches_at_an_edge(outward[index + 1..])
  } else if order.is_passed(rule, side, index, classes, position) {
    more = Int(order.is_counted(rule, side, index, classes, position))
    a_walk_follows_the_written_steps(
      order,
      rule,
      side,
      outward,
      index,
      classes,
      onward,
      counted + more,
    )
  } else if steps[index].takes_a_run() {
    prove seen.size > 0 and seen[0] == classes[position]
    a_walk_follows_the_written_steps(order, rule, side, outward, index + 1, classes, position, 0)
  } else {
    a_walk_follows_the_written_steps(order, rule, side, outward, index + 1, classes, onward, 0)
  }
}

// In a row of flag letters that begins at `first`, their rule matches after each odd one.
proof fn where_the_flag_rule_matches(
  order: RuleOrder,
  letters: [Class],
  classes: [Class],
  first: Int,
  at: Int,
) {
  require order.list[0].is_made_from(flag_rule(letters)), order.marks == no_marks
  require 0 <= first < at < classes.size
  require every position in first..=at { letters.has(classes[position]) }
  require first == 0 or not letters.has(classes[first - 1])
  claim order.is_match(0, classes, at) == ((at - first) % 2 == 1)

  spec id = StepId { rule: 0, side: :left, step: 0 }
  a_row_counts_as_its_size(order, id, classes, first, at)
  a_run_only_adds_its_count(order, id, classes, at - 1, first - 1)
  prove order.walk(0, :left, 0, classes, first - 1, at - first).is_match == ((at - first) % 2 == 1)
  prove order.walk(0, :right, 0, classes, at, 0).is_match
}
