// What the rules mean, as slow definitions that the claims are written in. None of this is
// compiled, and it knows nothing of the pair table or of remembered runs.
part of boundaries

// Whether the symbol at this position is a mark that's part of what it follows.
spec fn RuleOrder.is_attached(self, classes: [Class], position: Int) -> Bool {
  0 < position < classes.size
    and @marks.classes[classes[position]]
    and @marks.follow[classes[position - 1]]
}

spec fn RuleOrder.steps_of(self, rule: Int, side: Side) -> [Step] {
  if rule < 0 or rule >= @list.size { return [] }
  if side is :left { @list[rule].left } else { @list[rule].right }
}

// Whether a step goes by a symbol, because that's its filler or a mark that its rule doesn't see.
spec fn RuleOrder.is_passed(
  self,
  rule: Int,
  side: Side,
  index: Int,
  classes: [Class],
  position: Int,
) -> Bool {
  steps = @steps_of(rule, side)
  0 <= index < steps.size
    and 0 <= position < classes.size
    and ((steps[index].skips and steps[index].classes[classes[position]])
      or (rule > @mark_rule and @is_attached(classes, position)))
}

// How one side of a rule turns out, and whether it reaches an edge on the way.
spec data Walk { is_match: Bool, runs_out: Bool }

// Follows a side's steps from `index` on, going outward from `position` a symbol at a time.
spec fn RuleOrder.walk(
  self,
  rule: Int,
  side: Side,
  index: Int,
  classes: [Class],
  position: Int,
) -> Walk {
  decreases (max(@steps_of(rule, side).size - index, 0), symbols_ahead(side, classes, position))

  steps = @steps_of(rule, side)
  if index < 0 or index >= steps.size { return Walk { is_match: true, runs_out: false } }
  if position < 0 or position >= classes.size {
    return Walk {
      is_match: every rest in index..steps.size { steps[rest].accepts_edge },
      runs_out: true,
    }
  }

  onward = if side is :left { position - 1 } else { position + 1 }
  if @is_passed(rule, side, index, classes, position) {
    @walk(rule, side, index, classes, onward)
  } else if steps[index].skips {
    @walk(rule, side, index + 1, classes, position)
  } else if steps[index].classes[classes[position]] {
    @walk(rule, side, index + 1, classes, onward)
  } else {
    Walk { is_match: false, runs_out: false }
  }
}

spec fn symbols_ahead(side: Side, classes: [Class], position: Int) -> Int {
  max(if side is :left { position + 1 } else { classes.size - position }, 0)
}

spec fn RuleOrder.is_match(self, rule: Int, classes: [Class], at: Int) -> Bool {
  @walk(rule, :left, 0, classes, at - 1).is_match and @walk(rule, :right, 0, classes, at).is_match
}

// The first rule from `rule` on that matches a gap. The last one always does.
spec fn RuleOrder.first_match(self, classes: [Class], at: Int, rule: Size) -> Size {
  claim rule <= result and (result < @list.size or result == rule)
  claim every earlier in rule..result { not @is_match(earlier, classes, at) }
  claim result >= @list.size - 1 or @is_match(result, classes, at)
  decreases max(@list.size - rule, 0)

  if rule >= @list.size - 1 or @is_match(rule, classes, at) { return rule }
  @first_match(classes, at, rule + 1)
}

// The one right answer for a gap.
spec fn RuleOrder.decision(self, classes: [Class], at: Size) -> Gap {
  rule = @first_match(classes, at, 0)
  Gap { at, verdict: @list[rule].verdict, rule }
}
