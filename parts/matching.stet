// Matches one rule against the symbols around one gap.
part of boundaries

// The rules, in order. The last one has no context, so it matches every gap. Those after position
// `mark_rule` treat `marks` as part of what they follow.
type RuleOrder { list: List<Rule>, marks: Marks, mark_rule: Size }

fn RuleOrder.matches(self, rule: Size, classes: [Class], at: Size) -> Bool {
  @side_matches(rule, :left, classes, at) and @side_matches(rule, :right, classes, at)
}

fn RuleOrder.side_matches(self, rule: Size, side: Side, classes: [Class], at: Size) -> Bool {
  steps = @list[rule].steps(side)
  var position = side.nearest(at)
  for index, step in steps {
    while @passes_over(rule, step, classes, position) { position += side.stride }
    class = classes.get(position) else return steps[index..].all(rest => rest.accepts_edge)
    if step.skips { continue }
    if not step.classes[class] { return false }
    position += side.stride
  }

  true
}

// Whether there's a symbol at this position, and the step goes by it without testing it.
fn RuleOrder.passes_over(self, rule: Size, step: Step, classes: [Class], position: Int) -> Bool {
  class = classes.get(position) else return false
  if step.skips and step.classes[class] { return true }
  @hides(rule, class) and position > 0 and @marks.follow[classes[position - 1]]
}

// Whether a symbol of this class is hidden from a rule when it's attached to another.
fn RuleOrder.hides(self, rule: Size, class: Class) -> Bool {
  @marks.classes[class] and rule > @mark_rule
}
