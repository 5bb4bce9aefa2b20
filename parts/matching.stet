// Matches one rule against the symbols around one gap.
part of boundaries

fn Rules.matches(self, rule: Size, classes: [Class], at: Size) -> Bool {
  @side_matches(rule, :left, classes, at) and @side_matches(rule, :right, classes, at)
}

fn Rules.side_matches(self, rule: Size, side: Side, classes: [Class], at: Size) -> Bool {
  steps = @list[rule].steps(side)
  var position = side.nearest(at)
  for index, step in steps {
    while @passes_over(rule, step, classes, position) { position += side.stride }
    class = classes.get(position) else return steps[index..].all(rest => rest.accepts_edge)
    if step.skips { continue }
    if not step.classes[class] { return false }
    position += side.stride
  }

  true
}

// Whether there's a symbol at this position, and the step goes by it without testing it.
fn Rules.passes_over(self, rule: Size, step: Step, classes: [Class], position: Int) -> Bool {
  class = classes.get(position) else return false
  if step.skips and step.classes[class] { return true }
  @hides(rule, class) and position > 0 and @marks.follow[classes[position - 1]]
}

// Whether a symbol of this class is hidden from a rule when it's attached to another.
fn Rules.hides(self, rule: Size, class: Class) -> Bool {
  @marks.classes[class] and rule > @mark_rule
}
