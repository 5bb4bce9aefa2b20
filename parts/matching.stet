// Matches one rule against the symbols around one gap.
part of boundaries

fn Rules.matches(self, rule: Size, classes: [Class], at: Size) -> Bool {
  @side_matches(rule, :left, classes, at) and @side_matches(rule, :right, classes, at)
}

fn Rules.side_matches(self, rule: Size, side: Side, classes: [Class], at: Size) -> Bool {
  steps = @list[rule].steps(side)
  var position = side.nearest(at)
  for index, step in steps {
    class = classes.get(position) else return steps[index..].all(rest => rest.accepts_edge)
    if not step.accepted[class] { return false }
    position += side.stride
  }

  true
}
