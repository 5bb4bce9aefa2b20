// A single rule, as the user writes it.
part of boundaries

// Both sides keep their steps in the order that they're tried, which is outward from the gap.
pub type Rule { name: Text, verdict: Verdict, left: List<Step>, right: List<Step> }

// A rule for the gaps that have `left` just before them and `right` just after. Write both in the
// order of the sequence. A side that has no steps matches anything.
pub fn Rule.new(name: Str, left: [Step], verdict: Verdict, right: [Step]) -> Rule {
  Rule { name, verdict, left: left.reversed(), right }
}

// A side of a gap, and which way the positions go from there.
table Side | stride: Int {
  left     | -1
  right    | 1
}

fn Rule.steps(self, side: Side) -> [Step] {
  match side {
    :left => @left
    :right => @right
  }
}

// The position of the symbol on this side of a gap.
fn Side.nearest(self, at: Size) -> Int {
  match self {
    :left => at - 1
    :right => at
  }
}
