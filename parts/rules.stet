// A single rule, as the user writes it.
part of boundaries

// Both sides keep their steps in the order that they're tried, which is outward from the gap.
pub type Rule {
  name: Text,
  verdict: Verdict,
  left: List<Step>,
  right: List<Step>,
  marks: Marks? = none,
  is_firm: Bool = false,
}
  claim if @marks is some(marks) {
    @verdict is :must_not
      and @is_firm
      and @left == [Step { kind: :one_symbol, classes: marks.follow }]
      and @right == [Step { kind: :one_symbol, classes: marks.classes }]
  }

  // Filler is only ever read, waited for or kept on the way to a step that tests what's beyond it.
  claim ends_in_a_test(@left) and ends_in_a_test(@right)

// A rule for the gaps that have `left` just before them and `right` just after. Write both in the
// order of the sequence. A side that has no steps matches anything, and so does filler that has no
// step beyond it, which is left out.
pub fn Rule.new(name: Str, left: [Step], verdict: Verdict, right: [Step]) -> Rule {
  claim result.name == name and result.verdict == verdict and result.marks is none
  claim not result.is_firm
  claim lacks_only_outer_filler(result.left, left.reversed())
  claim lacks_only_outer_filler(result.right, right)

  Rule {
    name,
    verdict,
    left: without_outer_filler(left.reversed()),
    right: without_outer_filler(right),
  }
}

// The same rule, but a limit never cuts at a gap that it matches, unless an earlier rule has made
// that a boundary. It has to say must not. This only changes the splits that have a limit.
pub fn Rule.firm(self) -> Rule {
  claim result.is_firm
  claim if @is_firm { result == self }

  Rule { ..self, is_firm: true }
}

fn without_outer_filler(outward: [Step]) -> List<Step> {
  last_test = outward.find_last_where(step => step.kind is not :filler) else return []
  copy outward[..last_test + 1]
}

// A rule that treats marks as part of the symbol that they follow. It never splits before a mark,
// and the rules after it see only that symbol. The rules before it see every symbol. It's always
// firm.
//
// A mark at the start, or right after one of `except_after`, has nothing to be part of. It's an
// ordinary symbol of its own class, and further marks attach to it.
pub fn Rule.marks(name: Str, marks: [Class], except_after: [Class] = []) -> Rule {
  claim result.name == name and result.is_firm
  claim result.marks is some(kept) and every class: Class {
    kept.classes[class] == marks.has(class) and kept.follow[class] != except_after.has(class)
  }

  before = none_of(except_after)
  mark = one_of(marks)
  Rule {
    name,
    verdict: :must_not,
    left: [before],
    right: [mark],
    marks: Marks { classes: mark.classes, follow: before.classes },
    is_firm: true,
  }
}

// A symbol of `classes` is attached if it comes right after one of `follow`.
type Marks { classes: ClassSet, follow: ClassSet }

const no_marks = Marks { classes: no_classes, follow: no_classes }

// A side of a gap, and which way the positions go from there.
table Side | stride: Int {
  left     | -1
  right    | 1
}

fn Rule.steps(self, side: Side) -> [Step] {
  match side {
    :left => @left
    :right => @right
  }
}

// The position of the symbol on this side of a gap.
fn Side.nearest(self, at: Size) -> Int {
  match self {
    :left => at - 1
    :right => at
  }
}
