// The steps that a rule's context is made of.
part of boundaries

type ClassSet = [Bool; 256]

const no_classes: ClassSet = [false; 256]

// A test of one symbol on one side of a gap.
pub type Step { accepted: ClassSet, accepts_edge: Bool = false }

// One symbol, of any of these classes.
pub fn one_of(classes: [Class]) -> Step { Step { accepted: set_of(classes) } }

// One symbol, of any other class. There has to be a symbol, unless you add `or_edge()`.
pub fn none_of(classes: [Class]) -> Step { Step { accepted: set_without(classes) } }

// No symbol: the start of the sequence on a rule's left, or its end on the right.
pub fn edge() -> Step { Step { accepted: no_classes, accepts_edge: true } }

// The same step, but it also matches where the sequence has run out.
pub fn Step.or_edge(self) -> Step { Step { ..self, accepts_edge: true } }

fn set_of(classes: [Class]) -> ClassSet {
  var set = no_classes
  for class in classes { set[class] = true }
  set
}

fn set_without(classes: [Class]) -> ClassSet {
  var set = [true; 256]
  for class in classes { set[class] = false }
  set
}
