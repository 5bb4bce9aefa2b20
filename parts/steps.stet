// The steps that a rule's context is made of.
part of boundaries

type ClassSet = [Bool; 256]

const no_classes: ClassSet = [false; 256]

// One step of a rule's context.
pub type Step { kind: StepKind, classes: ClassSet, accepts_edge: Bool = false }
  // A run may be empty, so an edge alone never stops it matching.
  claim if @takes_a_run() { @accepts_edge }

// What a step does with its classes.
type StepKind =
  // It tests that one symbol is of those classes.
  | one_symbol
  // It passes over a run, which is all the symbols in a row that are of those classes.
  | filler
  // It passes over such a run, and tests how many of the symbols it has counted.
  | count(Count)

// One symbol, of any of these classes.
pub fn one_of(classes: [Class]) -> Step {
  claim every class: Class { result.classes[class] == classes.has(class) }
  claim result.kind is :one_symbol and not result.accepts_edge

  Step { kind: :one_symbol, classes: set_of(classes) }
}

// One symbol, of any other class. There has to be a symbol, unless you add `or_edge()`.
pub fn none_of(classes: [Class]) -> Step {
  claim every class: Class { result.classes[class] != classes.has(class) }
  claim result.kind is :one_symbol and not result.accepts_edge

  Step { kind: :one_symbol, classes: set_without(classes) }
}

// No symbol: the start of the sequence on a rule's left, or its end on the right.
pub fn edge() -> Step {
  claim every class: Class { not result.classes[class] }
  claim result.kind is :one_symbol and result.accepts_edge

  Step { kind: :one_symbol, classes: no_classes, accepts_edge: true }
}

// The same step, but it also matches where the sequence has run out. It changes nothing for filler
// or a count.
pub fn Step.or_edge(self) -> Step {
  claim result.classes == @classes and result.kind == @kind and result.accepts_edge

  Step { ..self, accepts_edge: true }
}

// Filler: all the symbols of these classes that come in a row, which may be none. Skipping goes
// outward from the gap and never gives a symbol back, so the step beyond sees the first one that
// isn't filler.
pub fn skip(classes: [Class]) -> Step {
  claim result.is_filler() and every class: Class { result.classes[class] == classes.has(class) }

  Step { kind: :filler, classes: set_of(classes), accepts_edge: true }
}

// Filler that's made of all other classes, so the step beyond sees the nearest of these or an edge.
pub fn skip_all_but(classes: [Class]) -> Step {
  claim result.is_filler() and every class: Class { result.classes[class] != classes.has(class) }

  Step { kind: :filler, classes: set_without(classes), accepts_edge: true }
}

// Whether a step tests only for classes that an earlier run has taken. That's an easy slip in
// writing "one or more spaces", and the step would silently never match a symbol.
fn has_starved_step(outward: [Step]) -> Bool {
  claim result == any index in 1..outward.size { is_starved_at(outward, index) }

  // The latest step, leaving out the runs that are sure to be empty.
  var latest = 0
  for index in 1..outward.size {
    invariant outward.is_empty() or empties_up_to(outward, latest, index)
    invariant every run in 0..latest { not empties_up_to(outward, run, index) }
    invariant every earlier in 1..index { not is_starved_at(outward, earlier) }

    step = outward[index]
    nearer = outward[latest]
    is_taken = nearer.kind is not :one_symbol and is_subset(step.classes, nearer.classes)
    if is_taken and step.kind is not :one_symbol { continue }
    if is_taken and step.classes != no_classes { return true }

    latest = index
  }

  false
}

fn is_subset(some_classes: ClassSet, others: ClassSet) -> Bool {
  for class, is_member in some_classes {
    if is_member and not others[class] { return false }
  }

  true
}

fn union(some_classes: ClassSet, others: ClassSet) -> ClassSet {
  claim every class: Class { result[class] == (some_classes[class] or others[class]) }

  var set = some_classes
  for class, is_member in others {
    if is_member { set[class] = true }
  }

  set
}

fn set_of(classes: [Class]) -> ClassSet {
  var set = no_classes
  for class in classes { set[class] = true }
  set
}

fn set_without(classes: [Class]) -> ClassSet {
  var set = [true; 256]
  for class in classes { set[class] = false }
  set
}
