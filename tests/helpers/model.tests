// A slow, plain reading of the spec, and rules in a form that tests can generate. It stands alone:
// it takes three types from the package, to give its answers in, and calls nothing there.
import boundaries { Class, Gap, Verdict }

// With few classes, random rules often match. No rule names class 4.
pub type Named = u8 where it <= 3
pub type Few = List<Named> where it.size <= 4

pub type PlainClasses = only(Few) | all_but(Few)
pub type GroupSize = Int where 2 <= it <= 4
pub type Remainder = Int where 0 <= it <= 3

pub data PlainCount {
  counted: PlainClasses,
  size: GroupSize,
  remainder: Remainder,
  passing: PlainClasses,
} where remainder < size

pub type PlainStep =
  | one_of(Few)
  | none_of(Few)
  | edge
  | skip(Few)
  | skip_all_but(Few)
  | count(PlainCount)
  | or_edge(PlainStep)

pub type PlainSteps = List<PlainStep> where it.size <= 3

// Only a rule that says must not can be firm, so the others ignore `prefers_firm`.
pub data PlainRule {
  left: PlainSteps,
  verdict: Verdict,
  right: PlainSteps,
  prefers_firm: Bool = false,
} where not is_starved(left.reversed()) and not is_starved(right)

pub fn PlainRule.is_firm(self) -> Bool { @prefers_firm and @verdict is :must_not }

pub type PlainRules = List<PlainRule> where it.size <= 4
pub data PlainMarks { marks: Few, except_after: Few }

// The rule for marks, if there is one, comes between the early rules and the late ones.
pub data Grammar { early: PlainRules, marks: PlainMarks?, late: PlainRules, otherwise: Verdict }

// Every gap, in order.
pub fn Grammar.gaps(self, classes: [Class]) -> List<Gap> {
  var gaps = List<Gap>()
  for at in 1..classes.size { gaps.push(@gap(classes, at)) }
  gaps
}

pub fn Grammar.boundaries(self, classes: [Class]) -> List<Gap> {
  @gaps(classes).filter(gap => gap.verdict is :must | :may)
}

fn Grammar.gap(self, classes: [Class], at: Size) -> Gap {
  var matches = @early.map(rule => (rule.verdict, rule.fits(classes[..at], classes[at..])))
  if @marks is not none { matches.push((:must_not, @is_attached(classes, at))) }

  (before, after) = @without_marks(classes, at)
  for rule in @late { matches.push((rule.verdict, rule.fits(before, after))) }
  rule = matches.find_where(((_, fits)) => fits)
    else return Gap { at, verdict: @otherwise, rule: matches.size }

  Gap { at, verdict: matches[rule].0, rule }
}

// The late rules are given the two sides of a gap with the attached marks deleted.
fn Grammar.without_marks(self, classes: [Class], at: Size) -> (List<Class>, List<Class>) {
  var before = List<Class>(), after = List<Class>()
  for index, class in classes {
    if @is_attached(classes, index) { continue }
    if index < at { before.push(class) } else { after.push(class) }
  }

  (before, after)
}

// Whether a stream that has had these symbols has reason to hold a gap back.
pub fn Grammar.is_waiting(self, classes: [Class], at: Size) -> Bool {
  if at >= classes.size { return true }

  var waits = @early.map(rule => rule.is_waiting(classes[..at], classes[at..]))
  if @marks is not none { waits.push(false) }
  (before, after) = @without_marks(classes, at)
  for rule in @late { waits.push(rule.is_waiting(before, after)) }
  waits.first_items(@gap(classes, at).rule + 1).has(true)
}

// Whether the rule fits so far, and has a step left that tests a symbol which hasn't come, or that
// counts a run which hasn't ended.
fn PlainRule.is_waiting(self, before: [Class], after: [Class]) -> Bool {
  if not begins_with(before.reversed(), @left.reversed()) { return false }

  var rest = after
  for step in @right {
    if rest.is_empty() and not is_filler(step) { return true }
    if count_in(step) is some(count) and rest.all(class => count.takes(class)) { return true }
    taken = symbols_taken(step, rest) else return false
    rest = rest[taken..]
  }

  false
}

fn Grammar.is_attached(self, classes: [Class], index: Size) -> Bool {
  plain = @marks else return false
  index > 0
    and names(plain.marks, classes[index])
    and not names(plain.except_after, classes[index - 1])
}

fn PlainRule.fits(self, before: [Class], after: [Class]) -> Bool {
  begins_with(before.reversed(), @left.reversed()) and begins_with(after, @right)
}

fn begins_with(classes: [Class], steps: [PlainStep]) -> Bool {
  var rest = classes
  for step in steps {
    taken = symbols_taken(step, rest) else return false
    rest = rest[taken..]
  }

  true
}

// Returns none if the step doesn't match.
fn symbols_taken(step: PlainStep, rest: [Class]) -> Int? {
  match step {
    :edge | :or_edge(_) if rest.is_empty() and count_in(step) is none => 0
    :edge => none
    :or_edge(inner) => symbols_taken(inner, rest)
    :one_of(few) => if names(few, try rest.first()) { 1 } else { none }
    :none_of(few) => if names(few, try rest.first()) { none } else { 1 }
    :skip(few) => rest.find_where(class => not names(few, class)) else rest.size
    :skip_all_but(few) => rest.find_where(class => names(few, class)) else rest.size
    :count(count) => {
      run = rest.first_items(rest.find_where(class => not count.takes(class)) else rest.size)
      counted = run.count(class => count.counted.has(class))
      if counted % count.size == count.remainder { run.size } else { none }
    }
  }
}

fn count_in(step: PlainStep) -> PlainCount? {
  match step {
    :count(count) => count
    :or_edge(inner) => count_in(inner)
    :one_of(_) | :none_of(_) | :edge | :skip(_) | :skip_all_but(_) => none
  }
}

fn PlainCount.takes(self, class: Class) -> Bool { @counted.has(class) or @passing.has(class) }

fn PlainClasses.has(self, class: Class) -> Bool {
  match self {
    :only(few) => names(few, class)
    :all_but(few) => not names(few, class)
  }
}

// Whether some step takes only symbols that an earlier run would have taken first. Any steps
// between the two have to be runs that take nothing more.
pub fn is_starved(outward: [PlainStep]) -> Bool {
  classes: List<Class> = [0, 1, 2, 3, 4]
  for index, step in outward {
    wanted = classes.filter(class => symbols_taken(step, [class]) == 1)
    if is_run(step) or wanted.is_empty() { continue }
    for earlier, run in outward[..index] {
      between = outward[earlier + 1..index]
      passed = classes.filter(class => between.any(other => runs_over(other, class)))
      if between.all(is_run) and (wanted + passed).all(class => runs_over(run, class)) {
        return true
      }
    }
  }

  false
}

fn is_run(step: PlainStep) -> Bool { is_filler(step) or count_in(step) is not none }

fn runs_over(step: PlainStep, class: Class) -> Bool {
  if count_in(step) is some(count) { return count.takes(class) }
  is_filler(step) and symbols_taken(step, [class]) == 1
}

fn is_filler(step: PlainStep) -> Bool {
  match step {
    :skip(_) | :skip_all_but(_) => true
    :or_edge(inner) => is_filler(inner)
    :one_of(_) | :none_of(_) | :edge | :count(_) => false
  }
}

fn names(few: Few, class: Class) -> Bool { few.any(named => named == class) }

// The positions where the parts of a split with a limit end, if the symbols have these sizes.
pub fn Grammar.part_ends(self, classes: [Class], sizes: [Int], limit: Int) -> List<Int> {
  piece_ends = @boundaries(classes).map(gap => Int(gap.at)) + [classes.size]
  positions = List.filled_by(classes.size + 1, at => Int(at))
  offsets = positions.map(at => sizes[..at].sum())
  is_joined = List.filled_by(classes.size, at => @is_joined(classes, at))

  var ends = List<Int>(), start = 0
  for piece_end in piece_ends {
    while start < piece_end {
      choices = positions[start + 1..piece_end].filter(at => not is_joined[at]) + [piece_end]
      start = choices.last_where(at => offsets[at] - offsets[start] <= limit) else choices[0]
      ends.push(start)
    }
  }

  ends
}

fn Grammar.is_joined(self, classes: [Class], at: Size) -> Bool {
  (before, after) = @without_marks(classes, at)
  @is_attached(classes, at)
    or @early.any(rule => rule.is_firm() and rule.fits(classes[..at], classes[at..]))
    or @late.any(rule => rule.is_firm() and rule.fits(before, after))
}
