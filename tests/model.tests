// A slow, plain reading of the spec, and rules in a form that tests can generate. Only `compiled`
// calls the package.
import boundaries { Class, Classes, Gap, Rule, Rules, Step, Verdict }

// With few classes, random rules often match. No rule names class 4.
pub type Symbol = u8 where it <= 4
pub type Named = u8 where it <= 3
pub type Few = List<Named> where it.size <= 4

pub type PlainClasses = only(Few) | all_but(Few)
pub type GroupSize = Int where 2 <= it <= 4
pub type Remainder = Int where 0 <= it <= 3

pub data PlainCount {
  counted: PlainClasses,
  size: GroupSize,
  remainder: Remainder,
  passing: PlainClasses,
} where remainder < size

pub type PlainStep =
  | one_of(Few)
  | none_of(Few)
  | edge
  | skip(Few)
  | skip_all_but(Few)
  | count(PlainCount)
  | or_edge(PlainStep)

pub type PlainSteps = List<PlainStep> where it.size <= 3

// Only a rule that says must not can be firm, so the others ignore `prefers_firm`.
pub data PlainRule {
  left: PlainSteps,
  verdict: Verdict,
  right: PlainSteps,
  prefers_firm: Bool = false,
} where not is_starved(left.reversed()) and not is_starved(right)

fn PlainRule.is_firm(self) -> Bool { @prefers_firm and @verdict is :must_not }

pub type PlainRules = List<PlainRule> where it.size <= 4
pub data PlainMarks { marks: Few, except_after: Few }

// The rule for marks, if there is one, comes between the early rules and the late ones.
pub data Grammar { early: PlainRules, marks: PlainMarks?, late: PlainRules, otherwise: Verdict }

pub fn classes_of(symbols: [Symbol]) -> List<Class> { symbols.map(symbol => u8(symbol)) }

pub fn Grammar.compiled(self) -> Rules {
  var rules = @early.map(compiled_rule)
  if @marks is some(plain) {
    rules.push(Rule.marks("", plain.marks.map(n => u8(n)), plain.except_after.map(n => u8(n))))
  }

  Rules(rules + @late.map(compiled_rule), @otherwise)
}

fn compiled_rule(rule: PlainRule) -> Rule {
  compiled = Rule("", rule.left.map(compiled_step), rule.verdict, rule.right.map(compiled_step))
  if rule.is_firm() { compiled.firm() } else { compiled }
}

pub fn compiled_step(step: PlainStep) -> Step {
  match step {
    :one_of(few) => boundaries.one_of(few.map(n => u8(n)))
    :none_of(few) => boundaries.none_of(few.map(n => u8(n)))
    :edge => boundaries.edge()
    :skip(few) => boundaries.skip(few.map(n => u8(n)))
    :skip_all_but(few) => boundaries.skip_all_but(few.map(n => u8(n)))
    :count(count) => compiled_count(count)
    :or_edge(inner) => compiled_step(inner).or_edge()
  }
}

fn compiled_count(count: PlainCount) -> Step {
  (counted, passing) = (count.counted.listed(), count.passing.listed())
  boundaries.count_of(
    if count.counted is :only(_) { Classes.only(counted) } else { Classes.all_but(counted) },
    count.size,
    count.remainder,
    if count.passing is :only(_) { Classes.only(passing) } else { Classes.all_but(passing) },
  )
}

fn PlainClasses.listed(self) -> List<Class> {
  match self {
    :only(few) | :all_but(few) => few.map(n => u8(n))
  }
}

// Every gap, in order.
pub fn Grammar.gaps(self, classes: [Class]) -> List<Gap> {
  var gaps = List<Gap>()
  for at in 1..classes.size { gaps.push(@gap(classes, at)) }
  gaps
}

fn Grammar.gap(self, classes: [Class], at: Size) -> Gap {
  var matches = @early.map(rule => (rule.verdict, rule.fits(classes[..at], classes[at..])))
  if @marks is not none { matches.push((:must_not, @is_attached(classes, at))) }

  (before, after) = @without_marks(classes, at)
  for rule in @late { matches.push((rule.verdict, rule.fits(before, after))) }
  rule = matches.find_where(((_, fits)) => fits)
    else return Gap { at, verdict: @otherwise, rule: matches.size }

  Gap { at, verdict: matches[rule].0, rule }
}

// The late rules are given the two sides of a gap with the attached marks deleted.
fn Grammar.without_marks(self, classes: [Class], at: Size) -> (List<Class>, List<Class>) {
  var before = List<Class>(), after = List<Class>()
  for index, class in classes {
    if @is_attached(classes, index) { continue }
    if index < at { before.push(class) } else { after.push(class) }
  }

  (before, after)
}

// Whether a stream that has had these symbols has reason to hold a gap back.
pub fn Grammar.is_waiting(self, classes: [Class], at: Size) -> Bool {
  if at >= classes.size { return true }

  var waits = @early.map(rule => rule.is_waiting(classes[..at], classes[at..]))
  if @marks is not none { waits.push(false) }
  (before, after) = @without_marks(classes, at)
  for rule in @late { waits.push(rule.is_waiting(before, after)) }
  waits.first_items(@gap(classes, at).rule + 1).has(true)
}

// Whether the rule fits so far, and has a step left that tests a symbol which hasn't come, or that
// counts a run which hasn't ended.
fn PlainRule.is_waiting(self, before: [Class], after: [Class]) -> Bool {
  if not begins_with(before.reversed(), @left.reversed()) { return false }

  var rest = after
  for step in @right {
    if rest.is_empty() and not is_filler(step) { return true }
    if count_in(step) is some(count) and rest.all(class => count.takes(class)) { return true }
    taken = symbols_taken(step, rest) else return false
    rest = rest[taken..]
  }

  false
}

fn Grammar.is_attached(self, classes: [Class], index: Size) -> Bool {
  plain = @marks else return false
  index > 0
    and names(plain.marks, classes[index])
    and not names(plain.except_after, classes[index - 1])
}

fn PlainRule.fits(self, before: [Class], after: [Class]) -> Bool {
  begins_with(before.reversed(), @left.reversed()) and begins_with(after, @right)
}

fn begins_with(classes: [Class], steps: [PlainStep]) -> Bool {
  var rest = classes
  for step in steps {
    taken = symbols_taken(step, rest) else return false
    rest = rest[taken..]
  }

  true
}

// Returns none if the step doesn't match.
fn symbols_taken(step: PlainStep, rest: [Class]) -> Int? {
  match step {
    :edge | :or_edge(_) if rest.is_empty() and count_in(step) is none => 0
    :edge => none
    :or_edge(inner) => symbols_taken(inner, rest)
    :one_of(few) => if names(few, try rest.first()) { 1 } else { none }
    :none_of(few) => if names(few, try rest.first()) { none } else { 1 }
    :skip(few) => rest.find_where(class => not names(few, class)) else rest.size
    :skip_all_but(few) => rest.find_where(class => names(few, class)) else rest.size
    :count(count) => {
      run = rest.first_items(rest.find_where(class => not count.takes(class)) else rest.size)
      counted = run.count(class => count.counted.has(class))
      if counted % count.size == count.remainder { run.size } else { none }
    }
  }
}

fn count_in(step: PlainStep) -> PlainCount? {
  match step {
    :count(count) => count
    :or_edge(inner) => count_in(inner)
    :one_of(_) | :none_of(_) | :edge | :skip(_) | :skip_all_but(_) => none
  }
}

fn PlainCount.takes(self, class: Class) -> Bool { @counted.has(class) or @passing.has(class) }

fn PlainClasses.has(self, class: Class) -> Bool {
  match self {
    :only(few) => names(few, class)
    :all_but(few) => not names(few, class)
  }
}

// Whether some step takes only symbols that an earlier run would have taken first. Any steps
// between the two have to be runs that take nothing more.
pub fn is_starved(outward: [PlainStep]) -> Bool {
  classes: List<Class> = [0, 1, 2, 3, 4]
  for index, step in outward {
    wanted = classes.filter(class => symbols_taken(step, [class]) == 1)
    if is_run(step) or wanted.is_empty() { continue }
    for earlier, run in outward[..index] {
      between = outward[earlier + 1..index]
      passed = classes.filter(class => between.any(other => runs_over(other, class)))
      if between.all(is_run) and (wanted + passed).all(class => runs_over(run, class)) {
        return true
      }
    }
  }

  false
}

fn is_run(step: PlainStep) -> Bool { is_filler(step) or count_in(step) is not none }

fn runs_over(step: PlainStep, class: Class) -> Bool {
  if count_in(step) is some(count) { return count.takes(class) }
  is_filler(step) and symbols_taken(step, [class]) == 1
}

fn is_filler(step: PlainStep) -> Bool {
  match step {
    :skip(_) | :skip_all_but(_) => true
    :or_edge(inner) => is_filler(inner)
    :one_of(_) | :none_of(_) | :edge | :count(_) => false
  }
}

fn names(few: Few, class: Class) -> Bool { few.any(named => named == class) }

pub fn Grammar.boundaries(self, classes: [Class]) -> List<Gap> {
  @gaps(classes).filter(gap => gap.verdict is :must | :may)
}

// Rules in which a count always has a say, since in random ones it's often never reached.
pub data Counting { count: PlainCount, is_on_left: Bool, nearer: PlainStep?, marks: PlainMarks? }

pub fn Counting.grammar(self) -> Grammar {
  var steps = List<PlainStep>()
  if @nearer is some(step) { steps.push(step) }
  steps.push(:count(@count))
  rule = if @is_on_left {
    PlainRule { left: steps.reversed(), verdict: :must, right: [] }
  } else {
    PlainRule { left: [], verdict: :must, right: steps }
  }

  Grammar { early: [], marks: @marks, late: [rule], otherwise: :must_not }
}

// Symbols that are each repeated, since random ones seldom make a long run.
pub type Repeats = Int where 1 <= it <= 20
pub type Stretches = List<(Symbol, Repeats)> where it.size <= 8

pub fn stretched(stretches: Stretches) -> List<Class> {
  stretches.flat_map(((symbol, repeats)) => List.filled(repeats, u8(symbol)))
}

// The positions where the parts of a split with a limit end, if the symbols have these sizes.
pub fn Grammar.part_ends(self, classes: [Class], sizes: [Int], limit: Int) -> List<Int> {
  piece_ends = @boundaries(classes).map(gap => Int(gap.at)) + [classes.size]
  positions = List.filled_by(classes.size + 1, at => Int(at))
  offsets = positions.map(at => sizes[..at].sum())
  is_joined = List.filled_by(classes.size, at => @is_joined(classes, at))

  var ends = List<Int>(), start = 0
  for piece_end in piece_ends {
    while start < piece_end {
      places = positions[start + 1..piece_end].filter(at => not is_joined[at]) + [piece_end]
      start = places.last_where(at => offsets[at] - offsets[start] <= limit) else places[0]
      ends.push(start)
    }
  }

  ends
}

fn Grammar.is_joined(self, classes: [Class], at: Size) -> Bool {
  (before, after) = @without_marks(classes, at)
  @is_attached(classes, at)
    or @early.any(rule => rule.is_firm() and rule.fits(classes[..at], classes[at..]))
    or @late.any(rule => rule.is_firm() and rule.fits(before, after))
}

// The same rules with one for flags, which random ones almost never have, in place of any fourth.
pub fn Grammar.with_flags(self, letters: Few, is_early: Bool, is_firm: Bool) -> Grammar {
  odd = PlainCount { counted: :only(letters), size: 2, remainder: 1, passing: :only([]) }
  flag = PlainRule {
    left: [:count(odd)],
    verdict: :must_not,
    right: [:one_of(letters)],
    prefers_firm: is_firm,
  }

  var rules = copy (if is_early { @early } else { @late }).first_items(3)
  rules.push(flag)
  if is_early { Grammar { ..self, early: rules } } else { Grammar { ..self, late: rules } }
}
