// Laws that go from the words that a user writes to the answers that they get. Their claims don't
// use the definitions in parts/meaning.stet, so they'd notice a slip in those too.
part of boundaries

// A rule decides a gap just if all of its steps match as they were written, and no earlier rule has
// decided it. That includes the filler that `Rule.new` leaves out.
pub proof fn a_rule_matches_as_its_written_steps_do(
  written: [Rule],
  index: Size,
  name: Str,
  left: [Step],
  verdict: Verdict,
  right: [Step],
  otherwise: Verdict,
  classes: [Class],
  at: Int,
) {
  require index < written.size and written[index].is_made_from(Rule.new(name, left, verdict, right))
  require 0 < at < classes.size

  spec fits = steps_match(left.reversed(), right, written[..index], classes, at)
  claim if Rules.new(written, otherwise) returns rules {
    rules.decide(classes, at) is some(gap)
      and (gap.rule < index or (gap.rule == index) == fits)
      and if gap.rule == index { gap.verdict == verdict and rules.name_of(gap) == name }
  }

  if Rules.new(written, otherwise) returns rules {
    prove rules.order.list[index] == written[index]
    a_walk_follows_the_written_steps(
      rules.order,
      index,
      :left,
      left.reversed(),
      0,
      classes,
      at - 1,
      0,
    )
    a_walk_follows_the_written_steps(rules.order, index, :right, right, 0, classes, at, 0)
  }
}

// Whether this is that rule, either as it was or made firm.
spec fn Rule.is_made_from(self, rule: Rule) -> Bool { self == rule or self == rule.firm() }

// Whether the steps of a rule that follows the `earlier` ones match, going outward from a gap.
spec fn steps_match(
  left: [Step],
  right: [Step],
  earlier: [Rule],
  classes: [Class],
  at: Int,
) -> Bool {
  marks = earlier.first_where(rule => rule.marks is not none)?.marks else no_marks
  begins_with(seen_from(classes, at - 1, :left, marks), left)
    and begins_with(seen_from(classes, at, :right, marks), right)
}

// The symbols from a position outward, without the marks that are attached.
spec fn seen_from(classes: [Class], position: Int, side: Side, marks: Marks) -> [Class] {
  decreases max(if side is :left { position + 1 } else { classes.size - position }, 0)

  if position < 0 or position >= classes.size { return [] }
  beyond = seen_from(classes, if side is :left { position - 1 } else { position + 1 }, side, marks)
  class = classes[position]
  is_attached = position > 0 and marks.classes[class] and marks.follow[classes[position - 1]]
  if is_attached { beyond } else { [class] + beyond }
}

// Whether each step matches in turn, and leaves the rest of the symbols to the next.
spec fn begins_with(symbols: [Class], outward: [Step]) -> Bool {
  decreases outward.size

  step = outward.first() else return true
  if step.kind is :count(count)
      and not (count.size > 0 and step.count_in_run(symbols) % count.size == count.remainder) {
    return false
  }

  if step.takes_a_run() {
    return begins_with(symbols[step.run_size(symbols)..], outward[1..])
  }

  class = symbols.first() else return step.accepts_edge and begins_with(symbols, outward[1..])
  step.classes[class] and begins_with(symbols[1..], outward[1..])
}

// How many symbols in a row are of a step's classes.
spec fn Step.run_size(self, symbols: [Class]) -> Int {
  claim 0 <= result <= symbols.size
  claim result == symbols.size or not @classes[symbols[result]]
  decreases symbols.size

  if symbols.first() is some(class) and @classes[class] { 1 + @run_size(symbols[1..]) } else { 0 }
}

// How many of those it counts.
spec fn Step.count_in_run(self, symbols: [Class]) -> Int {
  decreases symbols.size

  :count(count) = @kind else return 0
  class = symbols.first() else return 0
  if @classes[class] { Int(count.classes[class]) + @count_in_run(symbols[1..]) } else { 0 }
}

// A rule without runs decides a gap just if its steps fit the symbols there, in the order that
// they were written, and no earlier rule has decided it. The gap gets its verdict and its name.
pub proof fn a_rule_reads_in_the_order_of_the_sequence(
  written: [Rule],
  index: Size,
  name: Str,
  left: [Step],
  verdict: Verdict,
  right: [Step],
  otherwise: Verdict,
  classes: [Class],
  at: Int,
) {
  require index < written.size and written[index].is_made_from(Rule.new(name, left, verdict, right))
  require (every step in left { step.kind is :one_symbol })
    and every step in right { step.kind is :one_symbol }
  require written[..index].all(rule => rule.marks is none), 0 < at < classes.size

  spec fits = (every offset, step in left { step.fits(classes, at - left.size + offset) })
    and every offset, step in right { step.fits(classes, at + offset) }

  claim if Rules.new(written, otherwise) returns rules {
    rules.decide(classes, at) is some(gap)
      and (gap.rule < index or (gap.rule == index) == fits)
      and if gap.rule == index { gap.verdict == verdict and rules.name_of(gap) == name }
  }

  if Rules.new(written, otherwise) returns rules {
    each_step_takes_one_symbol(rules.order, index, :left, 0, classes, at - 1)
    each_step_takes_one_symbol(rules.order, index, :right, 0, classes, at)
  }
}

spec fn Step.fits(self, classes: [Class], position: Int) -> Bool {
  if 0 <= position < classes.size { @classes[classes[position]] } else { @accepts_edge }
}

// Filler is passed over on both sides, however long it is, and the step beyond tests what ends it.
pub proof fn filler_can_be_any_length(
  before: [Class],
  filler: [Class],
  after: [Class],
  classes: [Class],
  first: Int,
  at: Int,
  last: Int,
) {
  require 0 <= first < at <= last < classes.size
  require every position in first..=last {
    filler.has(classes[position]) == (first < position < last)
  }

  spec rule = Rule.new("", [one_of(before), skip(filler)], :must, [skip(filler), one_of(after)])
  claim if Rules.new([rule], :must_not) returns rules {
    rules.decide(classes, at) is some(gap)
      and gap.is_boundary() == (before.has(classes[first]) and after.has(classes[last]))
  }

  if Rules.new([rule], :must_not) returns rules {
    prove rules.order.list[0] == rule and rules.order.marks == no_marks
    prove rules.order.steps_of(0, :left) == [skip(filler), one_of(before)]
    prove rules.order.steps_of(0, :right) == [skip(filler), one_of(after)]
    a_run_only_adds_its_count(
      rules.order,
      StepId { rule: 0, side: :left, step: 0 },
      classes,
      at - 1,
      first,
    )
    a_run_only_adds_its_count(
      rules.order,
      StepId { rule: 0, side: :right, step: 0 },
      classes,
      at,
      last,
    )
    prove rules.order.walk(0, :left, 0, classes, first, 0).is_match == before.has(classes[first])
    prove rules.order.walk(0, :right, 0, classes, last, 0).is_match == after.has(classes[last])
  }
}

// The rule for flags, as README.md words it.
spec fn flag_rule(letters: [Class]) -> Rule {
  Rule.new("", [count_of(:only(letters), 2, 1)], :must_not, [one_of(letters)])
}

// A row of flag letters is split after every second one and nowhere else, however long it is.
pub proof fn a_row_of_flags_is_split_into_pairs(
  rule: Rule,
  letters: [Class],
  classes: [Class],
  first: Int,
  at: Int,
) {
  require 0 <= first < at < classes.size
  require every position in first..=at { letters.has(classes[position]) }
  require first == 0 or not letters.has(classes[first - 1])
  require rule.is_made_from(flag_rule(letters))

  claim Rules.new([rule], :may) returns rules
    and rules.decide(classes, at) is some(gap)
    and gap.is_boundary() == ((at - first) % 2 == 0)

  if Rules.new([rule], :may) returns rules {
    where_the_flag_rule_matches(rules.order, letters, classes, first, at)
  }
}

// The classes that were named as marks stay with what they follow, unless an earlier rule decides.
pub proof fn the_named_marks_are_not_split_off(
  written: [Rule],
  index: Size,
  name: Str,
  marks: [Class],
  except_after: [Class],
  otherwise: Verdict,
  classes: [Class],
  at: Int,
) {
  require index < written.size
    and written[index].is_made_from(Rule.marks(name, marks, except_after))
  require 0 < at < classes.size, marks.has(classes[at]), not except_after.has(classes[at - 1])
  claim if Rules.new(written, otherwise) returns rules {
    rules.decide(classes, at) is some(gap) and (gap.rule < index or not gap.is_boundary())
  }

  if Rules.new(written, otherwise) returns rules { the_mark_rule_matches(rules.order, classes, at) }
}
