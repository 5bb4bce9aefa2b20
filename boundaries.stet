// Decides where a sequence must, may or must not be split, from ordered rules about the classes of
// the symbols on either side of each gap.
//
// A gap is named by the number of symbols before it, so n symbols have the gaps 1 to n - 1. The two
// ends aren't gaps.

pub module

must only panic explicitly

part parts/steps
part parts/counting
part parts/rules
part parts/matching
part parts/pairs
part parts/scan
part parts/stream
part parts/splitting
part parts/limits

// The definitions that the code's claims are written in.
part parts/meaning

// What's proved besides those claims. No call of the package runs anything in proofs/.
//
// Most laws are a `pub proof fn`. But a claim can't make a call that edits a scan or a stream, so a
// law about those is a plain function that makes the calls. `stet check --unused` lists such a
// function, and deleting it would delete its law.
part proofs/laws
part proofs/wording
part proofs/starved_steps
part proofs/limits
part proofs/work
part proofs/memory

// The lemmas behind all of those, by subject.
part proofs/runs
part proofs/pair_table
part proofs/boundary_lists
part proofs/stream_windows
part proofs/written_steps

// What the rules know about a symbol. The user chooses the numbers.
pub type Class = u8

// Whether a sequence is split at a gap. A boundary is a gap where it must or may be.
pub type Verdict = must | may | must_not

// What was decided about the gap before symbol `at`. `rule` is the position of the rule that
// decided it, and `Rules.name_of` gives that rule's name.
pub data Gap { at: Size, verdict: Verdict, rule: Size }

pub fn Gap.is_boundary(self) -> Bool {
  claim result == (@verdict is :must | :may)

  @verdict != :must_not
}

// Rules that have been compiled. They never change, and can be a constant.
pub type Rules { order: RuleOrder, pairs: PairTable }
  claim @order.is_compiled_to(@pairs)

// Why some rules were refused. Each case has the name of the rule that's at fault.
pub type RuleError =
  // There's already a rule from `Rule.marks`. One rule's marks could be the other's exceptions.
  | second_mark_rule(Text)
  // A step can never get a symbol, since filler or a count that's nearer to the gap takes all of
  // its classes.
  | starved_step(Text)
  // A count's group size is below 2, or its remainder is negative or not below that size.
  | bad_count(Text)
  // A firm rule says must or may, so it has nothing to keep together.
  | firm_boundary(Text)

RuleError is Shown {
  fn text(self) -> Text {
    match self {
      :second_mark_rule(name) => "only one rule can attach marks, and \"{name}\" is a second"
      :starved_step(name) =>
        "\"{name}\" tests for symbols that a run nearer to the gap has already taken"
      :bad_count(name) =>
        "\"{name}\" needs a group size of 2 or more, and a remainder from 0 to one below that"
      :firm_boundary(name) => "\"{name}\" is firm, so it has to say must not"
    }
  }
}

// The first of the rules that matches a gap decides it. If none does, the gap gets the verdict
// `otherwise`, from a last rule that has that name.
pub fn Rules.new(rules: [Rule], otherwise: Verdict) -> Rules fails RuleError {
  // Nothing else is refused, and a refusal names a rule that has that fault.
  claim fails == any index in 0..rules.size {
    is_second_for_marks(rules, index)
      or rules[index].is_starved()
      or rules[index].has_bad_count()
      or rules[index].is_firm_boundary()
  }

  claim if fails RuleError.second_mark_rule(name) {
    any index, rule in rules { rule.name == name and is_second_for_marks(rules, index) }
  }

  claim if fails RuleError.starved_step(name) {
    any rule in rules { rule.name == name and rule.is_starved() }
  }

  claim if fails RuleError.bad_count(name) {
    any rule in rules { rule.name == name and rule.has_bad_count() }
  }

  claim if fails RuleError.firm_boundary(name) {
    any rule in rules { rule.name == name and rule.is_firm_boundary() }
  }

  // The rules are kept as they were given, and the marks are those of the one rule for marks.
  claim if succeeds {
    list = result.order.list
    last = list[list.size - 1]
    list.size == rules.size + 1
      and list[..rules.size] == rules
      and last.verdict == otherwise
      and last.name == "otherwise"
      and not last.is_firm
  }

  claim if succeeds {
    every index, rule in rules {
      if rule.marks is some(marks) {
        result.order.mark_rule == index and result.order.marks == marks
      }
    }
  }

  claim if succeeds and rules.all(rule => rule.marks is none) { result.order.marks == no_marks }

  mark_rule = rules.find_where(rule => rule.marks is not none) else rules.size
  for index, rule in rules {
    if index > mark_rule and rule.marks is not none { fail :second_mark_rule(rule.name) }
    if has_bad_count(rule.left) or has_bad_count(rule.right) { fail :bad_count(rule.name) }
    if has_starved_step(rule.left) or has_starved_step(rule.right) { fail :starved_step(rule.name) }
    if rule.is_firm and rule.verdict != :must_not { fail :firm_boundary(rule.name) }
  }

  var list = copy rules
  list.push(Rule.new("otherwise", [], otherwise, []))
  order = RuleOrder { marks: list[mark_rule].marks else no_marks, mark_rule, list }
  Rules { pairs: PairTable.new(order), order }
}

// Names the rule that decided a gap. The gap has to come from these rules.
pub fn Rules.name_of(self, gap: Gap) -> Str {
  from self
  require gap.rule < @order.list.size
  claim result == @order.list[gap.rule].name

  @order.list[gap.rule].name
}

// Decides the gap before `classes[at]`. Returns none if there's no gap there.
pub fn Rules.decide(self, classes: [Class], at: Int) -> Gap? {
  claim never panics
  claim terminates
  claim if 0 < at < classes.size { result == @order.decision(classes, at) } else { result is none }

  if at < 1 or at >= classes.size { return none }
  var trail = Trail {}
  @decide_gap(classes, at, edit trail)
}

// The table settles most gaps by itself, and lists the rules to check for the rest.
inline fn Rules.decide_gap(self, classes: [Class], at: Size, edit trail: Trail) -> Gap {
  require 0 < at < classes.size
  proved require @order.are_runs(trail.runs, classes) and @order.has_led_to(trail, classes, at)
  claim @order.are_runs(trail.runs, classes)
  claim result == @order.decision(classes, at)
  claim trail.has_hit_end == (old trail.has_hit_end or not @order.is_final(classes, at))
  claim @order.has_led_to(trail, classes, at) and trail.toward == old trail.toward
  claim trail.is_paid_since(old trail, classes.size, 2 * @order.weight())

  cell = @pairs.cell(classes[at - 1], classes[at])
  proof the_table_is_right(@order, @pairs, classes, at)
  for index, rule in cell.checks {
    invariant every earlier in cell.checks[..index] { not @order.is_match(earlier, classes, at) }
    invariant trail.has_hit_end
      == (old trail.has_hit_end
        or any earlier in cell.checks[..index] { @order.is_waiting(earlier, classes, at) })
    invariant index == 0 or index - 1 <= cell.checks[index - 1]
    invariant trail.is_paid_since(
      old trail,
      classes.size,
      2 * index * (longest_side(@order.list) + 1),
    )

    if @order.matches(rule, classes, at, edit trail) {
      return Gap { at, verdict: @order.list[rule].verdict, rule }
    }
  }

  Gap { at, verdict: cell.verdict, rule: cell.rule }
}
