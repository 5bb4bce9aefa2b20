// Lemmas, and the definitions that only they and private claims use.
part of boundaries

// Every remembered run really is one, and has the right count.
spec fn RuleOrder.are_runs(self, runs: Map<Place, Run>, classes: [Class]) -> Bool {
  every place, run in runs {
    @is_run(place, classes, run.first, run.last) and @has_its_count(place, classes, run)
  }
}

spec fn RuleOrder.is_run(self, place: Place, classes: [Class], first: Int, last: Int) -> Bool {
  every position in first..=last {
    @is_passed(place.rule, place.side, place.step, classes, position)
  }
}

// Whether a step passes over all from `start` up to `end`, but maybe not `end` itself.
spec fn RuleOrder.passes_up_to(self, place: Place, classes: [Class], start: Int, end: Int) -> Bool {
  match place.side {
    :left => -1 <= end <= start and @is_run(place, classes, end + 1, start)
    :right => start <= end <= classes.size and @is_run(place, classes, start, end - 1)
  }
}

spec fn RuleOrder.counts_at(self, place: Place) -> Bool {
  steps = @steps_of(place.rule, place.side)
  place.step < steps.size and steps[place.step].count is not none
}

// How many of the symbols before `end` a step would count.
spec fn RuleOrder.count_before(self, place: Place, classes: [Class], end: Int) -> Int {
  claim 0 <= result <= max(end, 0)
  claim @counts_at(place) or result == 0
  decreases max(end, 0)

  if end <= 0 { return 0 }
  @count_before(place, classes, end - 1)
    + Int(@is_counted(place.rule, place.side, place.step, classes, end - 1))
}

spec fn RuleOrder.count_from(self, place: Place, classes: [Class], start: Int, end: Int) -> Int {
  @count_before(place, classes, end) - @count_before(place, classes, start)
}

// How many a step counts as it goes outward from `start`, and stops short of `end`.
spec fn RuleOrder.count_up_to(self, place: Place, classes: [Class], start: Int, end: Int) -> Int {
  match place.side {
    :left => @count_from(place, classes, end + 1, start + 1)
    :right => @count_from(place, classes, start, end)
  }
}

spec fn RuleOrder.has_its_count(self, place: Place, classes: [Class], run: Run) -> Bool {
  counted = run.counted else return not @counts_at(place)
  @counts_at(place) and counted == @count_from(place, classes, run.first, run.last + 1)
}

proof fn a_row_counts_as_its_size(
  order: RuleOrder,
  place: Place,
  classes: [Class],
  start: Int,
  end: Int,
) {
  require 0 <= start <= end
  require every position in start..end {
    order.is_counted(place.rule, place.side, place.step, classes, position)
  }

  claim order.count_from(place, classes, start, end) == end - start
  decreases end - start

  if start < end {
    a_row_counts_as_its_size(order, place, classes, start, end - 1)
  }
}

proof fn a_run_only_adds_its_count(
  order: RuleOrder,
  place: Place,
  classes: [Class],
  start: Int,
  end: Int,
) {
  require order.passes_up_to(place, classes, start, end)

  spec counted = order.count_up_to(place, classes, start, end)
  claim order.walk(place.rule, place.side, place.step, classes, start, 0)
    == order.walk(place.rule, place.side, place.step, classes, end, counted)

  decreases max(start - end, end - start)

  if start != end {
    nearer = if place.side is :left { end + 1 } else { end - 1 }
    a_run_only_adds_its_count(order, place, classes, start, nearer)
  }
}

// What the nearest symbol tells about a side's steps from `index` on.
spec fn RuleOrder.side_outlook(self, rule: Int, side: Side, index: Int, nearest: Class) -> Outlook {
  decreases max(@steps_of(rule, side).size - index, 0)

  steps = @steps_of(rule, side)
  if index < 0 or index >= steps.size { return :yes }
  if rule > @mark_rule and @marks.classes[nearest] { return :depends }
  step = steps[index]
  if step.classes[nearest] {
    return if index == steps.size - 1 and not step.skips { :yes } else { :depends }
  }

  if step.skips and step.allows(0) { @side_outlook(rule, side, index + 1, nearest) } else { :no }
}

proof fn outlook_is_sound(
  order: RuleOrder,
  rule: Int,
  side: Side,
  index: Int,
  classes: [Class],
  position: Int,
) {
  require 0 <= position < classes.size

  spec outlook = order.side_outlook(rule, side, index, classes[position])
  claim outlook is :depends
    or order.walk(rule, side, index, classes, position, 0)
      == Walk { is_match: outlook is :yes, runs_out: false }

  decreases max(order.steps_of(rule, side).size - index, 0)

  if 0 <= index < order.steps_of(rule, side).size {
    outlook_is_sound(order, rule, side, index + 1, classes, position)
  }
}

spec fn RuleOrder.is_ruled_out(self, rule: Int, before: Class, after: Class) -> Bool {
  @side_outlook(rule, :left, 0, before) is :no or @side_outlook(rule, :right, 0, after) is :no
}

// A cell's rule is sure to match the pair, and it lists in order each earlier one that could.
spec fn RuleOrder.is_cell_for(self, cell: Cell, before: Class, after: Class) -> Bool {
  cell.rule < @list.size
    and cell.verdict == @list[cell.rule].verdict
    and @side_outlook(cell.rule, :left, 0, before) is :yes
    and @side_outlook(cell.rule, :right, 0, after) is :yes
    and @lists_candidates(cell.checks, cell.rule, before, after)
}

spec fn RuleOrder.lists_candidates(
  self,
  checks: [Size],
  end: Int,
  before: Class,
  after: Class,
) -> Bool {
  (every rule in checks { rule < end })
    and (every i in 0..checks.size {
      every j in 0..i { checks[j] < checks[i] }
    })
    and every rule in 0..end { @is_ruled_out(rule, before, after) or checks.has(rule) }
}

spec fn is_level_from(set: ClassSet, last: Class) -> Bool {
  every class in Int(last)..256 { set[class] == set[255] }
}

spec fn are_level_from(steps: [Step], last: Class) -> Bool {
  every step in steps { is_level_from(step.classes, last) }
}

// No rule tells `last` from the classes above it.
spec fn RuleOrder.is_level_from(self, last: Class) -> Bool {
  is_level_from(@marks.classes, last) and every rule in @list {
    are_level_from(rule.left, last) and are_level_from(rule.right, last)
  }
}

proof fn high_classes_are_alike(
  order: RuleOrder,
  rule: Int,
  side: Side,
  index: Int,
  class: Class,
  last: Class,
) {
  require order.is_level_from(last)
  claim order.side_outlook(rule, side, index, class)
    == order.side_outlook(rule, side, index, min(class, last))
  decreases max(order.steps_of(rule, side).size - index, 0)

  if 0 <= index < order.steps_of(rule, side).size {
    high_classes_are_alike(order, rule, side, index + 1, class, last)
  }
}

spec fn RuleOrder.is_compiled_to(self, pairs: PairTable) -> Bool {
  width = Int(pairs.last_class) + 1
  @is_level_from(pairs.last_class)
    and pairs.cells.size == width * width
    and every index, cell in pairs.cells {
      @is_cell_for(cell, u8.wrap(index / width), u8.wrap(index % width))
    }
}

// What a cell promises about any gap that has its pair of classes.
spec fn RuleOrder.is_cell_at(self, cell: Cell, classes: [Class], at: Int) -> Bool {
  cell.rule < @list.size
    and cell.verdict == @list[cell.rule].verdict
    and @is_match(cell.rule, classes, at)
    and not @is_waiting(cell.rule, classes, at)
    and (every rule in cell.checks { rule < cell.rule })
    and (every i in 0..cell.checks.size {
      every j in 0..i { cell.checks[j] < cell.checks[i] }
    })
    and every rule in 0..cell.rule {
      cell.checks.has(rule) or not (@is_match(rule, classes, at) or @is_waiting(rule, classes, at))
    }
}

proof fn the_table_is_right(order: RuleOrder, pairs: PairTable, classes: [Class], at: Int) {
  require order.is_compiled_to(pairs), 0 < at < classes.size

  spec row = min(classes[at - 1], pairs.last_class)
  spec column = min(classes[at], pairs.last_class)
  spec width = Int(pairs.last_class) + 1
  spec index = Int(row) * width + Int(column)
  claim index < pairs.cells.size and order.is_cell_at(pairs.cells[index], classes, at)

  spec cell = pairs.cells[index]
  prove every rule in 0..=cell.rule {
    (order.side_outlook(rule, :left, 0, row) is :depends
        or order.walk(rule, :left, 0, classes, at - 1, 0)
          == Walk { is_match: order.side_outlook(rule, :left, 0, row) is :yes, runs_out: false })
      and (order.side_outlook(rule, :right, 0, column) is :depends
        or order.walk(rule, :right, 0, classes, at, 0) == Walk {
          is_match: order.side_outlook(rule, :right, 0, column) is :yes,
          runs_out: false,
        })
  } by {
    high_classes_are_alike(order, rule, :left, 0, classes[at - 1], pairs.last_class)
    high_classes_are_alike(order, rule, :right, 0, classes[at], pairs.last_class)
    outlook_is_sound(order, rule, :left, 0, classes, at - 1)
    outlook_is_sound(order, rule, :right, 0, classes, at)
  }
}

proof fn no_boundary_is_added(order: RuleOrder, classes: [Class], start: Int, end: Int) {
  require start <= end, every at in start..end { not order.is_boundary(classes, at) }
  claim order.boundaries_before(classes, end) == order.boundaries_before(classes, start)
  decreases end - start

  if start < end { no_boundary_is_added(order, classes, start, end - 1) }
}

proof fn what_boundaries_are_listed(order: RuleOrder, classes: [Class], end: Int) {
  spec all = order.boundaries_before(classes, end)
  claim are_in_order(all)
  claim every gap in all {
    gap.at < end and order.is_boundary(classes, gap.at) and gap == order.decision(classes, gap.at)
  }

  claim every at: Size {
    if at < end and order.is_boundary(classes, at) { all.has(order.decision(classes, at)) }
  }

  decreases max(end, 0)

  if end > 1 { what_boundaries_are_listed(order, classes, end - 1) }
}

proof fn the_mark_rule_matches(order: RuleOrder, classes: [Class], at: Int) {
  require order.is_attached(classes, at)
  claim order.list[order.mark_rule].verdict is :must_not
  claim order.is_match(order.mark_rule, classes, at)
  claim order.is_joined(classes, at)
}

// Whether one of the rules before `end` is firm, and matches this gap.
spec fn RuleOrder.is_joined_by_one_before(self, end: Int, classes: [Class], at: Int) -> Bool {
  at > 0 and any index, rule in @list {
    index < end and rule.is_firm and @is_match(index, classes, at)
  }
}

spec fn has_a_place_within(cuts: [Cut], start: Int, distance: Int) -> Bool {
  any at in start + 1..=start + distance { can_end_at(cuts, at) }
}

proof fn a_part_fits_if_it_can(cuts: [Cut], start: Int, size: Int, limit: Int, shortest: Int) {
  require is_part(cuts, start, start + size, limit), shortest <= limit
  require has_a_place_within(cuts, start, shortest)
  claim size <= limit
}

proof fn a_text_can_be_cut_after_each_character(by_character: [Cut], text: Str) {
  require by_character.size == text.bytes.char_count()
  require every cut in by_character { cut != :forbidden }

  spec cuts = all_cuts_by_byte(by_character, text)
  claim every start in 0..text.size { has_a_place_within(cuts, start, 4) }

  prove every at in 0..=text.size { can_end_at(cuts, at) == text.is_boundary(at) }
  prove every start in 0..text.size { has_a_place_within(cuts, start, 4) } by {
    prove text.is_boundary(start + 1)
      or text.is_boundary(start + 2)
      or text.is_boundary(start + 3)
      or text.is_boundary(start + 4)
  }
}

proof fn boundaries_are_only_added(order: RuleOrder, classes: [Class], start: Int, end: Int) {
  require start <= end
  claim order.boundaries_before(classes, start).is_prefix_of(order.boundaries_before(classes, end))
  decreases end - start

  if start < end { boundaries_are_only_added(order, classes, start, end - 1) }
}

proof fn each_step_takes_one_symbol(
  order: RuleOrder,
  rule: Int,
  side: Side,
  index: Int,
  classes: [Class],
  nearest: Int,
) {
  spec steps = order.steps_of(rule, side)

  require rule <= order.mark_rule or order.marks == no_marks
  require 0 <= nearest < classes.size, 0 <= index
  require every step in steps { not step.skips }

  claim order.walk(rule, side, index, classes, nearest + index * side.stride, 0).is_match
    == every rest in index..steps.size { steps[rest].fits(classes, nearest + rest * side.stride) }

  decreases max(steps.size - index, 0)

  if index < steps.size {
    each_step_takes_one_symbol(order, rule, side, index + 1, classes, nearest)
  }
}

spec fn RuleOrder.marks_hidden_from(self, rule: Int) -> Marks {
  if rule > @mark_rule { @marks } else { no_marks }
}

proof fn filler_matches_anything(symbols: [Class], outward: [Step]) {
  require every step in outward { step.is_filler() }
  claim begins_with(symbols, outward)
  decreases outward.size

  if outward.first() is some(step) {
    filler_matches_anything(symbols[step.run_size(symbols)..], outward[1..])
  }
}

proof fn what_matches_at_an_edge(outward: [Step]) {
  claim begins_with([], outward) == every step in outward { step.accepts_edge and step.allows(0) }
  decreases outward.size

  if not outward.is_empty() { what_matches_at_an_edge(outward[1..]) }
}

proof fn a_run_leaves_nothing(run: Step, beyond: [Step], index: Int, rest: [Class]) {
  require rest.is_empty() or not run.classes[rest[0]]
  require 0 <= index < beyond.size, not beyond[index].accepts_edge, run.takes_all_of(beyond[index])
  require every between in 0..index { beyond[between].skips and run.takes_all_of(beyond[between]) }
  claim not begins_with(rest, beyond)
  decreases index

  if index > 0 { a_run_leaves_nothing(run, beyond[1..], index - 1, rest) }
}

// Like `begins_with`, but the first step is partway through its run, and has counted this many.
spec fn goes_on_with(symbols: [Class], outward: [Step], counted: Int) -> Bool {
  if outward.first() is some(step) and step.skips {
    step.allows(counted + step.count_in_run(symbols))
      and begins_with(symbols[step.run_size(symbols)..], outward[1..])
  } else {
    begins_with(symbols, outward)
  }
}

proof fn a_walk_follows_the_written_steps(
  order: RuleOrder,
  rule: Int,
  side: Side,
  outward: [Step],
  index: Int,
  classes: [Class],
  position: Int,
  counted: Int,
) {
  spec steps = order.steps_of(rule, side)
  spec seen = seen_from(classes, position, side, order.marks_hidden_from(rule))

  require lacks_only_outer_filler(steps, outward), 0 <= index <= steps.size

  claim order.walk(rule, side, index, classes, position, counted).is_match
    == goes_on_with(seen, outward[index..], counted)

  decreases (steps.size - index, symbols_ahead(side, classes, position))

  onward = if side is :left { position - 1 } else { position + 1 }
  if index == steps.size {
    filler_matches_anything(seen, outward[index..])
  } else if position < 0 or position >= classes.size {
    what_matches_at_an_edge(outward[index + 1..])
  } else if order.is_passed(rule, side, index, classes, position) {
    more = Int(order.is_counted(rule, side, index, classes, position))
    a_walk_follows_the_written_steps(
      order,
      rule,
      side,
      outward,
      index,
      classes,
      onward,
      counted + more,
    )
  } else if steps[index].skips {
    prove seen.size > 0 and seen[0] == classes[position]
    a_walk_follows_the_written_steps(order, rule, side, outward, index + 1, classes, position, 0)
  } else {
    a_walk_follows_the_written_steps(order, rule, side, outward, index + 1, classes, onward, 0)
  }
}

proof fn a_written_rule_joins(order: RuleOrder, written: [Rule], classes: [Class], at: Int) {
  require order.list.size == written.size + 1, order.list[..written.size] == written
  require not order.list[written.size].is_firm, order.is_joined(classes, at)
  claim a_firm_rule_matches(written, classes, at)

  prove every index, rule in order.list {
    not (rule.is_firm and order.is_match(index, classes, at))
      or a_firm_rule_matches(written, classes, at)
  } by {
    if index < written.size {
      a_walk_follows_the_written_steps(order, index, :left, rule.left, 0, classes, at - 1, 0)
      a_walk_follows_the_written_steps(order, index, :right, rule.right, 0, classes, at, 0)
    }
  }
}
