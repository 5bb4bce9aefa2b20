// Why the table of class pairs never changes an answer.
part of boundaries

// What the nearest symbol tells about a side's steps from `index` on.
spec fn RuleOrder.side_outlook(self, rule: Int, side: Side, index: Int, nearest: Class) -> Outlook {
  decreases max(@steps_of(rule, side).size - index, 0)

  steps = @steps_of(rule, side)
  if index < 0 or index >= steps.size { return :yes }
  if rule > @mark_rule and @marks.classes[nearest] { return :depends }
  step = steps[index]
  if step.classes[nearest] {
    return if index == steps.size - 1 and step.kind is :one_symbol { :yes } else { :depends }
  }

  if step.takes_a_run() and step.allows(0) {
    @side_outlook(rule, side, index + 1, nearest)
  } else {
    :no
  }
}

proof fn outlook_is_sound(
  order: RuleOrder,
  rule: Int,
  side: Side,
  index: Int,
  classes: [Class],
  position: Int,
) {
  require 0 <= position < classes.size

  spec outlook = order.side_outlook(rule, side, index, classes[position])
  claim outlook is :depends
    or order.walk(rule, side, index, classes, position, 0)
      == Walk { is_match: outlook is :yes, runs_out: false }

  decreases max(order.steps_of(rule, side).size - index, 0)

  if 0 <= index < order.steps_of(rule, side).size {
    outlook_is_sound(order, rule, side, index + 1, classes, position)
  }
}

spec fn RuleOrder.is_ruled_out(self, rule: Int, before: Class, after: Class) -> Bool {
  @side_outlook(rule, :left, 0, before) is :no or @side_outlook(rule, :right, 0, after) is :no
}

// A cell's rule is sure to match the pair, and it lists in order each earlier one that could.
spec fn RuleOrder.is_cell_for(self, cell: Cell, before: Class, after: Class) -> Bool {
  cell.rule < @list.size
    and cell.verdict == @list[cell.rule].verdict
    and @side_outlook(cell.rule, :left, 0, before) is :yes
    and @side_outlook(cell.rule, :right, 0, after) is :yes
    and @lists_candidates(cell.checks, cell.rule, before, after)
}

spec fn RuleOrder.lists_candidates(
  self,
  checks: [Size],
  end: Int,
  before: Class,
  after: Class,
) -> Bool {
  (every rule in checks { rule < end })
    and (every i in 0..checks.size {
      every j in 0..i { checks[j] < checks[i] }
    })
    and every rule in 0..end { @is_ruled_out(rule, before, after) or checks.has(rule) }
}

spec fn is_level_from(set: ClassSet, last: Class) -> Bool {
  every class in Int(last)..256 { set[class] == set[255] }
}

spec fn are_level_from(steps: [Step], last: Class) -> Bool {
  every step in steps { is_level_from(step.classes, last) }
}

// No rule tells `last` from the classes above it.
spec fn RuleOrder.is_level_from(self, last: Class) -> Bool {
  is_level_from(@marks.classes, last) and every rule in @list {
    are_level_from(rule.left, last) and are_level_from(rule.right, last)
  }
}

proof fn high_classes_are_alike(
  order: RuleOrder,
  rule: Int,
  side: Side,
  index: Int,
  class: Class,
  last: Class,
) {
  require order.is_level_from(last)
  claim order.side_outlook(rule, side, index, class)
    == order.side_outlook(rule, side, index, min(class, last))
  decreases max(order.steps_of(rule, side).size - index, 0)

  if 0 <= index < order.steps_of(rule, side).size {
    high_classes_are_alike(order, rule, side, index + 1, class, last)
  }
}

spec fn RuleOrder.is_compiled_to(self, pairs: PairTable) -> Bool {
  width = Int(pairs.last_class) + 1
  @is_level_from(pairs.last_class)
    and pairs.cells.size == width * width
    and every index, cell in pairs.cells {
      @is_cell_for(cell, u8.wrap(index / width), u8.wrap(index % width))
    }
}

// What a cell promises about any gap that has its pair of classes.
spec fn RuleOrder.is_cell_at(self, cell: Cell, classes: [Class], at: Int) -> Bool {
  cell.rule < @list.size
    and cell.verdict == @list[cell.rule].verdict
    and @is_match(cell.rule, classes, at)
    and not @is_waiting(cell.rule, classes, at)
    and (every rule in cell.checks { rule < cell.rule })
    and (every i in 0..cell.checks.size {
      every j in 0..i { cell.checks[j] < cell.checks[i] }
    })
    and every rule in 0..cell.rule {
      cell.checks.has(rule) or not (@is_match(rule, classes, at) or @is_waiting(rule, classes, at))
    }
}

proof fn the_table_is_right(order: RuleOrder, pairs: PairTable, classes: [Class], at: Int) {
  require order.is_compiled_to(pairs), 0 < at < classes.size

  spec row = min(classes[at - 1], pairs.last_class)
  spec column = min(classes[at], pairs.last_class)
  spec width = Int(pairs.last_class) + 1
  spec index = Int(row) * width + Int(column)
  claim index < pairs.cells.size and order.is_cell_at(pairs.cells[index], classes, at)

  spec cell = pairs.cells[index]
  prove every rule in 0..=cell.rule {
    (order.side_outlook(rule, :left, 0, row) is :depends
        or order.walk(rule, :left, 0, classes, at - 1, 0)
          == Walk { is_match: order.side_outlook(rule, :left, 0, row) is :yes, runs_out: false })
      and (order.side_outlook(rule, :right, 0, column) is :depends
        or order.walk(rule, :right, 0, classes, at, 0) == Walk {
          is_match: order.side_outlook(rule, :right, 0, column) is :yes,
          runs_out: false,
        })
  } by {
    high_classes_are_alike(order, rule, :left, 0, classes[at - 1], pairs.last_class)
    high_classes_are_alike(order, rule, :right, 0, classes[at], pairs.last_class)
    outlook_is_sound(order, rule, :left, 0, classes, at - 1)
    outlook_is_sound(order, rule, :right, 0, classes, at)
  }
}
