// The table of class pairs, which has all that the two symbols beside a gap can settle.
part of boundaries

// No rule tells `last_class` from the classes above it, so they share the last row and column.
type PairTable { last_class: Class, cells: List<Cell> }

// `rule` is the first rule that's sure to match a pair. `checks` are the rules before it that
// might, depending on symbols further away. Most cells have none.
type Cell { checks: List<Size>, rule: Size, verdict: Verdict }

// Whether a rule matches, as far as the symbols beside the gap can tell.
type Outlook = yes | no | depends

fn PairTable.new(order: RuleOrder) -> PairTable {
  claim order.is_compiled_to(result)

  last_class = order.last_distinct_class()
  width = Int(last_class) + 1
  cells = List.filled_by(width * width, index => order.cell(u8(index / width), u8(index % width)))
  PairTable { last_class, cells }
}

fn PairTable.cell(self, before: Class, after: Class) -> read Cell {
  require @cells.size == (Int(@last_class) + 1) * (Int(@last_class) + 1)

  row = Int(min(before, @last_class))
  column = Int(min(after, @last_class))
  @cells[row * (Int(@last_class) + 1) + column]
}

fn RuleOrder.last_distinct_class(self) -> Class {
  claim @is_level_from(result)

  var last = max(last_change(@marks.classes), last_change(@marks.follow))
  for rule in @list {
    for step in rule.left { last = max(last, last_change(step.classes)) }
    for step in rule.right { last = max(last, last_change(step.classes)) }
  }

  last
}

// The class from which on the set either has them all or has none.
fn last_change(set: ClassSet) -> Class {
  claim is_level_from(set, result)

  var class: Class = 255
  while class > 0 and set[class - 1] == set[255] { class -= 1 }
  class
}

fn RuleOrder.cell(self, before: Class, after: Class) -> Cell {
  claim @is_cell_for(result, before, after)

  var checks = List<Size>()
  last = @list.size - 1
  for rule in 0..last {
    match (@outlook(rule, :left, before), @outlook(rule, :right, after)) {
      (:no, _) | (_, :no) => {}
      (:yes, :yes) => return Cell { checks, rule, verdict: @list[rule].verdict }
      else => checks.push(rule)
    }
  }

  Cell { checks, rule: last, verdict: @list[last].verdict }
}

// Judges one side of a rule by the symbol that's nearest to the gap.
fn RuleOrder.outlook(self, rule: Size, side: Side, nearest: Class) -> Outlook {
  require rule < @list.size
  claim result == @side_outlook(rule, side, 0, nearest)

  steps = @list[rule].steps(side)
  for index, step in steps {
    if @hides(rule, nearest) { return :depends }
    if step.classes[nearest] {
      return if index == steps.size - 1 and step.kind is :one_symbol { :yes } else { :depends }
    }

    // If the step takes a run, then that's empty.
    if step.kind is :one_symbol or not step.accepts_count(0) { return :no }
  }

  :yes
}
