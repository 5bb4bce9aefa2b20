// The step that counts the symbols in a run.
part of boundaries

// A set of classes, given by those that are in it or by those that are left out.
pub type Classes = only([Class]) | all_but([Class])

// What a step asks of its run. The size and remainder are as they were given, so they may be bad
// until `Rules.new` has accepted them.
type Count { classes: ClassSet, size: Int, remainder: Int }

// All the symbols in a row that are `counted` or `passing`, which may be none. It matches if the
// number that are `counted`, divided by `size`, leaves `remainder`. Like filler, it goes outward
// from the gap and never gives a symbol back.
pub fn count_of(counted: Classes, size: Int, remainder: Int, passing: Classes = :only([])) -> Step {
  claim every class: Class {
    result.classes[class] == (counted.has(class) or passing.has(class))
  }

  claim result.kind is :count(count)
    and count.size == size
    and count.remainder == remainder
    and every class: Class { count.classes[class] == counted.has(class) }

  count = Count { classes: counted.set(), size, remainder }
  Step { kind: :count(count), classes: union(count.classes, passing.set()), accepts_edge: true }
}

fn Classes.set(self) -> ClassSet {
  claim every class: Class { result[class] == @has(class) }

  match self {
    :only(classes) => set_of(classes)
    :all_but(classes) => set_without(classes)
  }
}

fn has_bad_count(steps: [Step]) -> Bool {
  claim result == any step in steps { step.has_bad_count() }

  steps.any(step => {
    step.kind is :count(count) and not (count.size >= 2 and 0 <= count.remainder < count.size)
  })
}

// Whether a step accepts a run in which it has counted this many. Filler accepts any.
fn Step.accepts_count(self, counted: Int) -> Bool {
  proved require not @has_bad_count()
  claim result == @allows(counted)

  :count(count) = @kind else return true
  counted % count.size == count.remainder
}

// Whether a step counts the symbol at this position.
inline fn RuleOrder.counts_symbol_at(
  self,
  rule: Size,
  step: Step,
  classes: [Class],
  position: Int,
) -> Bool {
  :count(count) = step.kind else return false
  class = classes.get(position) else return false
  count.classes[class] and not @is_hidden(rule, classes, position)
}

// How many symbols a step counts in a run. If that overlaps the last run that it counted, this only
// reads the symbols that are in one and not the other. It's inline since a call from `matches` was
// measured to slow down the rules that don't count.
inline fn RuleOrder.count_reusing_known_run(
  self,
  id: StepId,
  classes: [Class],
  run: Run,
  known: Run,
  edit work: ProofOnly<Work>,
) -> Int {
  require id.rule < @list.size, id.step < @list[id.rule].steps(id.side).size
  proved require 0 <= run.first <= run.last < classes.size
  proved require known.counted is none
    or (0 <= known.first <= known.last < classes.size and @has_its_count(id, classes, known))
  claim result == @counted_in_range(id, classes, run.first, run.last + 1)
  claim work.count - (old work).count
    == if known.counted is not none and run.overlaps(known) {
      (run.first - known.first).abs() + (run.last - known.last).abs()
    } else {
      run.last + 1 - run.first
    }

  if known.counted is some(counted) and run.overlaps(known) {
    counted
      + @count_by_reading(id, classes, run.first, known.first, edit work)
      + @count_by_reading(id, classes, known.last + 1, run.last + 1, edit work)
  } else {
    @count_by_reading(id, classes, run.first, run.last + 1, edit work)
  }
}

fn Run.overlaps(self, other: Run) -> Bool { @first <= other.last and other.first <= @last }

// How many symbols a step counts between two gaps. That's negated if `end` is before `start`.
fn RuleOrder.count_by_reading(
  self,
  id: StepId,
  classes: [Class],
  start: Int,
  end: Int,
  edit work: ProofOnly<Work>,
) -> Int {
  require id.rule < @list.size, id.step < @list[id.rule].steps(id.side).size
  proved require 0 <= start <= classes.size and 0 <= end <= classes.size
  claim result == @counted_in_range(id, classes, start, end)
  claim work.count - (old work).count == (end - start).abs()

  step = @step(id)
  var counted = 0
  for position in min(start, end)..max(start, end) {
    invariant counted == @counted_in_range(id, classes, min(start, end), position)
    invariant work.count - (old work).count == position - min(start, end)

    work = proof_only(work.plus(1))
    if @counts_symbol_at(id.rule, step, classes, position) { counted += 1 }
  }

  if start <= end { counted } else { -counted }
}
