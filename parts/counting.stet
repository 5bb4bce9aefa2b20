// The step that counts the symbols in a run.
part of boundaries

// A set of classes, given by those that are in it or by those that are left out.
pub type Classes = only([Class]) | all_but([Class])

// What a step asks of its run. The size and remainder are as they were given, so they may be bad
// until `Rules.new` has accepted them.
type Count { classes: ClassSet, size: Int, remainder: Int }

// All the symbols in a row that are `counted` or `passing`, which may be none. It matches if the
// number that are `counted`, divided by `size`, leaves `remainder`. Like filler, it goes outward
// from the gap and never gives a symbol back.
pub fn count_of(counted: Classes, size: Int, remainder: Int, passing: Classes = :only([])) -> Step {
  claim result.skips and every class: Class {
    result.classes[class] == (counted.has(class) or passing.has(class))
  }

  claim result.count is some(count)
    and count.size == size
    and count.remainder == remainder
    and every class: Class { count.classes[class] == counted.has(class) }

  count = Count { classes: counted.set(), size, remainder }
  Step { classes: union(count.classes, passing.set()), skips: true, accepts_edge: true, count }
}

fn Classes.set(self) -> ClassSet {
  match self {
    :only(classes) => set_of(classes)
    :all_but(classes) => set_without(classes)
  }
}

fn has_bad_count(steps: [Step]) -> Bool {
  claim result == any step in steps { step.has_bad_count() }

  steps.any(step => {
    step.count is some(count) and not (count.size >= 2 and 0 <= count.remainder < count.size)
  })
}

// Whether a step accepts a run in which it has counted this many. Filler accepts any.
fn Step.accepts_count(self, counted: Int) -> Bool {
  proved require not @has_bad_count() and counted >= 0
  claim result == @allows(counted)

  count = @count else return true
  counted % count.size == count.remainder
}

// Whether a step counts the symbol at this position.
inline fn RuleOrder.counts(self, rule: Size, step: Step, classes: [Class], position: Int) -> Bool {
  count = step.count else return false
  class = classes.get(position) else return false
  count.classes[class] and not @is_hidden(rule, classes, position)
}

// The first position beyond a counting step's run, or none if the step doesn't match.
fn RuleOrder.past_count(
  self,
  place: Place,
  classes: [Class],
  start: Int,
  at: ProofOnly<Int>,
  edit trail: Trail,
) -> Int? {
  hint.no_inline()  // Inside `side_matches`, this would slow down the rules that don't count.
  end = @end_of_run(place, classes, start, at, edit trail)
  if end.position >= classes.size { trail.has_hit_end = true }
  if @step(place).accepts_count(end.counted) { end.position } else { none }
}

// How many symbols a step counts in a run. If that overlaps the last run that it counted, this only
// reads the symbols that are in one and not the other.
fn RuleOrder.count_run(
  self,
  place: Place,
  classes: [Class],
  run: Run,
  known: Run,
  edit work: ProofOnly<Work>,
) -> Int {
  if known.counted is some(counted) and run.first <= known.last and known.first <= run.last {
    counted
      + @count_between(place, classes, run.first, known.first, edit work)
      + @count_between(place, classes, known.last + 1, run.last + 1, edit work)
  } else {
    @count_between(place, classes, run.first, run.last + 1, edit work)
  }
}

// How many symbols a step counts between two gaps. That's negated if `end` is before `start`.
fn RuleOrder.count_between(
  self,
  place: Place,
  classes: [Class],
  start: Int,
  end: Int,
  edit work: ProofOnly<Work>,
) -> Int {
  step = @step(place)
  var counted = 0
  for position in min(start, end)..max(start, end) {
    work = proof_only(work.plus(1))
    if @counts(place.rule, step, classes, position) { counted += 1 }
  }

  if start <= end { counted } else { -counted }
}
