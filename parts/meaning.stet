// What the rules mean, as slow definitions that the claims are written in. None of this is
// compiled, and it knows nothing of the pair table or of remembered runs.
part of boundaries

spec fn Classes.has(self, class: Class) -> Bool {
  match self {
    :only(classes) => classes.has(class)
    :all_but(classes) => not classes.has(class)
  }
}

spec fn Step.is_filler(self) -> Bool { @kind is :filler }

spec fn Step.takes_a_run(self) -> Bool { @kind is :filler | :count(_) }

spec fn Step.has_bad_count(self) -> Bool {
  @kind is :count(count)
    and (count.size < 2 or count.remainder < 0 or count.remainder >= count.size)
}

spec fn Rule.has_bad_count(self) -> Bool {
  (any step in @left { step.has_bad_count() }) or any step in @right { step.has_bad_count() }
}

// Whether this number leaves the step's remainder, if it has one.
spec fn Step.allows(self, counted: Int) -> Bool {
  :count(count) = @kind else return true
  count.size > 0 and counted % count.size == count.remainder
}

// Whether this step is a run that takes all of another step's classes.
spec fn Step.takes_all_of(self, other: Step) -> Bool {
  @takes_a_run() and every class in 0..256 { not other.classes[class] or @classes[class] }
}

// Whether the steps between `run` and `end` are all runs, and `run` leaves nothing for them.
spec fn empties_up_to(outward: [Step], run: Int, end: Int) -> Bool {
  0 <= run < end <= outward.size and every between in run + 1..end {
    outward[between].takes_a_run() and outward[run].takes_all_of(outward[between])
  }
}

// Whether a step asks for one symbol, though an earlier run leaves nothing for it.
spec fn is_starved_at(outward: [Step], index: Int) -> Bool {
  0 <= index < outward.size
    and outward[index].kind is :one_symbol
    and (any class in 0..256 { outward[index].classes[class] })
    and any run in 0..index {
      outward[run].takes_all_of(outward[index]) and empties_up_to(outward, run, index)
    }
}

spec fn Rule.is_starved(self) -> Bool {
  (any index in 1..@left.size { is_starved_at(@left, index) })
    or any index in 1..@right.size { is_starved_at(@right, index) }
}

spec fn Rule.is_firm_boundary(self) -> Bool { @is_firm and @verdict is :must | :may }

spec fn ends_in_a_test(outward: [Step]) -> Bool {
  outward.is_empty() or not outward[outward.size - 1].is_filler()
}

// Whether `kept` has the written steps in order, apart from filler that has no step beyond it.
spec fn lacks_only_outer_filler(kept: [Step], outward: [Step]) -> Bool {
  kept.size <= outward.size and every index, step in outward {
    if index < kept.size { kept[index] == step } else { step.is_filler() }
  }
}

spec fn is_second_for_marks(rules: [Rule], index: Int) -> Bool {
  0 <= index < rules.size
    and rules[index].marks is not none
    and any earlier in 0..index { rules[earlier].marks is not none }
}

// Whether the symbol at this position is a mark that's part of what it follows.
spec fn RuleOrder.is_attached(self, classes: [Class], position: Int) -> Bool {
  0 < position < classes.size
    and @marks.classes[classes[position]]
    and @marks.follow[classes[position - 1]]
}

spec fn RuleOrder.steps_of(self, rule: Int, side: Side) -> [Step] {
  if rule < 0 or rule >= @list.size { return [] }
  if side is :left { @list[rule].left } else { @list[rule].right }
}

// Whether a step goes by a symbol, because that's in its run or a mark that its rule doesn't see.
spec fn RuleOrder.is_passed(
  self,
  rule: Int,
  side: Side,
  index: Int,
  classes: [Class],
  position: Int,
) -> Bool {
  steps = @steps_of(rule, side)
  0 <= index < steps.size
    and 0 <= position < classes.size
    and ((steps[index].takes_a_run() and steps[index].classes[classes[position]])
      or (rule > @mark_rule and @is_attached(classes, position)))
}

// Whether a step counts a symbol, because that's of a class that it counts and its rule sees it.
spec fn RuleOrder.is_counted(
  self,
  rule: Int,
  side: Side,
  index: Int,
  classes: [Class],
  position: Int,
) -> Bool {
  steps = @steps_of(rule, side)
  0 <= index < steps.size
    and 0 <= position < classes.size
    and steps[index].kind is :count(count)
    and count.classes[classes[position]]
    and not (rule > @mark_rule and @is_attached(classes, position))
}

// How one side of a rule turns out, and whether it reaches an edge on the way.
spec data Walk { is_match: Bool, runs_out: Bool }

// Follows a side's steps from `index` on, going outward from `position` a symbol at a time. The
// first of them has already counted `counted`.
spec fn RuleOrder.walk(
  self,
  rule: Int,
  side: Side,
  index: Int,
  classes: [Class],
  position: Int,
  counted: Int,
) -> Walk {
  decreases (max(@steps_of(rule, side).size - index, 0), symbols_ahead(side, classes, position))

  steps = @steps_of(rule, side)
  if index < 0 or index >= steps.size { return Walk { is_match: true, runs_out: false } }
  if position < 0 or position >= classes.size {
    return Walk {
      is_match: every rest in index..steps.size {
        steps[rest].accepts_edge and steps[rest].allows(if rest == index { counted } else { 0 })
      },
      runs_out: true,
    }
  }

  onward = if side is :left { position - 1 } else { position + 1 }
  if @is_passed(rule, side, index, classes, position) {
    more = Int(@is_counted(rule, side, index, classes, position))
    @walk(rule, side, index, classes, onward, counted + more)
  } else if steps[index].takes_a_run() and steps[index].allows(counted) {
    @walk(rule, side, index + 1, classes, position, 0)
  } else if steps[index].kind is :one_symbol and steps[index].classes[classes[position]] {
    @walk(rule, side, index + 1, classes, onward, 0)
  } else {
    Walk { is_match: false, runs_out: false }
  }
}

spec fn symbols_ahead(side: Side, classes: [Class], position: Int) -> Int {
  max(if side is :left { position + 1 } else { classes.size - position }, 0)
}

spec fn RuleOrder.is_match(self, rule: Int, classes: [Class], at: Int) -> Bool {
  @walk(rule, :left, 0, classes, at - 1, 0).is_match
    and @walk(rule, :right, 0, classes, at, 0).is_match
}

// The first rule from `rule` on that matches a gap. The last one always does.
spec fn RuleOrder.first_match(self, classes: [Class], at: Int, rule: Size) -> Size {
  claim rule <= result and (result < @list.size or result == rule)
  claim every earlier in rule..result { not @is_match(earlier, classes, at) }
  claim result >= @list.size - 1 or @is_match(result, classes, at)
  decreases max(@list.size - rule, 0)

  if rule >= @list.size - 1 or @is_match(rule, classes, at) { return rule }
  @first_match(classes, at, rule + 1)
}

// The one right answer for a gap.
spec fn RuleOrder.decision(self, classes: [Class], at: Size) -> Gap {
  rule = @first_match(classes, at, 0)
  Gap { at, verdict: @list[rule].verdict, rule }
}

spec fn RuleOrder.is_boundary(self, classes: [Class], at: Int) -> Bool {
  0 < at < classes.size and @list[@first_match(classes, at, 0)].verdict is :must | :may
}

// All the boundaries that are before `end`, in order.
spec fn RuleOrder.boundaries_before(self, classes: [Class], end: Int) -> [Gap] {
  decreases max(end, 0)

  if end <= 1 { return [] }
  earlier = @boundaries_before(classes, end - 1)
  if @is_boundary(classes, end - 1) and Size.of(end - 1) is some(at) {
    earlier + [@decision(classes, at)]
  } else {
    earlier
  }
}

// Whether `found` is the first boundary beyond `start` on one side, or none if there isn't one.
spec fn RuleOrder.is_nearest(self, found: Gap?, classes: [Class], start: Int, side: Side) -> Bool {
  gap = found else return match side {
    :left => every at in 1..start { not @is_boundary(classes, at) }
    :right => every at in start + 1..classes.size { not @is_boundary(classes, at) }
  }

  (if side is :left { gap.at < start } else { gap.at > start })
    and @is_boundary(classes, gap.at)
    and gap == @decision(classes, gap.at)
    and @has_none_between(classes, start, gap.at)
}

spec fn RuleOrder.has_none_between(self, classes: [Class], one: Int, other: Int) -> Bool {
  every at in min(one, other) + 1..max(one, other) { not @is_boundary(classes, at) }
}

spec fn Scan.is_over(self, rules: Rules, classes: [Class], toward: Side) -> Bool {
  @rules.order == rules.order and @classes == classes and @toward == toward
}

spec fn are_in_order(gaps: [Gap]) -> Bool {
  every i in 0..gaps.size {
    every j in 0..i { gaps[j].at < gaps[i].at }
  }
}

// Whether these are all the pieces that cutting at some gaps makes. Nothing has no pieces.
spec fn is_cut_at<T: Exact>(pieces: [[T]], whole: [T], gaps: [Gap]) -> Bool {
  pieces.size == (if whole.is_empty() { 0 } else { gaps.size + 1 })
    and every index, piece in pieces {
      start = start_of_piece(gaps, index, whole.size)
      end = start_of_piece(gaps, index + 1, whole.size)
      0 <= start <= end <= whole.size and identical(piece, whole[start..end])
    }
}

spec fn start_of_piece(gaps: [Gap], index: Int, size: Int) -> Int {
  if index <= 0 { 0 } else if index <= gaps.size { gaps[index - 1].at } else { size }
}

// Whether the gaps are in order, and each is between two of a text's characters.
spec fn can_cut_text_at(gaps: [Gap], text: Str) -> Bool {
  are_in_order(gaps) and every gap in gaps { 0 < gap.at < text.size and text.is_boundary(gap.at) }
}

// Whether these are the same gaps as `by_character`, with their positions in a text's bytes.
spec fn are_in_bytes(by_byte: [Gap], by_character: [Gap], text: [u8]) -> Bool {
  by_byte.size == by_character.size
    and every index, gap in by_byte { is_in_bytes(gap, by_character[index], text) }
}

spec fn is_in_bytes(by_byte: Gap, by_character: Gap, text: [u8]) -> Bool {
  by_byte.verdict == by_character.verdict
    and by_byte.rule == by_character.rule
    and by_byte.at <= text.size
    and text[..by_byte.at].char_count() == by_character.at
}

// Whether a firm rule matches the gap before this position.
spec fn RuleOrder.is_joined(self, classes: [Class], at: Int) -> Bool {
  0 < at < classes.size
    and any index, rule in @list { rule.is_firm and @is_match(index, classes, at) }
}

// What a split with a limit may do just before the symbol at this position.
spec fn RuleOrder.cut_at(self, classes: [Class], at: Int) -> Cut {
  if @is_boundary(classes, at) { return :required }
  if @is_joined(classes, at) { :forbidden } else { :allowed }
}

spec fn RuleOrder.all_cuts(self, classes: [Class]) -> [Cut] {
  range_list(0, classes.size).map(at => @cut_at(classes, at))
}

// The same before each of a text's bytes, given the cut before each of its characters.
spec fn all_cuts_by_byte(by_character: [Cut], text: Str) -> [Cut] {
  range_list(0, text.size).map(at => cut_at_byte(by_character, text, at))
}

spec fn cut_at_byte(by_character: [Cut], text: Str, at: Int) -> Cut {
  if not text.is_boundary(at) { return :forbidden }
  by_character.get(text.bytes[..at].char_count()) else :forbidden
}

spec fn can_end_at(cuts: [Cut], at: Int) -> Bool {
  at == cuts.size or (0 <= at < cuts.size and cuts[at] != :forbidden)
}

// Whether the part that begins at `start` should end at `end`.
spec fn is_part(cuts: [Cut], start: Int, end: Int, limit: Int) -> Bool {
  0 <= start < end
    and can_end_at(cuts, end)
    // It has no boundary in it.
    and (every at in start + 1..end { cuts[at] != :required })
    // It fits, or nothing shorter can be cut off.
    and (end - start <= limit or every at in start + 1..end { not can_end_at(cuts, at) })
    // It ends its piece, or nothing longer fits.
    and (end == cuts.size
      or cuts[end] == :required
      or every at in end + 1..=start + limit { not can_end_at(cuts, at) })
}

// Whether each of these parts ends where it should, when they're laid end to end.
spec fn are_parts<T: Exact>(parts: [[T]], cuts: [Cut], limit: Int) -> Bool {
  every index in 0..parts.size {
    start = total_size(parts[..index])
    is_part(cuts, start, start + parts[index].size, limit)
  }
}

spec fn total_size<T: Exact>(parts: [[T]]) -> Int { parts.sum(part => part.size) }

// The measure of some rules that limits on work are given in: how many there are, times one more
// than the most steps that any has on a side. It's three times that if any of them counts.
spec fn RuleOrder.weight(self) -> Int {
  opaque

  claim result >= @list.size * (longest_side(@list) + 1) >= @list.size >= 1

  @list.size * (longest_side(@list) + 1) * if @has_a_count() { 3 } else { 1 }
}

spec fn RuleOrder.has_a_count(self) -> Bool {
  any rule in @list {
    (any step in rule.left { step.kind is :count(_) })
      or any step in rule.right { step.kind is :count(_) }
  }
}

// The most work that finding the boundaries in this many symbols may take.
spec fn RuleOrder.work_limit(self, symbols: Int) -> Int { 10 * @weight() * (symbols + 1) }

spec fn longest_side(rules: [Rule]) -> Int {
  claim result >= 0
    and every rule in rules { rule.left.size <= result and rule.right.size <= result }
  decreases rules.size

  last = rules.last() else return 0
  max(longest_side(rules[..rules.size - 1]), max(last.left.size, last.right.size))
}

// Whether a rule's left side matches, and its right side wants a symbol that hasn't come.
spec fn RuleOrder.is_waiting(self, rule: Int, classes: [Class], at: Int) -> Bool {
  @walk(rule, :left, 0, classes, at - 1, 0).is_match
    and @walk(rule, :right, 0, classes, at, 0).runs_out
}

// Whether there's a gap here, and no rule that could decide it is waiting.
spec fn RuleOrder.is_final(self, classes: [Class], at: Int) -> Bool {
  0 < at < classes.size
    and every rule in 0..=@first_match(classes, at, 0) { not @is_waiting(rule, classes, at) }
}

// All the boundaries that a stream has returned.
spec fn Stream.output(self) -> [Gap] { @rules.order.boundaries_before(@input, @dropped + @at) }
