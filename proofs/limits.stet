// Laws about splits with a limit: first where they never cut, and then when a part fits. The lemmas
// come last. The claims on the splits themselves are in parts/limits.stet.
part of boundaries

// Where the written steps of a firm rule match, a part only ends at a boundary.
pub proof fn no_limit_cuts_where_a_firm_rule_matches(
  written: [Rule],
  index: Size,
  name: Str,
  left: [Step],
  right: [Step],
  otherwise: Verdict,
  classes: [Class],
  at: Int,
  limit: Int,
) {
  require index < written.size and written[index] == Rule.new(name, left, :must_not, right).firm()
  require 0 < at < classes.size, steps_match(left.reversed(), right, written[..index], classes, at)
  claim if Rules.new(written, otherwise) returns rules
      and rules.split_within(classes, class => class, limit) returns parts
      and any part in 0..parts.size { total_size(parts[..part]) + parts[part].size == at } {
    rules.decide(classes, at) is some(gap) and gap.is_boundary() and gap.rule < index
  }

  if Rules.new(written, otherwise) returns rules
      and rules.split_within(classes, class => class, limit) returns parts {
    prove rules.order.list[index] == written[index]
    a_walk_follows_the_written_steps(
      rules.order,
      index,
      :left,
      left.reversed(),
      0,
      classes,
      at - 1,
      0,
    )
    a_walk_follows_the_written_steps(rules.order, index, :right, right, 0, classes, at, 0)
    prove rules.order.is_match(index, classes, at)
    prove classes.map(class => class) == classes
    prove rules.order.all_cuts(classes)[at] != :allowed
    prove are_parts(parts, rules.order.all_cuts(classes), limit)
  }
}

// No limit makes a part begin with an attached mark. Only a rule before the one for marks can.
pub proof fn no_limit_splits_a_mark_off(rules: Rules, classes: [Class], limit: Int, index: Size) {
  claim if rules.split_within(classes, class => class, limit) returns parts
      and index + 1 < parts.size {
    at = total_size(parts[..index + 1])
    if rules.order.is_attached(classes, at) {
      rules.decide(classes, at) is some(gap)
        and gap.is_boundary()
        and gap.rule < rules.order.mark_rule
    }
  }

  if rules.split_within(classes, class => class, limit) returns parts and index + 1 < parts.size {
    spec at = total_size(parts[..index + 1])
    prove at == total_size(parts[..index]) + parts[index].size
    if rules.order.is_attached(classes, at) { the_mark_rule_matches(rules.order, classes, at) }
  }
}

// If that rule is firm, no limit splits such a row anywhere else.
pub proof fn no_limit_cuts_a_flag_in_half(
  letters: [Class],
  classes: [Class],
  first: Int,
  at: Int,
  limit: Int,
) {
  require 0 <= first < at < classes.size, (at - first) % 2 == 1
  require every position in first..=at { letters.has(classes[position]) }
  require first == 0 or not letters.has(classes[first - 1])

  spec rule = flag_rule(letters).firm()
  claim if Rules.new([rule], :may) returns rules
      and rules.split_within(classes, class => class, limit) returns parts {
    every index in 0..parts.size { total_size(parts[..index]) + parts[index].size != at }
  }

  if Rules.new([rule], :may) returns rules
      and rules.split_within(classes, class => class, limit) returns parts {
    where_the_flag_rule_matches(rules.order, letters, classes, first, at)
    prove rules.order.all_cuts(classes)[at] == :forbidden
    prove are_parts(parts, rules.order.all_cuts(classes), limit)
  }
}

// A part is only over the limit if the steps of a firm rule match at each gap inside it.
pub proof fn only_firm_rules_take_a_part_over_the_limit(
  written: [Rule],
  otherwise: Verdict,
  classes: [Class],
  limit: Int,
  part: Size,
  at: Int,
) {
  require 0 < at < classes.size
  claim if Rules.new(written, otherwise) returns rules
      and rules.split_within(classes, class => class, limit) returns parts
      and is_in_a_long_part(parts, part, at, limit) {
    a_firm_rule_matches(written, classes, at)
  }

  if Rules.new(written, otherwise) returns rules
      and rules.split_within(classes, class => class, limit) returns parts
      and is_in_a_long_part(parts, part, at, limit) {
    prove rules.order.all_cuts(classes)[at] == :forbidden
    a_written_rule_joins(rules.order, written, classes, at)
  }
}

// Whether a gap is inside this part, and the part is over the limit.
spec fn is_in_a_long_part(parts: [[Class]], part: Size, at: Int, limit: Int) -> Bool {
  part < parts.size
    and parts[part].size > limit
    and 0 < at - total_size(parts[..part]) < parts[part].size
}

spec fn a_firm_rule_matches(written: [Rule], classes: [Class], at: Int) -> Bool {
  any index, rule in written {
    rule.is_firm and steps_match(rule.left, rule.right, written[..index], classes, at)
  }
}

// If no rule is firm, every part of a sequence fits.
pub proof fn every_part_fits(rules: Rules, classes: [Class], limit: Int) {
  require every rule in rules.order.list { not rule.is_firm }
  claim if rules.split_within(classes, class => class, limit) returns parts {
    every part in parts { part.size <= limit }
  }

  if rules.split_within(classes, class => class, limit) returns parts {
    spec cuts = rules.order.all_cuts(classes.map(class => class))
    prove every at in 0..=cuts.size { can_end_at(cuts, at) }
    prove every index, part in parts { part.size <= limit } by {
      a_part_fits_if_it_can(cuts, total_size(parts[..index]), part.size, limit, 1)
    }
  }
}

// So does every part of a text, if the limit has room for any character.
pub proof fn every_part_of_a_text_fits(rules: Rules, text: Str, limit: Int) {
  require every rule in rules.order.list { not rule.is_firm }
  require limit >= 4
  claim if rules.split_text_within(text, char => u8.wrap(Int(char)), limit) returns parts {
    every part in parts { part.size <= limit }
  }

  if rules.split_text_within(text, char => u8.wrap(Int(char)), limit) returns parts {
    spec by_character = rules.order.all_cuts(text.char_list().map(char => u8.wrap(Int(char))))
    spec cuts = all_cuts_by_byte(by_character, text)
    spec bytes = parts.map(part => part.bytes)
    a_text_can_be_cut_after_each_character(by_character, text)
    prove every index, part in parts { part.size <= limit } by {
      a_part_fits_if_it_can(cuts, total_size(bytes[..index]), bytes[index].size, limit, 4)
    }
  }
}

// Whether one of the rules before `end` is firm, and matches this gap.
spec fn RuleOrder.is_joined_by_one_before(self, end: Int, classes: [Class], at: Int) -> Bool {
  at > 0 and any index, rule in @list {
    index < end and rule.is_firm and @is_match(index, classes, at)
  }
}

spec fn can_end_within(cuts: [Cut], start: Int, distance: Int) -> Bool {
  any at in start + 1..=start + distance { can_end_at(cuts, at) }
}

proof fn a_part_fits_if_it_can(cuts: [Cut], start: Int, size: Int, limit: Int, shortest: Int) {
  require is_part(cuts, start, start + size, limit), shortest <= limit
  require can_end_within(cuts, start, shortest)
  claim size <= limit
}

proof fn a_text_can_be_cut_after_each_character(by_character: [Cut], text: Str) {
  require by_character.size == text.bytes.char_count()
  require every cut in by_character { cut != :forbidden }

  spec cuts = all_cuts_by_byte(by_character, text)
  claim every start in 0..text.size { can_end_within(cuts, start, 4) }

  prove every at in 0..=text.size { can_end_at(cuts, at) == text.is_boundary(at) }
  prove every start in 0..text.size { can_end_within(cuts, start, 4) } by {
    prove text.is_boundary(start + 1)
      or text.is_boundary(start + 2)
      or text.is_boundary(start + 3)
      or text.is_boundary(start + 4)
  }
}

proof fn a_written_rule_joins(order: RuleOrder, written: [Rule], classes: [Class], at: Int) {
  require order.list.size == written.size + 1, order.list[..written.size] == written
  require not order.list[written.size].is_firm, order.is_joined(classes, at)
  claim a_firm_rule_matches(written, classes, at)

  prove every index, rule in order.list {
    not (rule.is_firm and order.is_match(index, classes, at))
      or a_firm_rule_matches(written, classes, at)
  } by {
    if index < written.size {
      a_walk_follows_the_written_steps(order, index, :left, rule.left, 0, classes, at - 1, 0)
      a_walk_follows_the_written_steps(order, index, :right, rule.right, 0, classes, at, 0)
    }
  }
}
