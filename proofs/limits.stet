// Lemmas about splits with a limit.
part of boundaries

// Whether one of the rules before `end` is firm, and matches this gap.
spec fn RuleOrder.is_joined_by_one_before(self, end: Int, classes: [Class], at: Int) -> Bool {
  at > 0 and any index, rule in @list {
    index < end and rule.is_firm and @is_match(index, classes, at)
  }
}

spec fn has_a_place_within(cuts: [Cut], start: Int, distance: Int) -> Bool {
  any at in start + 1..=start + distance { can_end_at(cuts, at) }
}

proof fn a_part_fits_if_it_can(cuts: [Cut], start: Int, size: Int, limit: Int, shortest: Int) {
  require is_part(cuts, start, start + size, limit), shortest <= limit
  require has_a_place_within(cuts, start, shortest)
  claim size <= limit
}

proof fn a_text_can_be_cut_after_each_character(by_character: [Cut], text: Str) {
  require by_character.size == text.bytes.char_count()
  require every cut in by_character { cut != :forbidden }

  spec cuts = all_cuts_by_byte(by_character, text)
  claim every start in 0..text.size { has_a_place_within(cuts, start, 4) }

  prove every at in 0..=text.size { can_end_at(cuts, at) == text.is_boundary(at) }
  prove every start in 0..text.size { has_a_place_within(cuts, start, 4) } by {
    prove text.is_boundary(start + 1)
      or text.is_boundary(start + 2)
      or text.is_boundary(start + 3)
      or text.is_boundary(start + 4)
  }
}

proof fn a_written_rule_joins(order: RuleOrder, written: [Rule], classes: [Class], at: Int) {
  require order.list.size == written.size + 1, order.list[..written.size] == written
  require not order.list[written.size].is_firm, order.is_joined(classes, at)
  claim a_firm_rule_matches(written, classes, at)

  prove every index, rule in order.list {
    not (rule.is_firm and order.is_match(index, classes, at))
      or a_firm_rule_matches(written, classes, at)
  } by {
    if index < written.size {
      a_walk_follows_the_written_steps(order, index, :left, rule.left, 0, classes, at - 1, 0)
      a_walk_follows_the_written_steps(order, index, :right, rule.right, 0, classes, at, 0)
    }
  }
}
