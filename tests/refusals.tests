// Which fault is reported when there are several. Each fault by itself is tested with its subject.
import boundaries { Rule, RuleError, Rules, Verdict, count_of, one_of, skip }

test "a rule with a bad count and a starved step is refused for its count" {
  rule = Rule("it", [], :must, [count_of(:only("x"), 1, 0), one_of("x")])
  expect Rules([rule], :may) fails :bad_count("it")
}

test "a bad count or starved step is reported before a firm boundary, unless it's a later rule's" {
  verdict = each(Verdict.may, Verdict.must)
  (step, fault) = each(
    (count_of(:only("x"), size: 1, remainder: 0), RuleError.bad_count("it")),
    (one_of("x"), RuleError.starved_step("it")),
  )
  faulty = Rule("it", [], verdict, [skip("x"), step]).firm()
  expect Rules([faulty], :must_not) fails RuleError(reported) and reported == fault

  first = Rule("first", [], verdict, []).firm()
  expect Rules([first, faulty], :must_not) fails :firm_boundary("first")
}

test "of several faulty rules, the first is named, with its own fault" {
  var faulty: List<(Rule, RuleError)> = [
    (Rule("starved", [], :must, [skip("x"), one_of("x")]), :starved_step("starved")),
    (Rule("count", [], :must, [count_of(:only("x"), size: 1, remainder: 0)]), :bad_count("count")),
    (Rule.marks("tone", "'"), :second_mark_rule("tone")),
  ]

  // This tries all six orders.
  (first, fault) = faulty.remove(each(0..3))
  (second, _) = faulty.remove(each(0..2))
  (third, _) = faulty.remove(0)
  rules = [Rule.marks("accent", "^"), first, second, third]
  expect Rules(rules, :must_not) fails RuleError(reported) and reported == fault
}
