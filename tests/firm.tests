import boundaries { Rule, RuleError, Rules, Verdict, count_of, one_of, skip }

test "a firm rule has to say must not" {
  expect Rules([Rule("it", [], :must_not, []).firm()], :may) succeeds

  rule = Rule("it", [], each(Verdict.may, Verdict.must), []).firm()
  expect Rules([Rule("fine", [], :may, []), rule], :must_not) fails :firm_boundary("it")
  expect "{RuleError.firm_boundary("it")}" == `"it" is firm, so it has to say must not`
}

test "its bad count or starved step is reported first, but not a later rule's" {
  verdict = each(Verdict.may, Verdict.must)
  (step, fault) = each(
    (count_of(:only("x"), size: 1, remainder: 0), RuleError.bad_count("it")),
    (one_of("x"), RuleError.starved_step("it")),
  )
  faulty = Rule("it", [], verdict, [skip("x"), step]).firm()
  expect Rules([faulty], :must_not) fails RuleError(reported) and reported == fault

  first = Rule("first", [], verdict, []).firm()
  expect Rules([first, faulty], :must_not) fails :firm_boundary("first")
}
