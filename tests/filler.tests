import boundaries { Rule, RuleError, Rules, edge, none_of, one_of, skip, skip_all_but }
import ./helpers/compiling { compiled_step }
import ./helpers/model { Few, PlainCount, PlainStep, PlainSteps, is_starved }
import ./helpers/sketch { sketch }

test "filler on the left may be any length, or missing" {
  rule = Rule("after a bracket", [one_of("("), skip(" ")], :must_not, [])
  expect sketch(Rules([rule], :may), "(a(   b c") == "(a|(   b| |c"
}

test "filler on the right may be any length, or missing" {
  rule = Rule("before a stop", [], :must_not, [skip(" "), one_of(".")])
  expect sketch(Rules([rule], :may), "a.b   .c d ") == "a.|b   .|c| |d| "
}

test "one kind of filler can follow another" {
  rule = Rule("sentence", [one_of("."), skip(")"), skip(" ")], :must, [none_of(") ")])
  expect sketch(Rules([rule], :must_not), "a.))  b. )c.d") == "a.))  !b. )c.!d"
}

test "filler can run up to an edge" {
  indent = Rule("indent", [edge(), skip(" ")], :must_not, [])
  trailing = Rule("trailing", [], :must_not, [skip(" "), edge()])
  expect sketch(Rules([indent, trailing], :may), "  a b  ") == "  a| |b  "
}

test "filler is still filler after `or_edge`" {
  spaces = each(skip(" "), skip_all_but("(abc")).or_edge()
  rule = Rule("after a bracket", [one_of("("), spaces], :must_not, [])
  expect sketch(Rules([rule], :may), "(a(   b c") == "(a|(   b| |c"
}

test "skipping never gives a symbol back" {
  rule = Rule("then not x", [], :may, [skip(" "), none_of("x")])
  expect sketch(Rules([rule], :must_not), "a  x y") == "a  x| |y"
}

test "a rule can ask which of some classes is nearest" {
  rule = Rule("in brackets", [one_of("["), skip_all_but("[]")], :must_not, [])
  expect sketch(Rules([rule], :may), "ab[cd]ef") == "a|b|[cd]|e|f"
}

test "for one or more spaces, the one has to be nearer to the gap than the filler" {
  wrong = Rule("wrong", [one_of("."), one_of(" "), skip(" ")], :must, [none_of(" ")])
  expect Rules([wrong], :must_not) fails :starved_step("wrong")
  expect "{RuleError.starved_step("wrong")}"
    == `"wrong" tests for symbols that a run nearer to the gap has already taken`

  right = Rule("right", [one_of("."), skip(" "), one_of(" ")], :must, [none_of(" ")])
  expect sketch(Rules([right], :must_not), "a.b. c.  d") == "a.b. !c.  !d"
}

test "a starved step is refused even if it could match an edge" {
  wrong = Rule("wrong", [], :must, [skip_all_but("a"), none_of("a").or_edge()])
  expect Rules([wrong], :must_not) fails :starved_step("wrong")

  right = Rule("right", [], :must, [skip_all_but("a"), edge()])
  expect sketch(Rules([right], :must_not), "bbabb") == "bba!b!b"
}

test "a step is starved across a run that can take nothing more" {
  outward = each([skip(" \t"), skip(" "), one_of("\t")], [skip_all_but(""), skip(""), none_of("")])
  expect Rules([Rule("it", [], :must, outward)], :may) fails :starved_step("it")
  expect Rules([Rule("it", outward.reversed(), :must, [])], :may) fails :starved_step("it")
}

test "a step isn't starved across a run if either has a class of its own" {
  wider_run = Rule("it", [], :must, [skip(" \t"), skip(" x"), one_of("\t")])
  expect sketch(Rules([wider_run], :must_not), "ax\t") == "a!x\t"

  wider_step = Rule("it", [], :must, [skip(" \t"), skip(" "), one_of("\tx")])
  expect Rules([wider_step], :must_not) succeeds
}

fn expect_the_models_refusal(left: [PlainStep], right: [PlainStep]) {
  rule = Rule("it", left.map(compiled_step), :must, right.map(compiled_step))
  if is_starved(left.reversed()) or is_starved(right) {
    expect Rules([rule], :may) fails :starved_step("it")
  } else {
    expect Rules([rule], :may) succeeds
  }
}

test "a rule is refused just when the model finds a starved step" (
  left: PlainSteps,
  right: PlainSteps,
) {
  expect_the_models_refusal(left, right)
}

// The classes of each run, and whether it counts them. Random steps seldom make such a row.
type Runs = List<(Few, Bool)> where 2 <= it.size <= 4

test "a rule with several runs in a row is refused just when the model finds a starved step" (
  nearer: PlainStep?,
  runs: Runs,
  wanted: Few,
) {
  var outward = List<PlainStep>()
  if nearer is some(step) { outward.push(step) }
  for (few, counts) in runs {
    even = PlainCount { counted: :only(few), size: 2, remainder: 0, passing: :only([]) }
    outward.push(if counts { :count(even) } else { :skip(few) })
  }

  outward.push(:one_of(wanted))
  expect_the_models_refusal([], outward)
  expect_the_models_refusal(outward.reversed(), [])
}
