import boundaries { Gap, Rule, Rules, edge, none_of, one_of }
import ./helpers/compiling { compiled }
import ./helpers/generators { Symbol, classes_of }
import ./helpers/model { Grammar }
import ./helpers/sketch { deciders, sketch }

test "a gap must, may or must not be split" {
  rules = Rules(
    [
      Rule("after a stop", [one_of(".")], :must, []),
      Rule("inside a word", [one_of("ab")], :must_not, [one_of("ab")]),
    ],
    otherwise: :may,
  )

  expect sketch(rules, "ab.ba a") == "ab|.!ba| |a"
  expect deciders(rules, "ab.b") == ["inside a word", "otherwise", "after a stop"]
}

test "the first rule that matches decides, however specific a later one is" {
  wide = Rule("wide", [one_of("a")], :must_not, [])
  narrow = Rule("narrow", [one_of("x"), one_of("a")], :must, [one_of("b")])
  expect deciders(Rules([wide, narrow], :may), "xab") == ["otherwise", "wide"]
  expect deciders(Rules([narrow, wide], :may), "xabab")
    == ["otherwise", "narrow", "otherwise", "wide"]
}

test "two rules may have the same name, and their positions tell them apart" {
  rules = Rules([Rule("x", [one_of("a")], :must, []), Rule("x", [one_of("b")], :must, [])], :may)
  expect deciders(rules, "bac") == ["x", "x"]
  expect rules.boundaries("bac").map(gap => gap.rule) == [1, 0]
}

test "both sides are written in the order of the sequence" {
  rule = Rule("site", [one_of("a"), one_of("b")], :may, [one_of("c"), one_of("d")])
  expect sketch(Rules([rule], :must_not), "bacd abdc abcd abc") == "bacd abdc ab|cd abc"
}

test "an edge only matches a step that asks for it" {
  first = Rule("first", [edge(), one_of("a")], :must, [])
  inner = Rule("inner", [], :may, [one_of("b"), none_of("b")])
  expect sketch(Rules([first, inner], :must_not), "aabbab") == "a!ab|bab"

  last = Rule("last", [], :may, [one_of("b"), none_of("b").or_edge()])
  expect sketch(Rules([last], :must_not), "aabbab") == "aab|ba|b"
}

test "a rule with the edge next to the gap is accepted, and makes no boundary" {
  start = Rule("start", [edge()], :must, [])
  end = Rule("end", [], :must, [edge()])
  expect Rules([start, end], :must_not).boundaries("abc").is_empty()
}

test "there's no gap at an end, or beyond one" {
  rules = Rules([], :must)
  expect rules.decide("ab", 1) == Gap { at: 1, verdict: :must, rule: 0 }
  expect rules.decide("ab", each(Int.min_value(), -1, 0, 2, 3, Int.max_value())) is none
  expect rules.decide(each("", "a"), each(0, 1)) is none
}

test "each gap is decided as the model says" (grammar: Grammar, symbols: List<Symbol>) {
  rules = compiled(grammar)
  classes = classes_of(symbols)
  for gap in grammar.gaps(classes) { expect rules.decide(classes, gap.at) == gap }
}

test "a class that no rule names is still one of the others" {
  rules = Rules([Rule("other", [none_of([0, 1])], :must, [one_of([1])])], :may)
  other = u8(each(2, 3, 254, 255))
  expect rules.decide([other, 1], 1)?.verdict == :must
  expect rules.decide([other, other], 1)?.verdict == :may
}

test "the highest classes can be told apart" {
  rules = Rules([Rule("top", [one_of([255])], :must, [one_of([254])])], :may)
  expect rules.decide([255, 254], 1)?.verdict == :must
  expect rules.decide([254, 254], 1)?.verdict == :may
  expect rules.decide([255, 255], 1)?.verdict == :may
}
