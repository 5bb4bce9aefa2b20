import boundaries { Gap, Rule, RuleError, Rules, edge, one_of, skip }
import ./helpers/common_rules { accents }
import ./helpers/sketch { deciders, sketch }

fn in_word() -> Rule { Rule("word", [one_of("ab")], :must_not, [one_of("ab")]) }

test "a mark is part of what it follows" {
  rules = Rules([accents(), in_word()], :may)
  expect sketch(rules, "a^~b ^a") == "a^~b| ^|a"
  expect deciders(rules, "a^~b") == ["accent", "accent", "word"]
}

test "later rules see through marks at every step, on both sides" {
  rule = Rule("far", [one_of("x"), skip(" "), one_of("a")], :must, [one_of("b"), one_of("y")])
  expect sketch(Rules([accents(), rule], :must_not), "x^ ~ ^a^~b~~y") == "x^ ~ ^a^~!b~~y"
}

test "earlier rules see the marks, and can split before one" {
  tilde = Rule("tilde", [one_of("~")], :must, [])
  rules = Rules([tilde, in_word(), accents()], :may)
  expect sketch(rules, "ab^a~^b") == "ab^|a~!^|b"
}

test "later rules see through a mark even if an earlier rule splits before it" {
  before_mark = Rule("before a mark", [one_of("a")], :may, [one_of("^")])
  ab = Rule("ab", [one_of("a")], :must, [one_of("b")])
  rules = Rules([before_mark, accents(), ab], :must_not)
  expect rules.decide("a^b", 1) == Gap { at: 1, verdict: :may, rule: 0 }
  expect rules.decide("a^b", 2) == Gap { at: 2, verdict: :must, rule: 2 }
}

test "a mark with nothing to follow is a symbol, and takes marks itself" {
  lone = Rule("lone", [one_of("^")], :must, [])
  rules = Rules([accents(), lone], :may)
  expect sketch(rules, "^~a^/^~a/~^a") == "^~!a^|/|^~!a|/|~^|a"
}

test "unless there are exceptions, a mark can follow any class" {
  rules = Rules([Rule.marks("accent", "^")], :may)
  for class in 0..256 {
    expect rules.decide([u8(class), '^'], 1)?.verdict == :must_not
  }
}

test "marks at the end don't hide the edge" {
  last = Rule("last", [], :must, [one_of("a"), edge()])
  expect sketch(Rules([accents(), last], :must_not), "aa^a^~") == "aa^!a^~"
}

test "a second rule for marks is refused" {
  rules = [accents(), in_word(), Rule.marks("tone", "'")]
  expect Rules(rules, :may) fails :second_mark_rule("tone")
  expect "{RuleError.second_mark_rule("tone")}"
    == `only one rule can attach marks, and "tone" is a second`
}
