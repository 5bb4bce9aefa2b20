// What firm rules keep together under a limit. The rule for marks is one of them.
import boundaries { Rule, RuleError, Rules, Verdict, count_of, edge, none_of, one_of, skip }
import ./helpers/classifiers { flag_or_low_byte }
import ./helpers/common_rules { accents, flag, pairs_of }
import ./helpers/parts { as_text, both_ways, part_sizes }

test "a firm rule has to say must not" {
  expect Rules([Rule("it", [], :must_not, []).firm()], :may) succeeds

  rule = Rule("it", [], each(Verdict.may, Verdict.must), []).firm()
  expect Rules([Rule("fine", [], :may, []), rule], :must_not) fails :firm_boundary("it")
  expect "{RuleError.firm_boundary("it")}" == `"it" is firm, so it has to say must not`
}

test "a part ends early to keep a mark with what it follows" {
  rules = Rules([accents()], :must_not)
  expect both_ways(rules, "abc^de^~f", 3) == "ab|c^d|e^~|f"
}

test "a symbol and its marks come out together, even over the limit" {
  rules = Rules([accents()], :must_not)
  expect both_ways(rules, "ab^~^cde^^", 2) == "a|b^~^|cd|e^^"

  acute = Rules([Rule.marks("acute", [flag_or_low_byte('\u{301}')])], :must_not)
  expect as_text(acute, "cafe\u{301}s", 4) == "caf|e\u{301}s"
  expect as_text(acute, "e\u{301}s", 2) == "e\u{301}|s"
}

test "the rule for marks is firm whether or not I say so, however long the part gets" {
  acute = Rule.marks("acute", [flag_or_low_byte('\u{301}')])
  rules = Rules([each(acute, acute.firm())], :must_not)
  expect part_sizes(rules, "e" + "\u{301}".repeat(200), 255) == [401]
}

test "a mark that isn't attached can begin a part" {
  expect both_ways(Rules([accents()], :must_not), "^~/^~a", 1) == "^~|/|^~|a"
}

test "a flag is never cut in half if its rule is firm" {
  expect both_ways(Rules([flag().firm()], :may), "aFFFFFb", 1) == "a|FF|FF|F|b"
  expect both_ways(Rules([flag().firm()], :must_not), "abFFFFFc", 3) == "ab|FF|FFF|c"
  expect both_ways(Rules([accents(), flag().firm()], :may), "F^FF^^FF", 2) == "F^F|F^^F|F"
}

// The two wordings of the rule for flags: with just the count, and as Unicode has it.
fn either_flag_rule() -> Rule {
  odd = count_of(:only("F"), size: 2, remainder: 1)
  each(flag(), Rule("flag", [none_of("F").or_edge(), odd], :must_not, [one_of("F")]))
}

test "a firm rule keeps flags whole, however it's worded" {
  rules = Rules([either_flag_rule().firm()], :must_not)
  expect part_sizes(rules, "🇫🇷".repeat(32), 255) == [248, 8]
  expect as_text(rules, "🇫🇷🇯🇵", 7) == "🇫🇷|🇯🇵"
}

test "pairs are only kept whole if their rule is firm" {
  hex = pairs_of("hex", "0123456789abcdef")
  expect both_ways(Rules([hex], :must_not), "c0ffee", 3) == "c0f|fee"
  expect both_ways(Rules([hex.firm()], :must_not), "c0ffee", 3) == "c0|ff|ee"
}

test "pairs that overlap only go over the limit if their rules are firm" {
  pairs = [pairs_of("hex", "0123456789abcdef"), pairs_of("digits", "0123456789")]
  text = "a" + "1".repeat(299)
  expect both_ways(Rules(pairs, :must_not), text, 255) == "{text[..255]}|{"1".repeat(45)}"
  expect both_ways(Rules(pairs.map(rule => rule.firm()), :must_not), text, 255) == text
}

fn accent_and_line_end() -> List<Rule> {
  [
    Rule("accent", [], :must_not, [one_of([flag_or_low_byte('\u{301}')])]),
    Rule("line end", [one_of("\r")], :must_not, [one_of("\n")]),
  ]
}

test "firm rules keep an accent on, and a line end whole" {
  rules = Rules(accent_and_line_end().map(rule => rule.firm()), :must_not)
  expect as_text(rules, "cafe\u{301}s", 4) == "caf|e\u{301}s"
  expect both_ways(rules, "abc\r\n", 4) == "abc|\r\n"
}

test "a limit cuts flags, accents and line ends if their rules aren't firm" {
  flags = Rules([either_flag_rule()], :must_not)
  expect both_ways(flags, "FFFF", 1) == "F|F|F|F"
  expect part_sizes(flags, "🇫🇷".repeat(32), 255) == [252, 4]
  expect as_text(flags, "🇫🇷🇯🇵", 7) == "🇫|🇷|🇯|🇵"

  others = Rules(accent_and_line_end(), :must_not)
  expect as_text(others, "cafe\u{301}s", 4) == "cafe|\u{301}s"
  expect both_ways(others, "abc\r\n", 4) == "abc\r|\n"
}

test "a firm rule can keep the last symbol from being a part by itself" {
  last = Rule("last", [], :must_not, [none_of([]), edge()])
  expect both_ways(Rules([last.firm()], :must_not), "abcdefg", 3) == "abc|de|fg"
  expect both_ways(Rules([last], :must_not), "abcdefg", 3) == "abc|def|g"
}

test "a firm rule only sees through marks if it comes after the rule for them" {
  firm = Rule("bc", [one_of("b")], :must_not, [one_of("c")]).firm()
  expect both_ways(Rules([accents(), firm], :must_not), "ab^cd", 2) == "a|b^c|d"
  expect both_ways(Rules([firm, accents()], :must_not), "ab^cd", 2) == "a|b^|cd"
}

test "a firm rule holds where an earlier one decides the gap, unless that makes a boundary" {
  bc = Rule("bc", [one_of("b")], :must_not, [one_of("c")]).firm()
  (earlier, firm, text, limit, parts) = each(
    (Rule("after a", [one_of("a")], :must_not, []), accents(), "a^~b", 1, "a^~|b"),
    (Rule("after a", [one_of("a")], :may, []), accents(), "a^~b", 1, "a|^~|b"),
    (Rule("any", [], :must_not, []), flag().firm(), "FFFF", 1, "FF|FF"),
    (Rule("any", [], :may, []), flag().firm(), "FFFF", 1, "F|F|F|F"),
    (Rule("any", [], :must_not, []), bc, "abcd", 2, "a|bc|d"),
    (Rule("after b", [one_of("b")], :may, []), bc, "abcd", 2, "ab|cd"),
  )
  expect both_ways(Rules([earlier, firm], :must_not), text, limit) == parts
}

test "long runs of marks take linear time under a limit" {
  text = ("a" + "^".repeat(100_000)).repeat(4)
  (limit, count) = each((1, 4), (200_001, 4), (200_002, 2))
  expect Rules([accents()], :must_not).split_text_within(text, flag_or_low_byte, limit).size
    == count
}

test "a long row of flags with marks takes linear time under a limit" {
  rules = Rules([accents(), flag().firm()], :must_not)
  (limit, count) = each((1, 100_000), (200_003, 2))
  expect rules.split_text_within("F^".repeat(200_000), flag_or_low_byte, limit).size == count
}

test "a million flags take linear time under a limit, however their firm rule is worded" {
  rules = Rules([either_flag_rule().firm()], :must_not)
  parts = rules.split_text_within("🇫🇷".repeat(1_000_000), flag_or_low_byte, 7)
  expect parts.size == 1_000_000 and parts.all(part => part == "🇫🇷")
}

test "a firm rule reads a long run on either side in linear time, even if it decides no gap" {
  any_gap = Rule("any", [], :must_not, [])
  odd = count_of(:only(" "), size: 2, remainder: 1)
  (rule, count) = each(
    (Rule("open", [one_of("("), skip(" ")], :must_not, []), 1),
    (Rule("close", [], :must_not, [skip(" "), one_of(")")]), 1),
    (Rule("odd before", [odd], :must_not, []), 100_002),
    (Rule("odd after", [], :must_not, [odd]), 100_002),
  )
  text = "({" ".repeat(200_000)})"
  expect part_sizes(Rules([any_gap, rule.firm()], :may), text, 1).size == count
}
