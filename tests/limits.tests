import boundaries { BadLimit, Class, Rule, Rules, Verdict, count_of, edge, none_of, one_of, skip }
import ./helpers/classifiers { characters, class_of_character, flag_or_low_byte, next_in_turn }
import ./helpers/common_rules { accents, fields, flag, pairs_of }
import ./helpers/compiling { compiled }
import ./helpers/generators { Stretches, Symbol, classes_of, stretched, with_flags }
import ./helpers/model { Few, Grammar }

fn lowercase_words() -> Rules {
  letter = one_of("abcdefghijklmnopqrstuvwxyz")
  Rules([Rule("word", [letter], :must_not, [letter])], otherwise: :may)
}

fn no_rules() -> Rules { Rules([], otherwise: :must_not) }

// Splits a text's characters as a sequence, and writes | at each cut.
fn as_sequence(rules: Rules, text: Str, limit: Int) -> Text {
  chars = text.char_list()
  parts = rules.split_within(chars, flag_or_low_byte, limit)
  parts.map(part => part.map(char => "{char}").join("")).join("|")
}

fn as_text(rules: Rules, text: Str, limit: Int) -> Text {
  rules.split_text_within(text, flag_or_low_byte, limit).join("|")
}

fn part_sizes(rules: Rules, text: Str, limit: Int) -> List<Int> {
  rules.split_text_within(text, flag_or_low_byte, limit).map(part => Int(part.size))
}

// For ASCII, where a text and a sequence have to give the same parts.
fn both_ways(rules: Rules, text: Str, limit: Int) -> Text {
  parts = as_text(rules, text, limit)
  expect as_sequence(rules, text, limit) == parts
  parts
}

test "a piece that's over the limit is cut into parts, and one that fits is left" {
  expect both_ways(lowercase_words(), "a abcdefghij abcd", 4) == "a| |abcd|efgh|ij| |abcd"
}

test "short pieces are never joined, whatever the limit" {
  expect both_ways(lowercase_words(), "ab c", 1) == "a|b| |c"
  expect both_ways(lowercase_words(), "ab c", each(2, Int.max_value())) == "ab| |c"
  expect lowercase_words().split_text("ab c", flag_or_low_byte).join("|") == "ab| |c"
}

test "each piece starts afresh, and the boundaries stay as they were" {
  rules = Rules([Rule("space", [one_of(" ")], :may, [])], otherwise: :must_not)
  expect both_ways(rules, "abcd efgh i", 3) == "abc|d |efg|h |i"
  expect rules.boundaries("abcd efgh i").map(gap => gap.at) == [5, 10]
}

test "a sequence's limit counts symbols" { expect as_sequence(no_rules(), "aßß€b", 4) == "aßß€|b" }

test "a character that's over the limit comes out by itself" {
  expect as_text(no_rules(), "a€€bcd", 2) == "a|€|€|bc|d"
}

test "a limit below 1 is refused, even for empty input" {
  limit = each(0, -1, Int.min_value())
  text = each("ab", "")
  expect as_sequence(lowercase_words(), text, limit) fails BadLimit(refused)
    and refused.limit == limit
  expect as_text(lowercase_words(), text, limit) fails BadLimit(refused_too)
    and refused_too.limit == limit
}

test "a refusal says what's wrong" {
  expect "{BadLimit { limit: -1 }}" == "a limit has to be 1 or more, and not -1"
}

test "empty input has no parts" {
  expect lowercase_words().split_within(List<Char>(), flag_or_low_byte, 1).is_empty()
  expect lowercase_words().split_text_within("", flag_or_low_byte, 1).is_empty()
}

test "a part ends early to keep a mark with what it follows" {
  rules = Rules([accents()], :must_not)
  expect both_ways(rules, "abc^de^~f", 3) == "ab|c^d|e^~|f"
}

test "a symbol and its marks come out together, even over the limit" {
  rules = Rules([accents()], :must_not)
  expect both_ways(rules, "ab^~^cde^^", 2) == "a|b^~^|cd|e^^"

  acute = Rules([Rule.marks("acute", [flag_or_low_byte('\u{301}')])], :must_not)
  expect as_text(acute, "cafe\u{301}s", 4) == "caf|e\u{301}s"
  expect as_text(acute, "e\u{301}s", 2) == "e\u{301}|s"
}

test "the rule for marks is firm whether or not I say so, however long the part gets" {
  acute = Rule.marks("acute", [flag_or_low_byte('\u{301}')])
  rules = Rules([each(acute, acute.firm())], :must_not)
  expect part_sizes(rules, "e" + "\u{301}".repeat(200), 255) == [401]
}

test "a mark that isn't attached can begin a part" {
  expect both_ways(Rules([accents()], :must_not), "^~/^~a", 1) == "^~|/|^~|a"
}

test "an earlier rule only lets a mark be split off by making a boundary" {
  (verdict, parts) = each((Verdict.may, "a|^~|b"), (Verdict.must_not, "a^~|b"))
  rules = Rules([Rule("after a", [one_of("a")], verdict, []), accents()], :must_not)
  expect both_ways(rules, "a^~b", 1) == parts
}

test "a flag is never cut in half if its rule is firm" {
  expect both_ways(Rules([flag().firm()], :may), "aFFFFFb", 1) == "a|FF|FF|F|b"
  expect both_ways(Rules([flag().firm()], :must_not), "abFFFFFc", 3) == "ab|FF|FFF|c"
  expect both_ways(Rules([accents(), flag().firm()], :may), "F^FF^^FF", 2) == "F^F|F^^F|F"
}

test "nor where an earlier rule decides the gap, unless that makes a boundary" {
  (verdict, parts) = each((Verdict.may, "F|F|F|F"), (Verdict.must_not, "FF|FF"))
  expect both_ways(Rules([Rule("any", [], verdict, []), flag().firm()], :may), "FFFF", 1) == parts
}

test "counts that aren't firm give way to a limit" {
  expect both_ways(fields(), `a,"b,cde",f`, 3) == `a,|"b,|cde|",|f`

  odd = count_of(:only("F"), size: 2, remainder: 1)
  (left, right) = each(
    (count_of(:only("F"), size: 3, remainder: 1), one_of("F")),
    (count_of(:only("F"), size: 2, remainder: 0), one_of("F")),
    (count_of(:only("F"), size: 2, remainder: 1, passing: :only("a")), one_of("F")),
    (odd, one_of("F")),
    (odd, one_of("Fa")),
    (odd, odd),
  )
  rules = Rules([Rule("not firm", [left], :must_not, [right])], :must_not)
  expect both_ways(rules, "FFFF", 1) == "F|F|F|F"
}

// The two wordings of the rule for flags: with just the count, and as Unicode has it.
fn either_flag_rule() -> Rule {
  odd = count_of(:only("F"), size: 2, remainder: 1)
  each(flag(), Rule("flag", [none_of("F").or_edge(), odd], :must_not, [one_of("F")]))
}

test "a firm rule keeps flags whole, however it's worded" {
  rules = Rules([either_flag_rule().firm()], :must_not)
  expect part_sizes(rules, "🇫🇷".repeat(32), 255) == [248, 8]
  expect as_text(rules, "🇫🇷🇯🇵", 7) == "🇫🇷|🇯🇵"
}

fn accent_and_line_end() -> List<Rule> {
  [
    Rule("accent", [], :must_not, [one_of([flag_or_low_byte('\u{301}')])]),
    Rule("line end", [one_of("\r")], :must_not, [one_of("\n")]),
  ]
}

test "firm rules keep an accent on, and a line end whole" {
  rules = Rules(accent_and_line_end().map(rule => rule.firm()), :must_not)
  expect as_text(rules, "cafe\u{301}s", 4) == "caf|e\u{301}s"
  expect both_ways(rules, "abc\r\n", 4) == "abc|\r\n"
}

test "a firm rule holds where an earlier one decides the gap, unless that makes a boundary" {
  (earlier, parts) = each(
    (Rule("any", [], :must_not, []), "a|bc|d"),
    (Rule("after b", [one_of("b")], :may, []), "ab|cd"),
  )
  firm = Rule("bc", [one_of("b")], :must_not, [one_of("c")]).firm()
  expect both_ways(Rules([earlier, firm], :must_not), "abcd", 2) == parts
}

test "a firm rule only sees through marks if it comes after the rule for them" {
  firm = Rule("bc", [one_of("b")], :must_not, [one_of("c")]).firm()
  expect both_ways(Rules([accents(), firm], :must_not), "ab^cd", 2) == "a|b^c|d"
  expect both_ways(Rules([firm, accents()], :must_not), "ab^cd", 2) == "a|b^|cd"
}

test "a firm rule can keep the last symbol from being a part by itself" {
  last = Rule("last", [], :must_not, [none_of([]), edge()])
  expect both_ways(Rules([last.firm()], :must_not), "abcdefg", 3) == "abc|de|fg"
  expect both_ways(Rules([last], :must_not), "abcdefg", 3) == "abc|def|g"
}

test "a limit overrides the same rules if they aren't firm" {
  flags = Rules([either_flag_rule()], :must_not)
  expect part_sizes(flags, "🇫🇷".repeat(32), 255) == [252, 4]
  expect as_text(flags, "🇫🇷🇯🇵", 7) == "🇫|🇷|🇯|🇵"

  others = Rules(accent_and_line_end(), :must_not)
  expect as_text(others, "cafe\u{301}s", 4) == "cafe|\u{301}s"
  expect both_ways(others, "abc\r\n", 4) == "abc\r|\n"
}

test "pairs are only kept whole if their rule is firm" {
  hex = pairs_of("hex", "0123456789abcdef")
  expect both_ways(Rules([hex], :must_not), "c0ffee", 3) == "c0f|fee"
  expect both_ways(Rules([hex.firm()], :must_not), "c0ffee", 3) == "c0|ff|ee"
}

test "pairs that overlap only go over the limit if their rules are firm" {
  pairs = [pairs_of("hex", "0123456789abcdef"), pairs_of("digits", "0123456789")]
  text = "a" + "1".repeat(299)
  expect both_ways(Rules(pairs, :must_not), text, 255) == "{text[..255]}|{"1".repeat(45)}"
  expect both_ways(Rules(pairs.map(rule => rule.firm()), :must_not), text, 255) == text
}

type SmallLimit = Int where 1 <= it <= 9

// Cuts a list so that a part ends at each of these positions.
fn ending_at<T: Copy>(items: [T], ends: [Int]) -> List<List<T>> {
  List.filled_by(ends.size, i => copy items[if i == 0 { 0 } else { ends[i - 1] }..ends[i]])
}

fn expect_the_models_parts(grammar: Grammar, classes: [Class], limit: Int) {
  rules = compiled(grammar)
  ends = grammar.part_ends(classes, classes.map(_ => 1), limit)
  parts = rules.split_within(classes, class => class, limit)
  expect parts.map(part => copy part) == ending_at(classes, ends)

  chars = classes.map(class => characters[class])
  text_ends = grammar.part_ends(classes, chars.map(char => Int(char.utf8_size())), limit)
  text = chars.map(char => "{char}").join("")
  texts = rules.split_text_within(text, class_of_character, limit)
  expect texts.map(part => part.char_list()) == ending_at(chars, text_ends)
}

test "the parts are the model's" (grammar: Grammar, symbols: List<Symbol>, limit: SmallLimit) {
  set_time_limit(120s)
  expect_the_models_parts(grammar, classes_of(symbols), limit)
}

test "so are those of long runs" (grammar: Grammar, stretches: Stretches, limit: SmallLimit) {
  expect_the_models_parts(grammar, stretched(stretches), limit)
}

test "so are those of flags" (
  grammar: Grammar,
  letters: Few,
  is_early: Bool,
  is_firm: Bool,
  stretches: Stretches,
  limit: SmallLimit,
) {
  expect_the_models_parts(
    with_flags(grammar, letters, is_early, is_firm),
    stretched(stretches),
    limit,
  )
}

// The proofs only cover a `class_of` that has no state.
test "each symbol is classified once, in order, unless the limit is refused" (text: Text) {
  limit = each(0, 3)
  var by_sequence = List<Char>(), by_text = List<Char>()
  chars = text.char_list()
  _ = lowercase_words()
    .split_within(chars, char => next_in_turn(edit by_sequence, char), limit) catch _ {}
  _ = lowercase_words()
    .split_text_within(text, char => next_in_turn(edit by_text, char), limit) catch _ {}
  expect by_sequence == chars.first_items(if limit == 0 { 0 } else { chars.size })
  expect by_text == by_sequence
}

test "a huge piece takes linear time, whatever the limit" {
  text = "a".repeat(2_000_000)
  (limit, count, last_size) = each((3, 666_667, 2), (1_000_000, 2, 1_000_000))
  texts = lowercase_words().split_text_within(text, flag_or_low_byte, limit)
  expect texts.size == count and texts[count - 1] == "a".repeat(last_size)

  parts = lowercase_words().split_within(text.bytes, byte => byte, limit)
  expect parts.size == count and parts[count - 1].size == last_size
}

test "so do many small pieces under a huge limit" {
  text = "a ".repeat(100_000)
  expect lowercase_words().split_text_within(text, flag_or_low_byte, Int.max_value()).size
    == text.size
}

test "so do long runs of marks" {
  text = ("a" + "^".repeat(100_000)).repeat(4)
  (limit, count) = each((1, 4), (200_001, 4), (200_002, 2))
  expect Rules([accents()], :must_not).split_text_within(text, flag_or_low_byte, limit).size
    == count
}

test "so does a long row of flags" {
  rules = Rules([accents(), flag().firm()], :must_not)
  (limit, count) = each((1, 100_000), (200_003, 2))
  expect rules.split_text_within("F^".repeat(200_000), flag_or_low_byte, limit).size == count
}

test "so do a million flags, however their firm rule is worded" {
  rules = Rules([either_flag_rule().firm()], :must_not)
  parts = rules.split_text_within("🇫🇷".repeat(1_000_000), flag_or_low_byte, 7)
  expect parts.size == 1_000_000 and parts.all(part => part == "🇫🇷")
}

test "so does a firm rule that reads a long run on either side, even if it decides no gap" {
  any_gap = Rule("any", [], :must_not, [])
  odd = count_of(:only(" "), size: 2, remainder: 1)
  (rule, count) = each(
    (Rule("open", [one_of("("), skip(" ")], :must_not, []), 1),
    (Rule("close", [], :must_not, [skip(" "), one_of(")")]), 1),
    (Rule("odd before", [odd], :must_not, []), 100_002),
    (Rule("odd after", [], :must_not, [odd]), 100_002),
  )
  text = "({" ".repeat(200_000)})"
  expect part_sizes(Rules([any_gap, rule.firm()], :may), text, 1).size == count
}
