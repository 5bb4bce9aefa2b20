// Splits with a limit. The examples of firm rules are in firm.tests.
import boundaries { BadLimit, Class, Rule, Rules, one_of }
import ./helpers/classifiers { characters, class_of_character, flag_or_low_byte, next_in_turn }
import ./helpers/common_rules { fields }
import ./helpers/compiling { compiled, compiled_step }
import ./helpers/generators { Stretches, Symbol, classes_of, stretched, with_flags }
import ./helpers/model { Few, Grammar, PlainCount, PlainStep }
import ./helpers/parts { as_sequence, as_text, both_ways }

fn lowercase_words() -> Rules {
  letter = one_of("abcdefghijklmnopqrstuvwxyz")
  Rules([Rule("word", [letter], :must_not, [letter])], otherwise: :may)
}

fn no_rules() -> Rules { Rules([], otherwise: :must_not) }

test "a piece that's over the limit is cut into parts, and one that fits is left" {
  expect both_ways(lowercase_words(), "a abcdefghij abcd", 4) == "a| |abcd|efgh|ij| |abcd"
}

test "short pieces are never joined, whatever the limit" {
  expect both_ways(lowercase_words(), "ab c", 1) == "a|b| |c"
  expect both_ways(lowercase_words(), "ab c", each(2, Int.max_value())) == "ab| |c"
  expect lowercase_words().split_text("ab c", flag_or_low_byte).join("|") == "ab| |c"
}

test "each piece starts afresh, and the boundaries stay as they were" {
  rules = Rules([Rule("space", [one_of(" ")], :may, [])], otherwise: :must_not)
  expect both_ways(rules, "abcd efgh i", 3) == "abc|d |efg|h |i"
  expect rules.boundaries("abcd efgh i").map(gap => gap.at) == [5, 10]
}

test "a sequence's limit counts symbols" { expect as_sequence(no_rules(), "aßß€b", 4) == "aßß€|b" }

test "a character that's over the limit comes out by itself" {
  expect as_text(no_rules(), "a€€bcd", 2) == "a|€|€|bc|d"
}

test "a limit cuts up a quoted field" {
  expect both_ways(fields(), `a,"b,cde",f`, 3) == `a,|"b,|cde|",|f`
}

test "any count gives way to a limit if its rule isn't firm" (
  count: PlainCount,
  right: PlainStep,
  stretches: Stretches,
) {
  rule = Rule("not firm", [compiled_step(:count(count))], :must_not, [compiled_step(right)])
  classes = stretched(stretches)
  parts = Rules([rule], :must_not).split_within(classes, class => class, 1)
  expect parts.size == classes.size and parts.all(part => part.size == 1)
}

test "empty input has no parts" {
  expect lowercase_words().split_within(List<Char>(), flag_or_low_byte, 1).is_empty()
  expect lowercase_words().split_text_within("", flag_or_low_byte, 1).is_empty()
}

test "a limit below 1 is refused, even for empty input" {
  limit = each(0, -1, Int.min_value())
  text = each("ab", "")
  expect as_sequence(lowercase_words(), text, limit) fails BadLimit(refused)
    and refused.limit == limit
  expect as_text(lowercase_words(), text, limit) fails BadLimit(refused_too)
    and refused_too.limit == limit
}

test "a limit's refusal says what's wrong" {
  expect "{BadLimit { limit: -1 }}" == "a limit has to be 1 or more, and not -1"
}

type SmallLimit = Int where 1 <= it <= 9

// Cuts a list so that a part ends at each of these positions.
fn ending_at<T: Copy>(items: [T], ends: [Int]) -> List<List<T>> {
  List.filled_by(ends.size, i => copy items[if i == 0 { 0 } else { ends[i - 1] }..ends[i]])
}

fn expect_the_models_parts(grammar: Grammar, classes: [Class], limit: Int) {
  rules = compiled(grammar)
  ends = grammar.part_ends(classes, classes.map(_ => 1), limit)
  parts = rules.split_within(classes, class => class, limit)
  expect parts.map(part => copy part) == ending_at(classes, ends)

  chars = classes.map(class => characters[class])
  text_ends = grammar.part_ends(classes, chars.map(char => Int(char.utf8_size())), limit)
  text = chars.map(char => "{char}").join("")
  texts = rules.split_text_within(text, class_of_character, limit)
  expect texts.map(part => part.char_list()) == ending_at(chars, text_ends)
}

test "a split has the model's parts" (grammar: Grammar, symbols: List<Symbol>, limit: SmallLimit) {
  set_time_limit(120s)
  expect_the_models_parts(grammar, classes_of(symbols), limit)
}

test "long runs have the model's parts" (
  grammar: Grammar,
  stretches: Stretches,
  limit: SmallLimit,
) {
  expect_the_models_parts(grammar, stretched(stretches), limit)
}

test "rows of flags have the model's parts" (
  grammar: Grammar,
  letters: Few,
  is_early: Bool,
  is_firm: Bool,
  stretches: Stretches,
  limit: SmallLimit,
) {
  expect_the_models_parts(
    with_flags(grammar, letters, is_early, is_firm),
    stretched(stretches),
    limit,
  )
}

// The proofs only cover a `class_of` that has no state.
test "each symbol is classified once, in order, unless the limit is refused" (text: Text) {
  limit = each(0, 3)
  var by_sequence = List<Char>(), by_text = List<Char>()
  chars = text.char_list()
  _ = lowercase_words()
    .split_within(chars, char => next_in_turn(edit by_sequence, char), limit) catch _ {}
  _ = lowercase_words()
    .split_text_within(text, char => next_in_turn(edit by_text, char), limit) catch _ {}
  expect by_sequence == chars.first_items(if limit == 0 { 0 } else { chars.size })
  expect by_text == by_sequence
}

test "a huge piece takes linear time, whatever the limit" {
  text = "a".repeat(2_000_000)
  (limit, count, last_size) = each((3, 666_667, 2), (1_000_000, 2, 1_000_000))
  texts = lowercase_words().split_text_within(text, flag_or_low_byte, limit)
  expect texts.size == count and texts[count - 1] == "a".repeat(last_size)

  parts = lowercase_words().split_within(text.bytes, byte => byte, limit)
  expect parts.size == count and parts[count - 1].size == last_size
}

test "many small pieces take linear time under a huge limit" {
  text = "a ".repeat(100_000)
  expect lowercase_words().split_text_within(text, flag_or_low_byte, Int.max_value()).size
    == text.size
}
