import boundaries { BadLimit, Class, Rule, Rules, one_of }
import ./model { Grammar, Symbol, classes_of }

fn own_class(char: Char) -> Class { u8.wrap(Int(char)) }

fn words() -> Rules {
  letter = one_of("abcdefghijklmnopqrstuvwxyz")
  Rules([Rule("word", [letter], :must_not, [letter])], otherwise: :may)
}

fn no_rules() -> Rules { Rules([], otherwise: :must_not) }

// Splits a text's characters as a sequence, and writes | at each cut.
fn as_sequence(rules: Rules, text: Str, limit: Int) -> Text {
  chars = text.char_list()
  parts = rules.split_within(chars, own_class, limit)
  parts.map(part => part.map(char => "{char}").join("")).join("|")
}

test "a piece that's over the limit is cut into parts, and one that fits is left" {
  expect as_sequence(words(), "a abcdefghij abcd", 4) == "a| |abcd|efgh|ij| |abcd"
}

test "short pieces are never joined, whatever the limit" {
  expect as_sequence(words(), "ab c", 1) == "a|b| |c"
  expect as_sequence(words(), "ab c", each(2, Int.max_value())) == "ab| |c"
  expect words().split_text("ab c", own_class).join("|") == "ab| |c"
}

test "each piece starts afresh, and the boundaries stay as they were" {
  rules = Rules([Rule("space", [one_of(" ")], :may, [])], otherwise: :must_not)
  expect as_sequence(rules, "abcd efgh i", 3) == "abc|d |efg|h |i"
  expect rules.boundaries("abcd efgh i").map(gap => gap.at) == [5, 10]
}

test "a sequence's limit counts symbols" { expect as_sequence(no_rules(), "aßß€b", 4) == "aßß€|b" }

test "a limit below 1 is refused, even for empty input" {
  limit = each(0, -1, Int.min_value())
  text = each("ab", "")
  expect as_sequence(words(), text, limit) fails BadLimit(refused) and refused.limit == limit
}

test "a refusal says what's wrong" {
  expect "{BadLimit { limit: -1 }}" == "a limit has to be 1 or more, and not -1"
}

test "empty input has no parts" {
  expect words().split_within(List<Char>(), own_class, 1).is_empty()
}

type SmallLimit = Int where 1 <= it <= 9

// Cuts a list so that a part ends at each of these positions.
fn ending_at<T: Copy>(items: [T], ends: [Int]) -> List<List<T>> {
  List.filled_by(ends.size, i => copy items[if i == 0 { 0 } else { ends[i - 1] }..ends[i]])
}

test "the parts are the model's" (grammar: Grammar, symbols: List<Symbol>, limit: SmallLimit) {
  classes = classes_of(symbols)
  parts = grammar.compiled().split_within(classes, class => class, limit)
  expect parts.map(part => copy part) == ending_at(classes, grammar.part_ends(classes, limit))
}
