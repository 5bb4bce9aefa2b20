import boundaries { Class, Rule, Rules, one_of, skip }
import ./model { Counting, Grammar, Stretches, stretched }

fn expect_scans_to_agree(grammar: Grammar, classes: [Class]) {
  rules = grammar.compiled()
  expected = grammar.boundaries(classes)
  expect rules.boundaries(classes) == expected
  expect rules.backward(classes).list() == expected.reversed()
}

test "scans through long runs find the model's boundaries" (
  grammar: Grammar,
  stretches: Stretches,
) {
  expect_scans_to_agree(grammar, stretched(stretches))
}

test "so do scans that count them" (counting: Counting, stretches: Stretches) {
  expect_scans_to_agree(counting.grammar(), stretched(stretches))
}

// In quadratic time, a run of this length would take the tests far past their time limit.
const long = 200_000

fn bracket_rules() -> Rules {
  Rules(
    [
      Rule.marks("mark", "^"),
      Rule("open", [one_of("("), skip(" ")], :must_not, []),
      Rule("close", [], :must_not, [skip(" "), one_of(")")]),
    ],
    otherwise: :may,
  )
}

test "a long run of filler takes linear time" {
  rules = bracket_rules()
  spaces = " ".repeat(long)
  (text, count) = each(("({spaces}a", 0), ("a{spaces})", 0), ("a{spaces}a", long + 1))
  expect rules.forward(text).count() == count
  expect rules.backward(text).count() == count
}

// The proofs count the work of one scan, so they wouldn't notice a call that began one at each gap.
test "so does every other call that crosses one" {
  rules = bracket_rules()
  spaces = " ".repeat(long)
  text = each("({spaces}a", "a{spaces})")
  expect rules.boundaries(text).is_empty()
  expect rules.next(text, 0) is none and rules.previous(text, text.size) is none
  expect rules.text_boundaries(text, own_class).is_empty()
  expect rules.split_text(text, own_class).size == 1
  expect rules.split(text.char_list(), own_class).size == 1
}

test "so does a long run of marks that's beyond the filler" {
  rules = bracket_rules()
  text = "(" + "^".repeat(long) + " ".repeat(long) + "ab"
  expect rules.forward(text).map(gap => gap.at) == [text.size - 1]
  expect rules.backward(text).map(gap => gap.at) == [text.size - 1]
}

// Each trim of such a stream reads back through the whole run, and can drop none of it.
test "so does a run that a stream has to keep" {
  var stream = Rules(
    [Rule.marks("mark", "^"), Rule("open", [one_of("("), skip(" ")], :must, [one_of("a")])],
    :must_not,
  ).stream()
  filler = each(" ", "^")
  size = 5 * long
  expect stream.push("(").is_empty()
  for _ in 0..size { expect stream.push(filler).is_empty() }
  expect stream.push("a").map(gap => gap.at) == [size + 1]
}

test "so does finishing a stream that has held a whole run back" {
  var stream = bracket_rules().stream()
  expect stream.push(" ".repeat(long)).is_empty()
  expect stream.finish().size == long - 1
}

test "a jump reads no further than its rules reach, so many of them take linear time too" {
  rules = bracket_rules()
  text = "a ".repeat(long / 2)
  for at in 1..long - 1 {
    expect rules.decide(text, at)?.verdict == :may
    expect rules.next(text, at)?.at == at + 1 and rules.previous(text, at + 1)?.at == at
  }
}

fn own_class(char: Char) -> Class { u8(Int(char)) }

test "so does cutting a long text into many pieces" {
  rules = bracket_rules()
  text = "é ".repeat(long / 2)
  expect rules.split_text(text, own_class).size == long
  expect rules.split(text.char_list(), own_class).size == long
}
