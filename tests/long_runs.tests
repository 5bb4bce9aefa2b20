import boundaries { Class, Gap, Rule, Rules, count_of, one_of, skip }
import ./helpers/classifiers { own_class }
import ./helpers/common_rules { fields, flag, thousands }
import ./helpers/compiling { compiled }
import ./helpers/generators { Counting, Stretches, stretched }
import ./helpers/model { Grammar }

fn expect_scans_to_agree(grammar: Grammar, classes: [Class]) {
  rules = compiled(grammar)
  expected = grammar.boundaries(classes)
  expect rules.boundaries(classes) == expected
  expect rules.backward(classes).list() == expected.reversed()
}

test "scans through long runs find the model's boundaries" (
  grammar: Grammar,
  stretches: Stretches,
) {
  expect_scans_to_agree(grammar, stretched(stretches))
}

test "scans that count long runs find the model's boundaries" (
  counting: Counting,
  stretches: Stretches,
) {
  expect_scans_to_agree(counting.grammar(), stretched(stretches))
}

// In quadratic time, a run of this length would take the tests far past their time limit.
const long = 200_000

fn bracket_rules() -> Rules {
  Rules(
    [
      Rule.marks("mark", "^"),
      Rule("open", [one_of("("), skip(" ")], :must_not, []),
      Rule("close", [], :must_not, [skip(" "), one_of(")")]),
    ],
    otherwise: :may,
  )
}

test "scans cross a long run of filler in linear time" {
  rules = bracket_rules()
  spaces = " ".repeat(long)
  (text, count) = each(("({spaces}a", 0), ("a{spaces})", 0), ("a{spaces}a", long + 1))
  expect rules.forward(text).count() == count
  expect rules.backward(text).count() == count
}

// The proofs count the work of one scan, so they wouldn't notice a call that began one at each gap.
test "searches and splits cross a long run of filler in linear time" {
  rules = bracket_rules()
  spaces = " ".repeat(long)
  text = each("({spaces}a", "a{spaces})")
  expect rules.boundaries(text).is_empty()
  expect rules.next(text, 0) is none and rules.previous(text, text.size) is none
  expect rules.text_boundaries(text, own_class).is_empty()
  expect rules.split_text(text, own_class).size == 1
  expect rules.split(text.char_list(), own_class).size == 1
}

test "a long run of marks that's beyond filler takes linear time" {
  rules = bracket_rules()
  text = "(" + "^".repeat(long) + " ".repeat(long) + "ab"
  expect rules.forward(text).map(gap => gap.at) == [text.size - 1]
  expect rules.backward(text).map(gap => gap.at) == [text.size - 1]
}

// Each trim of such a stream reads back through the whole run, and can drop none of it.
test "a long run that a stream has to keep takes linear time" {
  var stream = Rules(
    [Rule.marks("mark", "^"), Rule("open", [one_of("("), skip(" ")], :must, [one_of("a")])],
    :must_not,
  ).stream()
  filler = each(" ", "^")
  size = 5 * long
  expect stream.push("(").is_empty()
  for _ in 0..size { expect stream.push(filler).is_empty() }
  expect stream.push("a").map(gap => gap.at) == [size + 1]
}

test "finishing a stream that has held a whole run back takes linear time" {
  var stream = bracket_rules().stream()
  expect stream.push(" ".repeat(long)).is_empty()
  expect stream.finish().size == long - 1
}

test "a jump reads no further than its rules reach, so many jumps take linear time" {
  rules = bracket_rules()
  text = "a ".repeat(long / 2)
  for at in 1..long - 1 {
    expect rules.decide(text, at)?.verdict == :may
    expect rules.next(text, at)?.at == at + 1 and rules.previous(text, at + 1)?.at == at
  }
}

test "cutting a long text into many pieces takes linear time" {
  rules = bracket_rules()
  text = "é ".repeat(long / 2)
  expect rules.split_text(text, own_class).size == long
  expect rules.split(text.char_list(), own_class).size == long
}

// The boundaries' positions, once they've been found to be the same forward, backward and from a
// stream that's fed a symbol at a time.
fn positions_every_way(rules: Rules, classes: [Class]) -> List<Int> {
  gaps = rules.boundaries(classes)
  expect rules.backward(classes).list() == gaps.reversed()

  var stream = rules.stream(), found = List<Gap>()
  for class in classes { found.append(stream.push([class])) }
  expect found + stream.finish() == gaps
  gaps.map(gap => Int(gap.at))
}

test "a million flag letters with marks are paired exactly, in linear time" {
  rules = Rules([Rule.marks("mark", "^"), flag()], :may)
  expect positions_every_way(rules, "F^".repeat(1_000_000))
    == List.filled_by(499_999, index => 4 * index + 4)
}

test "a million digits are grouped exactly, in linear time" {
  expect positions_every_way(thousands(), "1".repeat(1_000_000))
    == List.filled_by(333_333, index => 3 * index + 1)
}

test "quotes are counted exactly from the start of a long text, in linear time" {
  expect positions_every_way(fields(), `"a,b",`.repeat(long / 5))
    == List.filled_by(long / 5 - 1, index => 6 * index + 6)
}

test "a count with a large group takes linear time, on either side" {
  count = count_of(:only("x"), size: long / 2, remainder: 7)
  (rule, expected) = each(
    (Rule("left", [count], :may, []), [7, long / 2 + 7]),
    (Rule("right", [], :may, [count]), [long / 2 - 7, long - 7]),
  )
  expect positions_every_way(Rules([rule], :must_not), "x".repeat(long)) == expected
}

test "a counted run that's beyond a long run of filler takes linear time" {
  even = count_of(:only("x"), size: 2, remainder: 0)
  rules = Rules([Rule("even", [even, skip(" ")], :must_not, [skip(" "), even])], :may)
  text = "x".repeat(long) + " ".repeat(long) + "x".repeat(long)
  gaps = positions_every_way(rules, text)
  expect gaps.size == long and gaps.all(at => at % 2 == 1 and not (long <= at <= 2 * long))
}
