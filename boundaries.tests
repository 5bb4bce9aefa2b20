// Tests of what callers can't see. The others are in tests/.
import ./tests/helpers/common_rules { pairs_of }
import ./tests/helpers/compiling { compiled }
import ./tests/helpers/generators { Counting, Stretches, Symbol, classes_of, stretched }
import ./tests/helpers/model { Grammar }

fn sample_rules() -> Rules {
  Rules(
    [
      Rule("line end", [one_of([1])], :must, []),
      Rule.marks("mark", [2], except_after: [1]),
      Rule("decimal point", [one_of([3])], :must_not, [one_of([4]), one_of([3])]),
      Rule("number", [one_of([3])], :must_not, [one_of([3])]),
      Rule("bracket", [one_of([5]), skip([0])], :must_not, []),
    ],
    otherwise: :may,
  )
}

test "the table alone decides a pair that only simple rules are about" {
  pairs = sample_rules().pairs
  expect pairs.cell(1, 2) == Cell { checks: [], rule: 0, verdict: :must }
  expect pairs.cell(3, 2) == Cell { checks: [], rule: 1, verdict: :must_not }
  expect pairs.cell(3, 3) == Cell { checks: [], rule: 3, verdict: :must_not }
  expect pairs.cell(4, 3) == Cell { checks: [], rule: 5, verdict: :may }
}

test "a pair is only checked against the rules that could match it" {
  pairs = sample_rules().pairs
  expect pairs.cell(3, 4).checks == [2]
  expect pairs.cell(0, 3).checks == [4]

  // What the mark is part of could be a digit or a bracket.
  expect pairs.cell(2, 3).checks == [3, 4]
}

test "the classes above those that the rules name share a row and a column" {
  expect sample_rules().pairs.cells.size == 7 * 7
}

fn expect_trims_to_be_harmless(grammar: Grammar, classes: [Class]) {
  var stream = compiled(grammar).stream(), found = List<Gap>()
  for class in classes {
    found.append(stream.push([class]))
    stream.trim()
  }

  expect found + stream.finish() == grammar.boundaries(classes)
}

test "a trim after every symbol changes no boundary" (grammar: Grammar, symbols: List<Symbol>) {
  expect_trims_to_be_harmless(grammar, classes_of(symbols))
}

test "trims change no boundary in long runs" (grammar: Grammar, stretches: Stretches) {
  expect_trims_to_be_harmless(grammar, stretched(stretches))
}

test "trims change no boundary in counted runs" (counting: Counting, stretches: Stretches) {
  expect_trims_to_be_harmless(counting.grammar(), stretched(stretches))
}

test "a stream drops a counted run once it has ended" {
  var stream = Rules([pairs_of("flag", [1])], :may).stream()
  for _ in 0..1000 { _ = stream.push([1]) }
  for _ in 0..10_000 { _ = stream.push([0, 1, 1, 1]) }
  expect stream.kept.size < 128
}

test "a stream keeps a run of filler for as long as a rule can see across it, and no longer" {
  var stream = sample_rules().stream()
  expect stream.push([3, 5]).size == 1
  for _ in 0..1000 { expect stream.push([0, 2]).is_empty() }
  expect stream.push([3]).is_empty()

  var count = 0
  for _ in 0..10_000 { count += stream.push([3, 0]).size }
  expect count == 19_999 and stream.settled() == 22_003
  expect stream.kept.size < 128
}

test "a stream doesn't keep filler that has no step beyond it" {
  var stream = Rules([Rule("after spaces", [skip([0]), one_of([0])], :may, [])], :must_not).stream()
  for _ in 0..10_000 { _ = stream.push([0]) }
  expect stream.kept.size < 100
}
