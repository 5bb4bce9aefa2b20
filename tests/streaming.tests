import boundaries { Class, Gap, Rule, Rules, Stream, edge, none_of, one_of, skip, skip_all_but }
import ./helpers/common_rules { fields }
import ./helpers/compiling { compiled }
import ./helpers/generators { Counting, Stretches, Symbol, classes_of, stretched }
import ./helpers/model { Grammar }

fn positions(gaps: [Gap]) -> List<Int> { gaps.map(gap => Int(gap.at)) }

fn sentences() -> Rules {
  Rules(
    [
      Rule.marks("accent", "^"),
      Rule("abbreviation", [one_of(".")], :must_not, [skip(" "), one_of("ab")]),
      Rule("stop", [one_of(".")], :must, []),
      Rule("comma", [one_of(",")], :may, []),
    ],
    otherwise: :must_not,
  )
}

test "a boundary comes as soon as its rules have seen enough" {
  var stream = sentences().stream()
  expect stream.push("a,").is_empty()
  expect stream.push("b") == [Gap { at: 2, verdict: :may, rule: 3 }]
  expect positions(stream.push(".A")) == [4]
  expect stream.finish().is_empty()
}

test "a gap is held back while filler could still lead either way" {
  var stream = sentences().stream()
  expect stream.push("a. ").is_empty() and stream.push(" ^ ").is_empty()
  expect stream.settled() == 2
  (rest, expected) = each(("b", List<Int>()), ("B", [2]))
  expect positions(stream.push(rest)) == expected
  expect stream.settled() == 7
}

test "filler with no step beyond it holds nothing back, since it can't change the answer" {
  filler = each(skip(" "), skip_all_but("\n"))
  rule = Rule("before spaces", [one_of(".")], :must, [one_of(" "), filler])
  var stream = Rules([rule], :must_not).stream()
  expect positions(stream.push("a.  ")) == [2]
  expect positions(stream.push("b. ")) == [6]
}

test "a stream waits for a step even if every symbol would pass it" {
  anything = none_of([])
  rules = Rules([Rule("stop", [one_of(".")], :must, [anything, anything.or_edge()])], :must_not)
  var stream = rules.stream()
  expect stream.push("a.b").is_empty() and stream.settled() == 2

  goes_on = each(true, false)
  if goes_on {
    expect positions(stream.push("c")) == [2] and stream.settled() == 4
  } else {
    expect positions(stream.finish()) == [2]
  }
}

test "a stream counts quotes across its chunks" {
  var stream = fields().stream()
  expect positions(stream.push(`a,"b`)) == [2] and stream.settled() == 4
  expect stream.push(`,c",`).is_empty() and stream.settled() == 8
  expect positions(stream.push("d")) == [8] and stream.settled() == 9
  expect stream.finish().is_empty()
}

test "a mark in the next chunk still joins the symbol before it" {
  var stream = sentences().stream()
  expect stream.push("a,").is_empty() and stream.push("^").is_empty()
  expect positions(stream.push("b")) == [3]
}

test "the end of a chunk isn't the edge, but the end of the stream is" {
  var stream = Rules([Rule("last", [], :must, [one_of("z"), edge()])], :must_not).stream()
  expect stream.push("az").is_empty() and stream.push("").is_empty() and stream.push("z").is_empty()
  expect positions(stream.finish()) == [2]
}

test "an empty stream has no boundaries" { expect Rules([], :must).stream().finish().is_empty() }

test "a stream that has had no symbols has got to position 0" {
  var stream = sentences().stream()
  expect stream.settled() == 0
  expect stream.push("").is_empty() and stream.settled() == 0
  expect stream.push("a").is_empty() and stream.settled() == 1
}

const constant_rules = sentences()

test "streams that share their rules don't affect each other" {
  rules = Frozen.of(constant_rules)
  var first = Stream(rules), second = Stream(rules)
  expect first.push("a.          ").is_empty() and second.push("a.B         ").size == 1
  expect first.push("b").is_empty() and second.push("b").is_empty()
}

type ChunkSize = Int where 0 <= it <= 12

// Feeds chunks of the given sizes, and then one symbol at a time.
fn expect_same_as_whole(grammar: Grammar, classes: [Class], sizes: [ChunkSize]) {
  expected = grammar.boundaries(classes)
  var stream = compiled(grammar).stream(), found = List<Gap>(), rest = classes, turn = 0
  while not rest.is_empty() {
    chunk = rest.first_items(sizes.get(turn) else 1)
    found.append(stream.push(chunk))
    expect found == expected.filter(gap => gap.at < stream.settled())
    rest = rest[chunk.size..]
    expect grammar.is_waiting(classes[..classes.size - rest.size], stream.settled())
    turn += 1
  }

  expect found + stream.finish() == expected
}

test "any chunks give the model's boundaries" (
  grammar: Grammar,
  symbols: List<Symbol>,
  sizes: List<ChunkSize>,
) {
  expect_same_as_whole(grammar, classes_of(symbols), sizes)
}

test "any chunks of long runs give the model's boundaries" (
  grammar: Grammar,
  stretches: Stretches,
  sizes: List<ChunkSize>,
) {
  expect_same_as_whole(grammar, stretched(stretches), sizes)
}

test "any chunks of counted runs give the model's boundaries" (
  counting: Counting,
  stretches: Stretches,
  sizes: List<ChunkSize>,
) {
  expect_same_as_whole(counting.grammar(), stretched(stretches), sizes)
}

test "filler that arrives a symbol at a time takes linear time" {
  var stream = sentences().stream()
  expect stream.push("a.").is_empty()
  for _ in 0..200_000 { expect stream.push(" ").is_empty() }
  expect positions(stream.push("B")) == [2]
}
