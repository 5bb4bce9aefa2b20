import boundaries { Gap, Rule, Rules, one_of }
import ./helpers/compiling { compiled }
import ./helpers/generators { Symbol, classes_of }
import ./helpers/model { Grammar }

fn line_breaks() -> Rules {
  Rules(
    [Rule("line end", [one_of("\n")], :must, []), Rule("space", [one_of(" ")], :may, [])],
    otherwise: :must_not,
  )
}

test "next and previous find the nearest boundary, and say which rule made it" {
  rules = line_breaks()
  text = "one two\nthree"
  expect rules.next(text, 5) == Gap { at: 8, verdict: :must, rule: 0 }
  expect rules.name_of(try rules.previous(text, 5)) == "space"
}

test "from a boundary, next and previous move on to another" {
  rules = line_breaks()
  expect rules.next("a b c d", 4)?.at == 6 and rules.previous("a b c d", 4)?.at == 2
  expect rules.next("a b c d", 6) is none and rules.previous("a b c d", 2) is none
}

test "a search can start at an end, or beyond one" {
  rules = line_breaks()
  low = each(Int.min_value(), -1, 0)
  high = each(5, 6, Int.max_value())
  expect rules.next("a b c", low)?.at == 2 and rules.previous("a b c", low) is none
  expect rules.previous("a b c", high)?.at == 4 and rules.next("a b c", high) is none
  expect rules.next("", low) is none and rules.previous("", high) is none
}

test "a scan goes on from any position" {
  rules = line_breaks()
  expect rules.forward("a b c d", after: 3).map(gap => gap.at) == [4, 6]
  expect rules.backward("a b c d", before: 5).map(gap => gap.at) == [4, 2]
}

test "every way of looking finds the model's boundaries" (grammar: Grammar, symbols: List<Symbol>) {
  rules = compiled(grammar)
  classes = classes_of(symbols)
  expected = grammar.boundaries(classes)
  expect rules.boundaries(classes) == expected
  expect rules.backward(classes).list() == expected.reversed()
  for at in -1..=classes.size + 1 {
    later = expected.filter(gap => gap.at > at)
    earlier = expected.filter(gap => gap.at < at).reversed()
    expect rules.next(classes, at) == later.first()
    expect rules.previous(classes, at) == earlier.first()
    expect rules.forward(classes, at).list() == later
    expect rules.backward(classes, at).list() == earlier
  }
}
