import boundaries { Class, Gap, Rule, Rules, one_of }
import ./helpers/classifiers { characters, class_of_character, next_in_turn }
import ./helpers/compiling { compiled }
import ./helpers/generators { Symbol, classes_of }
import ./helpers/model { Grammar }

fn after_class_one() -> Rules { Rules([Rule("one", [one_of([1])], :may, [])], :must_not) }

fn stop_class(char: Char) -> Class {
  if char is '.' | '。' { 1 } else { 0 }
}

data Note { pitch: Text, beats: Int }

test "symbols of any type can be split" {
  tune = [("C", 1), ("D", 4), ("E", 1), ("F", 1), ("G", 4)].map(((pitch, beats)) => Note {
    pitch,
    beats,
  })

  phrases = after_class_one().split(tune, note => if note.beats > 2 { 1 } else { 0 })
  expect phrases.map(phrase => phrase.map(note => note.pitch).join("")) == ["CD", "EFG"]
}

test "a piece ends at each of the model's boundaries" (grammar: Grammar, symbols: List<Symbol>) {
  var expected = List<List<Symbol>>()
  gaps = grammar.boundaries(classes_of(symbols))
  for at, symbol in symbols {
    if at == 0 or gaps.any(gap => gap.at == at) { expected.push([]) }
    expected[expected.size - 1].push(symbol)
  }

  pieces = compiled(grammar).split(symbols, symbol => u8(symbol))
  expect pieces.map(piece => copy piece) == expected
}

test "a text's boundaries are given in bytes" {
  gaps = after_class_one().text_boundaries("é.日本。😀.z", stop_class)
  expect gaps.map(gap => gap.at) == [3, 12, 17]
  expect gaps[0] == Gap { at: 3, verdict: :may, rule: 0 }
  expect after_class_one().split_text("é.日本。😀.", stop_class) == ["é.", "日本。", "😀."]
}

test "a text's boundaries name the rules that decided them" {
  rules = Rules(
    [Rule("inside", [one_of([0])], :must_not, []), Rule("between", [], :must, [one_of([1])])],
    :may,
  )
  gaps = rules.text_boundaries("日。。é.a", stop_class)
  expect gaps.map(gap => "{gap.at} {gap.verdict} {rules.name_of(gap)}")
    == ["6 must between", "9 may otherwise", "12 may otherwise"]
}

test "a text has the model's boundaries, verdicts and rules" (
  grammar: Grammar,
  symbols: List<Symbol>,
) {
  pieces = symbols.map(symbol => "{characters[symbol]}")
  expected = grammar.boundaries(classes_of(symbols))
    .map(gap => Gap { ..gap, at: pieces[..gap.at].join("").size })
  expect compiled(grammar).text_boundaries(pieces.join(""), class_of_character) == expected
}

test "nothing is split into no pieces" {
  expect after_class_one().split_text("", stop_class).is_empty()
  expect after_class_one().split(List<Char>(), stop_class).is_empty()
}

// The proofs only cover a `class_of` that has no state.
test "each symbol is classified once, in order" (text: Text) {
  rules = after_class_one()
  var by_split = List<Char>(), by_split_text = List<Char>()
  pieces = rules.split(text.char_list(), char => next_in_turn(edit by_split, char)).size
  texts = rules.split_text(text, char => next_in_turn(edit by_split_text, char))
  expect by_split == text.char_list() and by_split_text == by_split
  expect pieces == text.char_count().ceil_div(2) and texts.size == pieces
  expect texts.join("") == text
}

fn by_parity(char: Char) -> Class { u8(Int(char) % 2) }

test "the pieces make up the text, and are those of its characters" (text: Text) {
  rules = after_class_one()
  pieces = rules.split_text(text, by_parity)
  expect pieces.join("") == text and pieces.all(piece => not piece.is_empty())
  chars = text.char_list()
  expect pieces.map(piece => piece.char_list())
    == rules.split(chars, by_parity).map(piece => copy piece)
}
