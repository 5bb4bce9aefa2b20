// Writes out Unicode's rules for words and sentences (UAX #29), and compares what they find with
// someone else's implementation. The rules for flags are left out, since they have to count.
import boundaries { Class, Rule, Rules, one_of, skip, skip_all_but }
import random
import extra/ucd/breaks

// One character of each kind that the rules mention, which is its own class.
const alphabet = "\r\n\u{2029}\u{301}\u{ad}\u{200d}😀 aAא1カ_:.,'\"?)#"

fn class_of(char: Char) -> Class {
  u8(alphabet.char_list().find(char) else panic("not in the alphabet"))
}

fn classes(chars: Str) -> List<Class> { chars.chars.map(class_of) }
fn one(chars: Str) -> boundaries.Step { one_of(classes(chars)) }

const newlines = "\r\n\u{2029}"
const marks = "\u{301}\u{ad}\u{200d}"

fn word_rules() -> Rules {
  letter = one("aAא")
  hebrew = one("א")
  digit = one("1")
  Rules(
    [
      Rule("WB3", [one("\r")], :must_not, [one("\n")]),
      Rule("WB3a", [one(newlines)], :must, []),
      Rule("WB3b", [], :must, [one(newlines)]),
      Rule("WB3c", [one("\u{200d}")], :must_not, [one("😀")]),
      Rule("WB3d", [one(" ")], :must_not, [one(" ")]),
      Rule.marks("WB4", classes(marks), except_after: classes(newlines)),
      Rule("WB5, WB8 to WB10", [one("aAא1")], :must_not, [one("aAא1")]),
      Rule("WB6", [letter], :must_not, [one(":.'"), letter]),
      Rule("WB7", [letter, one(":.'")], :must_not, [letter]),
      Rule("WB7a", [hebrew], :must_not, [one("'")]),
      Rule("WB7b", [hebrew], :must_not, [one("\""), hebrew]),
      Rule("WB7c", [hebrew, one("\"")], :must_not, [hebrew]),
      Rule("WB11", [digit, one(",.'")], :must_not, [digit]),
      Rule("WB12", [digit], :must_not, [one(",.'"), digit]),
      Rule("WB13", [one("カ")], :must_not, [one("カ")]),
      Rule("WB13a", [one("aAא1カ_")], :must_not, [one("_")]),
      Rule("WB13b", [one("_")], :must_not, [one("aAא1カ")]),
    ],
    otherwise: :may,
  )
}

fn sentence_rules() -> Rules {
  stop = one(".")
  ending = one(".?")
  closers = skip(classes("'\")"))
  spaces = skip(classes(" "))
  to_next_letter = skip_all_but(classes("aAאカ.?{newlines}"))
  Rules(
    [
      Rule("SB3", [one("\r")], :must_not, [one("\n")]),
      Rule("SB4", [one(newlines)], :must, []),
      Rule.marks("SB5", classes(marks), except_after: classes(newlines)),
      Rule("SB6", [stop], :must_not, [one("1")]),
      Rule("SB7", [one("aA"), stop], :must_not, [one("A")]),
      Rule("SB8", [stop, closers, spaces], :must_not, [to_next_letter, one("a")]),
      Rule("SB8a", [ending, closers, spaces], :must_not, [one(":,.?")]),
      Rule("SB9", [ending, closers], :must_not, [one("'\") {newlines}")]),
      Rule("SB10", [ending, closers, spaces], :must_not, [one(" {newlines}")]),
      Rule("SB11", [ending, closers, spaces], :may, []),
    ],
    otherwise: :must_not,
  )
}

const words = word_rules()
const sentences = sentence_rules()

fn expect_agreement(text: Str) {
  expect words.split_text(text, class_of) == breaks.split_word_bounds(text).list()
  expect sentences.split_text(text, class_of) == breaks.sentences(text).list()
}

test "they agree on every text of three characters" {
  for a in alphabet.chars {
    for b in alphabet.chars {
      for c in alphabet.chars { expect_agreement("{a}{b}{c}") }
    }
  }
}

test "they agree on longer texts" (seed: u64) {
  chars = alphabet.char_list()
  var rng = random.new(seed)
  for _ in 0..20 {
    // A text of only a few different characters is likelier to have a long context.
    few = List.filled_by(5, _ => chars[rng.below(chars.size)])
    var text = ""
    for _ in 0..30 { text.push_char(few[rng.below(few.size)]) }
    expect_agreement(text)
  }
}
