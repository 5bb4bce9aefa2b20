// Writes out Unicode's rules for words and sentences (UAX #29), and compares what they find with
// what ICU found. The rules for Katakana are left out. golden/record.py says which character each
// byte stands for.
import boundaries { Rule, Rules, count_of, one_of, skip, skip_all_but }
import ./helpers/classifiers { own_class }

fn word_rules() -> Rules {
  letter = one_of("aAh")
  hebrew = one_of("h")
  digit = one_of("1")
  Rules(
    [
      Rule("WB3", [one_of("r")], :must_not, [one_of("n")]),
      Rule("WB3a", [one_of("rnp")], :must, []),
      Rule("WB3b", [], :must, [one_of("rnp")]),
      Rule("WB3c", [one_of("j")], :must_not, [one_of("e")]),
      Rule("WB3d", [one_of("s")], :must_not, [one_of("s")]),
      Rule.marks("WB4", "^fj", except_after: "rnp"),
      Rule("WB5, WB8 to WB10, WB13a, WB13b", [one_of("aAh1_")], :must_not, [one_of("aAh1_")]),
      Rule("WB6", [letter], :must_not, [one_of("*.'"), letter]),
      Rule("WB7", [letter, one_of("*.'")], :must_not, [letter]),
      Rule("WB7a", [hebrew], :must_not, [one_of("'")]),
      Rule("WB7b", [hebrew], :must_not, [one_of("\""), hebrew]),
      Rule("WB7c", [hebrew, one_of("\"")], :must_not, [hebrew]),
      Rule("WB11", [digit, one_of(",.'")], :must_not, [digit]),
      Rule("WB12", [digit], :must_not, [one_of(",.'"), digit]),
      Rule("WB15, WB16", [count_of(:only("F"), 2, 1)], :must_not, [one_of("F")]),
    ],
    otherwise: :may,
  )
}

fn sentence_rules() -> Rules {
  stop = one_of(".")
  ending = one_of(".?")
  closers = skip("'\")")
  spaces = skip("s")
  Rules(
    [
      Rule("SB3", [one_of("r")], :must_not, [one_of("n")]),
      Rule("SB4", [one_of("rnp")], :must, []),
      Rule.marks("SB5", "^fj", except_after: "rnp"),
      Rule("SB6", [stop], :must_not, [one_of("1")]),
      Rule("SB7", [one_of("aA"), stop], :must_not, [one_of("A")]),
      Rule("SB8", [stop, closers, spaces], :must_not, [skip_all_but("aAh.?rnp"), one_of("a")]),
      Rule("SB8a", [ending, closers, spaces], :must_not, [one_of(",.?")]),
      Rule("SB9", [ending, closers], :must_not, [one_of("'\")srnp")]),
      Rule("SB10", [ending, closers, spaces], :must_not, [one_of("srnp")]),
      Rule("SB11", [ending, closers, spaces], :may, []),
    ],
    otherwise: :must_not,
  )
}

const golden_words: [u8] = embed "golden/words.txt"
const golden_sentences: [u8] = embed "golden/sentences.txt"
const golden_flags: [u8] = embed "golden/flags.txt"

// Each line is a text, with | at its boundaries.
fn expect_splits(rules: Rules, golden: [u8]) {
  lines = golden.utf8_lossy().lines().map(line => "{line}")
  expect lines.size == 400
  for line in lines {
    expect rules.split_text(line.replace("|", ""), own_class).join("|") == line
  }
}

test "words are split as ICU splits them" { expect_splits(word_rules(), golden_words) }
test "rows of flags are split as ICU splits them" { expect_splits(word_rules(), golden_flags) }
test "sentences are split as ICU splits them" { expect_splits(sentence_rules(), golden_sentences) }
