// A program that uses the package. It finds words, wraps lines, and reads sentences from a stream.
import boundaries { Class, Rule, Rules, none_of, one_of, skip }
import unicode

const other: Class = 0
const lower: Class = 1
const upper: Class = 2
const digit: Class = 3
const space: Class = 4
const newline: Class = 5
const stop: Class = 6
const apostrophe: Class = 7
const closer: Class = 8
const hyphen: Class = 9
const accent: Class = 10

fn class_of(char: Char) -> Class {
  match char {
    '0'..='9' => digit
    ' ' => space
    '\n' => newline
    '.' => stop
    '\'' => apostrophe
    ')' | '"' => closer
    '-' => hyphen
    '\u{300}'..='\u{36f}' => accent
    else => if unicode.is_upper(char) {
      upper
    } else if unicode.is_letter(char) {
      lower
    } else {
      other
    }
  }
}

fn word_rules() -> Rules {
  letter = one_of([lower, upper])
  in_word = one_of([lower, upper, digit])
  Rules(
    [
      Rule.marks("accent", [accent], except_after: [newline]),
      Rule("inside a word", [in_word], :must_not, [in_word]),
      Rule("before an apostrophe", [letter], :must_not, [one_of([apostrophe]), letter]),
      Rule("after an apostrophe", [letter, one_of([apostrophe])], :must_not, [letter]),
      Rule("before a decimal point", [one_of([digit])], :must_not, [
        one_of([stop]),
        one_of([digit]),
      ]),
      Rule("after a decimal point", [one_of([digit]), one_of([stop])], :must_not, [
        one_of([digit]),
      ]),
    ],
    otherwise: :may,
  )
}

fn line_rules() -> Rules {
  Rules(
    [
      Rule("after a newline", [one_of([newline])], :must, []),
      Rule.marks("accent", [accent]),
      Rule("before a blank", [], :must_not, [one_of([space, newline])]),
      Rule("minus sign", [one_of([hyphen])], :must_not, [one_of([digit])]),
      Rule("after a space or a hyphen", [one_of([space, hyphen])], :may, []),
    ],
    otherwise: :must_not,
  )
}

fn sentence_rules() -> Rules {
  ending = [one_of([stop]), skip([closer]), skip([space]), one_of([space])]
  Rules(
    [
      Rule.marks("accent", [accent]),
      Rule("abbreviation", ending, :must_not, [one_of([lower])]),
      Rule("full stop", ending, :must, [none_of([space])]),
    ],
    otherwise: :must_not,
  )
}

fn show_words(text: Str) {
  rules = word_rules()
  Console.print(rules.split_text(text, class_of).join("|"))

  // A double click only has to look at the symbols that are near it.
  chars = text.char_list()
  classes = chars.map(class_of)
  clicked = 2
  start = rules.previous(classes, clicked + 1)?.at else 0
  end = rules.next(classes, clicked)?.at else classes.size
  Console.print("A click at {clicked} selects {start} to {end}.")
  for at in start + 1..end {
    if rules.decide(classes, at) is some(gap) {
      Console.print("  {chars[at - 1]}{chars[at]} is kept together: {rules.name_of(gap)}")
    }
  }
}

// Splits the text wherever it must be, and where it may be if the line would get too long.
fn show_lines(text: Str, width: Int) {
  var line = "", start = 0
  for gap in line_rules().text_boundaries(text, class_of) {
    add_to_line(edit line, text[start..gap.at], width)
    if gap.verdict is :must { end_line(edit line) }
    start = gap.at
  }

  add_to_line(edit line, text[start..], width)
  end_line(edit line)
}

fn add_to_line(edit line: Text, piece: Str, width: Int) {
  if not line.is_empty() and unicode.display_width(line + piece.trim_end()) > width {
    end_line(edit line)
  }

  line.add(piece)
}

fn end_line(edit line: Text) {
  Console.print(line.trim_end())
  line.clear()
}

fn show_sentences(chunks: [Str]) {
  rules = sentence_rules()
  var stream = rules.stream()
  for chunk in chunks {
    gaps = stream.push(chunk.chars.map(class_of))
    Console.print(
      "[{chunk}] {gaps.map(gap => "{rules.name_of(gap)} at {gap.at}").join(", ")}".trim_end()
    )
  }

  for gap in stream.finish() { Console.print("[] {rules.name_of(gap)} at {gap.at}") }
}

fn main() {
  show_words("Don't pay 3.50 for cafe\u{301}s.")
  Console.print("")
  show_lines("Forecast:\nA well-known cold front brings -5 degrees tonight.", 14)
  Console.print("")
  show_sentences(["Add salt etc. ", "to taste. ", " (Stir.) Se", "rve."])
}
