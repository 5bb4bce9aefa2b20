// Helpers for examples of splits with a limit.
import boundaries { Rules }
import ./classifiers { flag_or_low_byte }

// Splits a text's characters as a sequence, and writes | at each cut.
pub fn as_sequence(rules: Rules, text: Str, limit: Int) -> Text {
  chars = text.char_list()
  parts = rules.split_within(chars, flag_or_low_byte, limit)
  parts.map(part => part.map(char => "{char}").join("")).join("|")
}

pub fn as_text(rules: Rules, text: Str, limit: Int) -> Text {
  rules.split_text_within(text, flag_or_low_byte, limit).join("|")
}

pub fn part_sizes(rules: Rules, text: Str, limit: Int) -> List<Int> {
  rules.split_text_within(text, flag_or_low_byte, limit).map(part => Int(part.size))
}

// For ASCII, where a text and a sequence have to give the same parts.
pub fn both_ways(rules: Rules, text: Str, limit: Int) -> Text {
  parts = as_text(rules, text, limit)
  expect as_sequence(rules, text, limit) == parts
  parts
}
