// Helpers for examples in which each byte of a text is its own class.
import boundaries { Rules }

// Writes ! at each gap that must be split, and | at each that may be.
pub fn sketch(rules: Rules, text: Str) -> Text {
  var out = ""
  for at, byte in text.bytes {
    if rules.decide(text.bytes, at) is some(gap) {
      out.add(match gap.verdict {
        :must => "!"
        :may => "|"
        :must_not => ""
      })
    }

    out.push_char(Char(byte))
  }

  out
}

// The name of the rule that decides each gap.
pub fn deciders(rules: Rules, text: Str) -> List<Text> {
  var names = List<Text>()
  for at in 0..text.size {
    if rules.decide(text.bytes, at) is some(gap) { names.push(rules.name_of(gap)) }
  }

  names
}
