// Shortcuts that classify the symbols too, and cut the sequence up.
part of boundaries

// Cuts a sequence at every boundary. No piece is empty.
pub fn Rules.split<Symbol>(
  self,
  symbols: [Symbol],
  class_of: fn(Symbol) -> Class,
) -> List<[Symbol]> {
  from symbols

  classes = symbols.map(class_of)
  var pieces = List<[Symbol]>(), start = 0
  for gap in @forward(classes) {
    pieces.push(symbols[start..gap.at])
    start = gap.at
  }

  if not symbols.is_empty() { pieces.push(symbols[start..]) }
  pieces
}

// The boundaries between a text's characters. Each `at` is in bytes, so it can slice the text.
pub fn Rules.text_boundaries(self, text: Str, class_of: fn(Char) -> Class) -> List<Gap> {
  var classes = List<Class>()
  for char in text.chars { classes.push(class_of(char)) }

  var gaps = @boundaries(classes), passed = 0, offset = 0
  for edit gap in gaps {
    while passed < gap.at {
      offset += 1
      if text.is_boundary(offset) { passed += 1 }
    }

    gap.at = offset
  }

  gaps
}

// Cuts a text at every boundary. No piece is empty.
pub fn Rules.split_text(self, text: Str, class_of: fn(Char) -> Class) -> List<Str> {
  from text

  var pieces = List<Str>(), start = 0
  for gap in @text_boundaries(text, class_of) {
    pieces.push(text[start..gap.at])
    start = gap.at
  }

  if not text.is_empty() { pieces.push(text[start..]) }
  pieces
}
