// Shortcuts that classify the symbols too, and cut the sequence up.
part of boundaries

// Cuts a sequence at every boundary. No piece is empty.
pub fn Rules.split<Symbol>(
  self,
  symbols: [Symbol],
  class_of: fn(Symbol) -> Class,
) -> List<[Symbol]> {
  from symbols
  spec cuts = @order.boundaries_before(symbols.map(class_of), symbols.size)
  claim never panics
  claim is_cut_at(result, symbols, cuts)

  // No symbol is lost, repeated or moved.
  claim identical(result.flat_map(piece => piece), symbols)
  claim every piece in result { not piece.is_empty() }

  classes = symbols.map(class_of)
  var pieces = List<[Symbol]>(), start = 0
  gaps = @boundaries(classes)
  proof what_boundaries_are_listed(@order, classes, classes.size)
  for index, gap in gaps {
    invariant pieces.size == index and start == start_of_piece(gaps, index, symbols.size)
    invariant are_first_pieces(pieces, symbols, gaps)
    invariant identical(pieces.flat_map(piece => piece), symbols[..start])

    piece = symbols.slice(start, gap.at) else panic("boundaries are in order, and in the sequence")
    pieces.push(piece)
    start = gap.at
  }

  if not symbols.is_empty() { pieces.push(symbols[start..]) }
  pieces
}

// The boundaries between a text's characters. Each `at` is in bytes, so it can slice the text.
pub fn Rules.text_boundaries(self, text: Str, class_of: fn(Char) -> Class) -> List<Gap> {
  claim are_in_order(result)
  claim every gap in result { 0 < gap.at < text.size and text.is_boundary(gap.at) }

  classes = text.chars.map(class_of)
  var found = List<Gap>(), scan = @forward(classes), characters = 0
  var upcoming = scan.next()
  for offset in 1..text.size {
    invariant every gap in found { 0 < gap.at < offset and text.is_boundary(gap.at) }

    if not text.is_boundary(offset) { continue }
    characters += 1
    if upcoming is some(gap) and gap.at == characters {
      found.push(Gap { ..gap, at: offset })
      upcoming = scan.next()
    }
  }

  found
}

// Cuts a text at every boundary. No piece is empty.
pub fn Rules.split_text(self, text: Str, class_of: fn(Char) -> Class) -> List<Str> {
  from text

  var pieces = List<Str>(), start = 0
  gaps = @text_boundaries(text, class_of)
  for gap in gaps {
    pieces.push(text[start..gap.at])
    start = gap.at
  }

  if not text.is_empty() { pieces.push(text[start..]) }
  pieces
}
