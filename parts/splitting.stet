// Shortcuts that classify the symbols too, and cut the sequence up.
part of boundaries

// Cuts a sequence at every boundary. No piece is empty.
pub fn Rules.split<Symbol>(
  self,
  symbols: [Symbol],
  class_of: fn(Symbol) -> Class,
) -> List<[Symbol]> {
  from symbols
  spec all_boundaries = @order.boundaries_before(symbols.map(class_of), symbols.size)
  claim never panics
  claim is_cut_at(result, symbols, all_boundaries)

  // No symbol is lost, repeated or moved.
  claim identical(result.flat_map(piece => piece), symbols)
  claim every piece in result { not piece.is_empty() }

  classes = symbols.map(class_of)
  proof what_boundaries_are_listed(@order, classes, classes.size)
  gaps = @boundaries(classes)
  var pieces = List<[Symbol]>(), start = 0
  for gap in gaps {
    piece = symbols.slice(start, gap.at) else panic("boundaries are in order, and in the sequence")
    pieces.push(piece)
    start = gap.at
  }

  if not symbols.is_empty() { pieces.push(symbols[start..]) }
  pieces
}

// The boundaries between a text's characters. Each `at` is in bytes, so it can slice the text.
pub fn Rules.text_boundaries(self, text: Str, class_of: fn(Char) -> Class) -> List<Gap> {
  spec classes_in_text = text.char_list().map(class_of)
  claim never panics
  claim are_in_bytes(result, @order.boundaries_before(classes_in_text, classes_in_text.size), text)
  claim can_cut_text_at(result, text)

  classes = text.chars.map(class_of)
  prove classes == classes_in_text
  gaps = @boundaries(classes)
  proof what_boundaries_are_listed(@order, classes, classes.size)
  in_bytes(gaps, text)
}

// Changes each position from a number of characters to a number of bytes.
fn in_bytes(take gaps: List<Gap>, text: Str) -> List<Gap> {
  proved require are_in_order(gaps) and every gap in gaps { 0 < gap.at < text.bytes.char_count() }
  claim are_in_bytes(result, old gaps, text)
  claim can_cut_text_at(result, text)

  var done = 0, characters = 0
  for offset in 0..text.size {
    invariant characters == text.bytes[..offset].char_count()
    invariant gaps.size == (old gaps).size and 0 <= done <= gaps.size
    invariant every index in done..gaps.size {
      gaps[index] == (old gaps)[index] and gaps[index].at >= characters
    }

    invariant every index in 0..done { is_in_bytes(gaps[index], (old gaps)[index], text) }
    invariant every index in 0..done {
      0 < gaps[index].at < offset and text.is_boundary(gaps[index].at)
    }

    invariant every i in 0..done {
      every j in 0..i { gaps[j].at < gaps[i].at }
    }

    if not text.is_boundary(offset) { continue }
    if done < gaps.size and gaps[done].at == characters {
      gaps[done].at = offset
      done += 1
    }

    characters += 1
  }

  gaps
}

// Cuts a text at every boundary. No piece is empty.
pub fn Rules.split_text(self, text: Str, class_of: fn(Char) -> Class) -> List<Str> {
  from text
  claim never panics
  claim is_cut_at(result.map(piece => piece.bytes), text.bytes, @text_boundaries(text, class_of))

  // No character is lost, repeated or moved.
  claim result.flat_map(piece => piece.bytes) == text.bytes
  claim every piece in result { not piece.is_empty() }

  cut_text(text, @text_boundaries(text, class_of))
}

fn cut_text(text: Str, gaps: [Gap]) -> List<Str> {
  from text
  proved require can_cut_text_at(gaps, text)
  claim is_cut_at(result.map(piece => piece.bytes), text.bytes, gaps)
  claim result.flat_map(piece => piece.bytes) == text.bytes
  claim every piece in result { not piece.is_empty() }

  var pieces = List<Str>(), start = 0
  for gap in gaps {
    pieces.push(text[start..gap.at])
    start = gap.at
  }

  if not text.is_empty() { pieces.push(text[start..]) }
  pieces
}
