// Splits that also cut up any piece that's over a limit.
part of boundaries

// A limit was below 1, so that nothing could fit.
pub data BadLimit { limit: Int }

BadLimit is Shown {
  fn text(self) -> Text { "a limit has to be 1 or more, and not {@limit}" }
}

// Whether a split with a limit has to cut at some position, or may if a piece is too long.
type Cut = required | allowed

// Cuts a sequence at every boundary, and cuts each piece that has more than `limit` symbols into
// parts, from its start. Each part is as long as it can be.
pub fn Rules.split_within<Symbol>(
  self,
  symbols: [Symbol],
  class_of: fn(Symbol) -> Class,
  limit: Int,
) -> List<[Symbol]> fails BadLimit {
  from symbols

  if limit < 1 { fail BadLimit { limit } }
  cuts = @cuts(symbols.map(class_of))
  var parts = List<[Symbol]>(), start = 0
  while start < symbols.size {
    end = end_of_part(cuts, start, limit)
    parts.push(symbols[start..end])
    start = end
  }

  parts
}

// The cut before each symbol. The first one's isn't used.
fn Rules.cuts(self, classes: [Class]) -> List<Cut> {
  var cuts = List.filled(classes.size, Cut.allowed)
  for gap in @forward(classes) { cuts[gap.at] = :required }
  cuts
}

fn end_of_part(cuts: [Cut], start: Size, limit: Int) -> Size {
  var end = start + 1
  while end < cuts.size and cuts[end] != :required and end - start < limit { end += 1 }
  end
}
