// Splits that also cut up any piece that's over a limit.
part of boundaries

// A limit was below 1, so that nothing could fit.
pub data BadLimit { limit: Int }

BadLimit is Shown {
  fn text(self) -> Text { "a limit has to be 1 or more, and not {@limit}" }
}

// Whether a split with a limit has to cut at some position, may if a piece is too long, or mustn't.
type Cut = required | allowed | forbidden

// Cuts a sequence at every boundary, and cuts each piece that has more than `limit` symbols into
// parts, from its start. Each part is as long as it can be, but the limit never cuts where a firm
// rule matches. Where no part that fits can be cut off, the shortest that can comes out, over the
// limit. Such a part can have any length.
pub fn Rules.split_within<Symbol>(
  self,
  symbols: [Symbol],
  class_of: fn(Symbol) -> Class,
  limit: Int,
) -> List<[Symbol]> fails BadLimit {
  from symbols
  claim never panics
  claim fails == (limit < 1)
  claim if succeeds {
    are_parts(result, @order.all_cuts(symbols.map(class_of)), limit)
  }

  // No symbol is lost, repeated or moved.
  claim if succeeds { identical(result.flat_map(part => part), symbols) }
  claim if succeeds {
    every part in result { not part.is_empty() }
  }

  if limit < 1 { fail BadLimit { limit } }
  cuts = @cuts(symbols.map(class_of))
  var parts = List<[Symbol]>(), start = 0
  while start < cuts.size {
    invariant 0 <= start <= symbols.size and start == total_size(parts)
    invariant identical(parts.flat_map(part => part), symbols[..start])
    invariant are_parts(parts, cuts, limit)  // Each part so far ends where it should.
    decreases symbols.size - start

    end = end_of_part(cuts, start, limit)
    part = symbols.slice(start, end) else panic("there's one cut for each symbol")
    parts.push(part)
    start = end
  }

  parts
}

// The same for a text, with a limit in bytes. It only cuts between characters.
pub fn Rules.split_text_within(
  self,
  text: Str,
  class_of: fn(Char) -> Class,
  limit: Int,
) -> List<Str> fails BadLimit {
  from text
  spec by_character = @order.all_cuts(text.char_list().map(class_of))
  claim never panics
  claim fails == (limit < 1)
  claim if succeeds {
    are_parts(result.map(part => part.bytes), all_cuts_by_byte(by_character, text), limit)
  }

  // No character is lost, repeated or moved.
  claim if succeeds { result.flat_map(part => part.bytes) == text.bytes }
  claim if succeeds {
    every part in result { not part.is_empty() }
  }

  if limit < 1 { fail BadLimit { limit } }
  cut_text_within(text, @cuts(text.chars.map(class_of)), limit)
}

fn cut_text_within(text: Str, by_character: [Cut], limit: Int) -> List<Str> {
  from text
  proved require by_character.size == text.bytes.char_count()
  claim are_parts(result.map(part => part.bytes), all_cuts_by_byte(by_character, text), limit)
  claim result.flat_map(part => part.bytes) == text.bytes
  claim every part in result { not part.is_empty() }

  cuts = cuts_by_byte(by_character, text)
  var parts = List<Str>(), start = 0
  while start < text.size {
    invariant text.is_boundary(start) and start == total_size(parts.map(part => part.bytes))
    invariant parts.flat_map(part => part.bytes) == text.bytes[..start]
    invariant are_parts(parts.map(part => part.bytes), cuts, limit)  // As for a sequence.
    decreases text.size - start

    end = end_of_part(cuts, start, limit)
    parts.push(text[start..end])
    start = end
  }

  parts
}

// The cut before each symbol. The first one's isn't used.
fn Rules.cuts(self, classes: [Class]) -> List<Cut> {
  claim result == @order.all_cuts(classes)

  var cuts = List.filled(classes.size, Cut.allowed)
  for index, rule in @order.list {
    invariant every at, cut in cuts {
      cut == if @order.is_joined_by_one_before(index, classes, at) { :forbidden } else { :allowed }
    }

    if rule.is_firm { @order.forbid_matches(index, classes, edit cuts) }
  }

  // This comes last, since an earlier rule may put a boundary where a firm rule matches.
  spec before = cuts
  for gap in @forward(classes) {
    invariant every at, cut in cuts {
      cut == if at < _rest.at and @order.is_boundary(classes, at) { :required } else { before[at] }
    }

    cuts[gap.at] = :required
  }

  cuts
}

// Forbids a cut wherever a rule matches, even where an earlier rule decides the gap.
fn RuleOrder.forbid_matches(self, rule: Size, classes: [Class], edit cuts: [Cut]) {
  require rule < @list.size, cuts.size == classes.size
  claim every at, cut in cuts {
    cut == if at > 0 and @is_match(rule, classes, at) { :forbidden } else { (old cuts)[at] }
  }

  var trail = Trail {}
  for at in 1..classes.size {
    if @matches(rule, classes, at, edit trail) { cuts[at] = :forbidden }
    proof a_trail_leads_on(self, trail, classes, at, at + 1)
  }
}

// Changes the cut before each of a text's characters to one before each of its bytes.
fn cuts_by_byte(by_character: [Cut], text: Str) -> List<Cut> {
  proved require by_character.size == text.bytes.char_count()
  claim result == all_cuts_by_byte(by_character, text)

  var cuts = List.filled(text.size, Cut.forbidden), characters = 0
  for offset in 0..text.size {
    invariant characters == text.bytes[..offset].char_count() and cuts.size == text.size
    invariant every at, cut in cuts {
      cut == if at < offset { cut_at_byte(by_character, text, at) } else { :forbidden }
    }

    if not text.is_boundary(offset) { continue }
    cuts[offset] = by_character[characters]
    characters += 1
  }

  cuts
}

// Where the part that begins at `start` ends. The only positions that this reads beyond there are
// forbidden ones and one more, and the next part takes them all. So a split takes linear time,
// whatever the limit.
fn end_of_part(cuts: [Cut], start: Size, limit: Int) -> Size {
  require start < cuts.size
  claim is_part(cuts, start, result, limit)

  var end = next_possible_end(cuts, start)
  while end < cuts.size and cuts[end] != :required {
    further = next_possible_end(cuts, end)
    if further - start > limit { break }
    end = further
  }

  end
}

// The nearest position after `at` where a part can end.
fn next_possible_end(cuts: [Cut], at: Size) -> Size {
  require at < cuts.size
  claim at < result and can_end_at(cuts, result)
  claim every between in at + 1..result { cuts[between] == :forbidden }

  var end = at + 1
  while end < cuts.size and cuts[end] == :forbidden { end += 1 }
  end
}
