// Splits that also cut up any piece that's over a limit.
part of boundaries

// A limit was below 1, so that nothing could fit.
pub data BadLimit { limit: Int }

BadLimit is Shown {
  fn text(self) -> Text { "a limit has to be 1 or more, and not {@limit}" }
}

// Whether a split with a limit has to cut at some position, may if a piece is too long, or mustn't.
type Cut = required | allowed | forbidden

// Cuts a sequence at every boundary, and cuts each piece that has more than `limit` symbols into
// parts, from its start. Each part is as long as it can be, but the limit never splits a mark from
// what it follows, or a flag in half. Where no part that fits can be cut off, the shortest that can
// comes out, over the limit.
pub fn Rules.split_within<Symbol>(
  self,
  symbols: [Symbol],
  class_of: fn(Symbol) -> Class,
  limit: Int,
) -> List<[Symbol]> fails BadLimit {
  from symbols

  if limit < 1 { fail BadLimit { limit } }
  cuts = @cuts(symbols.map(class_of))
  var parts = List<[Symbol]>(), start = 0
  while start < symbols.size {
    end = end_of_part(cuts, start, limit)
    parts.push(symbols[start..end])
    start = end
  }

  parts
}

// The same for a text, with a limit in bytes. It only cuts between characters.
pub fn Rules.split_text_within(
  self,
  text: Str,
  class_of: fn(Char) -> Class,
  limit: Int,
) -> List<Str> fails BadLimit {
  from text

  if limit < 1 { fail BadLimit { limit } }
  cuts = cuts_by_byte(@cuts(text.chars.map(class_of)), text)
  var parts = List<Str>(), start = 0
  while start < text.size {
    end = end_of_part(cuts, start, limit)
    parts.push(text[start..end])
    start = end
  }

  parts
}

// The cut before each symbol. The first one's isn't used.
fn Rules.cuts(self, classes: [Class]) -> List<Cut> {
  var cuts = List.filled(classes.size, Cut.allowed)
  for index, rule in @order.list {
    if rule.outranks_a_limit() { @order.forbid_matches(index, classes, edit cuts) }
  }

  // This comes last, since an earlier rule may put a boundary where one of those matches.
  for gap in @forward(classes) { cuts[gap.at] = :required }
  cuts
}

fn Rule.outranks_a_limit(self) -> Bool { @marks is not none or @is_for_flags() }

// Whether this is Unicode's rule for flags: don't split before a letter that follows an odd number
// of them. Other counts give way to a limit, or a quoted field could never be cut.
fn Rule.is_for_flags(self) -> Bool {
  [run] = @left[..] else return false
  [letter] = @right[..] else return false
  @verdict is :must_not
    and not letter.skips
    and run.classes == letter.classes
    and run.count == Count { classes: letter.classes, size: 2, remainder: 1 }
}

// Forbids a cut wherever a rule matches, even where an earlier rule decides the gap.
fn RuleOrder.forbid_matches(self, rule: Size, classes: [Class], edit cuts: [Cut]) {
  var trail = Trail {}
  for at in 1..classes.size {
    if @matches(rule, classes, at, edit trail) { cuts[at] = :forbidden }
  }
}

// Changes the cut before each of a text's characters to one before each of its bytes.
fn cuts_by_byte(by_character: [Cut], text: Str) -> List<Cut> {
  var cuts = List.filled(text.size, Cut.forbidden), characters = 0
  for offset in 0..text.size {
    if not text.is_boundary(offset) { continue }
    cuts[offset] = by_character[characters]
    characters += 1
  }

  cuts
}

// Where the part that begins at `start` ends. The only positions that this reads beyond there are
// forbidden ones and one more, and the next part takes them all. So a split reads each one twice at
// most, whatever the limit.
fn end_of_part(cuts: [Cut], start: Size, limit: Int) -> Size {
  var end = next_place(cuts, start)
  while end < cuts.size and cuts[end] != :required {
    further = next_place(cuts, end)
    if further - start > limit { break }
    end = further
  }

  end
}

// The nearest position after `at` where a part can end.
fn next_place(cuts: [Cut], at: Size) -> Size {
  var place = at + 1
  while place < cuts.size and cuts[place] == :forbidden { place += 1 }
  place
}
