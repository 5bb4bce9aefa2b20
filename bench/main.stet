// Times each way of finding boundaries, on ordinary text and on the input that's worst for it.
import boundaries { Class, Rule, Rules, count_of, one_of, skip }

const size = 100_000_000

// Each byte is its own class, and ^ stands for an accent.
fn sample_rules() -> Rules {
  letter = one_of("abcdefghijklmnopqrstuvwxyz")
  Rules(
    [
      Rule("line end", [one_of("\n")], :must, []),
      Rule.marks("accent", "^", except_after: "\n"),
      Rule("word", [letter], :must_not, [letter]),
      Rule("before an apostrophe", [letter], :must_not, [one_of("'"), letter]),
      Rule("after an apostrophe", [letter, one_of("'")], :must_not, [letter]),
      Rule("opening bracket", [one_of("("), skip(" ")], :must_not, []),
      Rule("closing bracket", [], :must_not, [skip(" "), one_of(")")]),
    ],
    otherwise: :may,
  )
}

// Counts on both sides, so that each scan has a run that grows and one that shrinks.
fn counting_rules() -> Rules {
  even = count_of(:only("F"), size: 2, remainder: 0)
  Rules([Rule("between pairs", [even], :may, [even])], otherwise: :must_not)
}

fn time(label: Str, count_boundaries: fn() -> Int) {
  start = Clock.monotonic()
  count = count_boundaries()
  elapsed = Clock.monotonic() - start
  each_symbol = F64(elapsed.micros()) * 1000.0 / F64(size)
  Console.print(
    "  {label.pad_end(22)}{each_symbol.to_fixed(1).pad_start(6)} ns a symbol, {count} boundaries"
  )
}

fn count_by_next(rules: Rules, classes: [Class]) -> Int {
  var count = 0, at = 0
  while rules.next(classes, at) is some(gap) {
    count += 1
    at = gap.at
  }

  count
}

fn count_in_chunks(rules: Rules, classes: [Class], chunk_size: Size) -> Int {
  var stream = rules.stream(), count = 0
  for chunk in classes.chunks(chunk_size) { count += stream.push(chunk).size }
  count + stream.finish().size
}

fn time_scans(rules: Rules, classes: [Class]) {
  time("forward", () => rules.forward(classes).count())
  time("backward", () => rules.backward(classes).count())
  time("chunks of 4096", () => count_in_chunks(rules, classes, 4096))
  time("chunks of 1", () => count_in_chunks(rules, classes, 1))
}

// A split has one more part than it has cuts.
fn time_splits(rules: Rules, text: Str) {
  time("split", () => rules.split_text(text, own_class).size - 1)
  for limit in [3, 255] {
    time("split within {limit}", () => {
      parts = rules.split_text_within(text, own_class, limit) catch _ { panic("it's 1 or more") }
      parts.size - 1
    })
  }
}

// No rule names class 0, so it serves for all the other characters.
fn own_class(char: Char) -> Class { u8.of(Int(char)) else 0 }

// The rule for flags, and no boundaries at all.
fn flag_rules() -> Rules {
  odd = count_of(:only("F"), size: 2, remainder: 1)
  Rules([Rule("flag", [odd], :must_not, [one_of("F")]).firm()], otherwise: :must_not)
}

fn main() {
  rules = sample_rules()
  line = "the harbor's cafe^ ( closed since winter ) opens again, and nobody knows exactly why.\n"
  prose = line.repeat(size.ceil_div(line.size))
  Console.print("prose")
  time_scans(rules, prose.bytes[..size])
  time("next, again and again", () => count_by_next(rules, prose.bytes[..size]))
  time_splits(rules, prose[..size])

  Console.print("one run of filler")
  time_scans(rules, " ".repeat(size))

  Console.print("one counted run")
  time_scans(counting_rules(), "F".repeat(size))

  Console.print("one word")
  time_splits(rules, "a".repeat(size))

  Console.print("one run of marks")
  time_splits(rules, "^".repeat(size))

  Console.print("one row of flags")
  time_splits(flag_rules(), "F".repeat(size))
}
