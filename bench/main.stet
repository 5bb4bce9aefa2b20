// Times each way of finding boundaries, on ordinary text and on the input that's worst for it.
import boundaries { Class, Rule, Rules, count_of, one_of, skip }

const size = 100_000_000

// Each byte is its own class, and ^ stands for an accent.
fn sample_rules() -> Rules {
  letter = one_of("abcdefghijklmnopqrstuvwxyz")
  Rules(
    [
      Rule("line end", [one_of("\n")], :must, []),
      Rule.marks("accent", "^", except_after: "\n"),
      Rule("word", [letter], :must_not, [letter]),
      Rule("before an apostrophe", [letter], :must_not, [one_of("'"), letter]),
      Rule("after an apostrophe", [letter, one_of("'")], :must_not, [letter]),
      Rule("opening bracket", [one_of("("), skip(" ")], :must_not, []),
      Rule("closing bracket", [], :must_not, [skip(" "), one_of(")")]),
    ],
    otherwise: :may,
  )
}

// Counts on both sides, so that each scan has a run that grows and one that shrinks.
fn counting_rules() -> Rules {
  even = count_of(:only("F"), size: 2, remainder: 0)
  Rules([Rule("between pairs", [even], :may, [even])], otherwise: :must_not)
}

fn time(label: Str, count_boundaries: fn() -> Int) {
  start = Clock.monotonic()
  count = count_boundaries()
  elapsed = Clock.monotonic() - start
  each_symbol = F64(elapsed.micros()) * 1000.0 / F64(size)
  Console.print(
    "  {label.pad_end(22)}{each_symbol.to_fixed(1).pad_start(6)} ns a symbol, {count} boundaries"
  )
}

fn count_by_next(rules: Rules, classes: [Class]) -> Int {
  var count = 0, at = 0
  while rules.next(classes, at) is some(gap) {
    count += 1
    at = gap.at
  }

  count
}

fn count_in_chunks(rules: Rules, classes: [Class], chunk_size: Size) -> Int {
  var stream = rules.stream(), count = 0
  for chunk in classes.chunks(chunk_size) { count += stream.push(chunk).size }
  count + stream.finish().size
}

fn time_scans(rules: Rules, classes: [Class]) {
  time("forward", () => rules.forward(classes).count())
  time("backward", () => rules.backward(classes).count())
  time("chunks of 4096", () => count_in_chunks(rules, classes, 4096))
  time("chunks of 1", () => count_in_chunks(rules, classes, 1))
}

fn main() {
  rules = sample_rules()
  line = "the harbor's cafe^ ( closed since winter ) opens again, and nobody knows exactly why.\n"
  prose = line.repeat(size.ceil_div(line.size))
  Console.print("prose")
  time_scans(rules, prose.bytes[..size])
  time("next, again and again", () => count_by_next(rules, prose.bytes[..size]))

  Console.print("one run of filler")
  time_scans(rules, " ".repeat(size))

  Console.print("one counted run")
  time_scans(counting_rules(), "F".repeat(size))
}
