# boundaries
This package decides where a sequence must, may or must not be split, from rules that you write. That's how words, sentences and line breaks are found in text, and it works as well for tokens, notes or DNA.

## Splitting a text
Add the package to a Stet project with `stet add PATH_TO_THIS_FOLDER you/boundaries`. Then put this program in src/main.stet, and run it with `stet run`.

```stet
import you/boundaries { Class, Rule, Rules, one_of }

const other: Class = 0
const space: Class = 1

fn class_of(char: Char) -> Class {
  if char == ' ' { space } else { other }
}

fn main() {
  // A rule is a name, what's left of the gap, a verdict, and what's right of the gap.
  new_word = Rule("new word", [one_of([space])], :may, [one_of([other])])
  rules = Rules([new_word], otherwise: :must_not)
  Console.print(rules.split_text("tea hot now", class_of).join("|"))
}
```

It prints `tea |hot |now`.

For larger examples, demo/main.stet finds words, wraps lines and streams sentences, and tests/unicode_rules.tests writes out most of Unicode's word and sentence rules. The last two sections of this page say what's proved and what's only tested.

## The words that this page uses
- A **symbol** is one item of a sequence, such as a character. You give each symbol a **class**, which is a number from 0 to 255.
- A **gap** lies between two symbols. The two ends of a sequence aren't gaps.
- A **rule** gives a **verdict** of `:must`, `:may` or `:must_not` to the gaps that it matches. The first rule that matches a gap decides it. If none does, the gap gets your `otherwise` verdict, from a last rule named "otherwise".
- A **boundary** is a gap whose verdict is `:must` or `:may`.
- The **pieces** of a sequence are what you get by cutting it at every boundary.
- The **parts** are what you get from a split that has a limit on their size. A piece that fits is one part, and a longer piece is cut into several where the rules allow.
- A **run** is all the symbols in a row that are of certain classes, such as the spaces between two words. It may be empty.
- A **mark** is a symbol that belongs with the one before it, such as an accent.

## Writing rules
Each side of a rule is a list of steps, in the order of the sequence. An empty side matches anything. `Rules(…)` compiles a list of rules, so call it once and keep the result, which can be a `const`.

| Step | Matches |
|-|-|
| `one_of(classes)`, `none_of(classes)` | One symbol that is, or isn't, of those classes |
| `edge()` | The start of the sequence on the left, or its end on the right |
| `step.or_edge()` | Either of those, as in `none_of([letter]).or_edge()` for "no letter here" |
| `skip(classes)`, `skip_all_but(classes)` | Filler, which is a run that the rule passes over, however long it is |
| `count_of(counted, size, remainder, passing)` | A run of symbols, if the number counted leaves that remainder when it's divided by `size` |

**A text given as a step's classes means its bytes.** `one_of("ACGT")` names the classes 65, 67, 71 and 84, and `one_of("é")` names two, 195 and 169. If you have a `class_of`, list its classes instead, as in `one_of([letter])` or `one_of([class_of('é')])`. The same goes for filler, counts and marks.

This program uses filler to keep a bracket with the next word, however many spaces come between. It also has a rule for marks.

```stet
import you/boundaries { Class, Rule, Rules, one_of, skip }

const other: Class = 0
const letter: Class = 1
const space: Class = 2
const newline: Class = 3
const opener: Class = 4
const accent: Class = 5

fn class_of(char: Char) -> Class {
  match char {
    'a'..='z' | 'A'..='Z' => letter
    ' ' => space
    '\n' => newline
    '(' => opener
    '\u{300}'..='\u{36f}' => accent
    else => other
  }
}

fn main() {
  rules = Rules([
    Rule("line end", [one_of([newline])], :must, []),
    Rule.marks("accent", [accent], except_after: [newline]),
    Rule("bracket", [one_of([opener]), skip([space])], :must_not, []),
    Rule("new word", [one_of([space])], :may, [one_of([letter, opener])]),
  ], otherwise: :must_not)

  Console.print(rules.split_text("tea (  hot) now", class_of).join("|"))  // tea |(  hot) |now
}
```

### Filler
Filler is skipped outward from the gap, and is never given back. So for "one or more spaces", put the `one_of` nearer to the gap than the `skip`.

Filler that has no step beyond it changes nothing, and is left out.

### Starved steps
If you put those two steps the other way around, the `skip` takes every space, and leaves none for the `one_of`. That step is starved, and `Rules(…)` fails with `:starved_step`.

- A step that tests one symbol is starved if a run that's nearer to the gap takes all of its classes. The run can be filler or a count.
- If there are steps between the two, it's only starved if they're all runs whose classes that run also takes entirely.
- A starved step is refused even if it has `or_edge`, so write `edge()` if that's what you mean.

### Marks
`Rule.marks(name, marks, except_after)` attaches each mark to the symbol that it follows, and never splits before it.

- The rules after that rule see only the symbol that the mark follows. The rules before it see every symbol.
- A mark at the start, or after one of `except_after`, isn't attached, and is an ordinary symbol.
- A second rule for marks fails with `:second_mark_rule`.

### Firm rules
`rule.firm()` is the same rule, but a limit can't override it (see "Keeping pieces within a limit"). Nothing else changes. The rule for marks is always firm. A firm rule that says must or may fails with `:firm_boundary`.

## Counting
`count_of` takes the classes to count, and optionally the classes to pass over without counting. Give each set as `:only(classes)` or `:all_but(classes)`. A class that's in both is counted.

```stet
import you/boundaries { Class, Rule, Rules, count_of, one_of }

const other: Class = 0
const flag_letter: Class = 1
const quote: Class = 2
const comma: Class = 3

fn class_of(char: Char) -> Class {
  match char {
    '\u{1f1e6}'..='\u{1f1ff}' => flag_letter
    '"' => quote
    ',' => comma
    else => other
  }
}

fn main() {
  // A flag is two flag letters, so don't split after an odd number of them, even for a limit.
  odd_letters = count_of(:only([flag_letter]), size: 2, remainder: 1)
  flag = Rule("flag", [odd_letters], :must_not, [one_of([flag_letter])]).firm()
  flags = Rules([flag], otherwise: :may)
  Console.print(flags.split_text("🇫🇷🇯🇵🇧🇷", class_of).join("|"))  // 🇫🇷|🇯🇵|🇧🇷

  // A comma is quoted if an odd number of quotes came before it, whatever was between them.
  odd_quotes = count_of(:only([quote]), size: 2, remainder: 1, passing: :all_but([quote]))
  fields = Rules([
    Rule("quoted", [odd_quotes], :must_not, []),
    Rule("comma", [one_of([comma])], :must, []),
  ], otherwise: :must_not)
  Console.print(fields.split_text(`a,"b,c",d`, class_of).join("|"))  // a,|"b,c",|d
}
```

- Like filler, the step goes outward from the gap over all the symbols in a row that are in either set, and gives none back. The step beyond sees what comes after that run, and is starved if the run takes all of its classes. Unlike filler, a count is a test even with no step beyond it.
- The run may be empty, and counts 0 then, also where the sequence has run out. `or_edge` changes nothing.
- The rules after the one for marks neither count an attached mark nor stop at it.
- `Rules(…)` fails with `:bad_count` if the size is below 2, or the remainder is negative or not below the size. There's no upper limit on the size.
- A stream holds a gap back until a counted run on its right has ended, and keeps one that's on its left. The run of quotes above takes every class, so a stream with that rule keeps all of its input, at a byte a symbol.

## Finding boundaries
These calls are methods of `Rules`. A gap's position, `at`, is the number of symbols before it. The two ends of the sequence aren't gaps, so they're never returned.

| Call | Returns |
|-|-|
| `decide(classes, at)` | The `Gap { at, verdict, rule }` there, or none if there isn't one |
| `name_of(gap)` | The name of the rule that decided it |
| `next(classes, at)`, `previous(classes, at)` | The nearest boundary after or before any position, or none |
| `forward(classes, after)`, `backward(classes, before)` | A scan, which is an iterator over the boundaries from a position, or from an end if you leave that out |
| `boundaries(classes)` | All of them, as a list |
| `split(symbols, class_of)`, `split_text(text, class_of)` | The pieces between them |
| `split_within(symbols, class_of, limit)`, `split_text_within(text, class_of, limit)` | The same pieces, with any that's over the limit cut into parts |
| `text_boundaries(text, class_of)` | A text's boundaries, with `at` in bytes |

With the first example's rules and the classes of its text, `rules.next(classes, 6)` returns the gap at 8. Its verdict is `:may`, and `name_of` gives "new word".

`class_of` is called once for each symbol, in order, so it can keep state, such as a count.

**A text given as `classes`, or as a stream's chunk, means its bytes.** Each byte is then a symbol and its own class, which suits DNA. But your `class_of` isn't used, and nothing warns you: with the first example's rules, `rules.boundaries("tea hot now")` finds nothing. Give `text.chars.map(class_of)` instead, which finds 4 and 8, or use `text_boundaries`, `split_text` or `split_text_within`.

## Streams
A `Stream` finds the boundaries of a sequence that arrives in chunks. This program starts two streams that share their rules.

```stet
import you/boundaries { Class, Rule, Rules, Stream, one_of }

const other: Class = 0
const space: Class = 1

fn class_of(char: Char) -> Class {
  if char == ' ' { space } else { other }
}

fn main() {
  new_word = Rule("new word", [one_of([space])], :may, [one_of([other])])

  // Freeze the rules once, and all the streams that you start can share them.
  shared_rules = Frozen.of(Rules([new_word], otherwise: :must_not))
  for text in ["tea hot now", "and cake"] {
    classes = text.chars.map(class_of)
    var stream = Stream(shared_rules)
    for chunk in classes.chunks(5) {
      for gap in stream.push(chunk) { Console.print("{gap.at}") }
    }

    for gap in stream.finish() { Console.print("{gap.at}") }
  }
}
```

It prints 4 and 8 for the first text, and then 4 for the second.

- `push(chunk)` returns the boundaries up to the first gap where a rule is waiting to test a symbol or for a counted run to end.
- `finish()` returns any that were held back.
- `settled()` says how far the stream has got.
- `rules.stream()` also starts a stream, but it copies the rules (see "Cost").

## Keeping pieces within a limit
The limit of `split_within` counts symbols, and that of `split_text_within` counts bytes.

```stet
import you/boundaries { Class, Rule, Rules, one_of }

const other: Class = 0
const letter: Class = 1
const accent: Class = 2

fn class_of(char: Char) -> Class {
  match char {
    'a'..='z' => letter
    '\u{300}'..='\u{36f}' => accent
    else => other
  }
}

fn main() {
  words = Rules([
    Rule.marks("accent", [accent]),
    Rule("word", [one_of([letter])], :must_not, [one_of([letter])]),
  ], otherwise: :may)

  keys = words.split_text_within("a abcdefghij abcd", class_of, limit: 4)
  Console.print(keys.join("|"))  // a| |abcd|efgh|ij| |abcd

  // The first part ends early, so that the e keeps its accent.
  Console.print(words.split_text_within("cafe\u{301}s", class_of, limit: 4).join("|"))  // caf|és
}
```

- Every boundary is still cut at, and a piece that fits is left as it is. A longer one is cut into parts from its start, each as long as it can be. A limit overrides every must-not rule that isn't firm.
- A limit never cuts inside a character, or at a gap that a firm rule matches, even if an earlier must-not rule decided that gap. If an earlier rule made the gap a boundary, it's still cut at.
- **Flags are only kept whole if their rule is firm,** as it is under "Counting". A limit used to know that rule by its shape, so a program that relied on that must now add `.firm()` to it.
- **A part can be over the limit, and can then have any length.** Marks, and whatever firm rules join, stay whole. Where no part that fits can be cut off, the shortest that can comes out, and a firm rule matches every gap between its characters or symbols. So if your limit is strict, still check each part's size.
- Both calls fail with `BadLimit` if the limit is below 1, even for empty input. There's no largest limit.

## Cost
### Time
- Most gaps take one lookup in a table of class pairs.
- Scans and streams take linear time, whatever the size of a group.
- A split with a limit takes linear time whatever the limit, with one more pass for each firm rule.
- A single `decide`, `next` or `previous` reads only as far as the rules reach. But it starts afresh and may read a run again, so a loop over those calls can take quadratic time. **Use a scan to go through many boundaries.**

On 100 million symbols, bench/main.stet measured about 4 ns a symbol for a scan of prose, and 30 ns for one long run, whether it's filler or counted. To try it, run `stet build bench/main.stet -o tmp/bench && tmp/bench`.

### Memory
- The size of the compiled rules goes mostly by their table, which has a row and a column for each class up to the highest that the rules name. **So number your classes from 0 up.**
- For each pair of classes, the table also lists the rules that have to look further, so it grows with those too. Each step adds about half a kilobyte.
- A split with a limit takes about two bytes of working memory for each symbol or byte.
- A stream's memory goes by its largest chunk, and by the most symbols that a rule could still look at. That can include a whole run of filler, marks or counted symbols. The stream reuses that memory, and gives it back when it's finished.

**`rules.stream()` copies all the compiled rules each time,** and so does calling `Frozen.of(rules)` for each stream. Streams that start from one `Frozen`, as under "Streams", share them. With Unicode's word rules, 1,000 open streams from `stream()` took 557 MB, and 2.5 GB once a class was numbered 255. Sharing their rules, they took 13 MB.

## What's proved
These hold for all rules and all sequences of classes, and `stet prove` checks them. parts/meaning.stet defines what it means for a rule to match. In proofs/, wording.stet goes from the words that you write to the answers, laws.stet has the rules about several calls, and limits.stet has those about limits.

**Rules**
- Each step and rule has just the classes, group size, remainder, verdict and name that you gave it. A rule has your steps in order, up to the last on each side that isn't filler. `or_edge` only adds the edge, so filler and counts stay as they are.
- A rule is firm just if you made it so or it's the rule for marks. The points about matching and boundaries hold whether it's firm or not.
- `Rules(…)` refuses a bad count, a starved step, a second rule for marks or a firm rule that says must or may, names a rule with that fault, and refuses nothing else. A side that has a starved step could never match, unless that step allows the edge.
- The first rule that matches a gap decides it, whether the answer comes from the table or not, and `name_of` gives that rule's name.
- A rule matches just where all of its written steps do, in any mix, including the filler that's left out. So a count is exact, however long the run. If the rule comes after the one for marks, its steps are matched against the symbols without the attached marks.
- A rule that has no filler or counts, and no rule for marks before it, matches just where its steps fit the symbols in the order that you wrote them.
- The `flags` rules under "Counting" split a row of flag letters after every second one and nowhere else.
- A mark is never split from what it follows, unless an earlier rule says so.

**Boundaries**
- Scanning forward, scanning backward and jumping into the middle find the same boundaries, and never pass over one.
- A boundary that a stream has returned is never withdrawn. However the input is cut into chunks, the stream returns just the boundaries of the whole, in order.
- A stream only holds a gap back while a rule is waiting for a symbol, at that gap or an earlier one. `settled` is the first gap that it hasn't decided, or the end of its input if it has decided them all.
- `text_boundaries` gives just the boundaries of the text's characters, each with its verdict, its rule and its position in bytes.
- `split` and `split_text` cut at just the boundaries. No piece is empty, and the pieces make up the whole.

**Limits**
- `split_within` and `split_text_within` refuse a limit below 1, and nothing else. No part is empty, and the parts make up the whole.
- They cut at every boundary. Any other cut is between two characters, and isn't before an attached mark or where a firm rule matches, however it's worded.
- A part is only over the limit if a firm rule matches every gap between its characters or symbols. It only ends inside a piece if no longer part would fit.
- If there's no firm rule, and so no rule for marks, every part of a sequence fits, and so does every part of a text if the limit is 4 or more.
- With the `flags` rules under "Counting", no limit cuts a flag in half.

**Time, memory and crashes**
- Scans and streams end.
- A scan's work on long runs is linear in the number of symbols, in either direction, from any position and whatever the size of a group.
- A stream's work on long runs and on dropping old symbols is linear in its symbols and chunks. That's the total for all of its pushes, and one `push` may be slow.
- A stream keeps no more than its latest chunk, plus twice the most symbols that it has needed at once, plus 64. It needs all that a rule could reach from the first undecided gap if each of its tests passed, one symbol before those, and all that came after. With a long run, that can be all of its input.
- If the rules have no filler, counts or marks, and at most n steps on a side, a stream is never more than n symbols behind. It keeps at most 4n + 100 besides its largest chunk.
- Scans, streams and splits don't panic, unless a stream reaches 2^56 symbols, your `class_of` panics or memory runs out.

**Where the proofs stop**
- "Work" is a count which the code keeps for the proofs, in the three places where it reads further than the rules are long (proofs/work.stet). It isn't time itself. It covers one `forward` or `backward` iterator, or a stream's pushes, and leaves out `finish` and how the other calls use a scan.
- A stream's memory is counted in the symbols that it keeps, and not in bytes (proofs/memory.stet). The first limit is proved a push at a time.
- The proofs about the splits and `text_boundaries` are for a `class_of` that always gives a symbol the same class. `split` and `split_within` are proved with Int as their type of symbol.
- That every part fits, and that no flag is cut in half, are each proved for just one sample `class_of`, and the second just for a sequence. The other points about limits hold for any `class_of` without state.
- The proofs take "waiting" as parts/meaning.stet defines it. That it agrees with this page is only tested.

## What's only tested, or checked at run time
`stet test --scripts` runs the tests.

- It's only tested that a stream waits just when this page says, and that Unicode's rules can be written. Random rules are compared with a plain model, and Unicode's rules with 1,200 texts that ICU split.
- It's only tested that whole calls take linear time, including `finish` and the splits, whatever their limit and whichever rules are firm. The tests give them 200,000 to two million symbols.
- Tests check that one `decide`, `next` or `previous` reads no further than its rules reach, and that the table alone decides simple pairs.
- Tests check that `class_of` is called once for each symbol, in order, and that one with state works.
- A script checks that a program which feeds a finished stream doesn't compile.
- `name_of` checks at run time that the gap's rule exists, and no more. Only give it a gap from the same rules, or it may panic or give a wrong name.
