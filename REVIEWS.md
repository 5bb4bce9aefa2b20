# Reviews

## 2027-01-07, at 9a8d10a (splits with a limit)
**No bug was found.** Everything was tried from a separate project that added the package.

- 40,000 random cases agreed with a new model in Python: refusals, scans both ways, jumps, names, a
  stream's answer and `settled` after each push, and all four splits. They had marks, flags, counts,
  long runs, classes up to 255, characters of 1 to 4 bytes, empty inputs and chunks, and extreme
  integers as positions, group sizes and limits.
- The README's three programs and the ticket's texts give the right answers. Rules work as a `const`,
  and texts, floats and values that can't be copied work as symbols.
- From 500,000 to two million symbols, scans, streams and splits of a text took linear time, for five
  sets of rules on five kinds of input. The limit made next to no difference.
- A text of 500 MB was split within 255 bytes in 2.3 s, with 1 GB besides the input. A stream of five
  billion symbols ended at the right position, in 13 MB.

### For the owner to decide
README.md or NOTES.md allows each of these, but each could hurt a user. The worst is first.

1. **A limit cuts flags in half, without warning, if their rule is worded another way.** With limit 7,
   the README's rule gives `🇫🇷|🇯🇵`. These find the same boundary, but give `🇫|🇷|🇯|🇵`:
   - the same rule with `none_of([flag_letter]).or_edge()` before the count, which is how Unicode
     words WB15 and WB16;
   - the same rule with `passing: :only([accent])` in the count;
   - a rule that says may after an even count, with `otherwise: :must_not`.

   It isn't only small limits. With the first two and `otherwise: :must_not`, 32 flags and limit 255
   give parts of 252 and 4 bytes. Should the user be able to say which rules a limit must respect?
2. **Pairs that aren't flags are taken for flags.** Keep hex digits in pairs, by a must-not rule with
   `count_of(:only(hex), 2, 1)` on its left and `one_of(hex)` on its right, and otherwise must not.
   With limit 3, `c0ffee` gives `c0|ff|ee`, where the ticket by itself asks for `c0f|fee`. Parts can
   be over the limit too: with such a rule for `…`, limit 4 leaves `……` whole, at 6 bytes.
3. **A part can still be too long for an index key.** With a rule for marks and limit 255, `e` and
   200 of U+0301 come out as one part of 401 bytes, with no error. This is NOTES.md's open question.
4. **A limit splits other things that a reader sees as one character,** even where a rule says must
   not. With limit 4, `abc\r\n` gives `abc\r|\n`. With limit 16, the family 👨‍👩‍👧 is cut before the girl.
5. **A count of quotes is costly in two calls.** With the README's `fields` rules and `abcd,` repeated,
   a loop over `next` took 0.4 s for 50 KB and 1.7 s for 100 KB, so about three minutes for 1 MB at
   that rate. `forward` took 1 ms for 100 KB. A stream of 200 MB kept all of it.
6. **`name_of` doesn't notice a gap from other rules.** Asked of rules that have only "otherwise", it
   gave that name to a gap that a rule for flags had decided, and panicked on another gap.

## 2027-01-07, at 1a62dc8 (where the review above didn't look)
**No bug was found in the code,** but one sentence of README.md is false for some odd rules. All but
the demo, the benchmark and the release were tried from a separate project that added the package.

- 10,000 inputs with known answers came out right, in both a JavaScript and a WebAssembly build. They
  were Unicode's characters and sentences as ICU splits them, with runs of 130 symbols and more,
  fields that Python's CSV writer quoted, grouped digits and codons. Each was scanned both ways,
  walked with `next`, streamed in chunks and split with the largest limit.
- 4,000 streams on several cores shared one `Frozen` set of rules, and each gave the right answer. A
  stream that held back 100 million symbols took 1 s. Finished streams give their memory back.
- Time was linear in the number of rules and in the steps on a side, up to 1,000 of each.
- These work: copied and used-up scans, borrowed symbols, a slice of a text, a `class_of` that prints
  or calls the same rules, a `const` that names class 255, and a caller under `must not panic`.
- The demo copes with empty and odd texts, the benchmark gives the README's times, and
  `stet release` passes.

### A false sentence in README.md
It says that a part over the limit is "one character or one flag, with any marks". Take two rules of
the flag rule's shape, one that pairs digits and one that pairs hex digits, and otherwise must not.
With limit 255, `a` and then 299 of `1` come out as **one part of 300 bytes**. By that sentence every
part should fit, since there are no marks and a pair takes two bytes. But one rule or the other
matches at every gap, so NOTES.md and the rest of README.md allow no cut, and no answer meets both.
It's the worst case of gap 2 above.

### For the owner to decide
These go on from the six above. The worst is first.

7. **A text is accepted where classes are expected, and gives a wrong answer without warning.** Stet
   passes its bytes as the classes. With the "new word" rule and the README's classes for letters
   and spaces, `boundaries("tea hot now")` compiles and finds nothing, where the text's classes give
   4 and 8. `next`, the scans and `push` accept a text too, and so does `one_of("é")`, which names
   the classes 195 and 169. The README doesn't mention this.
8. **A limit cuts an accent off its letter unless the rule for it is `Rule.marks`.** Unicode's rule for
   characters (GB9) is a plain "must not before an accent". With that rule and limit 4, `cafe\u{301}s`
   gives `cafe|\u{301}s`, where the README's rules give `caf|e\u{301}s`. It's gap 1 again, for marks.
9. **One high class makes `stream()` costly.** With the tests' Unicode word rules and one class
   renumbered to 255, 1,000 open streams took 2.3 s and 2.5 GB. With `Stream` and one `Frozen`, they
   took 8 ms and at most 13 MB. The README's example uses `stream()`, and doesn't give its cost.
10. **The table's size goes by the number of rules too,** which "Cost" leaves out. 1,000 rules such as
    `Rule("r", [one_of([255]), none_of([])], :may, [])` took 1 GB, and 100 took 123 MB.
11. **A starved step is missed if another run comes between.** The right side
    `[skip(" \t"), skip(" "), one_of("\t")]` is accepted, though it can never match. And a step that's
    starved by a count is told that its symbols were "skipped as filler", in a rule with no filler.
