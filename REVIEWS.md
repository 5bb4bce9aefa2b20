# Reviews

## 2027-01-07, at 9a8d10a (splits with a limit)
**No bug was found.** Everything was tried from a separate project that added the package.

- 40,000 random cases agreed with a new model in Python: refusals, scans both ways, jumps, names, a
  stream's answer and `settled` after each push, and all four splits. They had marks, flags, counts,
  long runs, classes up to 255, characters of 1 to 4 bytes, empty inputs and chunks, and extreme
  integers as positions, group sizes and limits.
- The README's three programs and the ticket's texts give the right answers. Rules work as a `const`,
  and texts, floats and values that can't be copied work as symbols.
- From 500,000 to two million symbols, scans, streams and splits of a text took linear time, for five
  sets of rules on five kinds of input. The limit made next to no difference.
- A text of 500 MB was split within 255 bytes in 2.3 s, with 1 GB besides the input. A stream of five
  billion symbols ended at the right position, in 13 MB.

### For the owner to decide
README.md or NOTES.md allows each of these, but each could hurt a user. The worst is first.

1. **A limit cuts flags in half, without warning, if their rule is worded another way.** With limit 7,
   the README's rule gives `🇫🇷|🇯🇵`. These find the same boundary, but give `🇫|🇷|🇯|🇵`:
   - the same rule with `none_of([flag_letter]).or_edge()` before the count, which is how Unicode
     words WB15 and WB16;
   - the same rule with `passing: :only([accent])` in the count;
   - a rule that says may after an even count, with `otherwise: :must_not`.

   It isn't only small limits. With the first two and `otherwise: :must_not`, 32 flags and limit 255
   give parts of 252 and 4 bytes. Should the user be able to say which rules a limit must respect?
2. **Pairs that aren't flags are taken for flags.** Keep hex digits in pairs, by a must-not rule with
   `count_of(:only(hex), 2, 1)` on its left and `one_of(hex)` on its right, and otherwise must not.
   With limit 3, `c0ffee` gives `c0|ff|ee`, where the ticket by itself asks for `c0f|fee`. Parts can
   be over the limit too: with such a rule for `…`, limit 4 leaves `……` whole, at 6 bytes.
3. **A part can still be too long for an index key.** With a rule for marks and limit 255, `e` and
   200 of U+0301 come out as one part of 401 bytes, with no error. This is NOTES.md's open question.
4. **A limit splits other things that a reader sees as one character,** even where a rule says must
   not. With limit 4, `abc\r\n` gives `abc\r|\n`. With limit 16, the family 👨‍👩‍👧 is cut before the girl.
5. **A count of quotes is costly in two calls.** With the README's `fields` rules and `abcd,` repeated,
   a loop over `next` took 0.4 s for 50 KB and 1.7 s for 100 KB, so about three minutes for 1 MB at
   that rate. `forward` took 1 ms for 100 KB. A stream of 200 MB kept all of it.
6. **`name_of` doesn't notice a gap from other rules.** Asked of rules that have only "otherwise", it
   gave that name to a gap that a rule for flags had decided, and panicked on another gap.
