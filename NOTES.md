# Notes

## Open questions about the spec
None.

## Rules that must always hold
1. The first rule that matches a gap decides it, and is the rule that's named. The table of class
   pairs never changes an answer.
2. A rule matches as all of its written steps do. So a count is exact, however long the run, and the
   rule for flags splits a row of flag letters after every second one and nowhere else.
3. A mark is never split from what it follows, unless an earlier rule of mine says so.
4. Scanning forward, scanning backward and jumping into the middle all find the same boundaries. The
   next or previous boundary is the nearest one, so none is passed over.
5. A boundary that a stream has given me is never withdrawn. However I cut the input into chunks, I
   end up with just the boundaries of the whole, in order and once each.
6. A stream only holds a boundary back while a rule is waiting to test a symbol or for a counted run
   to end, and its memory goes by what the rules could still look at. It never says that it has got
   beyond its input.
7. The pieces of a split, in order, make up the whole, and none is empty, with or without a limit.
8. Apart from boundaries, a limit never cuts where a firm rule matches.
9. A part is over the limit only if every gap between its characters or symbols is matched by a
   firm rule.
10. No input makes a scan or a stream crash. Scans, streams and splits with a limit take linear time,
    whatever the input, the group size of a count or the limit, and whichever rules are firm.

## Other rules
These are the ones that neither SPEC.md nor README.md gives.

**Gaps and rules**
- Runs and marks don't count toward "bounded context". A rule has a fixed number of steps, but
  passes over a run of any length.
- Two rules may have the same name. `Gap.rule` tells them apart, and counts from 0.
- If an earlier rule splits before a mark, the rules after the one for marks still treat that mark as
  part of what it follows when they look at other gaps.

**Limits**
- A limit below 1 is refused before any symbol is classified.
- The rule "otherwise" is never firm.

**Refusals**
- `edge()` and counts are never starved.
- A rule isn't refused just for being useless. One that has `edge()` next to the gap is accepted.
- The first rule that has a fault is the one named. If it has several, a bad count is reported
  first, then a starved step, and then that it's firm but says must or may.

**Streams**
- A stream doesn't decide a gap until the symbol after it has come, even if the rule has no right
  side, since until then it may turn out to be the end.
- A stream waits for a rule's step even if every symbol would pass it, or every rule that's left
  would give the same verdict.
