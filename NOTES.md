# Notes

## Open questions about the spec
None.

## Rules that must always hold
1. The first rule that matches a gap decides it, and is the rule that's named. The table of class
   pairs never changes an answer.
2. Scanning forward, scanning backward and jumping into the middle all find the same boundaries.
3. The next or previous boundary is the nearest one. None is passed over.
4. A boundary that a stream has given me is never withdrawn. However I cut the input into chunks, I
   end up with just the boundaries of the whole, in order and once each.
5. A mark is never split from what it follows, unless an earlier rule of mine says so.
6. No input makes a scan or a stream crash, or take more than linear time, whatever the group size
   of a count.
7. A stream only holds a boundary back while a rule is waiting to test a symbol or for a counted run
   to end, and its memory goes by what the rules could still look at. It never says that it has got
   beyond its input.
8. A count is exact, however long the run. A row of flag letters is split after every second one and
   nowhere else, wherever I start, whichever way I scan and however I cut the input into chunks.
   Under a limit, flags are only kept whole if their rule is firm.
9. A rule matches as all of its written steps do.
10. The pieces of a split, in order, make up the whole, and none is empty, with or without a limit.
11. A split with a limit takes linear time, whatever the limit and whichever rules are firm.
12. Apart from boundaries, a limit never cuts where a firm rule matches.
13. A part is over the limit only if every gap between its characters or symbols is matched by a
    firm rule.

## Other rules
**Gaps and rules**
- The two ends of a sequence aren't boundaries. No rule decides them and no call returns them.
- I give the verdict for a gap that no rule matches. It becomes a last rule named "otherwise".
- Runs and marks don't count toward "bounded context". A rule has a fixed number of steps, but
  passes over a run of any length.
- Two rules may have the same name. `Gap.rule` tells them apart, and counts from 0.
- Naming a gap that came from other rules is my mistake. It may panic or give a wrong name.
- A single `decide`, `next` or `previous` may read a run again, so a loop over them can be quadratic.

**Counting steps**
- A counting step goes outward over all the symbols in a row that it counts or passes over, and
  gives none back. A class that's in both sets is counted.
- It matches if the number counted, divided by the group size, leaves the remainder. It's a test
  even with no step beyond it.
- An empty run counts 0, also where the sequence has run out. `or_edge` changes nothing.
- Rules after the rule for marks neither count an attached mark nor stop at it.

**Marks**
- Only one rule attaches marks.
- If an earlier rule splits before a mark, the later rules still treat that mark as part of what it
  follows when they look at other gaps.

**Limits**
- A limit counts symbols for a sequence, and bytes for a text. One below 1 is refused, even for
  empty input, and before any symbol is classified. There's no largest limit.
- Every boundary is still cut at, and a piece that fits is left as it is. A longer one is cut into
  parts from its start, each as long as it can be within the limit. The next piece starts afresh.
- Where no part that fits can be cut off, the shortest that can comes out, over the limit.
- A limit never cuts inside a character. It overrides every "must not" that isn't firm, and
  "otherwise" is never firm.

**Refusals**
- A group size below 2 is refused, and so is a remainder that's negative or not below the size.
  There's no upper limit on the size.
- Going outward, a step that tests one symbol is starved if an earlier run takes all of its classes,
  and any steps between are runs whose classes that run also takes entirely. A run is filler or a
  count. The step is refused even if it allows the edge. `edge()` and counts are never starved.
- Other useless rules are accepted, such as one that has `edge()` next to the gap.
- The first rule that has a fault is the one named. If it has several, a bad count is reported
  first, then a starved step, and then that it's firm but says must or may.

**Streams**
- A stream doesn't decide a gap until the symbol after it has come, even if the rule has no right
  side, since until then it may turn out to be the end.
- A stream waits for a rule's step even if every symbol would pass it, or every rule that's left
  would give the same verdict. It holds a gap back until a counted run on its right has ended.
- A stream may keep a whole run on a rule's left, whether it's filler or counted, and the room of its
  largest chunk. If the run takes every class, as a count of quotes does, it keeps all of its input.
