# Notes

## Open questions about the spec
- **Are the two ends of a sequence boundaries?** The spec speaks of each gap *between* symbols, so
  they aren't: no rule decides them and no call returns them. A rule can still ask for an end as
  part of its context.
- **What decides a gap that no rule matches?** The user has to give a verdict for that, which
  becomes a last rule named "otherwise".
- **Does filler count toward "bounded context"?** It doesn't, and nor do marks. A rule has a fixed
  number of steps, but passes over a run of any length. So no rule can count, as Unicode's rule for
  pairing up flag letters does.
- **May a stream's memory grow with a run?** It does. With `[one_of([opener]), skip_all_but(…)]` on
  a rule's left, a stream that has no brackets keeps every symbol, at a byte each. It could keep
  just where each such rule has got to, but that would be a second matcher.
- **Should a loop over `next` or `previous` take linear time?** It doesn't if a rule looks across a
  long run that has many boundaries in it, since each call starts afresh: 40,000 spaces take 2 s.
  `forward` and `backward` are linear. The alternative is to offer only those.
- **Should `skip(x), one_of(x).or_edge()` be refused?** It is, as the same slip as without
  `or_edge`, though it could match at an edge. The alternative is to let it mean `edge()`.
- **Should every rule that can never decide a gap be refused?** Only a starved step is. A rule that
  has `edge()` next to the gap, or comes after one that matches all that it does, is accepted.

## Rules that must always hold
1. The first rule that matches a gap decides it, and is the rule that's named. The table of class
   pairs never changes an answer.
2. Scanning forward, scanning backward and jumping into the middle all find the same boundaries.
3. The next or previous boundary is the nearest one. None is passed over.
4. A boundary that a stream has given me is never withdrawn. However I cut the input into chunks, I
   end up with just the boundaries of the whole, in order and once each.
5. A mark is never split from what it follows, unless an earlier rule of mine says so.
6. No input makes a scan or a stream crash, or take more than linear time.
7. A stream only holds a boundary back while a rule is waiting to test a symbol, and its memory goes
   by what the rules could still look at. It never says that it has got beyond its input.

## Other rules
- Two rules may have the same name. `Gap.rule` tells them apart, and counts from 0.
- If an earlier rule splits before a mark, the later rules still treat that mark as part of what it
  follows when they look at other gaps.
- A stream doesn't decide a gap until the symbol after it has come, even if the rule has no right
  side, since until then it may turn out to be the end.
- A stream waits for a rule's step even if every symbol would pass it, or every rule that's left
  would give the same verdict.
