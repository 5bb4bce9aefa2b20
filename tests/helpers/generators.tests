// The input that tests generate, for comparing the package with the model.
import boundaries { Class }
import ./model { Few, Grammar, PlainCount, PlainMarks, PlainRule, PlainStep }

// One of the classes that rules can name, or one that they can't.
pub type Symbol = u8 where it <= 4

pub fn classes_of(symbols: [Symbol]) -> List<Class> { symbols.map(symbol => u8(symbol)) }

// Symbols that are each repeated, since random ones seldom make a long run.
pub type Repeats = Int where 1 <= it <= 20
pub type Stretches = List<(Symbol, Repeats)> where it.size <= 8

pub fn stretched(stretches: Stretches) -> List<Class> {
  stretches.flat_map(((symbol, repeats)) => List.filled(repeats, u8(symbol)))
}

// Rules in which a count always has a say, since in random ones it's often never reached.
pub data Counting { count: PlainCount, is_on_left: Bool, nearer: PlainStep?, marks: PlainMarks? }

pub fn Counting.grammar(self) -> Grammar {
  var steps = List<PlainStep>()
  if @nearer is some(step) { steps.push(step) }
  steps.push(:count(@count))
  rule = if @is_on_left {
    PlainRule { left: steps.reversed(), verdict: :must, right: [] }
  } else {
    PlainRule { left: [], verdict: :must, right: steps }
  }

  Grammar { early: [], marks: @marks, late: [rule], otherwise: :must_not }
}

// The same rules with one for flags, which random ones almost never have, in place of any fourth.
pub fn with_flags(grammar: Grammar, letters: Few, is_early: Bool, is_firm: Bool) -> Grammar {
  odd = PlainCount { counted: :only(letters), size: 2, remainder: 1, passing: :only([]) }
  flag = PlainRule {
    left: [:count(odd)],
    verdict: :must_not,
    right: [:one_of(letters)],
    prefers_firm: is_firm,
  }

  var rules = copy (if is_early { grammar.early } else { grammar.late }).first_items(3)
  rules.push(flag)
  if is_early { Grammar { ..grammar, early: rules } } else { Grammar { ..grammar, late: rules } }
}
