// Turns the model's rules into the package's.
import boundaries {
  Class, Classes, Rule, Rules, Step, count_of, edge, none_of, one_of, skip, skip_all_but,
}
import ./model { Grammar, PlainClasses, PlainCount, PlainRule, PlainStep }

pub fn compiled(grammar: Grammar) -> Rules {
  var rules = grammar.early.map(compiled_rule)
  if grammar.marks is some(plain) {
    rules.push(Rule.marks("", plain.marks.map(n => u8(n)), plain.except_after.map(n => u8(n))))
  }

  Rules(rules + grammar.late.map(compiled_rule), grammar.otherwise)
}

fn compiled_rule(rule: PlainRule) -> Rule {
  written = Rule("", rule.left.map(compiled_step), rule.verdict, rule.right.map(compiled_step))
  if rule.is_firm() { written.firm() } else { written }
}

pub fn compiled_step(step: PlainStep) -> Step {
  match step {
    :one_of(few) => one_of(few.map(n => u8(n)))
    :none_of(few) => none_of(few.map(n => u8(n)))
    :edge => edge()
    :skip(few) => skip(few.map(n => u8(n)))
    :skip_all_but(few) => skip_all_but(few.map(n => u8(n)))
    :count(count) => compiled_count(count)
    :or_edge(inner) => compiled_step(inner).or_edge()
  }
}

fn compiled_count(count: PlainCount) -> Step {
  (counted, passing) = (listed(count.counted), listed(count.passing))
  count_of(
    if count.counted is :only(_) { Classes.only(counted) } else { Classes.all_but(counted) },
    count.size,
    count.remainder,
    if count.passing is :only(_) { Classes.only(passing) } else { Classes.all_but(passing) },
  )
}

fn listed(classes: PlainClasses) -> List<Class> {
  match classes {
    :only(few) | :all_but(few) => few.map(n => u8(n))
  }
}
