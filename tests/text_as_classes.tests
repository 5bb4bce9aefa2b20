import boundaries { Class, Rule, Rules, one_of }

fn class_of(char: Char) -> Class {
  if char == ' ' { 2 } else { 1 }
}

fn boundaries_between(before: [Class], after: [Class], classes: [Class]) -> List<Int> {
  rules = Rules([Rule("between", [one_of(before)], :may, [one_of(after)])], :must_not)
  rules.boundaries(classes).map(gap => Int(gap.at))
}

test "a text that's given as classes means its bytes" {
  expect boundaries_between([2], [1], "tea hot now".chars.map(class_of)) == [4, 8]
  expect boundaries_between([2], [1], "tea hot now").is_empty()
  expect boundaries_between([71], [65], "TGAAGA") == [2, 5]
}

test "a character of two bytes names two classes in a step" {
  expect boundaries_between("é", [0], [195, 0, 169, 0, 233, 0]) == [1, 3]
}
