// Rules that several test files use. Each byte of a text is its own class.
import boundaries { Class, Rule, Rules, count_of, one_of }

pub fn accents() -> Rule { Rule.marks("accent", "^~", except_after: "/") }

// Keeps a row of these classes in pairs, from its start.
pub fn pairs_of(name: Str, classes: [Class]) -> Rule {
  Rule(name, [count_of(:only(classes), size: 2, remainder: 1)], :must_not, [one_of(classes)])
}

pub fn flag() -> Rule { pairs_of("flag", "F") }

pub fn fields() -> Rules {
  odd_quotes = count_of(:only("\""), size: 2, remainder: 1, passing: :all_but("\""))
  Rules(
    [Rule("quoted", [odd_quotes], :must_not, []), Rule("comma", [one_of(",")], :must, [])],
    otherwise: :must_not,
  )
}

const digits = "0123456789"

pub fn thousands() -> Rules {
  group = [one_of(digits), count_of(:only(digits), size: 3, remainder: 2)]
  Rules([Rule("thousands", [one_of(digits)], :may, group)], otherwise: :must_not)
}
