import boundaries { Classes, Rule, RuleError, Rules, Step, count_of, edge, one_of, skip }
import ./helpers/classifiers { own_class }
import ./helpers/common_rules { fields, flag, thousands }
import ./helpers/sketch { sketch }

test "a row of flag letters is split after every second one" {
  rules = Rules([flag()], :may)
  expect sketch(rules, "aFFFFFb") == "a|FF|FF|F|b"
  expect rules.name_of(try rules.decide("aFFFFFb", 4)) == "flag"
  expect rules.next("aFFFFFb", 4)?.at == 5 and rules.previous("aFFFFFb", 4)?.at == 3
}

test "only the rules after the one for marks count through a mark" {
  mark = Rule.marks("mark", "^")
  expect sketch(Rules([mark, flag()], :may), "F^FF^^FF") == "F^F|F^^F|F"
  expect sketch(Rules([flag(), mark], :may), "F^FF^^FF") == "F^|FF^^|FF"
}

test "the rules after the one for marks only count a mark that isn't attached" {
  mark = Rule.marks("mark", "^", except_after: "/")
  odd = Rule("odd", [count_of(:only("^"), 2, 1, passing: :all_but(""))], :must, [])
  expect sketch(Rules([mark, odd], :must_not), "a^b/^^c/^d") == "a^b/^^!c!/!^d"
  expect sketch(Rules([odd, mark], :must_not), "a^b/^^c/^d") == "a^!b!/!^^!c!/!^d"
}

test "quoted commas stay in their field" {
  expect sketch(fields(), `a,"b,""c,",d`) == `a,!"b,""c,",!d`
  expect fields().split_text(`é,"b,""c,",d`, own_class) == ["é,", `"b,""c,",`, "d"]
}

test "digits are grouped in threes from the right" {
  expect sketch(thousands(), "1234567 890") == "1|234|567 890"
}

test "a stream holds a gap back until the counted run on its right has ended" {
  var stream = thousands().stream()
  expect stream.push("1234").is_empty() and stream.push("567").is_empty()
  expect stream.push(" ").map(gap => gap.at) == [1, 4]
  expect stream.push("8900").is_empty()
  expect stream.finish().map(gap => gap.at) == [9]
}

test "the step beyond a count sees what comes after the run" {
  codons = count_of(:only("ACGT"), size: 3, remainder: 0, passing: :only("-"))
  rules = Rules([Rule("codon", [one_of(">"), codons], :may, [one_of("ACGT")])], :must_not)
  expect sketch(rules, "ACGT>ATG-GC-ATT") == "ACGT>|ATG-|GC-A|TT"
}

test "a run counts 0 where the sequence has run out, whether or not the step allows the edge" {
  (remainder, ab, xab) = each((1, "ab", "xa!b"), (0, "a!b", "xab"))
  count = count_of(:only("x"), 2, remainder)
  rules = Rules([Rule("x", [each(count, count.or_edge()), one_of("a")], :must, [])], :must_not)
  expect sketch(rules, "ab") == ab and sketch(rules, "xab") == xab
}

test "either set can be given by the classes left out, and a class in both is counted" {
  counted = each(Classes.only("ab"), Classes.all_but("-."))
  passing = each(Classes.only("-"), Classes.only("-a"), Classes.all_but("."))
  rules = Rules([Rule("odd", [count_of(counted, 2, 1, passing)], :may, [])], :must_not)
  expect sketch(rules, "a-ba.ab-") == "a|-|ba|.a|b-"
}

test "a rule can have several counts, among other steps" {
  left = [edge(), count_of(:only("a"), 2, 0), skip(" "), count_of(:only("b"), 3, 1)]
  rules = Rules([Rule("mixed", left, :may, [count_of(:only("b"), 2, 1), one_of(".")])], :must_not)
  expect sketch(rules, "aa  bbbbbbbb.") == "aa  b|bbbbbb|b."
  expect sketch(rules, "a  bbbbbbbb.") == "a  bbbbbbbb."
}

test "a group can be any size" {
  size = each(300, 1 << 40, Int.max_value())
  rules = Rules([Rule("long", [count_of(:only("x"), size, 299)], :may, [])], :must_not)
  expect rules.boundaries("x".repeat(599)).map(gap => gap.at) == [299]
}

fn on_either_side(step: Step) -> Rule {
  each(Rule("it", [step], :must, []), Rule("it", [], :must, [one_of("a"), step]))
}

test "a bad size or remainder is refused" {
  (size, remainder) = each((1, 0), (3, 3), (3, -1), (0, 0), (-2, -1), (Int.min_value(), 0))
  rule = on_either_side(count_of(:only("x"), size, remainder))
  expect Rules([flag(), rule], :may) fails :bad_count("it")
  expect "{RuleError.bad_count("it")}"
    == `"it" needs a group size of 2 or more, and a remainder from 0 to one below that`
}

test "a step is starved by a count that takes all of its classes" {
  count = count_of(:only("x"), 2, 0, passing: :only("-"))
  step = each(one_of("x"), one_of("-"), one_of("x-").or_edge())
  expect Rules([Rule("it", [], :must, [count, step])], :may) fails :starved_step("it")
  expect Rules([Rule("it", [step, count], :must, [])], :may) fails :starved_step("it")
  expect Rules([Rule("it", [], :must, [count, one_of("xy")])], :may) succeeds
}

test "a starved step's refusal doesn't blame filler in a rule that has none" {
  rule = Rule("it", [], :must, [count_of(:only("x"), 2, 0), one_of("x")])
  expect Rules([rule], :may) fails RuleError(refusal)
    and "{refusal}" == `"it" tests for symbols that a run nearer to the gap has already taken`
}

test "a count is never starved itself" {
  count = count_of(:only("x"), 2, 1)
  expect Rules([Rule("it", [], :must, [each(skip("x"), count), count])], :may) succeeds
}
