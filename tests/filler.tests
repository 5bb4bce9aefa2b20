import boundaries { Rule, Rules, edge, none_of, one_of, skip, skip_all_but }
import ./sketch { sketch }

test "filler on the left may be any length, or missing" {
  rule = Rule("after a bracket", [one_of("("), skip(" ")], :must_not, [])
  expect sketch(Rules([rule], :may), "(a(   b c") == "(a|(   b| |c"
}

test "filler on the right may be any length, or missing" {
  rule = Rule("before a stop", [], :must_not, [skip(" "), one_of(".")])
  expect sketch(Rules([rule], :may), "a.b   .c d ") == "a.|b   .|c| |d| "
}

test "one kind of filler can follow another" {
  rule = Rule("sentence", [one_of("."), skip(")"), skip(" ")], :must, [none_of(") ")])
  expect sketch(Rules([rule], :must_not), "a.))  b. )c.d") == "a.))  !b. )c.!d"
}

test "filler can run up to an edge" {
  indent = Rule("indent", [edge(), skip(" ")], :must_not, [])
  trailing = Rule("trailing", [], :must_not, [skip(" "), edge()])
  expect sketch(Rules([indent, trailing], :may), "  a b  ") == "  a| |b  "
}

test "skipping never gives a symbol back" {
  rule = Rule("then not x", [], :may, [skip(" "), none_of("x")])
  expect sketch(Rules([rule], :must_not), "a  x y") == "a  x| |y"
}

test "a rule can ask which of some classes is nearest" {
  rule = Rule("in brackets", [one_of("["), skip_all_but("[]")], :must_not, [])
  expect sketch(Rules([rule], :may), "ab[cd]ef") == "a|b|[cd]|e|f"
}
