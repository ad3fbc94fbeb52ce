test "a name keeps the id of its first mention, whenever it's defined" {
  var names = Namespace<Int>.new("number")
  two = names.mention(Line(1, ""), "two")
  one = names.begin_definition(Line(2, ""), "one")
  names.define(one, 1)
  expect names.begin_definition(Line(3, ""), "two") == two
  names.define(two, 2)
  expect names.resolve(one) == 1 and names.resolve_all() == [2, 1]
}

test "a name that's never defined is reported at its first mention" {
  var names = Namespace<Int>.new("number")
  _ = names.mention(Line(3, ""), "lost")
  id = names.mention(Line(5, ""), "lost")
  expect names.resolve(id) fails Mistake { line: 3, message: "there's no number named 'lost'" }
  expect names.resolve_all() fails Mistake { line: 3, message: "there's no number named 'lost'" }
}
