import labelsets { LabelSet, Rule, Rules }

fn pets() -> Rules {
  Rules.new([:implies("cat", "mammal"), :implies("dog", "mammal")])
}

test "sets are equal whatever order their labels were chosen in" {
  rules = pets()
  other = each("ui", "dog")
  expect rules.check(["cat", other]) == rules.check([other, "cat"])
}

test "removing a choice and adding it back gives an equal set" {
  rules = pets()
  before = rules.check(["cat", "dog"])
  without = rules.apply(before.chosen(), remove: ["cat"]).set
  expect rules.apply(without.chosen(), add: ["cat"]).set == before
}

test "sets differ if a label or a reason does" {
  rules = pets()
  expect rules.check(["cat"]) != rules.check(["cat", "ui"])
  expect rules.check(["cat", "ui"]) != rules.check(["cat"])
  expect rules.check(["cat"]) != rules.check(["cat", "mammal"])
  expect rules.check(["cat", "dog"]) != Rules.new([:implies("cat", "mammal")]).check(["cat", "dog"])
}

test "the same choices make different sets if other rules give them other labels" {
  (with_mammal, without) = (pets().check(["cat"]), Rules.new([]).check(["cat"]))
  expect with_mammal != without and without != with_mammal
}

fn only_option(group: Text, label: Text) -> List<Rule> {
  [:exactly_one(group, [label], :refuse), :defaults(group, [label])]
}

fn filled_by(declared: [Rule]) -> LabelSet { Rules.new(declared).check([]) }

test "equal sets agree on their defaults, whatever order those were taken in" {
  (cat, dog) = (only_option("indoor", "cat"), only_option("outdoor", "dog"))
  links: List<Rule> = [:implies("cat", "mammal"), :implies("dog", "mammal")]
  set = filled_by(cat + dog + links)
  expect set == filled_by(dog + cat + links)

  other = filled_by(each(cat + dog + links[..1], cat + only_option("guard", "dog") + links))
  expect set.labels() == other.labels() and set != other and other != set
}
