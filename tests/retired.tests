import labelsets { Conflict, Reason, Rule, Rules }

test "a retired name is replaced, and merges with its replacement" {
  set = Rules.new([:retired("defect", "bug")]).check(["defect", "ui", "bug"])
  expect set.labels() == ["bug", "ui"]
  expect set.reasons["bug"] == Reason { is_chosen: true }
}

test "a chain of replacements is followed to its end, in whatever order it's declared" {
  var declared: List<Rule> = [:retired("a", "b"), :retired("b", "c"), :retired("c", "d")]
  declared.swap(0, each(0..3))
  declared.swap(1, each(1..3))
  rules = Rules.new(declared)
  expect ["a", "b", "c", "d"].all(name => rules.current_name(name) == "d")
}

test "rules that use a retired name apply to its replacement" {
  rules = Rules.new([
    :implies("defect", "todo"),
    :excludes("defect", "feature", :refuse),
    :exactly_one("kind", ["defect", "bug", "chore"], :refuse),
    :retired("defect", "bug"),
    :retired("todo", "open"),
  ])

  expect rules.check(["bug"]).labels() == ["bug", "open"]
  expect rules.check(["bug", "feature"]) fails :conflict(Conflict { group: "defect/feature", .. })
  expect rules.check([]) fails :missing("kind", ["bug", "chore"])
}

test "a name can have only one replacement" {
  expect Rules.new([:retired("a", "b"), :retired("a", "c")]) fails :retired_twice("a")
  expect Rules.new([:retired("a", "b"), :retired("a", "b")]).current_name("a") == "b"
}

test "two replacements are refused even if they end at one label" {
  expect Rules.new([:retired("a", "b"), :retired("b", "c"), :retired("a", "c")]) fails mistake
    and "{mistake}" == "a has two different replacements"
}

test "a cycle of replacements is refused, by a name that's on the cycle" {
  expect Rules.new([:retired("a", "a")]) fails :retired_in_cycle("a")

  declared: List<Rule> = [:retired("tail", "a"), :retired("a", "b"), :retired("b", "a")]
  expect Rules.new(declared) fails :retired_in_cycle("a")
}

test "a pair that excludes each other can't be merged" {
  expect Rules.new([:excludes("a", "b", :refuse), :retired("a", "b")]) fails :excludes_itself("b")
}

const renamed_twice: List<Rule> = [:retired("vuln", "sec"), :retired("sec", "security")]

test "a set answers to a retired name, but lists only the current one" {
  rules = Rules.new(renamed_twice)
  set = each(rules.check(["vuln"]), rules.apply([], add: ["security"]).set)
  expect set.has("vuln") and set.has("sec") and set.has("security")
  expect set.labels() == ["security"] and set.chosen() == ["security"]
  expect set.reasons.keys() == ["security"]

  without_rules = Rules.new([]).check(["security"])
  expect set == without_rules and without_rules == set and not without_rules.has("vuln")
}

test "a set answers to the retired names of implied labels and defaults" {
  more: List<Rule> = [
    :implies("exploit", "security"),
    :exactly_one("audience", ["private", "public"], :refuse),
    :defaults("audience", ["private"]),
    :retired("hush", "private"),
    :retired("all", "public"),
  ]

  set = Rules.new(renamed_twice + more).check(["exploit"])
  expect set.has("vuln") and set.has("hush") and not set.has("all") and not set.has("other")
}

const rules_in_a_constant: Rules = Rules.new([:implies("exploit", "security")]) catch _ {
  panic("these rules have no mistake")
}

test "rules that retire no name can be a constant" {
  expect rules_in_a_constant.check(["exploit"]).has("security")
}
