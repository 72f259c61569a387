import labelsets { Reason, Rules }

fn animals() -> Rules {
  Rules.new([:implies("cat", "mammal"), :implies("dog", "mammal"), :implies("mammal", "animal")])
}

test "a set has all that its choices imply, after the choices themselves" {
  set = animals().check(["dog", "cat"])
  expect set.labels() == ["dog", "cat", "mammal", "animal"]
  expect set.chosen() == ["dog", "cat"]
}

test "an implication only goes one way" {
  expect animals().check(["mammal"]).labels() == ["mammal", "animal"]
}

test "a reason names every choice behind a label, and no label that merely follows" {
  set = animals().check(["dog", "cat"])
  expect set.reasons["dog"] == Reason { is_chosen: true }
  expect set.reasons["animal"] == Reason { implied_by: ["dog", "cat"] }
}

test "a label can be both chosen and implied" {
  set = animals().check(["mammal", "cat"])
  expect "{set.reasons["cat"]}" == "chosen"
  expect "{set.reasons["mammal"]}" == "chosen, and implied by cat"
  expect "{set.reasons["animal"]}" == "implied by mammal, cat"
}

test "a label in a cycle isn't its own support" {
  set = Rules.new([:implies("a", "b"), :implies("b", "a"), :implies("a", "a")]).check(["a"])
  expect set.reasons["a"] == Reason { is_chosen: true }
  expect set.reasons["b"] == Reason { implied_by: ["a"] }
}

test "a choice is named once, however often it's given and however many paths it has" {
  rules = Rules.new([:implies("a", "b"), :implies("a", "c"), :implies("b", "c")])
  expect rules.check(["a", "a"]).reasons["c"].implied_by == ["a"]
}

test "labels that no rule mentions are kept just as they're spelled" {
  expect animals().check(["Cat", " cat", "猫", ""]).labels() == ["Cat", " cat", "猫", ""]
  expect animals().check([]).labels().is_empty()
}
