import labelsets { Conflict, Reason, Rival, Rules }

test "a pair can't be chosen together, in either order" {
  rules = Rules.new([:excludes("public", "secret", :refuse)])
  expect rules.check(["public"]).labels() == ["public"]
  expect rules.check(["public", "secret"]) fails :conflict(Conflict { group: "public/secret", .. })
  expect rules.check(["secret", "public"]) fails :conflict(Conflict { group: "public/secret", .. })
}

test "a conflict between implied labels names the choices behind both" {
  rules = Rules.new([
    :implies("beach", "outdoor"),
    :implies("kitchen", "indoor"),
    :at_most_one("place", ["indoor", "outdoor"], :refuse),
  ])

  expected = Conflict {
    group: "place",
    first: Rival { label: "outdoor", reason: Reason { implied_by: ["beach"] } },
    second: Rival { label: "indoor", reason: Reason { implied_by: ["kitchen"] } },
  }

  expect rules.check(["beach", "kitchen"]) fails :conflict(conflict) and conflict == expected
}

test "only a group that needs exactly one is refused for having none" {
  rules = Rules.new([
    :at_most_one("color", ["red", "blue"], :refuse),
    :exactly_one("size", ["S", "M"], :refuse),
  ])
  expect rules.check(["S"]).labels() == ["S"]
  expect rules.check(["red"]) fails :missing("size", ["S", "M"])
  expect rules.check(["S", "M"]) fails :conflict(Conflict { group: "size", .. })
}

test "an implied label satisfies a required group" {
  rules =
    Rules.new([:implies("outage", "high"), :exactly_one("priority", ["low", "high"], :refuse)])
  expect rules.check(["outage"]).has("high")
}

test "groups that share a label don't become one group" {
  rules = Rules.new([:excludes("a", "b", :refuse), :excludes("b", "c", :refuse)])
  expect rules.check(["a", "c"]).labels() == ["a", "c"]
  expect rules.check(["c", "b"]) fails :conflict(Conflict { group: "b/c", .. })
}

test "a label that's listed twice isn't its own rival" {
  expect Rules.new([:exactly_one("size", ["S", "S"], :refuse)]).check(["S"]).labels() == ["S"]
}

test "groups that can't mean what they say are refused" {
  expect Rules.new([:exactly_one("size", [], :refuse)]) fails :no_options("size")
  expect Rules.new([:excludes("a", "a", :refuse)]) fails :excludes_itself("a")
  expect Rules.new([
    :at_most_one("size", ["S"], :refuse),
    :exactly_one("size", ["M"], :refuse),
  ]) fails :duplicate_group("size")
}

test "the name that a pair is given isn't reserved, and sharing it doesn't merge two groups" {
  rules = Rules.new([
    :excludes("a", "b", :displace),
    :excludes("a", "b", :refuse),
    :at_most_one("a/b", ["c", "d"], :displace),
  ])

  expect rules.apply(["a", "c"], add: ["d"]).set.labels() == ["a", "d"]
  expect rules.apply(["a"], add: ["b"]) fails :conflict(Conflict { group: "a/b", .. })
}
