import labelsets { Conflict, Policy, Reason, Rival, Rule, Rules, Unusable }

test "a label that implies its own rival is unusable, and the rival isn't" {
  rules = Rules.new([:implies("a", "b"), :excludes("a", "b", each(Policy.all))])
  conflict = Conflict {
    group: "a/b",
    first: Rival { label: "a", reason: Reason { is_chosen: true } },
    second: Rival { label: "b", reason: Reason { implied_by: ["a"] } },
  }

  expect rules.unusable() == [Unusable { label: "a", conflict }]
  expect rules.apply([], add: ["a"]) fails :conflict(refused) and refused == conflict
  expect rules.apply([], add: ["b"]).set.labels() == ["b"]
}

test "a label that implies two rivals is unusable, and so is one that implies it" {
  rules = Rules.new([
    :at_most_one("place", ["indoor", "outdoor"], :displace),
    :implies("porch", "indoor"),
    :implies("porch", "garden"),
    :implies("garden", "outdoor"),
    :implies("porch-swing", "porch"),
  ])

  expect rules.unusable().map(found => found.label) == ["porch", "porch-swing"]
}

test "merging two labels can make the survivor unusable" {
  rules = Rules.new([
    :excludes("hot", "cold", :refuse),
    :implies("tea", "hot"),
    :implies("iced-tea", "cold"),
    :retired("iced-tea", "tea"),
  ])

  expect rules.unusable().map(found => found.label) == ["tea"]
}

test "a label isn't unusable just because it leaves a required group empty" {
  rules = Rules.new([:implies("a", "b"), :exactly_one("size", ["S", "M"], :refuse)])
  expect rules.unusable().is_empty()
}

fn private_drafts(options: [Text], policy: Policy) -> List<Rule> {
  [
    :exactly_one("channel", options, policy),
    :implies("draft", "private"),
    :excludes("private", "web", policy),
    :excludes("private", "print", policy),
  ]
}

test "a label that rules out every option of a required group is unusable" {
  rules = Rules.new(private_drafts(["web", "print"], each(Policy.all)))
  expect rules.check(["draft"]) fails :missing("channel", _)
  expect rules.check(["draft", each("web", "print")]) fails :conflict(_)
  expect rules.unusable().map(found => found.label).sorted() == ["draft", "private"]
}
