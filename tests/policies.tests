import labelsets { Conflict, Displaced, Policy, Reason, Rival, Rule, Rules }

fn priorities(policy: Policy) -> Rules {
  Rules.new([
    :exactly_one("priority", ["low", "high"], policy),
    :implies("outage", "high"),
    :implies("breach", "high"),
    :implies("high", "page"),
    :implies("typo", "low"),
  ])
}

test "refuse keeps the holder, and names it first" {
  expected = Conflict {
    group: "priority",
    first: Rival { label: "high", reason: Reason { implied_by: ["outage"] } },
    second: Rival { label: "low", reason: Reason { is_chosen: true } },
  }

  rules = priorities(:refuse)
  expect rules.apply(["outage"], add: ["low"]) fails :conflict(conflict) and conflict == expected
  expect rules.apply(["high"], add: ["low"]) fails :conflict(Conflict { group: "priority", .. })
  expect rules.apply(["outage"], add: ["low"], remove: ["outage"]).set.labels() == ["low"]
}

test "a displaced choice is reported, and takes its implications with it" {
  outcome = priorities(each(:displace, :cascade)).apply(["high", "ui"], add: ["low"])
  expect outcome.set.labels() == ["ui", "low"]
  expect outcome.displaced == [Displaced { label: "high", by: "low", group: "priority" }]
}

test "a label that an addition implies displaces too" {
  outcome = priorities(:displace).apply(["high"], add: ["typo"])
  expect outcome.set.labels() == ["typo", "low"]
  expect outcome.displaced == [Displaced { label: "high", by: "low", group: "priority" }]
}

test "displace can't drop a holder that's still implied, and names its supports" {
  rules = priorities(:displace)
  expect rules.apply(["outage", "high", "breach"], add: ["low"]) fails :conflict(conflict)
    and conflict.first.reason.implied_by == ["outage", "breach"]
}

test "cascade drops every support of the holder, and nothing else" {
  outcome = priorities(:cascade).apply(["outage", "page", "breach"], add: ["low"])
  expect outcome.set.labels() == ["page", "low"]
  expect outcome.displaced.map(lost => lost.label) == ["outage", "breach"]
}

test "adding the holder, or another support of it, displaces nothing" {
  outcome = priorities(each(Policy.all)).apply(["outage"], add: ["high", "breach"])
  expect outcome.set.chosen() == ["outage", "high", "breach"] and outcome.displaced.is_empty()
}

test "rivals that are added together are refused under every policy" {
  expect priorities(each(Policy.all)).apply([], add: ["typo", "high"]) fails :conflict(Conflict {
    group: "priority",
    ..,
  })
}

test "a swap whose removal fails is reported as that, and not as a conflict" {
  expect priorities(each(:refuse, :displace))
    .apply(["outage"], add: ["low"], remove: ["high"]) fails :still_implied("high", ["outage"])
}

test "a holder lapses when another group displaces its support" {
  rules = Rules.new([
    :at_most_one("country", ["france", "italy"], :displace),
    :at_most_one("city", ["paris", "rome"], :displace),
    :implies("paris", "france"),
    :implies("rome", "italy"),
  ])

  outcome = rules.apply(["paris"], add: ["rome"])
  expect outcome.set.labels() == ["rome", "italy"]
  expect outcome.displaced == [Displaced { label: "paris", by: "rome", group: "city" }]
}

test "a group that refuses wins over one that displaces, whichever is declared first" {
  var declared: List<Rule> = [
    :at_most_one("audience", ["secret", "staff", "public"], :displace),
    :excludes("secret", "public", :refuse),
  ]

  declared.swap(0, each(0, 1))
  rules = Rules.new(declared)
  expect rules.apply(["secret"], add: ["staff"]).set.labels() == ["staff"]
  expect rules.apply(["secret"], add: ["public"]) fails :conflict(Conflict {
    group: "secret/public",
    ..,
  })
}

test "a displaced choice doesn't come back when its rival is removed" {
  rules = Rules.new([:at_most_one("priority", ["low", "high"], :displace)])
  raised = rules.apply(["low", "ui"], add: ["high"])
  expect raised.displaced == [Displaced { label: "low", by: "high", group: "priority" }]

  outcome = rules.apply(raised.set.chosen(), remove: ["high"])
  expect outcome.set.labels() == ["ui"] and outcome.displaced == []
}

fn vehicles(policy: Policy) -> Rules {
  Rules.new([:implies("car", "auto"), :implies("auto", "car"), :excludes("car", "bike", policy)])
}

test "it takes cascade to drop two choices that imply each other" {
  expect vehicles(:displace).apply(["car", "auto"], add: ["bike"]) fails refusal
    and "{refusal}" == "car (implied by auto) and bike (chosen) exclude each other in car/bike"

  outcome = vehicles(:cascade).apply(["car", "auto"], add: ["bike"])
  expect outcome.set.labels() == ["bike"]
  expect outcome.displaced == [
    Displaced { label: "car", by: "bike", group: "car/bike" },
    Displaced { label: "auto", by: "bike", group: "car/bike" },
  ]
}
