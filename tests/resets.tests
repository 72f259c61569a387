import labelsets { Renamed, Rule, Rules }
import ./helpers { shown, tickets, usual_defaults }

test "a reset takes out the group's label, under any name, and the default returns" {
  rules = tickets([:retired("urgent", "high")])
  outcome = rules.apply(["bug", "high"], reset: ["priority"])
  expect outcome.set.chosen() == ["bug"] and not outcome.set.has("high")
  expect "{outcome.set.reasons["normal"]}" == "default for priority"
  expect outcome.displaced == [] and outcome.renamed == []

  by_old_name = rules.apply(["bug", "urgent"], reset: ["priority"])
  expect by_old_name.set == outcome.set and by_old_name.displaced == []
  expect by_old_name.renamed == [Renamed { name: "urgent", replacement: "high" }]
}

test "a default that was picked by hand can be reset, but not removed" {
  rules = tickets()
  set = rules.apply(["normal"], reset: ["priority"]).set
  expect set.chosen() == [] and set == rules.check([])
  expect rules.apply([], reset: ["priority", "priority"]).set == set
  expect rules.apply(["normal"], remove: ["normal"], reset: ["priority"]) fails refusal
    and "{refusal}" == "normal comes with the default for priority"
}

test "what only the old label implied goes with it" {
  rules = tickets([:implies("closed", "archived")])
  expect shown(rules.apply(["closed", "low"], reset: ["status"]).set) == [
    "low: chosen",
    "open: default for status",
    "active: implied by default open",
    "public: default for audience",
  ]
}

test "no policy defends a label that's reset" {
  expect tickets().apply(["public"], add: ["security"]) fails refusal
    and "{refusal}" == "public (chosen) and security (chosen) exclude each other in security/public"

  outcome = tickets().apply(["public"], add: ["security"], reset: ["audience"])
  expect outcome.set.chosen() == ["security"] and outcome.displaced == []
  expect "{outcome.set.reasons["staff"]}" == "default for audience"
}

test "an option that the same edit adds is chosen" {
  rules = tickets()
  outcome = rules.apply(["open"], add: ["closed"], reset: ["status"])
  expect outcome.set.chosen() == ["closed"] and outcome.displaced == []
  expect not outcome.set.has("open") and not outcome.set.has("active")

  expect shown(rules.apply(["open"], add: ["open"], reset: ["status"]).set).has("open: chosen")
  again = rules.apply(["open", "bug"], add: ["open"], reset: ["status"])
  expect again.set.chosen() == ["bug", "open"]
}

test "a group that's reset is missing if none of its defaults fits" {
  rules = tickets([:implies("subpoena", "security"), :excludes("subpoena", "staff", :refuse)])
  expect rules.apply(["subpoena", "legal"], reset: ["audience"]) fails refusal
    and "{refusal}" == "audience needs one of public, staff, legal"
}

test "several options that were saved under older rules all go" {
  set = tickets().apply(["low", "high", "closed"], reset: ["status", "priority"]).set
  expect set.chosen() == [] and set.labels() == ["normal", "open", "active", "public"]
}

test "resetting a group also empties another that shares its label" {
  sizes: List<Rule> = [
    :exactly_one("size", ["small", "standard"], :refuse),
    :exactly_one("plan", ["basic", "standard"], :refuse),
    :defaults("size", ["small"]),
  ]

  rules = Rules.new(sizes + [Rule.defaults("plan", ["basic"])])
  outcome = rules.apply(["standard"], reset: ["size"])
  expect outcome.set.chosen() == [] and outcome.displaced == []
  expect shown(outcome.set) == ["small: default for size", "basic: default for plan"]

  expect Rules.new(sizes).apply(["standard"], reset: ["size"]) fails refusal
    and "{refusal}" == "plan needs one of basic, standard"
}

test "the first name with no default is refused, before any other fault" {
  both = each(List<Text>(), ["bug"])
  expect tickets().apply([], both, both, reset: ["priority", "severity", "kind"]) fails refusal
    and "{refusal}" == "severity has no default"
}

test "only a required group with defaults can be reset" {
  name: Text = each("security/public", "kind", "high", "")
  rules = tickets([:at_most_one("kind", ["bug"], :refuse)])
  expect rules.apply([], reset: [name]) fails refusal and "{refusal}" == "{name} has no default"

  without = tickets(defaults: usual_defaults.filter(rule => rule is not :defaults("status", _)))
  expect without.apply(["open"], reset: ["status"]) fails :no_default("status")
}

test "a reset means the required group, even if a pair or a retired label shares its name" {
  rules = Rules.new([
    :excludes("a", "b", :refuse),
    :exactly_one("a/b", ["c", "d"], :refuse),
    :defaults("a/b", ["d"]),
    :retired("a/b", "a"),
  ])

  outcome = rules.apply(["a", "c"], reset: ["a/b"])
  expect shown(outcome.set) == ["a: chosen", "d: default for a/b"] and outcome.renamed == []
}

test "a reset is refused while a choice that stays implies the group's label" {
  rules = tickets([:implies("routine", "normal")])
  saved: List<Text> = each(["outage"], ["high", "outage"])
  add = each(List<Text>(), ["low"])
  expect rules.apply(saved, add, reset: ["priority"]) fails :still_implied("high", ["outage"])
  expect rules.apply(["routine"], reset: ["priority"]) fails :still_implied("normal", ["routine"])
}

test "an implied label can be reset if its support is removed, reset or displaced" {
  rules = tickets([:implies("closed", "low"), :excludes("closed", "reopened", :displace)])
  expect rules.apply(["closed"], remove: ["closed"], reset: ["priority"]).set == rules.check([])
  expect rules.apply(["closed"], reset: ["priority", "status"]).set == rules.check([])

  outcome = rules.apply(["closed", "low"], add: ["reopened"], reset: ["priority"])
  expect outcome.set == rules.check(["reopened"])
  expect outcome.displaced.map(lost => lost.label) == ["closed"]
}

test "the additions may bring back the label that's reset" {
  rules = tickets()
  expect rules.apply(["high"], add: ["outage"], reset: ["priority"]).set == rules.check(["outage"])
  expect rules.apply(["outage"], add: ["high"], reset: ["priority"]).set
    == rules.check(["outage", "high"])
}
