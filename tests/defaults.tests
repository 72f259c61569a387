import labelsets { Policy, Reason, Rule, Rules }
import ./helpers { refusal_of, shown, tickets, usual_defaults }

test "only a required group can have defaults" {
  expect tickets([:defaults("severity", ["low"])]) fails :no_required_group("severity")
  expect tickets([:defaults("security/public", ["public"])]) fails :no_required_group(
    "security/public"
  )
  expect tickets([
    :at_most_one("kind", ["bug"], :refuse),
    :defaults("kind", ["bug"]),
  ]) fails :no_required_group("kind")
}

test "a group has one list of defaults, made of its own options" {
  expect tickets(defaults: [:defaults("status", [])]) fails :no_defaults("status")
  expect tickets(defaults: [:defaults("priority", ["closed"])]) fails :not_an_option(
    "priority",
    "closed",
  )
  expect tickets(
    [:retired("done", "closed")],
    [:defaults("priority", ["low", "done"])],
  ) fails :not_an_option("priority", "closed")
  expect tickets([:defaults("status", ["open"])]) fails :defaults_twice("status")
}

test "empty groups take their defaults, under any name, and those aren't saved" {
  by_old_name = [Rule.defaults("priority", ["medium", "normal"])] + usual_defaults[1..]
  rules = each(tickets(), tickets([:retired("medium", "normal")], by_old_name))
  outcome = rules.apply([], add: ["bug"])
  expect shown(outcome.set) == [
    "bug: chosen",
    "normal: default for priority",
    "open: default for status",
    "active: implied by default open",
    "public: default for audience",
  ]

  expect outcome.set.chosen() == ["bug"] and outcome.renamed == []
  expect rules.check(["bug"]) == outcome.set

  picked = rules.apply(["bug"], add: ["normal"])
  expect picked.set.labels() == outcome.set.labels() and picked.renamed == []
  expect "{picked.set.reasons["normal"]}" == "chosen" and picked.set != outcome.set
}

test "a default returns when there's room again" {
  outcome = tickets().apply(["low"], add: ["outage"])
  expect outcome.displaced.map(lost => lost.label) == ["low"]
  expect "{outcome.set.reasons["high"]}" == "implied by outage" and not outcome.set.has("normal")

  set = tickets().apply(outcome.set.chosen(), remove: ["outage"]).set
  expect set.chosen() == [] and set.labels() == ["normal", "open", "active", "public"]
}

test "a default gives way even in a group that refuses, where a choice doesn't" {
  outcome = tickets().apply(["bug"], add: ["closed", "security"])
  expect outcome.displaced == []
  expect outcome.set.labels() == ["bug", "closed", "security", "normal", "staff"]
  expect "{outcome.set.reasons["staff"]}" == "default for audience"
  expect refusal_of(tickets(), ["bug", "open"], add: ["closed", "security"])
    == "open (chosen) and closed (chosen) exclude each other in status"
}

test "a label that comes with a default can't be removed" {
  rules = tickets()
  expect refusal_of(rules, ["normal"], remove: ["normal"])
    == "normal comes with the default for priority"
  expect refusal_of(rules, [], remove: ["public"]) == "public comes with the default for audience"
  expect refusal_of(rules, [], remove: ["active"]) == "active comes with the default for status"
  expect refusal_of(rules, [], add: ["closed"], remove: ["active"]) == "accepted"

  // It needn't have been there before.
  expect rules.apply(["closed"], remove: ["closed", "active"]) fails :comes_with_default("active", [
    "status",
  ])
}

test "a removed label that a choice still implies is blamed on choices alone" {
  rules = tickets([:implies("assigned", "active")])
  expect "{rules.check(["assigned", "active"]).reasons["active"]}"
    == "chosen, and implied by assigned, and implied by default open"
  expect refusal_of(rules, ["assigned", "active"], remove: ["active"])
    == "active is still implied by assigned"
}

test "reasons and refusals list defaults in the order that they were taken" {
  rules = tickets([
    :defaults("queue", ["inbox"]),
    :exactly_one("queue", ["inbox", "archive"], :refuse),
    :implies("inbox", "open"),
  ])

  reasons = rules.check([]).reasons
  expect reasons["open"] == Reason { default_for: "status", implied_by_defaults: ["inbox"] }
  expect "{reasons["open"]}" == "default for status, and implied by default inbox"
  expect "{reasons["active"]}" == "implied by default open, inbox"

  label = each("open", "active")
  expect refusal_of(rules, [], remove: [label])
    == "{label} comes with the default for status, queue"
}

test "a group is missing if none of its defaults fits" {
  rules =
    tickets([:implies("subpoena", "security"), :excludes("subpoena", "staff", each(Policy.all))])
  expect rules.check(["subpoena"]) fails refusal
    and "{refusal}" == "audience needs one of public, staff, legal"
  expect rules.check(["subpoena", "legal"]).has("legal")
}

test "a removed default ranks after a conflict, and before a missing group" {
  rules = tickets([:excludes("security", "staff", :refuse)])
  expect rules.apply(["security", "open"], add: ["closed"], remove: ["normal"]) fails :conflict(_)
  expect rules.apply(["security", "open", "closed"], remove: ["normal"]) fails :conflict(_)
  expect rules.apply(["security"], remove: ["normal"]) fails :comes_with_default("normal", _)
  expect rules.apply(["security"]) fails :missing("audience", _)
}

test "an earlier default is never reconsidered" {
  more: List<Rule> = [:implies("open", "low")]
  expect tickets(more).check([]) fails refusal and "{refusal}" == "status needs one of open, closed"

  set = tickets(more, [usual_defaults[1], usual_defaults[0], usual_defaults[2]]).check([])
  expect "{set.reasons["low"]}" == "implied by default open" and not set.has("normal")
}

test "a default that clashes by itself is passed over, and is reported as unusable" {
  rules = tickets([:implies("public", "security")])
  expect rules.check([]).labels() == ["normal", "open", "active", "staff"]
  expect rules.unusable().map(found => found.label) == ["public"]
}

test "defaults go to the required group, even if a pair shares its name" {
  (pair, group) = (Rule.excludes("a", "b", :refuse), Rule.exactly_one("a/b", ["c", "d"], :refuse))
  expect Rules.new([pair, group, pair, :defaults("a/b", ["d"])]).check([]).labels() == ["d"]
  expect Rules.new([pair, group, pair, :defaults("a/b", ["a"])]) fails :not_an_option("a/b", "a")
}

test "a group that refuses takes its default once another group has displaced its choice" {
  rules = tickets([:excludes("closed", "reopened", :displace)])
  outcome = rules.apply(["closed"], add: ["reopened"])
  expect outcome.displaced.map(lost => lost.label) == ["closed"]
  expect "{outcome.set.reasons["open"]}" == "default for status"
  expect rules.apply(["closed"], add: ["reopened", "open"]) fails :conflict(_)
}
