import labelsets { Conflict, Reason, Renamed, Rules }

fn bugs() -> Rules {
  Rules.new([
    :implies("crash", "bug"),
    :implies("leak", "bug"),
    :implies("bug", "triage"),
    :retired("defect", "bug"),
  ])
}

test "an implied label disappears with its last support, and not before" {
  rules = bugs()
  set = rules.apply(["crash", "leak"], remove: ["crash"]).set
  expect set.labels() == ["leak", "bug", "triage"]
  expect rules.apply(set.chosen(), remove: ["leak"]).set.labels().is_empty()
}

test "labels that imply each other don't keep each other alive" {
  rules = Rules.new([:implies("a", "b"), :implies("b", "a")])
  expect rules.apply(["a"], remove: ["a"]).set.labels().is_empty()
}

test "adding an implied label makes it a choice, which outlives its support" {
  rules = bugs()
  set = rules.apply(["crash"], add: ["bug"]).set
  expect set.reasons["bug"] == Reason { is_chosen: true, implied_by: ["crash"] }
  expect rules.apply(set.chosen(), remove: ["crash"]).set.labels() == ["bug", "triage"]
}

test "removing an implied label is refused, naming the choices that would remain" {
  rules = bugs()
  expect rules.apply(["crash", "ui", "leak"], remove: ["triage"]) fails :still_implied("triage", [
    "crash", "leak",
  ])
  expect rules.apply(["crash", "leak"], remove: ["bug", "leak"]) fails :still_implied("bug", [
    "crash",
  ])
  expect rules.apply([], add: ["leak"], remove: ["bug"]) fails :still_implied("bug", ["leak"])
}

test "a label that's chosen as well as implied can't be removed either" {
  expect bugs().apply(["crash", "bug"], remove: ["bug"]) fails :still_implied("bug", ["crash"])
}

test "an implied label can be removed together with its supports" {
  expect bugs().apply(["crash", "ui"], remove: ["bug", "crash"]).set.labels() == ["ui"]
}

test "adding a choice again, or removing an absent label, changes nothing" {
  set = bugs().apply(["crash", "ui"], add: ["crash"], remove: ["leak"]).set
  expect set == bugs().check(["crash", "ui"])
  expect set.chosen() == ["crash", "ui"]
}

test "an edit can't add and remove one label, under any of its names" {
  expect bugs().apply([], add: ["defect"], remove: ["bug"]) fails :added_and_removed("bug")
}

test "a retired name is replaced wherever an edit meets it, and reported once" {
  rules = bugs()
  report = [Renamed { name: "defect", replacement: "bug" }]
  expect rules.apply(["defect"]).renamed == report
  expect rules.apply([], add: ["defect", "defect"]).renamed == report

  outcome = rules.apply(["bug"], remove: ["defect"])
  expect outcome.renamed == report and outcome.set.labels().is_empty()
}

test "retired names are reported in the order that they're given, each with the end of its chain" {
  rules = Rules.new([:retired("a", "b"), :retired("b", "c"), :retired("x", "y")])
  expect rules.apply(["b", "c"], add: ["a", "b"], remove: ["x"]).renamed == [
    Renamed { name: "b", replacement: "c" },
    Renamed { name: "a", replacement: "c" },
    Renamed { name: "x", replacement: "y" },
  ]
}

test "a required label can be swapped in one edit, but not just removed" {
  rules = Rules.new([:exactly_one("size", ["S", "M"], :refuse)])
  expect rules.apply(["S"], add: ["M"], remove: ["S"]).set.labels() == ["M"]
  expect rules.apply(["S"], remove: ["S"]) fails :missing("size", ["S", "M"])
}

test "choices that break newer rules are refused until an edit mends them" {
  rules = Rules.new([:excludes("a", "b", :refuse)])
  expect rules.apply(["a", "b"], add: ["c"]) fails :conflict(Conflict { group: "a/b", .. })
  expect rules.apply(["a", "b"], remove: ["a"]).set.labels() == ["b"]
}

test "a removal by a retired name is refused by current names, and reported by the old ones" {
  rules =
    Rules.new([:implies("crash", "bug"), :retired("defect", "bug"), :retired("panic", "crash")])
  expect rules.apply(["panic"], remove: ["defect"]) fails refusal
    and "{refusal}" == "bug is still implied by crash"

  outcome = rules.apply(["panic"], remove: ["defect", "crash"])
  expect outcome.set.labels() == []
  expect outcome.renamed.map(retired => retired.name) == ["panic", "defect"]
}
