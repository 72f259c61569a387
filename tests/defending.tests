// Which labels a group that refuses defends, when an edit removes or resets some and displaces
// others.

import labelsets { Displaced, Renamed, Rule, Rules }
import ./helpers { shown }

fn reopening(more: [Rule] = []) -> Rules {
  base: List<Rule> = [
    :exactly_one("status", ["open", "closed"], :refuse),
    :defaults("status", ["open"]),
    :implies("fixed", "closed"),
    :excludes("fixed", "reopened", :displace),
  ]

  Rules.new(base + more)
}

test "a group doesn't defend a label that's reset or removed, though a displaced choice implied it" {
  rules = reopening()
  outcome = rules.apply(["fixed", "closed"], add: ["reopened", "open"], reset: ["status"])
  expect shown(outcome.set) == ["reopened: chosen", "open: chosen"]
  expect outcome.displaced
    == [Displaced { label: "fixed", by: "reopened", group: "fixed/reopened" }]
  expect rules.apply(["fixed"], add: ["reopened", "open"], remove: ["closed"]) == outcome
}

test "a group doesn't defend a label that's removed by a retired name" {
  rules = Rules.new([
    :implies("draft", "private"),
    :excludes("private", "public", :refuse),
    :excludes("draft", "final", :displace),
    :retired("hush", "private"),
  ])

  expect rules.apply(["draft"], add: ["final", "public"]) fails refusal
    and "{refusal}"
      == "private (implied by draft) and public (chosen) exclude each other in private/public"

  outcome = rules.apply(["draft"], add: ["final", "public"], remove: ["hush"])
  expect outcome.set.labels() == ["final", "public"]
  expect outcome.displaced == [Displaced { label: "draft", by: "final", group: "draft/final" }]
  expect outcome.renamed == [Renamed { name: "hush", replacement: "private" }]
}

test "a group still defends any other label that a displaced choice implied" {
  expect reopening().apply(["fixed"], add: ["reopened", "open"]) fails refusal
    and "{refusal}" == "closed (implied by fixed) and open (chosen) exclude each other in status"

  rules = reopening([
    :implies(each("fixed", "closed"), "verified"),
    :excludes("verified", "open", :refuse),
  ])
  expect rules.apply(["fixed", "closed"], add: ["reopened", "open"], reset: [
    "status",
  ]) fails refusal
    and "{refusal}"
      == "verified (implied by fixed) and open (chosen) exclude each other in verified/open"
}

test "a label that isn't defended can't be replaced while a choice that stays implies it" {
  expect reopening().apply(["fixed", "closed"], add: ["open"], reset: ["status"]) fails refusal
    and "{refusal}" == "closed is still implied by fixed"
}

test "a group that cascades still drops the choices that imply a label that's reset or removed" {
  rules = reopening([:excludes("closed", "open", :cascade)])
  outcome = rules.apply(["fixed"], add: ["open"], reset: ["status"])
  expect outcome.displaced == [Displaced { label: "fixed", by: "open", group: "closed/open" }]
  expect rules.apply(["fixed"], add: ["open"], remove: ["closed"]) == outcome
}
