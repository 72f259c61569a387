// Which fault an edit is refused for, and which choices the refusal names.

import labelsets { BadRule, Policy, Rules }
import ./helpers { refusal_of }

test "an edit with every fault is refused for each in turn, as the earlier ones are mended" {
  rules = Rules.new([
    :exactly_one("size", ["S", "M"], :refuse),
    :excludes("secret", "public", :refuse),
    :implies("crash", "bug"),
    :excludes("hot", "cold", :displace),
  ])

  saved: List<Text> = ["secret", "crash"]
  expect refusal_of(rules, saved, add: ["public", "hot", "cold", "ui"], remove: ["bug", "ui"])
    == "ui is both added and removed"
  expect refusal_of(rules, saved, add: ["public", "hot", "cold"], remove: ["bug"])
    == "hot (chosen) and cold (chosen) exclude each other in hot/cold"
  expect refusal_of(rules, saved, add: ["public", "hot"], remove: ["bug"])
    == "bug is still implied by crash"
  expect refusal_of(rules, saved, add: ["public", "hot"])
    == "secret (chosen) and public (chosen) exclude each other in secret/public"
  expect refusal_of(rules, saved, add: ["hot"]) == "size needs one of S, M"
  expect refusal_of(rules, saved, add: ["hot", "S"]) == "accepted"
}

test "a refused removal doesn't blame a choice that the same edit displaces" {
  rules = Rules.new([
    :implies("crash", "bug"),
    :implies("leak", "bug"),
    :excludes("crash", "wish", each(:displace, :cascade)),
  ])

  expect refusal_of(rules, ["crash", "leak"], add: ["wish"], remove: ["bug"])
    == "bug is still implied by leak"
  expect rules.apply(["crash"], add: ["wish"], remove: ["bug"]).set.labels() == ["wish"]
}

fn incidents(priority: Policy) -> Rules {
  Rules.new([
    :at_most_one("kind", ["outage", "typo"], :displace),
    :at_most_one("priority", ["low", "high"], priority),
    :implies("outage", "high"),
    :implies("breach", "high"),
    :implies("typo", "low"),
  ])
}

test "a holder that would stay is blamed on the choices that would stay" {
  expect refusal_of(incidents(each(:refuse, :displace)), ["outage", "breach"], add: ["typo"])
    == "high (implied by breach) and low (implied by typo) exclude each other in priority"
}

test "a group that refuses does so even if another displaces its holder's last support" {
  expect refusal_of(incidents(:refuse), ["outage"], add: ["typo"])
    == "high (implied by outage) and low (implied by typo) exclude each other in priority"
}

test "rivals that arrive together are blamed on the additions alone, even if the set had one" {
  expect refusal_of(incidents(each(Policy.all)), ["outage"], add: ["low", "breach"])
    == "low (chosen) and high (implied by breach) exclude each other in priority"
}

test "rivals that were saved together are refused under every policy, and not displaced" {
  expect refusal_of(incidents(each(Policy.all)), ["low", "breach"], add: ["ui"])
    == "low (chosen) and high (implied by breach) exclude each other in priority"
}

test "each mistake in the rules has its own message" {
  expect "{BadRule.duplicate_group("size")}" == "two groups are named size"
  expect "{BadRule.no_options("size")}" == "size needs exactly one label, but lists none"
  expect "{BadRule.excludes_itself("a")}" == "a can't exclude itself"
  expect "{BadRule.retired_twice("a")}" == "a has two different replacements"
  expect "{BadRule.retired_in_cycle("a")}" == "the replacements of a lead back to it"
  expect "{BadRule.no_required_group("size")}" == "size has defaults, but isn't a required group"
  expect "{BadRule.no_defaults("size")}" == "the list of defaults for size is empty"
  expect "{BadRule.not_an_option("size", "red")}" == "the default red isn't an option of size"
  expect "{BadRule.defaults_twice("size")}" == "size has two lists of defaults"
}
