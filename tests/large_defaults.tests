// Fills so many groups that a quadratic step would run out of time.

import labelsets { Rule, Rules }
import ./helpers { numbered }

const count = 50_000

// Each group's first default implies a hub, which has very many rivals, and a label of its own.
fn many_groups(more: [Rule] = []) -> Rules {
  var declared = List<Rule>()
  for n in 0..count {
    declared.extend([
      :exactly_one("group{n}", ["first{n}", "second{n}"], :refuse),
      :defaults("group{n}", ["first{n}", "second{n}"]),
      :implies("first{n}", "hub"),
      :implies("first{n}", "own{n}"),
      :excludes("hub", "rival{n}", :refuse),
      :excludes("own{n}", "spoiler", :refuse),
    ])
  }

  Rules.new(declared + more)
}

test "very many defaults can imply a label that has very many rivals" {
  rules = many_groups()
  set = rules.apply([], add: ["bug"]).set
  expect set.reasons["hub"].implied_by_defaults == numbered("first", count)
  expect rules.check(set.chosen()) == set
  expect rules.apply([], remove: ["hub"]) fails :comes_with_default("hub", groups)
    and groups == numbered("group", count)
}

test "very many defaults can be kept out by one choice" {
  choice: Text = each("rival{count - 1}", "spoiler")
  expect many_groups().check([choice]).labels() == [choice] + numbered("second", count)
}

test "very many defaults can clash by themselves, through labels that have very many rivals" {
  links = List.filled_by(count, n => Rule.implies("first{n}", "rival{n}"))
  second_hub = List.filled_by(count, n => Rule.implies("first{n}", "other hub"))
    + List.filled_by(count, n => Rule.excludes("other hub", "rival{n}", :refuse))
    + [Rule.excludes("hub", "other hub", :refuse)]
  expect many_groups(each(links, second_hub)).check([]).labels() == numbered("second", count)
}

test "one group can have very many defaults" {
  options = numbered("option", count)
  pairs = options[..count - 1].map(option => Rule.excludes(option, "spoiler", :refuse))
  rules = Rules.new(pairs + [:exactly_one("all", options, :refuse), :defaults("all", options)])
  expect rules.check(["spoiler"]).labels() == ["spoiler", "option{count - 1}"]
}

test "very many groups can be reset at once" {
  rules = many_groups()
  expect rules.apply(numbered("second", count), reset: numbered("group", count)).set
    == rules.check([])
}

test "a group with very many saved options can be reset, however often it's named" {
  options = numbered("option", count)
  rules = Rules.new([:exactly_one("all", options, :refuse), :defaults("all", ["option7"])])
  set = rules.apply(options, reset: options.map(_ => "all")).set
  expect set.chosen() == [] and set.labels() == ["option7"]
}

test "a label that's reset can give way in very many groups that refuse" {
  pairs = numbered("rival", count).map(label => Rule.excludes("closed", label, :refuse))
  rules = Rules.new(
    pairs + [
      :exactly_one("status", ["open", "closed"], :refuse),
      :defaults("status", ["open"]),
      :implies("fixed", "closed"),
      :excludes("fixed", "rival0", :displace),
    ]
  )

  outcome = rules.apply(["fixed"], add: numbered("rival", count), reset: ["status"])
  expect outcome.set.labels() == numbered("rival", count) + ["open"]
}
