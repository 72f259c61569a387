// Combines lopsided implications with lopsided groups, at a size where a step that's quadratic runs
// out of time. The labels are "hub", many that begin with "a", and their rivals, which begin with
// "b".

import labelsets { Policy, Rule, Rules }
import ./helpers { numbered }

const count = 50_000

type Links = into_hub | out_of_hub | chain_from_hub
type Rivalry = pairs | hub_against_each | each_against_one | one_group

fn Links.rules(self) -> List<Rule> {
  List.filled_by(count, n => match self {
    :into_hub => Rule.implies("a{n}", "hub")
    :out_of_hub => Rule.implies("hub", "a{n}")
    :chain_from_hub => Rule.implies(if n == 0 { "hub" } else { "a{n - 1}" }, "a{n}")
  })
}

fn Rivalry.rules(self, policy: Policy) -> List<Rule> {
  match self {
    :pairs => List.filled_by(count, n => Rule.excludes("a{n}", "b{n}", policy))
    :hub_against_each => List.filled_by(count, n => Rule.excludes("hub", "b{n}", policy))
    :each_against_one => List.filled_by(count, n => Rule.excludes("a{n}", "b0", policy))
    :one_group => [Rule.at_most_one("all", numbered("b", count) + ["hub"], policy)]
  }
}

test "an edit is quick on rules of any shape" {
  (links, rivalry, policy) = (each(Links.all), each(Rivalry.all), each(Policy.all))
  rules = Rules.new(links.rules() + rivalry.rules(policy))
  chosen: List<Text> = if links == :into_hub { numbered("a", count) } else { ["hub"] }
  add: List<Text> = if rivalry == :one_group { ["b0"] } else { numbered("b", count) }
  expect rules.check(chosen).labels().size == count + 1

  is_hub_contested = rivalry is :hub_against_each | :one_group
  are_holders_chosen = is_hub_contested != (links == :into_hub)
  if policy == :cascade or (policy == :displace and are_holders_chosen) {
    outcome = rules.apply(chosen, add)
    expect outcome.set.labels() == add and outcome.displaced.map(lost => lost.label) == chosen
  } else {
    expect rules.apply(chosen, add) fails :conflict(_)
  }
}

test "unusable is quick on rules of any shape, but for a chain with a group at every level" {
  (links, rivalry) = (each(Links.all), each(Rivalry.all))
  if links == :chain_from_hub and rivalry is :pairs | :each_against_one { return }

  declared = links.rules() + rivalry.rules(:refuse)
  expect Rules.new(declared).unusable().is_empty()

  spoiled: List<Text> = match (links, rivalry) {
    (:into_hub, :pairs) => ["a0"]
    (:into_hub, :each_against_one) => numbered("a", count)
    (:into_hub, :hub_against_each | :one_group) => numbered("a", count) + ["hub"]
    (:out_of_hub | :chain_from_hub, _) => ["hub"]
  }

  rules = Rules.new(declared + [Rule.implies("hub", "b0")])
  expect rules.unusable().map(found => found.label) == spoiled
}

test "unusable is quick on the same shapes when a set needs one of the rivals" {
  (links, rivalry) = (each(Links.all), each(Rivalry.all))
  if links == :chain_from_hub and rivalry is :pairs | :each_against_one { return }

  ruling_out: List<Text> = match (links, rivalry) {
    (_, :each_against_one) | (:into_hub, :pairs) => []
    (:into_hub, :hub_against_each | :one_group) => numbered("a", count) + ["hub"]
    (:out_of_hub | :chain_from_hub, _) => ["hub"]
  }

  required = Rule.exactly_one("required", numbered("b", count), :refuse)
  rules = Rules.new(links.rules() + rivalry.rules(:refuse) + [required])
  expect rules.unusable().map(found => found.label).sorted() == ruling_out.sorted()
}
