// Sizes at which a recursion would run out of stack, or a quadratic step out of time.

import labelsets { Rule, Rules, Unusable }
import ./helpers { numbered }

const count = 100_000

test "a long chain of implications is followed to its end" {
  rules = Rules.new(List.filled_by(count, n => Rule.implies("a{n}", "a{n + 1}")))
  expect rules.apply(["a0"], remove: ["a{count}"]) fails :still_implied(_, ["a0"])
}

test "a long chain of retired names is followed to its end" {
  rules = Rules.new(List.filled_by(count, n => Rule.retired("a{n}", "a{n + 1}")))
  expect rules.check(numbered("a", count)).labels() == ["a{count}"]
}

test "very many retired names add nothing to the cost of a set, even if it answers to them all" {
  rules = Rules.new(List.filled_by(500_000, n => Rule.retired("a{n}", "a{n + 1}")))
  for name in numbered("a", count) {
    expect rules.check([name]).has("a0") and rules.apply([], add: ["a0"]).set.has(name)
  }
}

test "one edit can displace very many choices" {
  rules = Rules.new(List.filled_by(count, n => Rule.excludes("a{n}", "b{n}", :displace)))
  outcome = rules.apply(numbered("a", count), add: numbered("b", count))
  expect outcome.set.labels() == numbered("b", count) and outcome.displaced.size == count
}

test "a label that many choices imply can lose to many rivals at once" {
  supports = numbered("a", count).map(label => Rule.implies(label, "hub"))
  pairs = numbered("b", count).map(label => Rule.excludes("hub", label, :cascade))
  outcome = Rules.new(supports + pairs).apply(numbered("a", count), add: numbered("b", count))
  expect outcome.set.labels() == numbered("b", count) and outcome.displaced.size == count
}

test "unusable is quick when many labels imply one that has many rivals" {
  supports = numbered("a", count).map(label => Rule.implies(label, "hub"))
  pairs = numbered("b", count).map(label => Rule.excludes("hub", label, :refuse))
  rules = Rules.new(supports + pairs + [Rule.implies("a7", "b9")])
  expect rules.unusable().map(found => found.label) == ["a7"]
}

test "unusable is quick on a long chain of implications" {
  chain = List.filled_by(count, n => Rule.implies("a{n}", "a{n + 1}"))
  rules = Rules.new(chain + [Rule.excludes("a1", "a{count}", :refuse)])
  expect rules.unusable().map(found => found.label) == ["a0", "a1"]
}

// Each label implies its parent, which has ten children. The root is "a0".
fn tree() -> List<Rule> {
  List.filled_by(count, n => Rule.implies("a{n + 1}", "a{n / 10}"))
}

test "unusable is quick on a tree with twenty required groups of ten options" {
  var declared = tree()
  for group in 0..20 {
    options: List<Text> = List.filled_by(10, n => "option{group}.{n}")
    declared.push(:exactly_one("group{group}", options, :refuse))

    // The whole tree excludes nine of the options, and one leaf excludes the tenth.
    for option in options[..9] { declared.push(:excludes("a0", option, :refuse)) }
    declared.push(:excludes("a{count - group}", options[9], :refuse))
  }

  listed = Rules.new(declared).unusable()
  expect listed.size == 20
  for group in 0..20 {
    expect listed.has(Unusable { label: "a{count - group}", cause: :rules_out("group{group}") })
  }
}

test "unusable is quick on a tree that needs one child of every label" {
  groups = List.filled_by(count / 10, parent => {
    Rule.exactly_one("group{parent}", List.filled_by(10, n => "a{parent * 10 + n + 1}"), :refuse)
  })

  listed = Rules.new(tree() + groups).unusable()
  expect listed.map(found => found.label).sorted()
    == (numbered("a", count)[1..] + ["a{count}"]).sorted()
}

test "unusable is quick on one required group of very many options" {
  expect Rules.new([:exactly_one("all", numbered("a", count), :refuse)]).unusable() == []
}

test "unusable is quick when very many options imply a label that has very many rivals" {
  required = Rule.exactly_one("all", numbered("a", count), :refuse)
  supports = numbered("a", count).map(label => Rule.implies(label, "hub"))
  pairs = numbered("b", count).map(label => Rule.excludes("hub", label, :refuse))
  listed = Rules.new(supports + pairs + [required]).unusable()
  expect listed.map(found => found.label).sorted() == numbered("b", count).sorted()
}

test "unusable is quick when each of very many options implies its own in another group" {
  links = List.filled_by(count, n => Rule.implies("a{n}", "b{n}"))
  groups = ["a", "b"].map(name => Rule.exactly_one(name, numbered(name, count), :refuse))
  expect Rules.new(links + groups).unusable() == []
}
