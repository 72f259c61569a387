// Sizes at which a recursion would run out of stack, or a quadratic step out of time.

import labelsets { Rule, Rules }

const count = 100_000

fn numbered(prefix: Str) -> List<Text> { List.filled_by(count, n => "{prefix}{n}") }

test "a long chain of implications is followed to its end" {
  rules = Rules.new(List.filled_by(count, n => Rule.implies("a{n}", "a{n + 1}")))
  expect rules.apply(["a0"], remove: ["a{count}"]) fails :still_implied(_, ["a0"])
}

test "a long chain of retired names is followed to its end" {
  rules = Rules.new(List.filled_by(count, n => Rule.retired("a{n}", "a{n + 1}")))
  expect rules.check(numbered("a")).labels() == ["a{count}"]
}

test "one edit can displace very many choices" {
  rules = Rules.new(List.filled_by(count, n => Rule.excludes("a{n}", "b{n}", :displace)))
  outcome = rules.apply(numbered("a"), add: numbered("b"))
  expect outcome.set.labels() == numbered("b") and outcome.displaced.size == count
}

test "a label that many choices imply can lose to many rivals at once" {
  supports = numbered("a").map(label => Rule.implies(label, "hub"))
  pairs = numbered("b").map(label => Rule.excludes("hub", label, :cascade))
  outcome = Rules.new(supports + pairs).apply(numbered("a"), add: numbered("b"))
  expect outcome.set.labels() == numbered("b") and outcome.displaced.size == count
}

test "unusable is quick when many labels imply one that has many rivals" {
  supports = numbered("a").map(label => Rule.implies(label, "hub"))
  pairs = numbered("b").map(label => Rule.excludes("hub", label, :refuse))
  rules = Rules.new(supports + pairs + [Rule.implies("a7", "b9")])
  expect rules.unusable().map(found => found.label) == ["a7"]
}

test "unusable is quick on a long chain of implications" {
  chain = List.filled_by(count, n => Rule.implies("a{n}", "a{n + 1}"))
  rules = Rules.new(chain + [Rule.excludes("a1", "a{count}", :refuse)])
  expect rules.unusable().map(found => found.label) == ["a0", "a1"]
}
