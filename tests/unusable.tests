import labelsets { Conflict, Policy, Reason, Rival, Rule, Rules, Unusable }
import ./helpers { expect_ruling_out }

test "a label that implies its own rival is unusable, and the rival isn't" {
  rules = Rules.new([:implies("a", "b"), :excludes("a", "b", each(Policy.all))])
  conflict = Conflict {
    group: "a/b",
    first: Rival { label: "a", reason: Reason { is_chosen: true } },
    second: Rival { label: "b", reason: Reason { implied_by: ["a"] } },
  }

  expect rules.unusable() == [Unusable { label: "a", cause: :conflict(conflict) }]
  expect rules.apply([], add: ["a"]) fails :conflict(refused) and refused == conflict
  expect rules.apply([], add: ["b"]).set.labels() == ["b"]
}

test "a label that implies two rivals is unusable, and so is one that implies it" {
  rules = Rules.new([
    :at_most_one("place", ["indoor", "outdoor"], :displace),
    :implies("porch", "indoor"),
    :implies("porch", "garden"),
    :implies("garden", "outdoor"),
    :implies("porch-swing", "porch"),
  ])

  expect rules.unusable().map(found => found.label) == ["porch", "porch-swing"]
}

test "merging two labels can make the survivor unusable" {
  rules = Rules.new([
    :excludes("hot", "cold", :refuse),
    :implies("tea", "hot"),
    :implies("iced-tea", "cold"),
    :retired("iced-tea", "tea"),
  ])

  expect rules.unusable().map(found => found.label) == ["tea"]
}

test "a label isn't unusable just because it leaves a required group empty" {
  rules = Rules.new([:implies("a", "b"), :exactly_one("size", ["S", "M"], :refuse)])
  expect rules.unusable().is_empty()
}

fn channel(policy: Policy, others: [Text] = []) -> Rule {
  var options: List<Text> = ["web", "print"]
  options.extend(others)
  :exactly_one("channel", options, policy)
}

fn private_drafts(policy: Policy, others: [Text] = []) -> List<Rule> {
  [
    channel(policy, others),
    :implies("draft", "private"),
    :excludes("private", "web", policy),
    :excludes("private", "print", policy),
  ]
}

test "a label that rules out every option of a required group is unusable" {
  rules = Rules.new(private_drafts(each(Policy.all)))
  expect rules.check(["draft"]) fails :missing("channel", _)
  expect rules.check(["draft", each("web", "print")]) fails :conflict(_)

  listed = rules.unusable()
  expect_ruling_out(listed, "channel", ["draft", "private"])
  expect listed.any(found => "{found}" == "draft is unusable: it rules out every option of channel")
}

test "one option that a label can stand with is enough" {
  expect Rules.new(private_drafts(each(Policy.all), others: ["email"])).unusable() == []
}

test "an option that clashes by itself saves no label, and is listed first" {
  declared = private_drafts(each(Policy.all), others: ["email"])
  listed = Rules.new(declared + [Rule.implies("email", "web")]).unusable()
  expect "{listed[0]}"
    == "email is unusable: email (chosen) and web (implied by email) exclude each other in channel"
  expect_ruling_out(listed[1..], "channel", ["draft", "private"])
}

test "a label can rule out what the options imply, and is listed by its current name" {
  policy = each(Policy.all)
  rules = Rules.new([
    channel(policy),
    :implies("web", "published"),
    :implies("print", "published"),
    :excludes("wip", "published", policy),
    :retired("wip", "draft"),
  ])

  expect_ruling_out(rules.unusable(), "channel", ["draft"])
}

test "an option of one required group can rule out another group" {
  policy = each(Policy.all)
  rules = Rules.new([
    channel(policy),
    :exactly_one("status", ["live", "archived"], policy),
    :excludes("archived", "web", policy),
    :excludes("archived", "print", policy),
  ])

  expect_ruling_out(rules.unusable(), "channel", ["archived"])
}

test "a label that clashes by itself is listed only for its conflict" {
  leaks: List<Rule> = [:implies("leak", "private"), :implies("leak", "web")]
  listed = Rules.new(private_drafts(each(Policy.all)) + leaks).unusable()
  expect listed[0].label == "leak"
  expect listed[0].cause is :conflict(conflict) and conflict.group == "private/web"
  expect_ruling_out(listed[1..], "channel", ["draft", "private"])
}

test "a required group whose options all clash by themselves puts no other label on the list" {
  rules = Rules.new([
    channel(each(Policy.all)),
    :implies("web", "print"),
    :implies("print", "web"),
    :implies("cat", "animal"),
  ])

  listed = rules.unusable()
  expect listed.map(found => found.label) == ["web", "print"]
  expect listed.all(found => found.cause is :conflict(conflict) and conflict.group == "channel")
}

test "a label can rule out each option through a different group" {
  rules = Rules.new([
    :exactly_one("product", ["cap", "coat", "scarf"], :refuse),
    :at_most_one("colour", ["red", "blue"], :refuse),
    :at_most_one("size", ["small", "large"], :refuse),
    :implies("cap", "red"),
    :implies("cap", "small"),
    :implies("coat", "blue"),
    :implies("coat", "large"),
    :implies("scarf", "red"),
    :implies("sale", "blue"),
    :implies("sale", "small"),
    :implies("promo", "red"),
    :implies("promo", "large"),
  ])

  expect rules.unusable().map(found => "{found}")
    == ["sale is unusable: it rules out every option of product"]
  expect rules.check(["promo", "scarf"]).chosen() == ["promo", "scarf"]
}

test "a label isn't listed if it takes two required groups to rule it out" {
  policy = each(Policy.all)
  rules = Rules.new([
    channel(policy),
    :exactly_one("ink", ["colour", "mono"], policy),
    :excludes("poster", "web", policy),
    :excludes("poster", "mono", policy),
    :excludes("print", "colour", policy),
  ])

  expect rules.check(["poster", each("web", "print"), each("colour", "mono")]) fails :conflict(_)
  expect rules.unusable() == []
}
