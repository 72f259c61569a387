// Large required groups whose options imply labels of other groups, as in a shop's catalogue.
// Trying every option against every label runs out of time.

import labelsets { Rule, Rules, Unusable }

fn numbered(prefix: Str, count: Size) -> List<Text> { List.filled_by(count, n => "{prefix}{n}") }

fn expect_ruling_out(declared: [Rule], group: Text, labels: [Text]) {
  expect Rules.new(declared).unusable().sorted_by(found => found.label)
    == labels.sorted().map(label => Unusable { label, cause: :rules_out(group) })
}

const attributes: List<(Text, Size)> = [
  ("brand", 301),
  ("colour", 20),
  ("size", 11),
  ("category", 97),
]

fn like_product(label: Text, n: Int) -> List<Rule> {
  attributes.map(((name, count)) => Rule.implies(label, "{name}{n % count}"))
}

fn shop() -> List<Rule> {
  var declared: List<Rule> = [:exactly_one("product", numbered("product", 50_000), :refuse)]
  for (name, count) in attributes {
    declared.push(:at_most_one(name, numbered(name, count), :refuse))
  }

  for n in 0..50_000 { declared.append(like_product("product{n}", n)) }
  for k in 0..100 { declared.append(like_product("offer{k}", 500 * k + 499)) }
  declared
}

test "unusable is quick on a catalogue with offers" { expect_ruling_out(shop(), "product", []) }

test "unusable is quick to find the offer that no product matches" {
  wanted: List<Text> = ["brand34", "colour0", "size5", "category45"]
  expect_ruling_out(shop() + wanted.map(label => Rule.implies("stale", label)), "product", [
    "stale",
  ])
}

fn postcodes(cities: Size) -> List<Rule> {
  groups: List<Rule> = [
    :exactly_one("postcode", numbered("postcode", 40_000), :refuse),
    :at_most_one("city", numbered("city", cities), :refuse),
  ]

  groups
    + List.filled_by(40_000, n => Rule.implies("postcode{n}", "city{n % 20_000}"))
    + List.filled_by(cities, n => Rule.implies("landmark{n}", "city{n}"))
}

test "unusable is quick on postcodes and landmarks" {
  expect_ruling_out(postcodes(cities: 20_000), "postcode", [])
}

test "unusable is quick to find the city that has no postcode" {
  expect_ruling_out(postcodes(cities: 20_001), "postcode", ["city20000", "landmark20000"])
}
