// Large required groups whose options imply labels of other groups, as in a shop's catalogue.
// Trying every option against every label runs out of time.

import labelsets { Rule, Rules }
import random
import ./helpers { expect_ruling_out, numbered }

const attributes: List<(Text, Size)> = [
  ("brand", 301),
  ("colour", 20),
  ("size", 11),
  ("category", 97),
]

fn like_product(label: Text, n: Int) -> List<Rule> {
  attributes.map(((name, count)) => Rule.implies(label, "{name}{n % count}"))
}

fn shop() -> List<Rule> {
  var declared: List<Rule> = [:exactly_one("product", numbered("product", 50_000), :refuse)]
  for (name, count) in attributes {
    declared.push(:at_most_one(name, numbered(name, count), :refuse))
  }

  for n in 0..50_000 { declared.append(like_product("product{n}", n)) }
  for k in 0..100 { declared.append(like_product("offer{k}", 500 * k + 499)) }
  declared
}

test "unusable is quick on a catalogue with offers" {
  expect_ruling_out(Rules.new(shop()).unusable(), "product", [])
}

test "unusable is quick to find the offer that no product matches" {
  wanted: List<Text> = ["brand34", "colour0", "size5", "category45"]
  rules = Rules.new(shop() + wanted.map(label => Rule.implies("stale", label)))
  expect_ruling_out(rules.unusable(), "product", ["stale"])
}

fn postcodes(cities: Size) -> List<Rule> {
  groups: List<Rule> = [
    :exactly_one("postcode", numbered("postcode", 40_000), :refuse),
    :at_most_one("city", numbered("city", cities), :refuse),
  ]

  groups
    + List.filled_by(40_000, n => Rule.implies("postcode{n}", "city{n % 20_000}"))
    + List.filled_by(cities, n => Rule.implies("landmark{n}", "city{n}"))
}

test "unusable is quick on postcodes and landmarks" {
  expect_ruling_out(Rules.new(postcodes(cities: 20_000)).unusable(), "postcode", [])
}

test "unusable is quick to find the city that has no postcode" {
  expect_ruling_out(Rules.new(postcodes(cities: 20_001)).unusable(), "postcode", [
    "city20000", "landmark20000",
  ])
}

test "unusable is quick when each department has more brands of its own than there are departments" {
  set_time_limit(120s)

  var declared: List<Rule> = [:exactly_one("product", numbered("product", 50_000), :refuse)]
  for n in 0..200 {
    declared.push(:at_most_one("brand{n}", numbered("brand{n}.", 250), :refuse))
  }

  declared.push(:at_most_one("department", numbered("department", 200), :refuse))
  for n in 0..50_000 {
    for implied in ["department{n % 200}", "brand{n % 200}.{n / 200}"] {
      declared.extend([:implies("product{n}", implied), :implies("offer{n}", implied)])
    }
  }

  expect_ruling_out(Rules.new(declared).unusable(), "product", [])
}

// Draws a value for each attribute, so that they add up to an even number. Each count is even.
fn some_values(edit rng: random.Rng, counts: [Size]) -> List<Int> {
  var values = counts.map(count => Int(rng.below(count)))
  values[0] ^= values.sum() % 2
  values
}

fn with_values(label: Text, values: [Int]) -> List<Rule> {
  List.filled_by(values.size, at => Rule.implies(label, "attribute{at}.{values[at]}"))
}

// Every product's values add up to an even number, so none matches an offer whose values don't.
test "unusable is quick on drawn catalogues with many offers, in any order" {
  set_time_limit(120s)

  counts: List<Size> = each([40_000], [10_000, 50], [300, 20, 12, 98], [10, 10, 10, 10, 10])
  var rng = random.new(counts.size)
  products = List.filled_by(30_000, _ => some_values(edit rng, counts))
  var declared = List<Rule>(), unusable = List<Text>()
  for n, values in products {
    declared.append(with_values("product{n}", values))
    if n % 4 == 0 { declared.append(with_values("offer{n}", values)) }
    if n % 4 == 1 { declared.append(with_values("vague{n}", values[..1])) }
    if n % 4 == 2 {
      declared.append(with_values("stale{n}", [values[0] ^ 1] + values[1..]))
      unusable.push("stale{n}")
    }
  }

  for at, count in counts {
    labels = numbered("attribute{at}.", count)
    declared.push(:at_most_one("attribute{at}", labels, :refuse))
    in_use = Set.of(products.map(values => values[at]))
    for value, label in labels {
      if not in_use.has(value) { unusable.push(label) }
    }
  }

  declared.push(:exactly_one("product", numbered("product", products.size), :refuse))
  rng.shuffle(edit declared)
  expect_ruling_out(Rules.new(declared).unusable(), "product", unusable)
}
