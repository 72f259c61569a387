// Compares the package's answers on random rules with ones that are worked out another way, mostly
// by the model.

import labelsets { LabelSet, Reason, Refusal, Rule, Rules, Unusable }
import random
import ./helpers { expect_ruling_out, numbered }
import ./model { Fault, Model, Prediction }
import ./random_rules {
  any_rule, crowded_rules, names, rules_with_defaults, some_names, some_resets,
}

test "checks, edits and unusable labels all agree with the model" {
  set_time_limit(120s)

  var endings = Map<Text, Int>()
  for seed in 0..2000 {
    var rng = random.new(seed)
    model = Model { declared: List.filled_by(1 + seed % 9, number => any_rule(edit rng, number)) }
    rules = Rules.new(model.declared) catch _ {
      expect model.has_bad_rule()
      continue
    }

    expect not model.has_bad_rule()
    model.expect_unusable(rules.unusable(), among: names)
    model.compare_calls(rules, edit rng, edit endings)
  }

  expect_all_endings(
    endings,
    Fault.all.filter(fault => fault is not :comes_with_default | :no_default),
  )
}

test "rules with defaults agree with the model, with and without resets" {
  set_time_limit(120s)

  with_resets = each(false, true)
  var endings = Map<Text, Int>()
  for seed in 0..2000 {
    var rng = random.new(seed)
    model = Model { declared: rules_with_defaults(edit rng) }
    if model.has_bad_rule() { continue }

    rules = Rules.new(model.declared)
    model.expect_unusable(rules.unusable(), among: names)
    model.compare_calls(rules, edit rng, edit endings, with_resets)
  }

  expect_all_endings(endings, Fault.all.filter(fault => with_resets or fault != :no_default))
}

// Writes out every part of an edit's answer, in order. Returns none if a group is missing.
fn answer(rules: Rules, chosen: [Text], add: [Text], remove: [Text]) -> Text? {
  outcome = rules.apply(chosen, add, remove) catch refusal {
    return if refusal is :missing(_, _) { none } else { "{refusal}" }
  }

  "{outcome.set.reasons} {outcome.set.chosen()} {outcome.displaced} {outcome.renamed}"
}

test "defaults change no answer but a missing group" {
  set_time_limit(120s)

  var compared = 0
  for seed in 0..2000 {
    var rng = random.new(seed)
    declared = rules_with_defaults(edit rng)
    plain = Rules.new(declared.filter(rule => rule is not :defaults(_, _))) catch _ { continue }
    rules = Rules.new(declared)
    expect rules.unusable() == plain.unusable()

    for _ in 0..16 {
      chosen = some_names(edit rng, 0, 3)
      add = some_names(edit rng, 0, 2)
      remove = some_names(edit rng, 0, 2)
      expected = answer(plain, chosen, add, remove) else continue
      expect answer(rules, chosen, add, remove) == expected
      compared += 1
    }
  }

  expect compared >= 10_000
}

test "unusable agrees with the model on rules that crowd their required groups" {
  set_time_limit(120s)

  labels: List<Text> = List.filled_by(14, n => "label{n}")
  var ruling_out = 0, spared = 0
  for seed in 0..1000 {
    var rng = random.new(seed)
    model = Model { declared: crowded_rules(edit rng, labels, count: 8 + seed % 16) }
    listed = Rules.new(model.declared).unusable()
    model.expect_unusable(listed, among: labels)
    ruling_out += listed.count(found => found.cause is :rules_out(_))
    spared += labels.size - listed.size
  }

  expect ruling_out >= 500 and spared >= 500
}

// Here a product may lack an attribute or exclude an offer, and other labels may imply an offer.
test "unusable agrees with trying every product, on untidy catalogues" {
  set_time_limit(120s)

  (products, offers) = (numbered("product", 100), numbered("offer", 150))
  var ruling_out = 0, spared = 0
  for seed in 0..30 {
    var rng = random.new(seed)
    var declared = List<Rule>(), labels = copy offers
    for at in 0..2 + seed % 3 {
      values = numbered("attribute{at}.", 2 + rng.below(40))
      declared.push(:at_most_one("attribute{at}", values, :refuse))
      labels.extend(values)
      for label in products + offers {
        if rng.below(10 + seed) > 0 {
          declared.push(:implies(label, values[rng.below(values.size)]))
        }
      }
    }

    for n in 0..20 {
      declared.push(:excludes(products[rng.below(100)], offers[rng.below(150)], :refuse))
      declared.push(:implies("advert{n}", offers[rng.below(150)]))
      labels.push("advert{n}")
    }

    optional = Rules.new(declared)
    unusable =
      labels.filter(label => products.all(product => not accepts(optional, [label, product])))
    required = Rules.new(declared + [Rule.exactly_one("product", products, :refuse)])
    expect_ruling_out(required.unusable(), "product", unusable)
    ruling_out += unusable.size
    spared += labels.size - unusable.size
  }

  expect ruling_out >= 1000 and spared >= 1000
}

fn accepts(rules: Rules, chosen: [Text]) -> Bool {
  _ = rules.check(chosen) catch _ { return false }
  true
}

// Checks some random choices, and then edits them a dozen times. Counts how the edits ended.
fn Model.compare_calls(
  self,
  rules: Rules,
  edit rng: random.Rng,
  edit endings: Map<Text, Int>,
  with_resets: Bool = false,
) {
  // These needn't make a valid set, as if they'd been saved under other rules.
  var chosen = some_names(edit rng, 0, 3)
  predicted = @predict(chosen, [], [], [])
  @expect_set(rules.check(chosen), predicted) catch refusal { predicted.expect_refusal(refusal) }

  for _ in 0..12 {
    reset: List<Text> = if with_resets {
      some_resets(edit rng, @groups_with_defaults())
    } else {
      []
    }

    for ending in @compare_edit(rules, edit chosen, reset, edit rng) { endings.increment(ending) }
  }
}

// Each way that an edit can end came up often, and each kind of fault met every later kind.
fn expect_all_endings(endings: Map<Text, Int>, faults: [Fault]) {
  expect endings["accepted"] >= 300 and endings["displaced"] >= 300
  for at, fault in faults {
    expect endings[fault.name] >= 300
    for later in faults[at + 1..] { expect endings.has("{fault.name} before {later.name}") }
  }
}

// Makes one random edit with both the package and the model. Returns words for how it ended.
fn Model.compare_edit(
  self,
  rules: Rules,
  edit chosen: List<Text>,
  reset: [Text],
  edit rng: random.Rng,
) -> List<Text> {
  add = some_names(edit rng, 0, 2)
  remove = some_names(edit rng, 0, 2)
  predicted = @predict(chosen, add, remove, reset)
  outcome = rules.apply(chosen, add, remove, reset) catch refusal {
    predicted.expect_refusal(refusal)
    return predicted.endings()
  }

  @expect_set(outcome.set, predicted)
  expect outcome.displaced.map(lost => lost.label).sorted() == predicted.displaced.sorted()
  for lost in outcome.displaced {
    expect @displacements(lost.label, @closure(@all_current(add))).has(lost)
  }

  expect outcome.renamed == @renamed(chosen + add + remove)

  chosen = outcome.set.chosen()
  expect rules.check(chosen) == outcome.set
  if outcome.displaced.is_empty() { ["accepted"] } else { ["displaced"] }
}

fn Model.expect_set(self, set: LabelSet, predicted: Prediction) {
  expect predicted.faults == [] and set.chosen() == predicted.chosen
  expect set.labels().first_items(predicted.chosen.size) == predicted.chosen

  settled = @closure(predicted.chosen)
  expect set.labels().first_items(settled.size).sorted() == settled.sorted()
  expect set.labels().sorted()
    == @closure(settled + predicted.taken.map(source => source.label)).sorted()
  for name in names { expect set.has(name) == set.labels().has(@current(name)) }
  for label, reason in set.reasons {
    sources = @bringing(predicted.taken, label)
    expect reason == Reason {
      is_chosen: predicted.chosen.has(label),
      implied_by: @supports(predicted.chosen, label),
      default_for: sources.first_where(source => source.label == label)?.group,
      implied_by_defaults: sources.map(source => source.label).filter(source => source != label),
    }
  }
}

// Any fault of the earliest kind may be reported, and the report has to be right in every part.
fn Prediction.expect_refusal(self, refusal: Refusal) {
  expect @faults.first() is some((earliest, _)) and @faults.has((earliest, refusal))
}

fn Model.expect_unusable(self, listed: [Unusable], among: [Text]) {
  labels = listed.map(found => found.label)
  expect labels.sorted() == @unusable(among).sorted()

  sources = @declared.filter_map(rule => if rule is :implies(from, _) { some(from) } else { none })
  clashing = @all_current(sources).filter(label => @clash([label]))
  expect labels.first_items(clashing.size) == clashing

  for found in listed {
    expect match found.cause {
      :conflict(conflict) => @conflicts(@groups(), [found.label], [found.label]).has(conflict)
      :rules_out(name) => not clashing.has(found.label)
        and @ruled_out_by(found.label).any(group => group.name == name)
    }
  }
}

// Returns the earliest kind of fault, and each pair that it makes with a kind that it hides.
fn Prediction.endings(self) -> List<Text> {
  earliest = @faults[0].0
  var endings: List<Text> = [earliest.name]
  for (fault, _) in @faults {
    if fault != earliest { endings.push_unique("{earliest.name} before {fault.name}") }
  }

  endings
}
