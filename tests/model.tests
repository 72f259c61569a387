// Compares the package with a slow, plain model, on random rules and edits over a few names. The
// model shares only the types of the rules and the reports with the package.

import labelsets {
  Conflict, Displaced, LabelSet, Policy, Reason, Refusal, Renamed, Rival, Rule, Rules, Unusable,
}
import random

const names: List<Text> = ["a", "b", "c", "d", "e", "f", "g"]

data Group { name: Text, labels: List<Text>, is_required: Bool, policy: Policy }
type Model { declared: List<Rule> }

fn Model.current(self, name: Str) -> Text {
  for rule in @declared {
    if rule is :retired(from, to) and from == name { return @current(to) }
  }

  name
}

fn Model.all_current(self, given: [Text]) -> List<Text> {
  var labels = List<Text>()
  for name in given { labels.push_unique(@current(name)) }
  labels
}

fn Model.renamed(self, given: [Text]) -> List<Renamed> {
  var found = List<Renamed>()
  for name in given {
    if @current(name) != name {
      found.push_unique(Renamed { name, replacement: @current(name) })
    }
  }

  found
}

fn Model.closure(self, chosen: [Text]) -> List<Text> {
  var labels = copy chosen
  loop {
    size = labels.size
    for rule in @declared {
      if rule is :implies(from, to) and labels.has(@current(from)) {
        labels.push_unique(@current(to))
      }
    }

    if labels.size == size { return labels }
  }
}

fn Model.supports(self, chosen: [Text], label: Str) -> List<Text> {
  chosen.filter(choice => choice != label and @closure([choice]).has(label))
}

fn Model.groups(self) -> List<Group> {
  @declared.filter_map(rule => match rule {
    :excludes(a, b, policy) => some(@group("{a}/{b}", [a, b], false, policy))
    :at_most_one(name, labels, policy) => some(@group(name, labels, false, policy))
    :exactly_one(name, labels, policy) => some(@group(name, labels, true, policy))
    else => none
  })
}

fn Model.group(self, name: Str, labels: [Text], is_required: Bool, policy: Policy) -> Group {
  Group { name, labels: @all_current(labels), is_required, policy }
}

// Returns the groups that have one of our labels, and a different one of theirs.
fn Model.clashes(self, ours: [Text], theirs: [Text]) -> List<Group> {
  @groups().filter(group => {
    ours.any(a => theirs.any(b => a != b and group.labels.has(a) and group.labels.has(b)))
  })
}

fn Model.unfilled(self, labels: [Text]) -> List<Group> {
  @groups().filter(group => group.is_required and not labels.any(label => group.labels.has(label)))
}

fn Model.groups_with_defaults(self) -> List<Text> {
  @declared.filter_map(rule => if rule is :defaults(name, _) { some(name) } else { none })
}

data Taken { group: Text, label: Text }

// Returns the defaults that come into use with these choices, in order.
fn Model.defaults_taken(self, chosen: [Text]) -> List<Taken> {
  var taken = List<Taken>()
  for rule in @declared {
    :defaults(name, given) = rule else continue
    so_far = @closure(chosen + taken.map(earlier => earlier.label))
    if not @unfilled(so_far).any(group => group.name == name) { continue }

    fitting = @all_current(given).filter(label => {
      brought = @closure([label])
      @clashes(brought, so_far + brought).is_empty()
    })

    if fitting.first() is some(label) { taken.push(Taken { group: name, label }) }
  }

  taken
}

fn Model.bringing(self, taken: [Taken], label: Str) -> List<Taken> {
  taken.filter(source => @closure([source.label]).has(label))
}

// Returns every true report of the incoming labels displacing this choice.
fn Model.displacements(self, choice: Text, incoming: [Text]) -> List<Displaced> {
  incoming.flat_map(by => {
    direct = @clashes([choice], [by]).filter(group => group.policy == :displace)
    cascading = @clashes(@closure([choice]), [by]).filter(group => group.policy == :cascade)
    (direct + cascading).map(group => Displaced { label: choice, by, group: group.name })
  })
}

fn Model.clash(self, labels: [Text]) -> Bool {
  all = @closure(labels)
  not @clashes(all, all).is_empty()
}

// Returns the required groups whose options all clash with this label, but not all by themselves.
fn Model.ruled_out_by(self, label: Text) -> List<Group> {
  @groups().filter(group => {
    group.is_required
      and group.labels.all(option => @clash([label, option]))
      and not group.labels.all(option => @clash([option]))
  })
}

fn Model.unusable(self, among: [Text]) -> List<Text> {
  @all_current(among).filter(label => @clash([label]) or not @ruled_out_by(label).is_empty())
}

fn Model.expect_unusable(self, listed: [Unusable], among: [Text]) {
  labels = listed.map(found => found.label)
  expect labels.sorted() == @unusable(among).sorted()

  sources = @declared.filter_map(rule => if rule is :implies(from, _) { some(from) } else { none })
  clashing = @all_current(sources).filter(label => @clash([label]))
  expect labels.first_items(clashing.size) == clashing

  for found in listed {
    expect match found.cause {
      :conflict(conflict) => @conflicts(@groups(), [found.label], [found.label]).has(conflict)
      :rules_out(name) => not clashing.has(found.label)
        and @ruled_out_by(found.label).any(group => group.name == name)
    }
  }
}

// Covers the mistakes that `any_rule` can make. Cycles are found first, since `current` would loop.
fn Model.has_bad_rule(self) -> Bool {
  links = @declared.filter_map(rule => if rule is :retired(a, b) { some((a, b)) } else { none })
  if links.any(x => links.any(y => x.0 == y.0 and x.1 != y.1)) { return true }

  var cycle = copy links
  for _ in links { cycle = cycle.filter(x => cycle.any(y => y.0 == x.1)) }
  cycle.size > 0 or @declared.any(rule => rule is :excludes(a, b, _) and @current(a) == @current(b))
}

fn Model.rival(self, chosen: [Text], label: Text) -> Rival {
  reason = Reason { is_chosen: chosen.has(label), implied_by: @supports(chosen, label) }
  Rival { label, reason }
}

// Returns each pair of rivals in the groups, where our choices give the first and theirs the
// second.
fn Model.conflicts(self, groups: [Group], ours: [Text], theirs: [Text]) -> List<Conflict> {
  (our_labels, their_labels) = (@closure(ours), @closure(theirs))
  var found = List<Conflict>()
  for group in groups {
    for a in group.labels {
      for b in group.labels {
        if a != b and our_labels.has(a) and their_labels.has(b) {
          found.push(Conflict {
            group: group.name,
            first: @rival(ours, a),
            second: @rival(theirs, b),
          })
        }
      }
    }
  }

  found
}

// Returns the conflicts that involve a choice from before the edit. An addition's rival is first.
fn Model.other_conflicts(
  self,
  kept: [Text],
  added: [Text],
  chosen: [Text],
  undefended: [Text],
) -> List<Conflict> {
  (incoming, labels) = (@closure(added), @closure(chosen))
  undisplaced =
    @conflicts(@groups(), chosen, added).filter(found => not incoming.has(found.first.label))
  vetoed = @conflicts(@groups().filter(group => group.policy == :refuse), kept, added)
    .filter(found => not labels.has(found.first.label) and not undefended.has(found.first.label))
  unmended = @conflicts(@groups(), chosen, chosen)
    .filter(found => not incoming.has(found.first.label) and not incoming.has(found.second.label))
  undisplaced + vetoed + unmended
}

// These are in the order that NOTES.md gives.
type Fault =
  | no_default
  | added_and_removed
  | rival_additions
  | still_implied
  | other_conflict
  | comes_with_default
  | missing

// What an edit should leave, and all of its faults in order, each with the refusal that reports it.
data Prediction {
  chosen: List<Text>,
  displaced: List<Text>,
  taken: List<Taken>,
  faults: List<(Fault, Refusal)>,
}

fn Model.predict(self, before: [Text], add: [Text], remove: [Text], reset: [Text]) -> Prediction {
  (added, removed) = (@all_current(add), @all_current(remove))
  taken_out = @groups().filter(group => reset.has(group.name)).flat_map(group => group.labels)
  kept = @all_current(before).filter(label => not removed.has(label) and not taken_out.has(label))
  incoming = @closure(added)
  displaced = kept.filter(label => not @displacements(label, incoming).is_empty())
  chosen = @all_current(kept.filter(label => not displaced.has(label)) + added)
  settled = @closure(chosen)
  taken = @defaults_taken(chosen)
  labels = @closure(chosen + taken.map(source => source.label))

  var faults = List<(Fault, Refusal)>()
  if reset.first_where(name => not @groups_with_defaults().has(name)) is some(name) {
    faults.push((:no_default, :no_default(name)))
  }

  for label in taken_out {
    if settled.has(label) and not incoming.has(label) {
      faults.push((:still_implied, :still_implied(label, @supports(chosen, label))))
    }
  }

  for label in removed {
    if added.has(label) { faults.push((:added_and_removed, :added_and_removed(label))) }
    if settled.has(label) {
      faults.push((:still_implied, :still_implied(label, @supports(chosen, label))))
    } else if labels.has(label) {
      groups = @bringing(taken, label).map(source => source.group)
      faults.push((:comes_with_default, :comes_with_default(label, groups)))
    }
  }

  for found in @conflicts(@groups(), added, added) {
    faults.push((:rival_additions, :conflict(found)))
  }

  for found in @other_conflicts(kept, added, chosen, undefended: removed + taken_out) {
    faults.push((:other_conflict, :conflict(found)))
  }

  for group in @unfilled(labels) { faults.push((:missing, :missing(group.name, group.labels))) }
  Prediction { chosen, displaced, taken, faults: faults.sorted_by(((fault, _)) => Int(fault)) }
}

fn Model.expect_set(self, set: LabelSet, predicted: Prediction) {
  expect predicted.faults == [] and set.chosen() == predicted.chosen
  expect set.labels().first_items(predicted.chosen.size) == predicted.chosen

  settled = @closure(predicted.chosen)
  expect set.labels().first_items(settled.size).sorted() == settled.sorted()
  expect set.labels().sorted()
    == @closure(settled + predicted.taken.map(source => source.label)).sorted()
  for name in names { expect set.has(name) == set.labels().has(@current(name)) }
  for label, reason in set.reasons {
    sources = @bringing(predicted.taken, label)
    expect reason == Reason {
      is_chosen: predicted.chosen.has(label),
      implied_by: @supports(predicted.chosen, label),
      default_for: sources.first_where(source => source.label == label)?.group,
      implied_by_defaults: sources.map(source => source.label).filter(source => source != label),
    }
  }
}

// Any fault of the earliest kind may be reported, and the report has to be right in every part.
fn Prediction.expect_refusal(self, refusal: Refusal) {
  expect @faults.first() is some((earliest, _)) and @faults.has((earliest, refusal))
}

// Returns the earliest kind of fault, and each pair that it makes with a kind that it hides.
fn Prediction.endings(self) -> List<Text> {
  earliest = @faults[0].0
  var endings: List<Text> = [earliest.name]
  for (fault, _) in @faults {
    if fault != earliest { endings.push_unique("{earliest.name} before {fault.name}") }
  }

  endings
}

// Checks some random choices, and then edits them a dozen times. Counts how the edits ended.
fn Model.compare_calls(
  self,
  rules: Rules,
  edit rng: random.Rng,
  edit endings: Map<Text, Int>,
  with_resets: Bool = false,
) {
  // These needn't make a valid set, as if they'd been saved under other rules.
  var chosen = some_names(edit rng, 0, 3)
  predicted = @predict(chosen, [], [], [])
  @expect_set(rules.check(chosen), predicted) catch refusal { predicted.expect_refusal(refusal) }

  for _ in 0..12 {
    reset: List<Text> = if with_resets { @some_resets(edit rng) } else { [] }
    for ending in @compare_edit(rules, edit chosen, reset, edit rng) { endings.increment(ending) }
  }
}

// Each way that an edit can end came up often, and each kind of fault met every later kind.
fn expect_all_endings(endings: Map<Text, Int>, faults: [Fault]) {
  expect endings["accepted"] >= 300 and endings["displaced"] >= 300
  for at, fault in faults {
    expect endings[fault.name] >= 300
    for later in faults[at + 1..] { expect endings.has("{fault.name} before {later.name}") }
  }
}

// Makes one random edit with both the package and the model. Returns words for how it ended.
fn Model.compare_edit(
  self,
  rules: Rules,
  edit chosen: List<Text>,
  reset: [Text],
  edit rng: random.Rng,
) -> List<Text> {
  add = some_names(edit rng, 0, 2)
  remove = some_names(edit rng, 0, 2)
  predicted = @predict(chosen, add, remove, reset)
  outcome = rules.apply(chosen, add, remove, reset) catch refusal {
    predicted.expect_refusal(refusal)
    return predicted.endings()
  }

  @expect_set(outcome.set, predicted)
  expect outcome.displaced.map(lost => lost.label).sorted() == predicted.displaced.sorted()
  for lost in outcome.displaced {
    expect @displacements(lost.label, @closure(@all_current(add))).has(lost)
  }

  expect outcome.renamed == @renamed(chosen + add + remove)

  chosen = outcome.set.chosen()
  expect rules.check(chosen) == outcome.set
  if outcome.displaced.is_empty() { ["accepted"] } else { ["displaced"] }
}

fn any_name(edit rng: random.Rng) -> Text { names[rng.below(names.size)] }

fn some_names(edit rng: random.Rng, least: Size, most: Size) -> List<Text> {
  count = least + rng.below(most - least + 1)
  List.filled_by(count, _ => any_name(edit rng))
}

// Returns up to two names, most of which can be reset. The others may be those of other groups.
fn Model.some_resets(self, edit rng: random.Rng) -> List<Text> {
  known = @groups_with_defaults()
  count = rng.below(3)
  List.filled_by(count, _ => {
    if rng.below(10) == 0 { "group{rng.below(8)}" } else { known[rng.below(known.size)] }
  })
}

fn any_rule(edit rng: random.Rng, number: Int) -> Rule {
  policy = Policy.all[rng.below(Policy.all.size)]
  match rng.below(10) {
    0 => :retired(any_name(edit rng), any_name(edit rng))
    1 => :exactly_one("group{number}", some_names(edit rng, 1, 4), policy)
    2..=3 => :at_most_one("group{number}", some_names(edit rng, 0, 4), policy)
    4..=5 => :excludes(any_name(edit rng), any_name(edit rng), policy)
    else => :implies(any_name(edit rng), any_name(edit rng))
  }
}

test "checks, edits and unusable labels all agree with the model" {
  set_time_limit(120s)

  var endings = Map<Text, Int>()
  for seed in 0..2000 {
    var rng = random.new(seed)
    model = Model { declared: List.filled_by(1 + seed % 9, number => any_rule(edit rng, number)) }
    rules = Rules.new(model.declared) catch _ {
      expect model.has_bad_rule()
      continue
    }

    expect not model.has_bad_rule()
    model.expect_unusable(rules.unusable(), among: names)
    model.compare_calls(rules, edit rng, edit endings)
  }

  expect_all_endings(
    endings,
    Fault.all.filter(fault => fault is not :comes_with_default | :no_default),
  )
}

// Returns some random rules, and up to three required groups with defaults, in any order.
fn rules_with_defaults(edit rng: random.Rng) -> List<Rule> {
  count = rng.below(8)
  var declared = List.filled_by(count, number => any_rule(edit rng, number))
  for number in 0..=rng.below(3) {
    var options = some_names(edit rng, 1, 3)
    declared.push(:exactly_one("filled{number}", options, Policy.all[rng.below(Policy.all.size)]))
    rng.shuffle(edit options)
    declared.push(:defaults("filled{number}", options[rng.below(options.size)..]))
  }

  rng.shuffle(edit declared)
  declared
}

test "rules with defaults agree with the model, with and without resets" {
  set_time_limit(120s)

  with_resets = each(false, true)
  var endings = Map<Text, Int>()
  for seed in 0..2000 {
    var rng = random.new(seed)
    model = Model { declared: rules_with_defaults(edit rng) }
    if model.has_bad_rule() { continue }

    rules = Rules.new(model.declared)
    model.expect_unusable(rules.unusable(), among: names)
    model.compare_calls(rules, edit rng, edit endings, with_resets)
  }

  expect_all_endings(endings, Fault.all.filter(fault => with_resets or fault != :no_default))
}

// Writes out every part of an edit's answer, in order. Returns none if a group is missing.
fn answer(rules: Rules, chosen: [Text], add: [Text], remove: [Text]) -> Text? {
  outcome = rules.apply(chosen, add, remove) catch refusal {
    return if refusal is :missing(_, _) { none } else { "{refusal}" }
  }

  "{outcome.set.reasons} {outcome.set.chosen()} {outcome.displaced} {outcome.renamed}"
}

test "defaults change no answer but a missing group" {
  set_time_limit(120s)

  var compared = 0
  for seed in 0..2000 {
    var rng = random.new(seed)
    declared = rules_with_defaults(edit rng)
    plain = Rules.new(declared.filter(rule => rule is not :defaults(_, _))) catch _ { continue }
    rules = Rules.new(declared)
    expect rules.unusable() == plain.unusable()

    for _ in 0..16 {
      chosen = some_names(edit rng, 0, 3)
      add = some_names(edit rng, 0, 2)
      remove = some_names(edit rng, 0, 2)
      expected = answer(plain, chosen, add, remove) else continue
      expect answer(rules, chosen, add, remove) == expected
      compared += 1
    }
  }

  expect compared >= 10_000
}

// The rules above seldom have enough exclusions to rule out a group of several options.
test "unusable agrees with the model on rules that crowd their required groups" {
  set_time_limit(120s)

  labels: List<Text> = List.filled_by(14, n => "label{n}")
  var ruling_out = 0, spared = 0
  for seed in 0..1000 {
    var rng = random.new(seed)
    model = Model {
      declared: List.filled_by(8 + seed % 16, number => {
        var drawn = copy labels
        rng.shuffle(edit drawn)
        match number {
          0..=1 => Rule.exactly_one("group{number}", drawn[..2 + rng.below(5)], :refuse)
          2 => Rule.at_most_one("group{number}", drawn[..2 + rng.below(5)], :refuse)
          _ if number % 2 == 0 => Rule.excludes(drawn[0], drawn[1], :refuse)
          else => Rule.implies(drawn[0], drawn[1])
        }
      }),
    }

    listed = Rules.new(model.declared).unusable()
    model.expect_unusable(listed, among: labels)
    ruling_out += listed.count(found => found.cause is :rules_out(_))
    spared += labels.size - listed.size
  }

  expect ruling_out >= 500 and spared >= 500
}
