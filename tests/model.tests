// Compares the package with a slow, plain model, on random rules and edits over a few names. The
// model shares only the types of the rules and the reports with the package.

import labelsets {
  Conflict, Displaced, LabelSet, Policy, Reason, Refusal, Renamed, Rival, Rule, Rules, Unusable,
}
import random

const names: List<Text> = ["a", "b", "c", "d", "e", "f", "g"]

data Group { name: Text, labels: List<Text>, is_required: Bool, policy: Policy }
type Model { declared: List<Rule> }

fn Model.current(self, name: Str) -> Text {
  for rule in @declared {
    if rule is :retired(from, to) and from == name { return @current(to) }
  }

  name
}

fn Model.all_current(self, given: [Text]) -> List<Text> {
  var labels = List<Text>()
  for name in given { labels.push_unique(@current(name)) }
  labels
}

fn Model.renamed(self, given: [Text]) -> List<Renamed> {
  var found = List<Renamed>()
  for name in given {
    if @current(name) != name {
      found.push_unique(Renamed { name, replacement: @current(name) })
    }
  }

  found
}

fn Model.closure(self, chosen: [Text]) -> List<Text> {
  var labels = copy chosen
  loop {
    size = labels.size
    for rule in @declared {
      if rule is :implies(from, to) and labels.has(@current(from)) {
        labels.push_unique(@current(to))
      }
    }

    if labels.size == size { return labels }
  }
}

fn Model.supports(self, chosen: [Text], label: Str) -> List<Text> {
  chosen.filter(choice => choice != label and @closure([choice]).has(label))
}

fn Model.groups(self) -> List<Group> {
  @declared.filter_map(rule => match rule {
    :excludes(a, b, policy) => some(@group("{a}/{b}", [a, b], false, policy))
    :at_most_one(name, labels, policy) => some(@group(name, labels, false, policy))
    :exactly_one(name, labels, policy) => some(@group(name, labels, true, policy))
    else => none
  })
}

fn Model.group(self, name: Str, labels: [Text], is_required: Bool, policy: Policy) -> Group {
  Group { name, labels: @all_current(labels), is_required, policy }
}

// Returns the groups that have one of our labels, and a different one of theirs.
fn Model.clashes(self, ours: [Text], theirs: [Text]) -> List<Group> {
  @groups().filter(group => {
    ours.any(a => theirs.any(b => a != b and group.labels.has(a) and group.labels.has(b)))
  })
}

fn Model.unfilled(self, labels: [Text]) -> List<Group> {
  @groups().filter(group => group.is_required and not labels.any(label => group.labels.has(label)))
}

// Returns every true report of the incoming labels displacing this choice.
fn Model.displacements(self, choice: Text, incoming: [Text]) -> List<Displaced> {
  incoming.flat_map(by => {
    direct = @clashes([choice], [by]).filter(group => group.policy == :displace)
    cascading = @clashes(@closure([choice]), [by]).filter(group => group.policy == :cascade)
    (direct + cascading).map(group => Displaced { label: choice, by, group: group.name })
  })
}

fn Model.clash(self, labels: [Text]) -> Bool {
  all = @closure(labels)
  not @clashes(all, all).is_empty()
}

// Returns the required groups whose options all clash with this label, but not all by themselves.
fn Model.ruled_out_by(self, label: Text) -> List<Group> {
  @groups().filter(group => {
    group.is_required
      and group.labels.all(option => @clash([label, option]))
      and not group.labels.all(option => @clash([option]))
  })
}

fn Model.unusable(self, among: [Text]) -> List<Text> {
  @all_current(among).filter(label => @clash([label]) or not @ruled_out_by(label).is_empty())
}

fn Model.expect_unusable(self, listed: [Unusable], among: [Text]) {
  labels = listed.map(found => found.label)
  expect labels.sorted() == @unusable(among).sorted()

  sources = @declared.filter_map(rule => if rule is :implies(from, _) { some(from) } else { none })
  clashing = @all_current(sources).filter(label => @clash([label]))
  expect labels.first_items(clashing.size) == clashing

  for found in listed {
    expect match found.cause {
      :conflict(conflict) => @conflicts(@groups(), [found.label], [found.label]).has(conflict)
      :rules_out(name) => not clashing.has(found.label)
        and @ruled_out_by(found.label).any(group => group.name == name)
    }
  }
}

// Covers the mistakes that `any_rule` can make. Cycles are found first, since `current` would loop.
fn Model.has_bad_rule(self) -> Bool {
  links = @declared.filter_map(rule => if rule is :retired(a, b) { some((a, b)) } else { none })
  if links.any(x => links.any(y => x.0 == y.0 and x.1 != y.1)) { return true }

  var cycle = copy links
  for _ in links { cycle = cycle.filter(x => cycle.any(y => y.0 == x.1)) }
  cycle.size > 0 or @declared.any(rule => rule is :excludes(a, b, _) and @current(a) == @current(b))
}

fn Model.rival(self, chosen: [Text], label: Text) -> Rival {
  reason = Reason { is_chosen: chosen.has(label), implied_by: @supports(chosen, label) }
  Rival { label, reason }
}

// Returns each pair of rivals in the groups, where our choices give the first and theirs the
// second.
fn Model.conflicts(self, groups: [Group], ours: [Text], theirs: [Text]) -> List<Conflict> {
  (our_labels, their_labels) = (@closure(ours), @closure(theirs))
  var found = List<Conflict>()
  for group in groups {
    for a in group.labels {
      for b in group.labels {
        if a != b and our_labels.has(a) and their_labels.has(b) {
          found.push(Conflict {
            group: group.name,
            first: @rival(ours, a),
            second: @rival(theirs, b),
          })
        }
      }
    }
  }

  found
}

// Returns the conflicts that involve a choice from before the edit. An addition's rival is first.
fn Model.other_conflicts(self, kept: [Text], added: [Text], chosen: [Text]) -> List<Conflict> {
  (incoming, labels) = (@closure(added), @closure(chosen))
  undisplaced =
    @conflicts(@groups(), chosen, added).filter(found => not incoming.has(found.first.label))
  vetoed = @conflicts(@groups().filter(group => group.policy == :refuse), kept, added)
    .filter(found => not labels.has(found.first.label))
  unmended = @conflicts(@groups(), chosen, chosen)
    .filter(found => not incoming.has(found.first.label) and not incoming.has(found.second.label))
  undisplaced + vetoed + unmended
}

// These are in the order that NOTES.md gives.
type Fault = added_and_removed | rival_additions | still_implied | other_conflict | missing

// What an edit should leave, and all of its faults in order, each with the refusal that reports it.
data Prediction { chosen: List<Text>, displaced: List<Text>, faults: List<(Fault, Refusal)> }

fn Model.predict(self, before: [Text], add: [Text], remove: [Text]) -> Prediction {
  (added, removed) = (@all_current(add), @all_current(remove))
  kept = @all_current(before).filter(label => not removed.has(label))
  incoming = @closure(added)
  displaced = kept.filter(label => not @displacements(label, incoming).is_empty())
  chosen = @all_current(kept.filter(label => not displaced.has(label)) + added)
  labels = @closure(chosen)

  var faults = List<(Fault, Refusal)>()
  for label in removed {
    if added.has(label) { faults.push((:added_and_removed, :added_and_removed(label))) }
    if labels.has(label) {
      faults.push((:still_implied, :still_implied(label, @supports(chosen, label))))
    }
  }

  for found in @conflicts(@groups(), added, added) {
    faults.push((:rival_additions, :conflict(found)))
  }

  for found in @other_conflicts(kept, added, chosen) {
    faults.push((:other_conflict, :conflict(found)))
  }

  for group in @unfilled(labels) { faults.push((:missing, :missing(group.name, group.labels))) }
  Prediction { chosen, displaced, faults: faults.sorted_by(((fault, _)) => Int(fault)) }
}

fn Model.expect_set(self, set: LabelSet, predicted: Prediction) {
  expect predicted.faults == [] and set.chosen() == predicted.chosen
  expect set.labels().first_items(predicted.chosen.size) == predicted.chosen
  expect set.labels().sorted() == @closure(predicted.chosen).sorted()
  for label, reason in set.reasons {
    expect reason.implied_by == @supports(predicted.chosen, label)
  }
}

// Any fault of the earliest kind may be reported, and the report has to be right in every part.
fn Prediction.expect_refusal(self, refusal: Refusal) {
  expect @faults.first() is some((earliest, _)) and @faults.has((earliest, refusal))
}

// Returns the earliest kind of fault, and each pair that it makes with a kind that it hides.
fn Prediction.endings(self) -> List<Text> {
  earliest = @faults[0].0
  var endings: List<Text> = [earliest.name]
  for (fault, _) in @faults {
    if fault != earliest { endings.push_unique("{earliest.name} before {fault.name}") }
  }

  endings
}

// Makes one random edit with both the package and the model. Returns words for how it ended.
fn Model.compare_edit(
  self,
  rules: Rules,
  edit chosen: List<Text>,
  edit rng: random.Rng,
) -> List<Text> {
  add = some_names(edit rng, 0, 2)
  remove = some_names(edit rng, 0, 2)
  predicted = @predict(chosen, add, remove)
  outcome = rules.apply(chosen, add, remove) catch refusal {
    predicted.expect_refusal(refusal)
    return predicted.endings()
  }

  @expect_set(outcome.set, predicted)
  expect outcome.displaced.map(lost => lost.label).sorted() == predicted.displaced.sorted()
  for lost in outcome.displaced {
    expect @displacements(lost.label, @closure(@all_current(add))).has(lost)
  }

  expect outcome.renamed == @renamed(chosen + add + remove)

  chosen = outcome.set.chosen()
  if outcome.displaced.is_empty() { ["accepted"] } else { ["displaced"] }
}

fn any_name(edit rng: random.Rng) -> Text { names[rng.below(names.size)] }

fn some_names(edit rng: random.Rng, least: Size, most: Size) -> List<Text> {
  count = least + rng.below(most - least + 1)
  List.filled_by(count, _ => any_name(edit rng))
}

fn any_rule(edit rng: random.Rng, number: Int) -> Rule {
  policy = Policy.all[rng.below(Policy.all.size)]
  match rng.below(10) {
    0 => :retired(any_name(edit rng), any_name(edit rng))
    1 => :exactly_one("group{number}", some_names(edit rng, 1, 4), policy)
    2..=3 => :at_most_one("group{number}", some_names(edit rng, 0, 4), policy)
    4..=5 => :excludes(any_name(edit rng), any_name(edit rng), policy)
    else => :implies(any_name(edit rng), any_name(edit rng))
  }
}

test "checks, edits and unusable labels all agree with the model" {
  set_time_limit(120s)

  var endings = Map<Text, Int>()
  for seed in 0..2000 {
    var rng = random.new(seed)
    model = Model { declared: List.filled_by(1 + seed % 9, number => any_rule(edit rng, number)) }
    rules = Rules.new(model.declared) catch _ {
      expect model.has_bad_rule()
      continue
    }

    expect not model.has_bad_rule()
    model.expect_unusable(rules.unusable(), among: names)

    // These needn't make a valid set, as if they'd been saved under other rules.
    var chosen = some_names(edit rng, 0, 3)
    predicted = model.predict(chosen, [], [])
    model.expect_set(rules.check(chosen), predicted) catch refusal {
      predicted.expect_refusal(refusal)
    }

    for _ in 0..12 {
      for ending in model.compare_edit(rules, edit chosen, edit rng) { endings.increment(ending) }
    }
  }

  // Each way that an edit can end came up often, and each kind of fault met every later kind.
  expect endings["accepted"] >= 300 and endings["displaced"] >= 300
  for at, fault in Fault.all {
    expect endings[fault.name] >= 300
    for later in Fault.all[at + 1..] { expect endings.has("{fault.name} before {later.name}") }
  }
}

// The rules above seldom have enough exclusions to rule out a group of several options.
test "unusable agrees with the model on rules that crowd their required groups" {
  set_time_limit(120s)

  labels: List<Text> = List.filled_by(14, n => "label{n}")
  var ruling_out = 0, spared = 0
  for seed in 0..1000 {
    var rng = random.new(seed)
    model = Model {
      declared: List.filled_by(8 + seed % 16, number => {
        var drawn = copy labels
        rng.shuffle(edit drawn)
        match number {
          0..=1 => Rule.exactly_one("group{number}", drawn[..2 + rng.below(5)], :refuse)
          2 => Rule.at_most_one("group{number}", drawn[..2 + rng.below(5)], :refuse)
          _ if number % 2 == 0 => Rule.excludes(drawn[0], drawn[1], :refuse)
          else => Rule.implies(drawn[0], drawn[1])
        }
      }),
    }

    listed = Rules.new(model.declared).unusable()
    model.expect_unusable(listed, among: labels)
    ruling_out += listed.count(found => found.cause is :rules_out(_))
    spared += labels.size - listed.size
  }

  expect ruling_out >= 500 and spared >= 500
}
