// Checks and edits sets of labels under implications, exclusive groups and retired names, and
// remembers which labels were chosen and which merely follow.

pub module

import ./rules/contests { Contests }
import ./rules/groups { Group, Groups }
import ./rules/implications { Implications }
import ./rules/reasons { Reasons, explain, explains, has_all_implied, is_chosen }
import ./rules/refusal
import ./rules/renames { Renames }
import ./rules/rule

pub type Rule = rule.Rule
pub type Policy = rule.Policy
pub type BadRule = rule.BadRule
pub type Reason = reasons.Reason
pub type Refusal = refusal.Refusal
pub type Conflict = refusal.Conflict
pub type Rival = refusal.Rival
pub type Displaced = contests.Displaced
pub type Renamed = renames.Renamed

// Rules that are ready to use, on any number of sets.
pub type Rules { renames: Renames, implications: Implications, groups: Groups }
  claim every label: Text {
    if @implications.is_implied(label) { @renames.current(label) == label }
  }

// A set of labels that some rules have accepted.
pub type LabelSet {
  // Every label in the set, and why it's there. The chosen ones come first, oldest first.
  pub readonly reasons: Reasons,
}

LabelSet is Equal

// The set after an edit, and what was done to the user's choices that they didn't ask for.
pub data Outcome { set: LabelSet, displaced: List<Displaced>, renamed: List<Renamed> }

// A label that no set can have, and a conflict that choosing it would cause.
pub data Unusable { label: Text, conflict: Conflict }

pub fn LabelSet.has(self, label: Str) -> Bool { @reasons.has(label) }

// Returns every label, whether it's chosen or implied. These are the ones to show and search.
pub fn LabelSet.labels(self) -> List<Text> { @reasons.keys() }

// Returns the labels that were chosen. These are the ones to save.
pub fn LabelSet.chosen(self) -> List<Text> {
  claim every label: Text { result.has(label) == is_chosen(@reasons, label) }

  @reasons.keys().filter(label => @reasons[label].is_chosen)
}

pub fn Rules.new(declared: [Rule]) -> Rules fails BadRule {
  check_group_names(declared)

  var rules = Rules {
    renames: Renames.new(declared),
    implications: Implications.new(),
    groups: Groups.new(),
  }

  for rule in declared { rules.declare(rule) }
  rules
}

fn check_group_names(declared: [Rule]) fails BadRule {
  var names = Set<Text>()
  for rule in declared {
    if rule is :at_most_one(name, _, _) | :exactly_one(name, _, _) and not names.add(name) {
      fail :duplicate_group(name)
    }
  }
}

fn Rules.declare(edit self, rule: Rule) fails BadRule {
  match rule {
    :implies(label, implied) =>
      @implications.add(@renames.current(label), @renames.current(implied))
    :excludes(first, second, policy) => {
      label = @renames.current(first)
      if label == @renames.current(second) { fail :excludes_itself(label) }
      @add_group("{first}/{second}", [first, second], policy, is_required: false)
    }
    :at_most_one(name, labels, policy) => @add_group(name, labels, policy, is_required: false)
    :exactly_one(name, labels, policy) => {
      if labels.is_empty() { fail :no_options(name) }
      @add_group(name, labels, policy, is_required: true)
    }
    :retired(_, _) => {}  // These were read first, since the other rules may use retired names.
  }
}

fn Rules.add_group(edit self, name: Str, labels: [Text], policy: Policy, is_required: Bool) {
  @groups.add(Group { name, labels: @renames.current_set(labels), is_required, policy })
}

// Returns the label that a name means today, as a search for a retired name needs.
pub fn Rules.current_name(self, name: Str) -> Str { @renames.current(name) }

// Returns the set that these choices make, or says why they make none.
pub fn Rules.check(self, chosen: [Text]) -> LabelSet fails Refusal {
  claim succeeds
    == @allow(label => any name in chosen { @implications.leads_to(@current_name(name), label) })
  claim if succeeds { @is_consistent(result) }
  claim if succeeds {
    every label: Text {
      is_chosen(result.reasons, label) == @renames.is_named(chosen, label)
    }
  }

  labels = explain(@implications, @renames.current_set(chosen))
  @groups.check(labels)
  LabelSet { reasons: labels }
}

// Adds and removes labels in one step, which is accepted or refused as a whole. Only the result has
// to satisfy the rules, so an edit can mend choices that were saved under older ones.
pub fn Rules.apply(self, chosen: [Text], add: [Text] = [], remove: [Text] = []) -> Outcome
    fails Refusal {
  added = @renames.current_set(add)
  removed = @renames.current_set(remove)
  for label in removed {
    if added.has(label) { fail :added_and_removed(label) }
  }

  kept = @renames.current_set(chosen).difference(removed)
  contested = Contests.find(@groups, explain(@implications, kept), explain(@implications, added))
  displaced = contested.displaced(@groups)
  labels = explain(@implications, kept.filter(label => not displaced.has(label)).union(added))

  // A removal that fails may leave a conflict too, so it's reported first, as the cause.
  check_removed(labels, removed)
  contested.check(@groups, labels)
  @groups.check(labels)
  Outcome {
    set: LabelSet { reasons: labels },
    displaced: displaced.values(),
    renamed: @renames.retired_among(chosen + add + remove),
  }
}

fn check_removed(labels: Reasons, removed: Set<Text>) fails Refusal {
  for label in removed {
    if labels.get(label) is some(reason) { fail :still_implied(label, reason.implied_by) }
  }
}

// Finds the labels that imply one of their own rivals, or two labels that exclude each other.
pub fn Rules.unusable(self) -> List<Unusable> {
  claim every label: Text {
    result.any(found => found.label == label) == @leads_to_rivals(label)
  }

  var found = List<Unusable>()
  sources = @implications.sources()
  for at, label in sources {
    invariant every earlier in found { @leads_to_rivals(earlier.label) }
    invariant every done in sources[..at] {
      if @leads_to_rivals(done) { found.any(earlier => earlier.label == done) }
    }

    if @own_conflict(label) is some(conflict) { found.push(Unusable { label, conflict }) }
  }

  prove every label: Text {
    if @leads_to_rivals(label) { sources.has(label) }
  } by {
    implications.only_sources_lead_on(@implications, label)
  }

  found
}

fn Rules.own_conflict(self, label: Str) -> Conflict? {
  claim (result is not none) == @leads_to_rivals(label)

  _ = @groups.holders(explain(@implications, Set<Text>.of([label]))) catch conflict {
    return conflict
  }

  none
}

// What holds of every set that's accepted.
pub spec fn Rules.is_consistent(self, set: LabelSet) -> Bool {
  has_all_implied(set.reasons, @implications)
    and explains(set.reasons, @implications)
    and @groups.has_no_rivals(set.reasons)
    and @groups.has_all_required(set.reasons)
    and every label, _ in set.reasons { @current_name(label) == label }
}

// Whether the groups allow a set that has just the labels that pass this test.
spec fn Rules.allow(self, has: fn(Text) -> Bool) -> Bool {
  (every a: Text {
    every b: Text {
      if has(a) and has(b) { not @groups.are_rivals(a, b) }
    }
  })
    and every id, group in @groups.all {
      if group.is_required {
        any label: Text { @groups.has(id, label) and has(label) }
      }
    }
}

spec fn Rules.leads_to_rivals(self, label: Str) -> Bool {
  any a: Text {
    any b: Text {
      @implications.leads_to(label, a)
        and @implications.leads_to(label, b)
        and @groups.are_rivals(a, b)
    }
  }
}
