// Checks and edits sets of labels under implications, exclusive groups and retired names, and
// remembers which labels were chosen and which merely follow.

pub module

import ./rules/groups { Group, Groups }
import ./rules/implications { Implications }
import ./rules/reasons { Reasons, explain }
import ./rules/refusal

pub type Reason = reasons.Reason
pub type Refusal = refusal.Refusal
pub type Conflict = refusal.Conflict
pub type Rival = refusal.Rival

pub type Rule =
  // A set that has the first label has the second too.
  | implies(label: Text, implied: Text)
  // A set can't have both. This is a group of two, whose name is "first/second".
  | excludes(first: Text, second: Text)
  | at_most_one(group: Text, labels: List<Text>)
  | exactly_one(group: Text, labels: List<Text>)

// A mistake in the rules themselves.
pub type BadRule =
  // Two groups have this name. Whoever meant them as one would get sets with a label from each.
  | duplicate_group(name: Text)
  // A group needs exactly one label and lists none, so every set would be refused.
  | no_options(group: Text)
  // A label is said to exclude itself, which would look like a ban and not be one.
  | excludes_itself(label: Text)

BadRule is Shown {
  fn text(self) -> Text {
    match self {
      :duplicate_group(name) => "two groups are named {name}"
      :no_options(group) => "{group} needs exactly one label, but lists none"
      :excludes_itself(label) => "{label} can't exclude itself"
    }
  }
}

// Rules that are ready to use, on any number of sets.
pub type Rules { implications: Implications, groups: Groups }

// A set of labels that some rules have accepted.
pub type LabelSet {
  // Every label in the set, and why it's there. The chosen ones come first, oldest first.
  pub readonly reasons: Reasons,
}

LabelSet is Equal

pub fn LabelSet.has(self, label: Str) -> Bool { @reasons.has(label) }

// Returns every label, whether it's chosen or implied. These are the ones to show and search.
pub fn LabelSet.labels(self) -> List<Text> { @reasons.keys() }

// Returns the labels that were chosen. These are the ones to save.
pub fn LabelSet.chosen(self) -> List<Text> {
  @reasons.keys().filter(label => @reasons[label].is_chosen)
}

pub fn Rules.new(declared: [Rule]) -> Rules fails BadRule {
  check_group_names(declared)

  var rules = Rules { implications: Implications.new(), groups: Groups.new() }
  for rule in declared { rules.declare(rule) }
  rules
}

fn check_group_names(declared: [Rule]) fails BadRule {
  var names = Set<Text>()
  for rule in declared {
    if rule is :at_most_one(name, _) | :exactly_one(name, _) and not names.add(name) {
      fail :duplicate_group(name)
    }
  }
}

fn Rules.declare(edit self, rule: Rule) fails BadRule {
  match rule {
    :implies(label, implied) => @implications.add(label, implied)
    :excludes(first, second) => {
      if first == second { fail :excludes_itself(first) }
      @add_group("{first}/{second}", [first, second], is_required: false)
    }
    :at_most_one(name, labels) => @add_group(name, labels, is_required: false)
    :exactly_one(name, labels) => {
      if labels.is_empty() { fail :no_options(name) }
      @add_group(name, labels, is_required: true)
    }
  }
}

fn Rules.add_group(edit self, name: Str, labels: [Text], is_required: Bool) {
  @groups.add(Group { name, labels: Set.of(labels), is_required })
}

// Returns the set that these choices make, or says why they make none.
pub fn Rules.check(self, chosen: [Text]) -> LabelSet fails Refusal {
  labels = explain(@implications, Set.of(chosen))
  @groups.check(labels)
  LabelSet { reasons: labels }
}
