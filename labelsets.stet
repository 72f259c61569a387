// Checks and edits sets of labels under implications, exclusive groups and retired names, and
// remembers which labels were chosen and which merely follow.

pub module

import ./rules/implications { Implications }
import ./rules/reasons { Reasons, explain }

pub type Reason = reasons.Reason

pub type Rule =
  // A set that has the first label has the second too.
  | implies(label: Text, implied: Text)

// Rules that are ready to use, on any number of sets.
pub type Rules { implications: Implications }

// A set of labels that some rules have accepted.
pub type LabelSet {
  // Every label in the set, and why it's there. The chosen ones come first, oldest first.
  pub readonly reasons: Reasons,
}

LabelSet is Equal

pub fn LabelSet.has(self, label: Str) -> Bool { @reasons.has(label) }

// Returns every label, whether it's chosen or implied. These are the ones to show and search.
pub fn LabelSet.labels(self) -> List<Text> { @reasons.keys() }

// Returns the labels that were chosen. These are the ones to save.
pub fn LabelSet.chosen(self) -> List<Text> {
  @reasons.keys().filter(label => @reasons[label].is_chosen)
}

pub fn Rules.new(declared: [Rule]) -> Rules {
  var implications = Implications.new()
  for rule in declared {
    match rule {
      :implies(label, implied) => implications.add(label, implied)
    }
  }

  Rules { implications }
}

// Returns the set that these choices make.
pub fn Rules.check(self, chosen: [Text]) -> LabelSet {
  LabelSet { reasons: explain(@implications, Set.of(chosen)) }
}
