// Why a set or an edit isn't accepted.

import ./reasons { Reason, Reasons }

pub type Refusal =
  // Two labels of one group would be in the set together.
  | conflict(Conflict)
  // A group that needs exactly one of its options would have none.
  | missing(group: Text, options: List<Text>)
  // A label can't be removed while these chosen labels imply it.
  | still_implied(label: Text, by: List<Text>)
  // One edit both adds and removes a label, perhaps under different names.
  | added_and_removed(label: Text)
  // No choice implies a removed label, but the defaults of these groups would put it in the set.
  | comes_with_default(label: Text, groups: List<Text>)
  // An edit would reset this name, but no required group with defaults has it.
  | no_default(group: Text)

// If an edit's additions bring in just one of the rivals, that one is `second`. The reason for a
// rival that they bring in names only additions.
pub data Conflict { group: Text, first: Rival, second: Rival }

// One side of a conflict. Its reason names the choices that are responsible for it.
pub data Rival { label: Text, reason: Reason }

Refusal is Shown {
  fn text(self) -> Text {
    match self {
      :conflict(conflict) => "{conflict}"
      :missing(group, options) => "{group} needs one of {options.join(", ")}"
      :still_implied(label, by) => "{label} is still implied by {by.join(", ")}"
      :added_and_removed(label) => "{label} is both added and removed"
      :comes_with_default(label, groups) => "{label} comes with the default for {groups.join(", ")}"
      :no_default(group) => "{group} has no default"
    }
  }
}

Conflict is Shown {
  fn text(self) -> Text { "{@first} and {@second} exclude each other in {@group}" }
}

Rival is Shown {
  fn text(self) -> Text { "{@label} ({@reason})" }
}

pub spec fn Rival.is_in(self, labels: Reasons) -> Bool { labels.get(@label) == @reason }
