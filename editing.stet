// Applies a user's additions and removals to their choices.

part of labelsets

// The set after an edit, and what was done to the user's choices that they didn't ask for.
pub data Outcome { set: LabelSet, displaced: List<Displaced>, renamed: List<Renamed> }

// Adds and removes labels in one step, which is accepted or refused as a whole. Only the result has
// to satisfy the rules, so an edit can mend choices that were saved under older ones.
pub fn Rules.apply(self, chosen: [Text], add: [Text] = [], remove: [Text] = []) -> Outcome
    fails Refusal {
  added = @renames.current_set(add)
  removed = @renames.current_set(remove)
  for label in removed {
    if added.has(label) { fail :added_and_removed(label) }
  }

  kept = @renames.current_set(chosen).difference(removed)
  contested = Contests.find(@groups, explain(@implications, kept), explain(@implications, added))
  displaced = contested.displaced(@groups)
  labels = explain(@implications, kept.filter(label => not displaced.has(label)).union(added))

  // A removal that fails may leave a conflict too, so it's reported first, as the cause.
  check_removed(labels, removed)
  contested.check(@groups, labels)
  @groups.check(labels)
  Outcome {
    set: LabelSet { reasons: labels },
    displaced: displaced.values(),
    renamed: @renames.retired_among(chosen + add + remove),
  }
}

fn check_removed(labels: Reasons, removed: Set<Text>) fails Refusal {
  for label in removed {
    if labels.get(label) is some(reason) { fail :still_implied(label, reason.implied_by) }
  }
}
