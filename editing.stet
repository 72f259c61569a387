// Applies a user's additions and removals to their choices.

part of labelsets

// The set after an edit, and what was done to the user's choices that they didn't ask for.
pub data Outcome { set: LabelSet, displaced: List<Displaced>, renamed: List<Renamed> }

// Adds and removes labels in one step, which is accepted or refused as a whole. Only the result has
// to satisfy the rules, so an edit can mend choices that were saved under older ones.
pub fn Rules.apply(self, chosen: [Text], add: [Text] = [], remove: [Text] = []) -> Outcome
    fails Refusal {
  claim if succeeds { @is_consistent(result.set) }

  // What's added is chosen, and what's removed is gone.
  claim if succeeds {
    every name in add { is_chosen(result.set.reasons, @current_name(name)) }
  }

  claim if succeeds {
    every name in remove { not result.set.has(@current_name(name)) }
  }

  // No choice is made up, and none is lost without being reported.
  claim if succeeds {
    every label: Text {
      is_chosen(result.set.reasons, label)
        == (@renames.is_named(add, label)
          or (@is_kept(chosen, remove, label)
            and not result.displaced.any(lost => lost.label == label)))
    }
  }

  // A choice is only lost to a rival that the edit brought in, and only if the policy allows that.
  claim if succeeds {
    every lost in result.displaced {
      @is_kept(chosen, remove, lost.label) and @follows_from(add, lost.by) and @may_displace(lost)
    }
  }

  // A refused removal blames at least one choice, and only choices that do imply the label.
  claim if fails :still_implied(label, by) {
    @renames.is_named(remove, label) and by.size > 0 and every source in by {
      (@renames.is_named(add, source) or @is_kept(chosen, remove, source))
        and @implications.leads_to(source, label)
    }
  }

  // It blames every such choice, unless the same edit would have displaced that one.
  claim if fails :still_implied(label, by) {
    every source: Text {
      if (@renames.is_named(add, source) or @is_kept(chosen, remove, source))
          and @implications.leads_to(source, label) {
        by.has(source) or any lost: Displaced {
          lost.label == source and @follows_from(add, lost.by) and @may_displace(lost)
        }
      }
    }
  }

  added = @renames.current_set(add)
  removed = @renames.current_set(remove)
  for label in removed {
    if added.has(label) { fail :added_and_removed(label) }
  }

  kept = @renames.current_set(chosen).difference(removed)
  contested = Contests.find(@groups, explain(@implications, kept), explain(@implications, added))
  displaced = contested.displaced(@groups)
  prove every _, lost in displaced { kept.has(lost.label) }
  prove every _, lost in displaced { @follows_from(add, lost.by) }
  prove every _, lost in displaced { @may_displace(lost) }
  prove every label: Text {
    displaced.has(label) == displaced.values().any(lost => lost.label == label)
  }

  remaining = kept.filter(label => not displaced.has(label)).union(added)
  prove every label: Text { kept.has(label) == @is_kept(chosen, remove, label) }
  prove every label: Text {
    remaining.has(label) == (added.has(label) or (kept.has(label) and not displaced.has(label)))
  }

  prove every label in remaining { @current_name(label) == label and not removed.has(label) }

  labels = explain(@implications, remaining)
  prove every label, reason in labels {
    every source in reason.implied_by {
      is_implied_by(labels, label, source) and remaining.has(source)
    }
  }

  prove every label, reason in labels { reason.is_chosen == is_chosen(labels, label) }

  // A removal that fails may leave a conflict too, so it's reported first, as the cause.
  check_removed(labels, removed)
  contested.check(@groups, labels)
  @groups.check(labels)
  Outcome {
    set: LabelSet { reasons: labels },
    displaced: displaced.values(),
    renamed: @renames.retired_among(chosen + add + remove),
  }
}

fn check_removed(labels: Reasons, removed: Set<Text>) fails Refusal {
  claim succeeds == every label in removed { not labels.has(label) }
  claim if fails :still_implied(label, by) {
    removed.has(label) and labels.get(label) is some(reason) and reason.implied_by == by
  }

  for label in removed {
    if labels.get(label) is some(reason) { fail :still_implied(label, reason.implied_by) }
  }
}

spec fn Rules.is_kept(self, chosen: [Text], remove: [Text], label: Str) -> Bool {
  @renames.is_named(chosen, label) and not @renames.is_named(remove, label)
}

// Whether the group that's named has the newcomer, and a policy that drops this choice for it.
spec fn Rules.may_displace(self, lost: Displaced) -> Bool {
  any id, group in @groups.all {
    group.name == lost.group and @groups.has(id, lost.by) and any holder: Text {
      holder != lost.by and @groups.has(id, holder) and match group.policy {
        :refuse => false
        :displace => lost.label == holder
        :cascade => @implications.leads_to(lost.label, holder)
      }
    }
  }
}
