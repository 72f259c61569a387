// Applies a user's additions, removals and resets to their choices. This is the code for what
// specs/edits.stet specifies.

part of labelsets

// The set after an edit, and what was done to the user's choices that they didn't ask for.
pub data Outcome { set: LabelSet, displaced: List<Displaced>, renamed: List<Renamed> }

// Adds and removes labels, and resets groups to their defaults, in one step, which is accepted or
// refused as a whole. Only the result has to satisfy the rules, so an edit can mend choices that
// were saved under older ones.
pub fn Rules.apply(
  self,
  chosen: [Text],
  add: [Text] = [],
  remove: [Text] = [],
  reset: [Text] = [],
) -> Outcome fails Refusal {
  spec asked = Edit { rules: self, chosen, add, remove, reset }

  // An edit is accepted unless it has a fault, and is refused for the first kind that it has.
  claim match asked.first_fault() {
    none => succeeds
    some(:no_default) => fails :no_default(_)
    some(:added_and_removed) => fails :added_and_removed(_)
    some(:rival_additions | :other_conflict) => fails :conflict(_)
    some(:still_implied) => fails :still_implied(_, _)
    some(:comes_with_default) => fails :comes_with_default(_, _)
    some(:missing) => fails :missing(_, _)
  }

  claim if succeeds { @is_consistent(result.set) }

  // What's added is chosen, and what's removed is gone.
  claim if succeeds {
    every name in add { is_chosen(result.set.reasons, @current_name(name)) }
  }

  claim if succeeds {
    every name in remove { not result.set.has(@current_name(name)) }
  }

  // No choice is made up, and none is lost without being reported.
  claim if succeeds {
    every label: Text {
      is_chosen(result.set.reasons, label)
        == (asked.adds(label)
          or (asked.keeps(label) and not result.displaced.any(lost => lost.label == label)))
    }
  }

  // The choices that are lost are just those that a policy drops, for the rival that's reported.
  claim if succeeds {
    every label: Text {
      result.displaced.any(lost => lost.label == label) == asked.displaces(label)
    }
  }

  claim if succeeds {
    every lost in result.displaced { asked.justifies(lost) }
  }

  // Every retired name that was given is reported, and nothing else is.
  claim if succeeds {
    every renamed: Renamed {
      result.renamed.has(renamed)
        == ((chosen + add + remove).has(renamed.name) and @renames.replace(renamed))
    }
  }

  // A refused removal or reset blames exactly the choices that would remain and imply the label.
  claim if fails :still_implied(label, by) {
    asked.forbids(label) and by.size > 0 and every source: Text {
      by.has(source) == (asked.chooses(source) and @implications.leads_to(source, label))
    }
  }

  // If no choice is to blame, it names exactly the groups whose defaults would bring the label.
  claim if fails :comes_with_default(label, groups) {
    asked.removes(label) and @are_groups_bringing(groups, @defaults_taken(asked.choices()), label)
  }

  // Every other refusal is true of the edit too.
  claim if fails :no_default(name) { reset.first_where(given => not @can_reset(given)) == name }
  claim if fails :added_and_removed(label) { asked.adds(label) and asked.removes(label) }
  claim if fails :conflict(conflict) { asked.has_conflict(conflict) }
  claim if fails :missing(group, options) {
    @groups.require_one_of(group, options)
      and every label in options { not asked.ends_up_with(label) }
  }

  withdrawn = Withdrawals.new(@groups, @defaults, @renames.current_set(remove), reset)
  prove asked.has_withdrawals(withdrawn)

  added = @renames.current_set(add)
  for label in withdrawn.removed {
    if added.has(label) { fail :added_and_removed(label) }
  }

  prove not any label: Text { asked.removes(label) and asked.adds(label) }

  var kept = @renames.current_set(chosen)
  withdrawn.remove_from(@groups, edit kept)
  incoming = explain(@implications, added)
  proof additions_agree(asked, incoming)

  contested = Contests.find(@groups, explain(@implications, kept), incoming)
  displaced = contested.displaced_choices(@groups)
  prove every label: Text { kept.has(label) == asked.keeps(label) }
  proof contests_agree(asked, contested)
  prove every label: Text { displaced.has(label) == asked.displaces(label) }
  prove every label: Text {
    displaced.has(label) == displaced.values().any(lost => lost.label == label)
  }

  remaining = choices_left(kept, displaced, added)
  prove every label: Text { remaining.has(label) == asked.chooses(label) }

  labels = explain(@implications, remaining)
  proof results_agree(asked, labels)
  proof blocks_agree(asked, contested, labels, withdrawn)
  proof contest_reports_agree(asked, contested, labels, withdrawn)
  proof old_conflicts_agree(asked, contested, labels, withdrawn)

  // A removal or reset that fails may leave a conflict too, so it's reported first, as the cause.
  withdrawn.check(@groups, labels, contested.incoming)
  prove not any label: Text { asked.forbids(label) and asked.leaves(label) }

  contested.check(@groups, labels, withdrawn)
  proof filling_agrees(asked, remaining)
  draft = @draft(remaining, labels)
  @check_no_default_brings(withdrawn.removed, draft)
  Outcome {
    set: @accept(draft),
    displaced: displaced.values(),
    renamed: @renames.retired_among([chosen, add, remove]),
  }
}

fn choices_left(
  take kept: Set<Text>,
  displaced: Map<Text, Displaced>,
  added: Set<Text>,
) -> Set<Text> {
  claim every label: Text {
    result.has(label) == (added.has(label) or ((old kept).has(label) and not displaced.has(label)))
  }

  kept.retain(label => not displaced.has(label))
  kept.union(added)
}

// Refuses the edit if a label that it removes, and that no choice gives, has come with a default.
fn Rules.check_no_default_brings(self, removed: Set<Text>, draft: Draft) fails Refusal {
  spec chosen = draft.choices.keys()

  proved require @is_draft(draft)
  proved require every label in removed { not @follows_from(chosen, label) }
  claim succeeds == every label in removed { not @ends_up_with(chosen, label) }
  claim succeeds == every label in removed { not draft.labels.has(label) }
  claim succeeds or fails :comes_with_default(_, _)
  claim if fails :comes_with_default(label, groups) {
    removed.has(label) and @are_groups_bringing(groups, @defaults_taken(chosen), label)
  }

  for label in removed {
    if draft.labels.has(label) {
      proof reasons_name_the_groups(self, chosen, draft.labels, label)
      fail :comes_with_default(label, groups_bringing(draft.labels, label))
    }
  }
}
