// Checks and edits sets of labels under implications, exclusive groups and retired names, and
// remembers which labels were chosen and which merely follow.

pub module

must only panic explicitly

// The code.
part declaring
part editing
part filling
part unusable
part unusable/dividing
part unusable/ruling_out
part unusable/search

// What the code should do, in words that don't depend on it.
part specs/defaults
part specs/edits
part specs/harms

// The lemmas that tie the two together.
part proofs/declaring
part proofs/editing
part proofs/filling
part proofs/harms
part proofs/unusable

import ./rules/contests { Contest, Contests }
import ./rules/default_rules { Defaults, read_defaults }
import ./rules/groups { Group, GroupId, Groups, Holders }
import ./rules/implications { Implications }
import ./rules/obstacles { KnownObstacles, find_obstacle }
import ./rules/reasons {
  Reasons, add_default, agree_on_choices, agree_on_defaults, explain, explains, groups_bringing,
  has_all_implied, has_supports_of, is_chosen, is_default_for, is_implied_by, is_implied_by_default,
  names_supports,
}
import ./rules/refusal
import ./rules/renames { Renames }
import ./rules/rivalries { Rivalries }
import ./rules/rule
import ./rules/seen { SeenLists }
import ./rules/withdrawals { Withdrawals }

pub type Rule = rule.Rule
pub type Policy = rule.Policy
pub type BadRule = rule.BadRule
pub type Reason = reasons.Reason
pub type Refusal = refusal.Refusal
pub type Conflict = refusal.Conflict
pub type Rival = refusal.Rival
pub type Displaced = contests.Displaced
pub type Renamed = renames.Renamed

// Rules that are ready to use, on any number of sets.
pub type Rules {
  renames: Renames,
  implications: Implications,
  groups: Groups,
  defaults: List<Defaults>,
}
  // No retired name is implied, so what follows from a current name is current too.
  claim every label: Text {
    if @implications.is_implied(label) { @renames.current(label) == label }
  }

  // Nor is one in the other places that a rule can put it: it implies nothing, and is in no group.
  claim sources_and_members_are_current(@renames, @implications, @groups)

  claim default_rules.are_options(@defaults, @groups)

// A set of labels that some rules have accepted.
pub type LabelSet {
  // Every label in the set, and why it's there. The chosen ones come first, oldest first, and
  // those that only defaults bring come last.
  pub readonly reasons: Reasons,
  choices: Set<Text>,
  // Those of the rules that made the set. They play no part in `==`.
  renames: Renames,
}
  claim every label: Text { @choices.has(label) == is_chosen(@reasons, label) }

// Two sets are equal if they have the same labels for the same reasons, in any order.
LabelSet is Equal {
  fn equals(self, other: Self) -> Bool {
    claim result
      == ((every label: Text { @reasons.has(label) == other.reasons.has(label) })
        and agree_on_choices(@reasons, other.reasons)
        and agree_on_defaults(@reasons, other.reasons))

    proof reasons.agreement_is_by_label(@reasons, other.reasons)
    @choices == other.choices
      and has_supports_of(@reasons, other.reasons)
      and has_supports_of(other.reasons, @reasons)
  }
}

// Whether the set has this label. A retired name means what it did to the rules that made the set.
pub fn LabelSet.has(self, label: Str) -> Bool {
  claim result == (@reasons.get(@renames.current(label)) is not none)

  @reasons.has(@renames.current(label))
}

// Returns every label, whatever its reason. These are the ones to show and search.
pub fn LabelSet.labels(self) -> List<Text> {
  claim every label: Text { result.has(label) == @reasons.has(label) }

  @reasons.keys()
}

// Returns the labels that were chosen. These are the ones to save.
pub fn LabelSet.chosen(self) -> List<Text> {
  claim every label: Text { result.has(label) == is_chosen(@reasons, label) }

  @choices.keys()
}

// Returns the label that a name means today, as a search for a retired name needs.
pub fn Rules.current_name(self, name: Str) -> Str { @renames.current(name) }

// Returns the set that these choices make, or says why they make none.
pub fn Rules.check(self, chosen: [Text]) -> LabelSet fails Refusal {
  claim succeeds
    == (not @has_rivals(label => @follows_from(chosen, label)) and @fills_groups(chosen))
  claim if succeeds { @is_consistent(result) }
  claim if succeeds {
    every label: Text {
      is_chosen(result.reasons, label) == @renames.is_named(chosen, label)
    }
  }

  // A refusal is true of the choices, and a conflict is reported before a missing group.
  claim succeeds or fails :conflict(_) or fails :missing(_, _)
  claim (fails :conflict(_)) == @has_rivals(label => @follows_from(chosen, label))
  claim if fails :conflict(conflict) {
    @is_conflict_among(conflict, label => @renames.is_named(chosen, label))
  }

  claim if fails :missing(group, options) {
    @groups.require_one_of(group, options)
      and (every label in options { not @ends_up_with(chosen, label) })
      and not @has_rivals(label => @follows_from(chosen, label))
  }

  choices = @renames.current_set(chosen)
  labels = explain(@implications, choices)
  prove every label: Text { labels.has(label) == @follows_from(chosen, label) }

  proof same_labels_take_same_defaults(self, chosen, choices.keys())
  @accept(@draft(choices, labels))
}

// What holds of every set that's accepted.
pub spec fn Rules.is_consistent(self, set: LabelSet) -> Bool {
  has_all_implied(set.reasons, @implications)
    and names_supports(set.reasons, @implications)
    and @is_filled(set.reasons, set.choices.keys(), @defaults_taken(set.choices.keys()))
    and @groups.has_no_rivals(set.reasons)
    and @groups.has_all_required(set.reasons)
    and identical(set.renames, @renames)
    and every label, _ in set.reasons { @current_name(label) == label }
}

// Whether no retired name implies anything, or is in a group. Two lemmas rely on this, which are
// `defaults_have_current_names` and `retired_name_is_in_no_clash`. It's opaque to keep it out of
// the way of the other proofs.
spec fn sources_and_members_are_current(
  names: Renames,
  links: Implications,
  exclusions: Groups,
) -> Bool {
  opaque
  (every from: Text {
    every to: Text {
      if links.has(from, to) { names.current(from) == from }
    }
  })
    and every group in exclusions.all {
      every label in group.labels { names.current(label) == label }
    }
}

// Whether one of the names means this label, or a label that implies it.
spec fn Rules.follows_from(self, names: [Text], label: Str) -> Bool {
  any name in names { @implications.leads_to(@current_name(name), label) }
}

// Whether the groups allow a set that has just the labels that pass this test.
spec fn Rules.allow(self, has: fn(Text) -> Bool) -> Bool {
  not @has_rivals(has) and @has_all_required(has)
}

spec fn Rules.has_rivals(self, has: fn(Text) -> Bool) -> Bool {
  any a: Text {
    any b: Text { has(a) and has(b) and @groups.are_rivals(a, b) }
  }
}

spec fn Rules.has_all_required(self, has: fn(Text) -> Bool) -> Bool {
  every id, group in @groups.all {
    if group.is_required {
      any label: Text { @groups.has(id, label) and has(label) }
    }
  }
}

// Whether the choices that pass this test give both rivals, for exactly the reasons reported.
spec fn Rules.is_conflict_among(self, conflict: Conflict, is_choice: fn(Text) -> Bool) -> Bool {
  @groups.forbid(conflict)
    and @is_due_to(conflict.first, is_choice)
    and @is_due_to(conflict.second, is_choice)
}

// Whether the choices that pass this test give the rival, for exactly the reason reported.
spec fn Rules.is_due_to(self, rival: Rival, is_choice: fn(Text) -> Bool) -> Bool {
  rival.reason.is_from_choices()
    and rival.reason.is_chosen == is_choice(rival.label)
    and every source: Text {
      rival.reason.implied_by.has(source)
        == (is_choice(source)
          and source != rival.label
          and @implications.leads_to(source, rival.label))
    }
}
