// The labels that an edit withdraws, which are those that it removes, and the options of the
// required groups that it resets.

import ./default_rules { Defaults, are_options }
import ./groups { GroupId, Groups }
import ./reasons { Reasons }
import ./refusal { Refusal }

// A group that's reset is kept by its name, since it may have very many options.
pub type Withdrawals { pub readonly removed: Set<Text>, reset_groups: Set<Text> }

pub fn Withdrawals.new(
  groups: Groups,
  all_defaults: [Defaults],
  take removed: Set<Text>,
  reset: [Text],
) -> Withdrawals fails Refusal {
  proved require are_options(all_defaults, groups)
  claim succeeds == every name in reset { has_default(groups, all_defaults, name) }
  claim if succeeds {
    identical(result.removed, old removed) and every label: Text {
      result.reset(groups, label) == is_option_of(groups, reset, label)
    }
  } else {
    fails :no_default(_)
  }

  claim if fails :no_default(name) {
    reset.first_where(given => not has_default(groups, all_defaults, given)) == name
  }

  if reset.is_empty() { return Withdrawals { removed, reset_groups: Set() } }

  with_defaults = Set.of(all_defaults.map(offered => groups.all[offered.group].name))
  for name in reset {
    if not with_defaults.has(name) { fail :no_default(name) }
  }

  Withdrawals { removed, reset_groups: Set.of(reset) }
}

// Whether this label is removed or reset.
pub fn Withdrawals.has(self, groups: Groups, label: Str) -> Bool {
  claim result == @cover(groups, label)

  @removed.has(label) or @has_reset_option(groups, label)
}

// Only a required group counts, since an `excludes` may share its name.
fn Withdrawals.has_reset_option(self, groups: Groups, label: Str) -> Bool {
  claim result == @reset(groups, label)

  if @reset_groups.is_empty() { return false }

  groups.of(label).any(id => groups.all[id].is_required and @reset_groups.has(groups.all[id].name))
}

// Leaves just the choices that aren't withdrawn.
pub fn Withdrawals.remove_from(self, groups: Groups, edit choices: Set<Text>) {
  claim every label: Text {
    choices.has(label) == ((old choices).has(label) and not @cover(groups, label))
  }

  if @removed.is_empty() and @reset_groups.is_empty() { return }

  choices.retain(label => not @has(groups, label))
}

// Refuses the edit if the choices that it leaves still give a label that it forbids.
pub fn Withdrawals.check(self, groups: Groups, after: Reasons, incoming: Reasons) fails Refusal {
  claim succeeds == every label, _ in after { not @forbid(groups, incoming, label) }
  claim succeeds or fails :still_implied(_, _)
  claim if fails :still_implied(label, by) {
    @forbid(groups, incoming, label)
      and after.get(label) is some(reason)
      and reason.implied_by == by
  }

  for label in @removed {
    if after.get(label) is some(reason) { fail :still_implied(label, reason.implied_by) }
  }

  if @reset_groups.is_empty() { return }

  for label, reason in after {
    if @has_reset_option(groups, label) and not incoming.has(label) {
      fail :still_implied(label, reason.implied_by)
    }
  }
}

pub spec fn Withdrawals.reset(self, groups: Groups, label: Str) -> Bool {
  is_option_of(groups, @reset_groups.keys(), label)
}

pub spec fn Withdrawals.cover(self, groups: Groups, label: Str) -> Bool {
  @removed.has(label) or @reset(groups, label)
}

// The additions may bring back a label that's reset, but not one that's removed.
pub spec fn Withdrawals.forbid(self, groups: Groups, incoming: Reasons, label: Str) -> Bool {
  @removed.has(label) or (@reset(groups, label) and not incoming.has(label))
}

// Whether the label is in a required group that has one of these names.
pub spec fn is_option_of(groups: Groups, names: [Text], label: Str) -> Bool {
  opaque
  any id: GroupId {
    groups.has(id, label) and groups.all[id].is_required and names.has(groups.all[id].name)
  }
}

// Whether this is the name of a required group with defaults.
pub spec fn has_default(groups: Groups, all_defaults: [Defaults], name: Str) -> Bool {
  opaque
  any offered in all_defaults { groups.is_required_as(offered.group, name) }
}
