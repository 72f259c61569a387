// The required groups that an edit empties, so that they take their defaults again.

import ./default_rules { Defaults, are_options }
import ./groups { GroupId, Groups }
import ./reasons { Reasons }
import ./refusal { Refusal }

// The names of the groups. Each step returns at once if there are none, as in most edits.
pub type Resets { names: Set<Text> }

pub fn Resets.new(groups: Groups, all_defaults: [Defaults], names: [Text]) -> Resets fails Refusal {
  proved require are_options(all_defaults, groups)
  claim succeeds == every name in names { has_default(groups, all_defaults, name) }
  claim if succeeds {
    every label: Text {
      result.cover(groups, label) == is_option_of(groups, names, label)
    }
  } else {
    fails :no_default(_)
  }

  claim if fails :no_default(name) {
    names.first_where(given => not has_default(groups, all_defaults, given)) == name
  }

  if names.is_empty() { return Resets { names: Set() } }

  with_defaults = Set.of(all_defaults.map(offered => groups.all[offered.group].name))
  for name in names {
    if not with_defaults.has(name) { fail :no_default(name) }
  }

  Resets { names: Set.of(names) }
}

// Takes the groups' options out of the choices.
pub fn Resets.take_out(self, groups: Groups, edit choices: Set<Text>) {
  claim every label: Text {
    choices.has(label) == ((old choices).has(label) and not @cover(groups, label))
  }

  if @names.is_empty() { return }

  choices.retain(label => not @have_option(groups, label))
}

// Refuses the edit if it would leave a group with an option that its additions don't bring in.
pub fn Resets.check(self, groups: Groups, after: Reasons, incoming: Reasons) fails Refusal {
  claim succeeds == every label, _ in after { incoming.has(label) or not @cover(groups, label) }
  claim succeeds or fails :still_implied(_, _)
  claim if fails :still_implied(label, by) {
    @cover(groups, label)
      and not incoming.has(label)
      and after.get(label) is some(reason)
      and reason.implied_by == by
  }

  if @names.is_empty() { return }

  for label, reason in after {
    if @have_option(groups, label) and not incoming.has(label) {
      fail :still_implied(label, reason.implied_by)
    }
  }
}

// Only a required group counts, since an `excludes` may share its name.
pub fn Resets.have_option(self, groups: Groups, label: Str) -> Bool {
  claim result == @cover(groups, label)

  groups.of(label).any(id => groups.all[id].is_required and @names.has(groups.all[id].name))
}

pub spec fn Resets.cover(self, groups: Groups, label: Str) -> Bool {
  is_option_of(groups, @names.keys(), label)
}

// Whether the label is in a required group that has one of these names.
pub spec fn is_option_of(groups: Groups, names: [Text], label: Str) -> Bool {
  opaque
  any id: GroupId {
    groups.has(id, label) and groups.all[id].is_required and names.has(groups.all[id].name)
  }
}

// Whether this is the name of a required group with defaults.
pub spec fn has_default(groups: Groups, all_defaults: [Defaults], name: Str) -> Bool {
  opaque
  any offered in all_defaults { groups.is_required_as(offered.group, name) }
}
