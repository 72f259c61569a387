// The required groups that an edit empties, so that they take their defaults again.

import ./defaults { Defaults, are_options }
import ./groups { GroupId, Groups }
import ./reasons { Reasons }
import ./refusal { Refusal }

// The names of the groups. Each step returns at once if there are none, as in most edits.
pub type Resets { names: Set<Text> }

pub fn Resets.new(groups: Groups, all_defaults: [Defaults], names: [Text]) -> Resets fails Refusal {
  proved require are_options(all_defaults, groups)

  if names.is_empty() { return Resets { names: Set() } }

  with_defaults = Set.of(all_defaults.map(offered => groups.all[offered.group].name))
  for name in names {
    if not with_defaults.has(name) { fail :no_default(name) }
  }

  Resets { names: Set.of(names) }
}

// Takes the groups' options out of the choices.
pub fn Resets.take_out(self, groups: Groups, edit choices: Set<Text>) {
  if @names.is_empty() { return }

  choices.retain(label => not @have_option(groups, label))
}

// Refuses the edit if it would leave a group with an option that its additions don't bring in.
pub fn Resets.check(self, groups: Groups, after: Reasons, incoming: Reasons) fails Refusal {
  if @names.is_empty() { return }

  for label, reason in after {
    if @have_option(groups, label) and not incoming.has(label) {
      fail :still_implied(label, reason.implied_by)
    }
  }
}

// Only a required group counts, since an `excludes` may share its name.
fn Resets.have_option(self, groups: Groups, label: Str) -> Bool {
  groups.of(label).any(id => groups.all[id].is_required and @names.has(groups.all[id].name))
}
