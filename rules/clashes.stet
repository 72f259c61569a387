// Finds whether some newcomers would give a set two rivals, quickly enough to ask for every
// default.

import ./groups { GroupId, Groups, Holders }

// The groups in which each label has met a rival so far. Very many defaults may imply one label
// that's in very many groups, so those are tried first. They don't affect any answer.
pub type Clashes { found: Map<Text, List<GroupId>> }

pub fn Clashes.new() -> Clashes { Clashes { found: Map() } }

// Whether a newcomer is in a group that has a holder, or another newcomer.
pub fn Clashes.find(edit self, groups: Groups, holders: Holders, newcomers: Set<Text>) -> Bool {
  proved require @are_in(groups)
  claim @are_in(groups)
  claim result == any_meets_rival(groups, holders, newcomers)

  for label in newcomers {
    ids = @found.get(label) else continue
    if ids.any(id => meets_rival(groups, holders, newcomers, label, id)) { return true }
  }

  // The labels in the most groups go last, since another may settle the matter sooner.
  in_order = newcomers.keys().sorted_by(label => groups.of(label).size)
  prove every label: Text { in_order.has(label) == newcomers.has(label) }
  for at, label in in_order {
    invariant every earlier in in_order[..at] {
      every id: GroupId { not has_rival_in(groups, holders, newcomers, earlier, id) }
    }

    id = groups.of(label).first_where(id => meets_rival(groups, holders, newcomers, label, id))
      else continue
    @found.get_or_insert(label, []).push(id)
    return true
  }

  false
}

fn meets_rival(
  groups: Groups,
  holders: Holders,
  newcomers: Set<Text>,
  label: Str,
  id: GroupId,
) -> Bool {
  proved require groups.has(id, label)
  claim result == has_rival_in(groups, holders, newcomers, label, id)

  if holders.has(id) { return true }

  members = groups.all[id].labels
  if members.size < newcomers.size {
    members.any(other => other != label and newcomers.has(other))
  } else {
    newcomers.any(other => other != label and members.has(other))
  }
}

pub spec fn any_meets_rival(groups: Groups, holders: Holders, newcomers: Set<Text>) -> Bool {
  any label in newcomers {
    any id: GroupId { has_rival_in(groups, holders, newcomers, label, id) }
  }
}

spec fn has_rival_in(
  groups: Groups,
  holders: Holders,
  newcomers: Set<Text>,
  label: Str,
  id: GroupId,
) -> Bool {
  groups.has(id, label)
    and (holders.has(id) or any other in newcomers { other != label and groups.has(id, other) })
}

pub spec fn Clashes.are_in(self, groups: Groups) -> Bool {
  every label, ids in @found {
    every id in ids { groups.has(id, label) }
  }
}
