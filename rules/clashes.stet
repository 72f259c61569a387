// Finds whether some newcomers would give a set two rivals, quickly enough to ask for every
// default.

import ./groups { GroupId, Groups, Holders }

// The groups in which each label has met a rival so far. Very many defaults may imply one label
// that's in very many groups, so those are tried first. They don't affect any answer.
pub type Clashes { found: Map<Text, List<GroupId>> }

pub fn Clashes.new() -> Clashes { Clashes { found: Map() } }

// Whether a newcomer is in a group that has a holder, or another newcomer.
pub fn Clashes.find(edit self, groups: Groups, holders: Holders, newcomers: Set<Text>) -> Bool {
  for label in newcomers {
    ids = @found.get(label) else continue
    if ids.any(id => meets_rival(groups, holders, newcomers, label, id)) { return true }
  }

  // The labels in the most groups go last, since another may settle the matter sooner.
  for label in newcomers.keys().sorted_by(label => groups.of(label).size) {
    id = groups.of(label).first_where(id => meets_rival(groups, holders, newcomers, label, id))
      else continue
    @found.get_or_insert(label, []).push(id)
    return true
  }

  false
}

fn meets_rival(
  groups: Groups,
  holders: Holders,
  newcomers: Set<Text>,
  label: Str,
  id: GroupId,
) -> Bool {
  if holders.has(id) { return true }

  members = groups.all[id].labels
  if members.size < newcomers.size {
    members.any(other => other != label and newcomers.has(other))
  } else {
    newcomers.any(other => other != label and members.has(other))
  }
}
