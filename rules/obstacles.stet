// Finds what keeps a default out of a set, quickly enough to ask for every default. The newcomers
// are the labels that the default would add.

import ./groups { GroupId, Groups, Holders }

// A newcomer, and a group in which it would meet a rival.
pub data Obstacle { label: Str, group: GroupId }

// A cache of the obstacles that earlier defaults met. Very many defaults may imply one label that's
// in very many groups, so it pays to try these first. They don't affect any answer.
pub type KnownObstacles { by_label: Map<Text, List<GroupId>> }

pub fn KnownObstacles.new() -> KnownObstacles { KnownObstacles { by_label: Map() } }

pub fn KnownObstacles.remember(edit self, obstacle: Obstacle) {
  @by_label.get_or_insert(obstacle.label, []).push(obstacle.group)
}

// Whether one of these obstacles is in the newcomers' way too. If not, a new one still may be.
pub fn KnownObstacles.keep_out(
  self,
  groups: Groups,
  holders: Holders,
  newcomers: Set<Text>,
) -> Bool {
  proved require @are_in(groups)
  claim if result { any_meets_rival(groups, holders, newcomers) }

  for label in newcomers {
    ids = @by_label.get(label) else continue
    if ids.any(id => meets_rival(groups, holders, newcomers, label, id)) { return true }
  }

  false
}

// Searches every group of every newcomer for one that has a holder, or another newcomer.
pub fn find_obstacle(groups: Groups, holders: Holders, newcomers: Set<Text>) -> Obstacle? {
  claim (result is not none) == any_meets_rival(groups, holders, newcomers)
  claim if result is some(found) { groups.has(found.group, found.label) }

  // The labels in the most groups go last, since another may settle the matter sooner.
  var in_order = List.filled_by(newcomers.size, at => newcomers.key_at(at)[..])
  in_order.sort_by(label => groups.of(label).size)
  prove every label: Text { in_order.has(label) == newcomers.has(label) }
  for at, label in in_order {
    invariant every earlier in in_order[..at] {
      every id: GroupId { not has_rival_in(groups, holders, newcomers, earlier, id) }
    }

    group = groups.of(label).first_where(id => meets_rival(groups, holders, newcomers, label, id))
      else continue
    return Obstacle { label, group }
  }

  none
}

fn meets_rival(
  groups: Groups,
  holders: Holders,
  newcomers: Set<Text>,
  label: Str,
  id: GroupId,
) -> Bool {
  proved require groups.has(id, label)
  claim result == has_rival_in(groups, holders, newcomers, label, id)

  if holders.has(id) { return true }

  members = groups.all[id].labels
  if members.size < newcomers.size {
    members.any(other => other != label and newcomers.has(other))
  } else {
    newcomers.any(other => other != label and members.has(other))
  }
}

pub spec fn any_meets_rival(groups: Groups, holders: Holders, newcomers: Set<Text>) -> Bool {
  any label in newcomers {
    any id: GroupId { has_rival_in(groups, holders, newcomers, label, id) }
  }
}

spec fn has_rival_in(
  groups: Groups,
  holders: Holders,
  newcomers: Set<Text>,
  label: Str,
  id: GroupId,
) -> Bool {
  groups.has(id, label)
    and (holders.has(id) or any other in newcomers { other != label and groups.has(id, other) })
}

pub spec fn KnownObstacles.are_in(self, groups: Groups) -> Bool {
  every label, ids in @by_label {
    every id in ids { groups.has(id, label) }
  }
}
