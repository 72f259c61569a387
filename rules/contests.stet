// What happens when an edit brings in a rival of a label that the set already has.

import ./groups { GroupId, Groups }
import ./reasons { Reason, Reasons }
import ./refusal { Conflict, Refusal, Rival }
import ./rule { Policy }

// Two labels that want one group's place. Either may be chosen or implied.
data Contest { group: GroupId, holder: Text, newcomer: Text }

// Every contest between what a set holds, after an edit's removals, and what the edit brings in.
pub type Contests { held: Reasons, incoming: Reasons, all: List<Contest> }

// A chosen label that was dropped, because `by` took its place in the group, or the place of a
// label that it implied.
pub data Displaced { label: Text, by: Text, group: Text }

// Rivals that arrive together are refused under any policy, since neither is the newer one.
pub fn Contests.find(groups: Groups, take held: Reasons, take incoming: Reasons) -> Contests
    fails Refusal {
  newcomers = groups.holders(incoming) catch conflict { fail :conflict(conflict) }
  var contests = List<Contest>()
  for holder, _ in held {
    for group in groups.of(holder) {
      if newcomers.get(group) is some(newcomer) and newcomer != holder {
        contests.push(Contest { group, holder, newcomer })
      }
    }
  }

  Contests { held, incoming, all: contests }
}

// Returns the choices that the contests' policies drop, each with the first contest that drops it.
pub fn Contests.displaced(self, groups: Groups) -> Map<Text, Displaced> {
  var displaced = Map<Text, Displaced>()
  for contest in @all {
    group = groups.all[contest.group]
    for label in losers(group.policy, contest.holder, @held[contest.holder]) {
      if not displaced.has(label) {
        displaced[label] = Displaced { label, by: contest.newcomer, group: group.name }
      }
    }
  }

  displaced
}

// Returns the choices that a policy drops to make room for a rival of the holder.
fn losers(policy: Policy, holder: Str, reason: Reason) -> List<Text> {
  itself: List<Text> = if reason.is_chosen { [holder] } else { [] }
  match policy {
    :refuse => []
    :displace => itself
    :cascade => itself + reason.implied_by
  }
}

// Refuses the edit if a holder is still among the labels that it would leave. A group that refuses
// newcomers does so even if another group has displaced its holder.
pub fn Contests.check(self, groups: Groups, after: Reasons) fails Refusal {
  for contest in @all {
    group = groups.all[contest.group]
    if group.policy is :refuse or after.has(contest.holder) {
      reason = after.get(contest.holder) else @held[contest.holder]
      first = Rival { label: contest.holder, reason }
      second = Rival { label: contest.newcomer, reason: @incoming[contest.newcomer] }
      fail :conflict(Conflict { group: group.name, first, second })
    }
  }
}
