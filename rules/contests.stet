// What happens when an edit brings in a rival of a label that the set already has.

import ./groups { GroupId, Groups }
import ./reasons { Reason, Reasons, is_chosen, is_implied_by }
import ./refusal { Conflict, Refusal, Rival }
import ./rule { Policy }
import ./withdrawals { Withdrawals }

// Two labels that want one group's place. Either may be chosen or implied.
pub data Contest { group: GroupId, holder: Text, newcomer: Text }

// Every contest between what a set holds, after an edit's removals and resets, and what the edit
// brings in.
pub type Contests {
  pub readonly held: Reasons,
  pub readonly incoming: Reasons,
  pub readonly all: List<Contest>,
}
  claim every contest in @all {
    @held.has(contest.holder) and @incoming.has(contest.newcomer)
  }

// A chosen label that was dropped, because `by` took its place in the group, or the place of a
// label that it implied.
pub data Displaced { label: Text, by: Text, group: Text }

// Rivals that arrive together are refused under any policy, since neither is the newer one.
pub fn Contests.find(groups: Groups, take held: Reasons, take incoming: Reasons) -> Contests
    fails Refusal {
  claim if succeeds {
    identical(result.held, old held) and identical(result.incoming, old incoming)
  }

  claim succeeds == groups.has_no_rivals(old incoming)
  claim if fails :conflict(conflict) { groups.is_conflict_in(old incoming, conflict) }
  claim if succeeds {
    result.are_in(groups) and result.are_all_in(groups)
  } else {
    fails :conflict(_)
  }

  newcomers = groups.holders(incoming) catch conflict { fail :conflict(conflict) }
  var contests = List<Contest>()
  for holder, _ in held {
    invariant every found in contests { found.is_between(groups, held, incoming) }

    invariant every other: Contest {
      if other.is_between(groups, held, incoming) { _rest.has(other.holder) or contests.has(other) }
    }

    spec before = contests
    ids = groups.of(holder)
    for at, group in ids {
      invariant every other: Contest {
        if before.has(other)
            or (other.is_between(groups, held, incoming)
              and other.holder == holder
              and ids[..at].has(other.group)) {
          contests.has(other)
        }
      }

      if newcomers.get(group) is some(newcomer) and newcomer != holder {
        contests.push(Contest { group, holder, newcomer })
      }
    }
  }

  Contests { held, incoming, all: contests }
}

// Returns the choices that the contests' policies drop, each with the first contest that drops it.
pub fn Contests.displaced_choices(self, groups: Groups) -> Map<Text, Displaced> {
  proved require @are_in(groups)
  claim every label, lost in result { lost.label == label and @justify(groups, lost) }
  claim every label: Text { result.has(label) == @any_contest_drops(groups, label) }

  var displaced = Map<Text, Displaced>(), settled = Set<(Text, Policy)>()
  for at, contest in @all {
    invariant every holder: Text {
      every policy: Policy {
        every label: Text {
          if settled.has((holder, policy)) and @policy_drops(policy, holder, label) {
            displaced.has(label)
          }
        }
      }
    }

    invariant every seen in @all[..at] { settled.has((seen.holder, groups.all[seen.group].policy)) }

    group = groups.all[contest.group]

    // A holder may have many rivals, but one policy drops the same choices for all of them.
    if not settled.add((contest.holder, group.policy)) { continue }

    spec before = displaced
    dropped = choices_to_drop(group.policy, contest.holder, @held[contest.holder])
    for done, label in dropped {
      invariant every other: Text {
        displaced.has(other) == (before.has(other) or dropped[..done].has(other))
      }

      if not displaced.has(label) {
        displaced[label] = Displaced { label, by: contest.newcomer, group: group.name }
      }
    }
  }

  displaced
}

// Returns the choices that a policy drops to make room for a rival of the holder.
fn choices_to_drop(policy: Policy, holder: Str, reason: Reason) -> List<Text> {
  itself: List<Text> = if reason.is_chosen { [holder] } else { [] }
  match policy {
    :refuse => []
    :displace => itself
    :cascade => itself + reason.implied_by
  }
}

// Refuses the edit for the first contest that blocks it. One does if its holder is still among the
// labels that the edit would leave, or if its group defends the holder.
pub fn Contests.check(self, groups: Groups, after: Reasons, withdrawn: Withdrawals) fails Refusal {
  proved require @are_in(groups)
  claim succeeds or fails :conflict(_)
  claim fails == @block(groups, after, withdrawn)
  claim if fails :conflict(conflict) { @report(groups, after, withdrawn, conflict) }

  defended = @defended_holders(groups, after, withdrawn)
  for contest in @all {
    group = groups.all[contest.group]
    if after.has(contest.holder) or (group.policy is :refuse and defended.has(contest.holder)) {
      reason = after.get(contest.holder) else @held[contest.holder]
      first = Rival { label: contest.holder, reason }
      second = Rival { label: contest.newcomer, reason: @incoming[contest.newcomer] }
      fail :conflict(Conflict { group: group.name, first, second })
    }
  }
}

// Returns the holders that the edit wouldn't leave, but that some group defends.
fn Contests.defended_holders(
  self,
  groups: Groups,
  after: Reasons,
  withdrawn: Withdrawals,
) -> Set<Text> {
  proved require @are_in(groups)
  claim every label: Text {
    result.has(label)
      == (not after.has(label) and any contest in @all {
        contest.holder == label and contest.is_defended(groups, withdrawn)
      })
  }

  // A holder may have many rivals, so the set saves reading its groups again for each.
  var holders = Set<Text>()
  for at, contest in @all {
    invariant every label: Text {
      holders.has(label)
        == (not after.has(label) and any seen in @all[..at] {
          seen.holder == label and groups.all[seen.group].policy is :refuse
        })
    }

    if groups.all[contest.group].policy is :refuse and not after.has(contest.holder) {
      holders.add(contest.holder)
    }
  }

  holders.retain(holder => not withdrawn.has(groups, holder))
  holders
}

// A group that refuses defends its holder even if another group displaces it, but not if the edit
// withdraws it.
spec fn Contest.is_defended(self, groups: Groups, withdrawn: Withdrawals) -> Bool {
  groups.all[@group].policy is :refuse and not withdrawn.cover(groups, @holder)
}

spec fn Contest.is_in(self, groups: Groups) -> Bool {
  @holder != @newcomer and groups.has(@group, @holder) and groups.has(@group, @newcomer)
}

pub spec fn Contest.is_named_by(self, groups: Groups, conflict: Conflict) -> Bool {
  @is_in(groups)
    and conflict.group == groups.all[@group].name
    and conflict.first.label == @holder
    and conflict.second.label == @newcomer
}

pub spec fn Contests.are_in(self, groups: Groups) -> Bool {
  every contest in @all { contest.is_in(groups) }
}

spec fn Contest.is_between(self, groups: Groups, held: Reasons, incoming: Reasons) -> Bool {
  @is_in(groups) and held.has(@holder) and incoming.has(@newcomer)
}

// Whether these are exactly the contests that there are.
pub spec fn Contests.are_all_in(self, groups: Groups) -> Bool {
  opaque
  every contest: Contest {
    @all.has(contest) == contest.is_between(groups, @held, @incoming)
  }
}

pub spec fn Contests.block(self, groups: Groups, after: Reasons, withdrawn: Withdrawals) -> Bool {
  opaque
  any contest in @all {
    contest.is_in(groups) and (contest.is_defended(groups, withdrawn) or after.has(contest.holder))
  }
}

// Whether the conflict describes a contest that blocks the edit.
pub spec fn Contests.report(
  self,
  groups: Groups,
  after: Reasons,
  withdrawn: Withdrawals,
  conflict: Conflict,
) -> Bool {
  opaque
  conflict.second.is_in(@incoming) and any contest in @all {
    contest.is_named_by(groups, conflict)
      and if after.has(contest.holder) {
        conflict.first.is_in(after)
      } else {
        conflict.first.is_in(@held) and contest.is_defended(groups, withdrawn)
      }
  }
}

// Whether this choice is displaced.
pub spec fn Contests.any_contest_drops(self, groups: Groups, label: Str) -> Bool {
  opaque
  any contest in @all { @contest_drops(groups, contest, label) }
}

// Whether the policy of the contest's group drops this choice.
pub spec fn Contests.contest_drops(self, groups: Groups, contest: Contest, label: Str) -> Bool {
  contest.is_in(groups) and @policy_drops(groups.all[contest.group].policy, contest.holder, label)
}

// Whether a group with this policy drops this choice, to make room for a rival of the holder.
spec fn Contests.policy_drops(self, policy: Policy, holder: Str, label: Str) -> Bool {
  match policy {
    :refuse => false
    :displace => label == holder and is_chosen(@held, label)
    :cascade => (label == holder and is_chosen(@held, label)) or is_implied_by(@held, holder, label)
  }
}

// Whether the newcomer has a rival in the named group, whose policy drops this choice along with
// it.
pub spec fn Contests.justify(self, groups: Groups, lost: Displaced) -> Bool {
  @incoming.has(lost.by) and any contest in @all {
    @contest_drops(groups, contest, lost.label)
      and contest.newcomer == lost.by
      and groups.all[contest.group].name == lost.group
  }
}
