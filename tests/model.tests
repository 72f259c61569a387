// A slow, plain model of the package, for comparisons.tests. It shares only the types of the rules
// and the reports with the package, and must never call its code.

import labelsets { Conflict, Displaced, Policy, Reason, Refusal, Renamed, Rival, Rule }

pub data Group { name: Text, labels: List<Text>, is_required: Bool, policy: Policy }
pub data Model { declared: List<Rule> }

pub fn Model.current(self, name: Str) -> Text {
  for rule in @declared {
    if rule is :retired(from, to) and from == name { return @current(to) }
  }

  name
}

pub fn Model.all_current(self, given: [Text]) -> List<Text> {
  var labels = List<Text>()
  for name in given { labels.push_unique(@current(name)) }
  labels
}

pub fn Model.renamed(self, given: [Text]) -> List<Renamed> {
  var found = List<Renamed>()
  for name in given {
    if @current(name) != name {
      found.push_unique(Renamed { name, replacement: @current(name) })
    }
  }

  found
}

pub fn Model.closure(self, chosen: [Text]) -> List<Text> {
  var labels = copy chosen
  loop {
    size = labels.size
    for rule in @declared {
      if rule is :implies(from, to) and labels.has(@current(from)) {
        labels.push_unique(@current(to))
      }
    }

    if labels.size == size { return labels }
  }
}

pub fn Model.supports(self, chosen: [Text], label: Str) -> List<Text> {
  chosen.filter(choice => choice != label and @closure([choice]).has(label))
}

pub fn Model.groups(self) -> List<Group> {
  @declared.filter_map(rule => match rule {
    :excludes(a, b, policy) => some(@group("{a}/{b}", [a, b], false, policy))
    :at_most_one(name, labels, policy) => some(@group(name, labels, false, policy))
    :exactly_one(name, labels, policy) => some(@group(name, labels, true, policy))
    else => none
  })
}

fn Model.group(self, name: Str, labels: [Text], is_required: Bool, policy: Policy) -> Group {
  Group { name, labels: @all_current(labels), is_required, policy }
}

// Returns the groups that have one of our labels, and a different one of theirs.
fn Model.clashes(self, ours: [Text], theirs: [Text]) -> List<Group> {
  @groups().filter(group => {
    ours.any(a => theirs.any(b => a != b and group.labels.has(a) and group.labels.has(b)))
  })
}

fn Model.unfilled(self, labels: [Text]) -> List<Group> {
  @groups().filter(group => group.is_required and not labels.any(label => group.labels.has(label)))
}

pub fn Model.groups_with_defaults(self) -> List<Text> {
  @declared.filter_map(rule => if rule is :defaults(name, _) { some(name) } else { none })
}

pub data Taken { group: Text, label: Text }

// Returns the defaults that come into use with these choices, in order.
fn Model.defaults_taken(self, chosen: [Text]) -> List<Taken> {
  var taken = List<Taken>()
  for rule in @declared {
    :defaults(name, given) = rule else continue
    so_far = @closure(chosen + taken.map(earlier => earlier.label))
    if not @unfilled(so_far).any(group => group.name == name) { continue }

    fitting = @all_current(given).filter(label => {
      brought = @closure([label])
      @clashes(brought, so_far + brought).is_empty()
    })

    if fitting.first() is some(label) { taken.push(Taken { group: name, label }) }
  }

  taken
}

pub fn Model.bringing(self, taken: [Taken], label: Str) -> List<Taken> {
  taken.filter(source => @closure([source.label]).has(label))
}

// Returns every true report of the incoming labels displacing this choice.
pub fn Model.displacements(self, choice: Text, incoming: [Text]) -> List<Displaced> {
  incoming.flat_map(by => {
    direct = @clashes([choice], [by]).filter(group => group.policy == :displace)
    cascading = @clashes(@closure([choice]), [by]).filter(group => group.policy == :cascade)
    (direct + cascading).map(group => Displaced { label: choice, by, group: group.name })
  })
}

pub fn Model.clash(self, labels: [Text]) -> Bool {
  all = @closure(labels)
  not @clashes(all, all).is_empty()
}

// Returns the required groups whose options all clash with this label, but not all by themselves.
pub fn Model.ruled_out_by(self, label: Text) -> List<Group> {
  @groups().filter(group => {
    group.is_required
      and group.labels.all(option => @clash([label, option]))
      and not group.labels.all(option => @clash([option]))
  })
}

pub fn Model.unusable(self, among: [Text]) -> List<Text> {
  @all_current(among).filter(label => @clash([label]) or not @ruled_out_by(label).is_empty())
}

// Covers the mistakes that `random_rules.any_rule` can make. Cycles are found first, since
// `current` would loop.
pub fn Model.has_bad_rule(self) -> Bool {
  links = @declared.filter_map(rule => if rule is :retired(a, b) { some((a, b)) } else { none })
  if links.any(x => links.any(y => x.0 == y.0 and x.1 != y.1)) { return true }

  var cycle = copy links
  for _ in links { cycle = cycle.filter(x => cycle.any(y => y.0 == x.1)) }
  cycle.size > 0 or @declared.any(rule => rule is :excludes(a, b, _) and @current(a) == @current(b))
}

fn Model.rival(self, chosen: [Text], label: Text) -> Rival {
  reason = Reason { is_chosen: chosen.has(label), implied_by: @supports(chosen, label) }
  Rival { label, reason }
}

// Returns each pair of rivals in the groups, where our choices give the first and theirs the
// second.
pub fn Model.conflicts(self, groups: [Group], ours: [Text], theirs: [Text]) -> List<Conflict> {
  (our_labels, their_labels) = (@closure(ours), @closure(theirs))
  var found = List<Conflict>()
  for group in groups {
    for a in group.labels {
      for b in group.labels {
        if a != b and our_labels.has(a) and their_labels.has(b) {
          found.push(Conflict {
            group: group.name,
            first: @rival(ours, a),
            second: @rival(theirs, b),
          })
        }
      }
    }
  }

  found
}

// Returns the conflicts that involve a choice from before the edit. An addition's rival is first.
fn Model.other_conflicts(
  self,
  kept: [Text],
  added: [Text],
  chosen: [Text],
  undefended: [Text],
) -> List<Conflict> {
  (incoming, labels) = (@closure(added), @closure(chosen))
  undisplaced =
    @conflicts(@groups(), chosen, added).filter(found => not incoming.has(found.first.label))
  vetoed = @conflicts(@groups().filter(group => group.policy == :refuse), kept, added)
    .filter(found => not labels.has(found.first.label) and not undefended.has(found.first.label))
  unmended = @conflicts(@groups(), chosen, chosen)
    .filter(found => not incoming.has(found.first.label) and not incoming.has(found.second.label))
  undisplaced + vetoed + unmended
}

// These are in the order that README.md gives.
pub type Fault =
  | no_default
  | added_and_removed
  | rival_additions
  | still_implied
  | other_conflict
  | comes_with_default
  | missing

// What an edit should leave, and all of its faults in order, each with the refusal that reports it.
pub data Prediction {
  chosen: List<Text>,
  displaced: List<Text>,
  taken: List<Taken>,
  faults: List<(Fault, Refusal)>,
}

pub fn Model.predict(
  self,
  before: [Text],
  add: [Text],
  remove: [Text],
  reset: [Text],
) -> Prediction {
  (added, removed) = (@all_current(add), @all_current(remove))
  taken_out = @groups().filter(group => reset.has(group.name)).flat_map(group => group.labels)
  kept = @all_current(before).filter(label => not removed.has(label) and not taken_out.has(label))
  incoming = @closure(added)
  displaced = kept.filter(label => not @displacements(label, incoming).is_empty())
  chosen = @all_current(kept.filter(label => not displaced.has(label)) + added)
  settled = @closure(chosen)
  taken = @defaults_taken(chosen)
  labels = @closure(chosen + taken.map(source => source.label))

  var faults = List<(Fault, Refusal)>()
  if reset.first_where(name => not @groups_with_defaults().has(name)) is some(name) {
    faults.push((:no_default, :no_default(name)))
  }

  for label in taken_out {
    if settled.has(label) and not incoming.has(label) {
      faults.push((:still_implied, :still_implied(label, @supports(chosen, label))))
    }
  }

  for label in removed {
    if added.has(label) { faults.push((:added_and_removed, :added_and_removed(label))) }
    if settled.has(label) {
      faults.push((:still_implied, :still_implied(label, @supports(chosen, label))))
    } else if labels.has(label) {
      groups = @bringing(taken, label).map(source => source.group)
      faults.push((:comes_with_default, :comes_with_default(label, groups)))
    }
  }

  for found in @conflicts(@groups(), added, added) {
    faults.push((:rival_additions, :conflict(found)))
  }

  for found in @other_conflicts(kept, added, chosen, undefended: removed + taken_out) {
    faults.push((:other_conflict, :conflict(found)))
  }

  for group in @unfilled(labels) { faults.push((:missing, :missing(group.name, group.labels))) }
  Prediction { chosen, displaced, taken, faults: faults.sorted_by(((fault, _)) => Int(fault)) }
}
