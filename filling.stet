// Fills the required groups that the choices leave empty, from their defaults.

part of labelsets

// Turns the labels that some choices give into a whole set, or says why they make none. No choice
// may give a label that's in `removed`.
fn Rules.complete(self, edit labels: Reasons, removed: Set<Text>) fails Refusal {
  var holders = @groups.holders(labels) catch conflict { fail :conflict(conflict) }
  @fill(edit labels, edit holders)
  for label in removed {
    if labels.has(label) {
      fail :comes_with_default(label, groups_bringing(labels, label))
    }
  }

  @groups.check_required(holders)
}

// `holders` has the label that each group holds, and is kept up to date.
fn Rules.fill(self, edit labels: Reasons, edit holders: Map<GroupId, Text>) {
  for offered in @defaults {
    if holders.has(offered.group) { continue }

    for label in offered.labels {
      consequences = @implications.consequences(label)
      places = @places_for(consequences, labels, holders) else continue
      for id, holder in places { holders[id] = holder }
      add_default(edit labels, @groups.all[offered.group].name, label, consequences)
      break
    }
  }
}

// Returns the groups that these labels would fill, each with its new holder. Returns none if they'd
// give the set two rivals.
fn Rules.places_for(
  self,
  incoming: Set<Text>,
  labels: Reasons,
  holders: Map<GroupId, Text>,
) -> Map<GroupId, Text>? {
  newcomers = incoming.keys().filter(label => not labels.has(label))
  if newcomers.any(label => @groups.of(label).any(id => holders.has(id))) { return none }
  @groups.holders(Map.of(newcomers, label => (label, Reason {}))) catch _ { return none }
}
