// Fills the required groups that the choices leave empty, from their defaults.

part of labelsets

// Turns the labels that some choices give into a whole set, or says why they make none. No choice
// may give a label that's in `removed`.
fn Rules.complete(self, edit labels: Reasons, removed: Set<Text>) fails Refusal {
  var holders = @groups.holders(labels) catch conflict { fail :conflict(conflict) }
  @fill(edit labels, edit holders)
  for label in removed {
    if labels.has(label) {
      fail :comes_with_default(label, groups_bringing(labels, label))
    }
  }

  @groups.check_required(holders)
}

// `holders` has the label that each group holds, and is kept up to date.
fn Rules.fill(self, edit labels: Reasons, edit holders: Holders) {
  var clashes = Clashes()
  for offered in @defaults {
    if holders.has(offered.group) { continue }

    label = @first_that_fits(offered.labels, labels, holders, edit clashes) else continue
    consequences = @implications.consequences(label)
    @groups.add_holders(edit holders, consequences.filter(brought => not labels.has(brought)))
    add_default(edit labels, @groups.all[offered.group].name, label, consequences)
  }
}

fn Rules.first_that_fits(
  self,
  offered: [Text],
  labels: Reasons,
  holders: Holders,
  edit clashes: Clashes,
) -> Text? {
  for label in offered {
    newcomers = @implications.consequences(label).filter(brought => not labels.has(brought))
    if not clashes.find(@groups, holders, newcomers) { return label }
  }

  none
}
