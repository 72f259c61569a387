// Fills the required groups that the choices leave empty, from their defaults. This is the code
// for what specs/defaults.stet specifies.

part of labelsets

// A set that has taken its defaults, but may still be missing a required group.
type Draft { choices: Set<Text>, labels: Reasons, holders: Holders }

// Adds the defaults to the labels that some choices give, unless those include two rivals.
fn Rules.draft(self, take choices: Set<Text>, take labels: Reasons) -> Draft fails Refusal {
  proved require @is_made_by(labels, label => choices.has(label))
  proved require every label in choices { @current_name(label) == label }
  claim if @groups.has_no_rivals(old labels) { succeeds } else { fails :conflict(_) }
  claim if succeeds { @is_draft(result) and identical(result.choices, old choices) }
  claim if fails :conflict(conflict) { @groups.is_conflict_in(old labels, conflict) }

  proof choices_settle(self, choices, labels)
  var holders = @groups.holders(labels) catch conflict { fail :conflict(conflict) }
  @fill(edit labels, edit holders)
  proof filling_is_sound(self, choices.keys(), old labels, labels, holders)
  Draft { choices, labels, holders }
}

// Makes a draft into a set, unless a required group is empty.
fn Rules.accept(self, take draft: Draft) -> LabelSet fails Refusal {
  spec chosen = (old draft).choices.keys()

  proved require @is_draft(draft)
  claim if @fills_groups(chosen) { succeeds } else { fails :missing(_, _) }
  claim if succeeds {
    @is_consistent(result) and identical(result.choices, (old draft).choices)
  }

  claim if succeeds { identical(result.reasons, (old draft).labels) }
  claim if fails :missing(group, options) {
    @groups.require_one_of(group, options)
      and every label in options { not @ends_up_with(chosen, label) }
  }

  @groups.check_required(draft.holders)
  LabelSet { reasons: draft.labels, choices: draft.choices, renames: @renames }
}

// Adds the defaults that come into use, and keeps `holders` up to date.
fn Rules.fill(self, edit labels: Reasons, edit holders: Holders) {
  spec chosen = choices_in(old labels)

  proved require @is_filled(labels, chosen, []) and @groups.are_held_by(holders, labels)
  claim @is_filled(labels, chosen, @defaults_taken(chosen)) and @groups.are_held_by(holders, labels)
  claim agree_on_choices(labels, old labels)

  var known = KnownObstacles()
  for at, offered in @defaults {
    invariant @is_filled(labels, chosen, @taken_by_first(at, chosen))
    invariant @groups.are_held_by(holders, labels) and known.are_in(@groups)
    invariant agree_on_choices(labels, old labels)

    spec earlier = @taken_by_first(at, chosen)
    proof room_agrees(self, chosen, earlier, labels, holders)
    if holders.has(offered.group) { continue }

    label = @first_that_fits(offered.labels, labels, holders, edit known) else continue
    spec next = Taken { group: @groups.all[offered.group].name, label }
    prove @next_default(offered, chosen, earlier) == label
    prove @taken_by_first(at + 1, chosen) == earlier + [next]
    spec before = labels
    @take_default(@groups.all[offered.group].name, label, edit labels, edit holders)
    proof one_default_more(self, chosen, earlier, next, before, labels)
  }
}

fn Rules.first_that_fits(
  self,
  offered: [Text],
  labels: Reasons,
  holders: Holders,
  edit known: KnownObstacles,
) -> Text? {
  proved require @groups.are_held_by(holders, labels) and known.are_in(@groups)
  claim known.are_in(@groups)
  claim result == offered.first_where(label => @has_room_for(labels, label))

  for at, label in offered {
    invariant known.are_in(@groups)
    invariant every earlier in offered[..at] { not @has_room_for(labels, earlier) }

    newcomers = @implications.consequences(label).filter(brought => not labels.has(brought))
    proof only_newcomers_make_rivals(self, labels, holders, label, newcomers)
    if known.keep_out(@groups, holders, newcomers) { continue }

    obstacle = find_obstacle(@groups, holders, newcomers) else return label
    known.remember(obstacle)
  }

  none
}

fn Rules.take_default(self, group: Str, label: Str, edit labels: Reasons, edit holders: Holders) {
  proved require not labels.has(label) and @has_room_for(labels, label)
  proved require @groups.are_held_by(holders, labels)
  claim @is_one_default_more(labels, old labels, Taken { group, label })
  claim @groups.are_held_by(holders, labels) and agree_on_choices(labels, old labels)

  consequences = @implications.consequences(label)
  @groups.add_holders(edit holders, consequences.filter(brought => not labels.has(brought)))
  add_default(edit labels, group, label, consequences)
  prove @groups.has_no_rivals(labels)
  proof sole_labels_are_holders(@groups, labels, holders)
}
