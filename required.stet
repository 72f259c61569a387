// Finds the labels that rule out every option of a required group.

part of labelsets

// Maps each label that rules out a required group to the name of one such group.
fn Rules.groups_ruled_out(
  self,
  backward: Implications,
  conflicts: Map<Text, Conflict>,
) -> Map<Text, Text> {
  var found = Map<Text, Text>()
  for id in @groups.required {
    group = @groups.all[id]

    // An option that clashes by itself clashes with any label, so only the others count.
    options = group.labels.keys().filter(option => not conflicts.has(option))
    suspects = @suspects(id, options, backward, conflicts, found)
    for label in @opposing_all(suspects, options, backward) { found[label] = group.name }
  }

  found
}

// Returns the labels that may rule out this group and aren't listed yet, going by just one option.
fn Rules.suspects(
  self,
  id: GroupId,
  options: [Text],
  backward: Implications,
  conflicts: Map<Text, Conflict>,
  found: Map<Text, Text>,
) -> Set<Text> {
  // Any option would do, but this one is likely to have the fewest rivals.
  option = options.min_by(label => @groups.of(label).size) else return Set()

  // Whatever leads to a listed label is listed too, so there's no need to search from one.
  rivals = @groups.rivals_outside(id, @implications.consequences(option).keys())
    .filter(label => not conflicts.has(label) and not found.has(label))
  opponents = backward.all_consequences(rivals)
    .filter(label => not conflicts.has(label) and not found.has(label))
  if opponents.is_empty() { return opponents }

  // A label can stand with an option that it implies, or that implies it. That's also why the
  // option's rivals in this group were left out.
  opponents
    .difference(backward.all_consequences(options))
    .difference(@implications.all_consequences(options))
}

// Returns the suspects that lead to a rival of each option, or of a label that the option implies.
fn Rules.opposing_all(
  self,
  take suspects: Set<Text>,
  options: [Text],
  backward: Implications,
) -> Set<Text> {
  // Only a rival that some suspect leads to matters. Seen that way, most options of a large group
  // have the same contested labels as an earlier one, or the same rivals, and need no search.
  relevant = @implications.all_consequences(suspects.keys())
  rivalries = Rivalries.new(@groups, relevant)
  room = options.size + relevant.size
  var seen_contested = Set<List<Text>>(), seen_rivals = Set<List<Text>>()
  for option in options {
    if suspects.is_empty() { break }

    contested = @implications.consequences(option).keys().filter(label => rivalries.has(label))
    if seen_contested.has(contested) { continue }

    rivals = rivalries.rivals_of(contested)
    if not seen_rivals.has(rivals) { suspects.retain_all(backward.all_consequences(rivals)) }

    // To keep a long list for every option would take quadratic memory.
    if contested.size <= room / (seen_contested.size + 1) { seen_contested.add(contested) }
    if rivals.size <= room / (seen_rivals.size + 1) { seen_rivals.add(rivals) }
  }

  suspects
}
