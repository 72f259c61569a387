// Finds the labels that rule out every option of a required group.

part of labelsets

// Maps each label that rules out a required group to the name of one such group.
fn Rules.groups_ruled_out(
  self,
  backward: Implications,
  conflicts: Map<Text, Conflict>,
) -> Map<Text, Text> {
  var found = Map<Text, Text>()
  for id in @groups.required {
    group = @groups.all[id]

    // An option that clashes by itself clashes with any label, so only the others count.
    options = group.labels.keys().filter(option => not conflicts.has(option))
    first = options.first() else continue
    var suspects = @opponents(first, backward)
    suspects.retain(label => not conflicts.has(label) and not found.has(label))
    for option in options { suspects.retain_all(@opponents(option, backward)) }
    for label in suspects { found[label] = group.name }
  }

  found
}

// Returns the labels that lead to a rival of this option, or of a label that it implies.
fn Rules.opponents(self, option: Str, backward: Implications) -> Set<Text> {
  backward.all_consequences(@groups.rivals(@implications.consequences(option)))
}
