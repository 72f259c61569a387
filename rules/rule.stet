// The rules as a user declares them. Only the order of the `defaults` rules, among themselves,
// affects which sets are accepted.

pub type Rule =
  // A set that has the first label has the second too.
  | implies(label: Text, implied: Text)
  // A set can't have both. This is a group of two, whose name is "first/second".
  | excludes(first: Text, second: Text, policy: Policy)
  | at_most_one(group: Text, labels: List<Text>, policy: Policy)
  | exactly_one(group: Text, labels: List<Text>, policy: Policy)
  // The name now means its replacement, in saved choices, in edits and in the other rules.
  | retired(name: Text, replacement: Text)
  // If this required group would be empty, it takes the first of these labels that fits.
  | defaults(group: Text, labels: List<Text>)

// What a group does when an edit brings in a rival of the label that it holds.
pub type Policy =
  // The edit is refused, unless it removes or resets the holder, or every choice that gives it.
  | refuse
  // The holder is dropped. If a choice that stays still implies it, the edit is refused.
  | displace
  // The holder is dropped, along with every choice that implies it.
  | cascade

// A mistake in the rules themselves.
pub type BadRule =
  // Two groups have this name. Whoever meant them as one would get sets with a label from each.
  | duplicate_group(name: Text)
  // A group needs exactly one label and lists none, so every set would be refused.
  | no_options(group: Text)
  // Both sides of an `excludes` mean this label, which would look like a ban and not be one.
  | excludes_itself(label: Text)
  // A name has two different replacements.
  | retired_twice(name: Text)
  // A name's replacements lead back to it.
  | retired_in_cycle(name: Text)
  // There are defaults for this name, but no required group has it.
  | no_required_group(group: Text)
  // A group's list of defaults is empty.
  | no_defaults(group: Text)
  // One of a group's defaults means this label, which isn't in the group.
  | not_an_option(group: Text, label: Text)
  // A group has two lists of defaults, even if they're the same.
  | defaults_twice(group: Text)

BadRule is Shown {
  fn text(self) -> Text {
    match self {
      :duplicate_group(name) => "two groups are named {name}"
      :no_options(group) => "{group} needs exactly one label, but lists none"
      :excludes_itself(label) => "{label} can't exclude itself"
      :retired_twice(name) => "{name} has two different replacements"
      :retired_in_cycle(name) => "the replacements of {name} lead back to it"
      :no_required_group(group) => "{group} has defaults, but isn't a required group"
      :no_defaults(group) => "the list of defaults for {group} is empty"
      :not_an_option(group, label) => "the default {label} isn't an option of {group}"
      :defaults_twice(group) => "{group} has two lists of defaults"
    }
  }
}
