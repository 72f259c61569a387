// Checks the rules that a user declares, and indexes them.

part of labelsets

pub fn Rules.new(declared: [Rule]) -> Rules fails BadRule {
  check_group_names(declared)

  var rules = Rules {
    renames: Renames.new(declared),
    implications: Implications.new(),
    groups: Groups.new(),
  }

  for rule in declared { rules.declare(rule) }
  rules
}

fn check_group_names(declared: [Rule]) fails BadRule {
  var names = Set<Text>()
  for rule in declared {
    if rule is :at_most_one(name, _, _) | :exactly_one(name, _, _) and not names.add(name) {
      fail :duplicate_group(name)
    }
  }
}

fn Rules.declare(edit self, rule: Rule) fails BadRule {
  match rule {
    :implies(label, implied) =>
      @implications.add(@renames.current(label), @renames.current(implied))
    :excludes(first, second, policy) => {
      label = @renames.current(first)
      if label == @renames.current(second) { fail :excludes_itself(label) }
      @add_group("{first}/{second}", [first, second], policy, is_required: false)
    }
    :at_most_one(name, labels, policy) => @add_group(name, labels, policy, is_required: false)
    :exactly_one(name, labels, policy) => {
      if labels.is_empty() { fail :no_options(name) }
      @add_group(name, labels, policy, is_required: true)
    }
    :retired(_, _) => {}  // These were read first, since the other rules may use retired names.
  }
}

fn Rules.add_group(edit self, name: Str, labels: [Text], policy: Policy, is_required: Bool) {
  @groups.add(Group { name, labels: @renames.current_set(labels), is_required, policy })
}
