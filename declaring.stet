// Checks the rules that a user declares, and indexes them.

part of labelsets

pub fn Rules.new(declared: [Rule]) -> Rules fails BadRule {
  // No rule is lost, changed or made up.
  claim if succeeds { result.renames.match_rules(declared) }
  claim if succeeds { result.has_implications_of(declared) }
  claim if succeeds { result.has_groups_of(declared) }
  claim if succeeds {
    default_rules.match_rules(result.defaults, declared, result.renames, result.groups)
  }

  // Rules are refused just when they have a mistake, and for one that they have.
  claim if succeeds {
    every mistake: BadRule { not has_mistake(declared, mistake) }
  }

  claim if fails mistake { has_mistake(declared, mistake) }

  check_group_names(declared)

  var rules = Rules {
    renames: Renames.new(declared),
    implications: Implications.new(),
    groups: Groups.new(),
    defaults: [],
  }

  for rule in declared { rules.declare(rule) }
  proof required_groups_agree(rules, declared)
  rules.defaults = read_defaults(declared, rules.renames, rules.groups)

  // This isn't needed, but it keeps the search for the claim about mistakes short.
  prove every rule in declared {
    every mistake: BadRule { not is_mistaken(rules.renames, rule, mistake) }
  }

  rules
}

fn check_group_names(declared: [Rule]) fails BadRule {
  claim if succeeds {
    every name: Text { not is_duplicate_group(declared, name) }
  } else {
    fails :duplicate_group(_)
  }

  claim if fails :duplicate_group(name) { is_duplicate_group(declared, name) }

  var names = Set<Text>()
  for at, rule in declared {
    invariant every name: Text {
      declared[..at].count(earlier => names_group(earlier, name))
        == if names.has(name) { 1 } else { 0 }
    }

    if rule is :at_most_one(name, _, _) | :exactly_one(name, _, _) and not names.add(name) {
      fail :duplicate_group(name)
    }
  }
}

fn Rules.declare(edit self, rule: Rule) fails BadRule {
  claim identical(@renames, old @renames)
  claim every from: Text {
    every to: Text {
      @implications.has(from, to)
        == ((old @implications).has(from, to) or declares_implication(@renames, rule, from, to))
    }
  }

  claim if succeeds {
    if is_group(rule) {
      @groups.all.last() is some(group)
        and declares_group(@renames, rule, group)
        and identical(@groups.all, old @groups.all + [group])
    } else {
      identical(@groups.all, old @groups.all)
    }
  }

  claim if succeeds {
    every mistake: BadRule { not is_mistaken(@renames, rule, mistake) }
  }

  claim if fails mistake { is_mistaken(@renames, rule, mistake) }

  match rule {
    :implies(label, implied) =>
      @implications.add(@renames.current(label), @renames.current(implied))
    :excludes(first, second, policy) => {
      label = @renames.current(first)
      if label == @renames.current(second) { fail :excludes_itself(label) }
      @add_group("{first}/{second}", [first, second], policy, is_required: false)
    }
    :at_most_one(name, labels, policy) => @add_group(name, labels, policy, is_required: false)
    :exactly_one(name, labels, policy) => {
      if labels.is_empty() { fail :no_options(name) }
      @add_group(name, labels, policy, is_required: true)
    }
    :retired(_, _) => {}   // These were read first, since the other rules may use retired names.
    :defaults(_, _) => {}  // These are read last, since they may come before their groups.
  }
}

fn Rules.add_group(edit self, name: Str, labels: [Text], policy: Policy, is_required: Bool) {
  @groups.add(Group { name, labels: @renames.current_set(labels), is_required, policy })
}

spec fn has_mistake(declared: [Rule], mistake: BadRule) -> Bool {
  match mistake {
    :duplicate_group(name) => is_duplicate_group(declared, name)
    :retired_twice(name) => renames.is_retired_twice(declared, name)
    :retired_in_cycle(name) => renames.is_retired_forever(declared, name)
    :no_options(_) | :excludes_itself(_) => Renames.new(declared) returns names
      and any rule in declared { is_mistaken(names, rule, mistake) }
    :no_required_group(_) | :no_defaults(_) | :not_an_option(_, _) | :defaults_twice(_) =>
      Renames.new(declared) returns names and default_rules.have_mistake(declared, names, mistake)
  }
}

spec fn is_duplicate_group(declared: [Rule], name: Str) -> Bool {
  declared.count(rule => names_group(rule, name)) > 1
}

spec fn names_group(rule: Rule, name: Str) -> Bool {
  rule is :at_most_one(group, _, _) | :exactly_one(group, _, _) and group == name
}

// Whether this rule has the mistake by itself.
spec fn is_mistaken(names: Renames, rule: Rule, mistake: BadRule) -> Bool {
  match rule {
    :excludes(first, second, _) => mistake is :excludes_itself(label)
      and names.current(first) == label
      and names.current(second) == label
    :exactly_one(name, labels, _) =>
      mistake is :no_options(group) and group == name and labels.is_empty()
    :implies(_, _) | :at_most_one(_, _, _) | :retired(_, _) | :defaults(_, _) => false
  }
}

spec fn Rules.has_implications_of(self, declared: [Rule]) -> Bool {
  every from: Text {
    every to: Text {
      @implications.has(from, to)
        == any rule in declared { declares_implication(@renames, rule, from, to) }
    }
  }
}

spec fn Rules.has_groups_of(self, declared: [Rule]) -> Bool {
  (every group in @groups.all {
    any rule in declared { declares_group(@renames, rule, group) }
  })
    and every rule in declared {
      not is_group(rule) or any group in @groups.all { declares_group(@renames, rule, group) }
    }
}

spec fn is_group(rule: Rule) -> Bool {
  rule is :excludes(_, _, _) | :at_most_one(_, _, _) | :exactly_one(_, _, _)
}

spec fn declares_implication(names: Renames, rule: Rule, from: Str, to: Str) -> Bool {
  rule is :implies(label, implied) and from == names.current(label) and to == names.current(implied)
}

spec fn declares_group(names: Renames, rule: Rule, group: Group) -> Bool {
  group.is_required == (rule is :exactly_one(_, _, _)) and match rule {
    :excludes(first, second, policy) => group.name == "{first}/{second}"
      and group.policy == policy
      and every label: Text {
        group.labels.has(label) == (label == names.current(first) or label == names.current(second))
      }
    :at_most_one(name, labels, policy) | :exactly_one(name, labels, policy) => group.name == name
      and group.policy == policy
      and every label: Text { group.labels.has(label) == names.is_named(labels, label) }
    :implies(_, _) | :retired(_, _) | :defaults(_, _) => false
  }
}
