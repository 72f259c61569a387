// Lemmas for declaring.stet.

part of labelsets

// No two rules give a group the same name, so a required group's name says which rule it came from.
proof fn required_groups_agree(rules: Rules, declared: [Rule]) {
  require rules.has_groups_of(declared)
  require every name: Text { not is_duplicate_group(declared, name) }
  claim default_rules.has_required_groups_of(rules.groups, declared, rules.renames)

  prove every name: Text {
    every i in 0..declared.size {
      every j in 0..i {
        not (names_group(declared[i], name) and names_group(declared[j], name))
      }
    }
  }

  prove every rule in declared {
    every group in rules.groups.all {
      if group.is_required and names_group(rule, group.name) {
        declares_group(rules.renames, rule, group)
      }
    }
  }
}
