// Which defaults some choices take, in the words that the claims on `check` and `apply` use. It's a
// specification, so it must not call the code that fills groups.

part of labelsets

// A default in use, and the name of the group that took it.
data Taken { group: Text, label: Text }

// The defaults that are in use beside these choices, in the order that they're taken.
spec fn Rules.defaults_taken(self, chosen: [Text]) -> [Taken] {
  @taken_by_first(@defaults.size, chosen)
}

// The same, for just the first few of the default rules.
spec fn Rules.taken_by_first(self, count: Int, chosen: [Text]) -> [Taken] {
  offered = @defaults.get(count - 1) else return []
  earlier = @taken_by_first(count - 1, chosen)
  label = @next_default(offered, chosen, earlier) else return earlier
  earlier + [Taken { group: @groups.all[offered.group].name, label }]
}

// A group that has a label is left alone. Any other takes its first default that fits, if one does.
spec fn Rules.next_default(self, offered: Defaults, chosen: [Text], earlier: [Taken]) -> Text? {
  if @occupies(chosen, earlier, offered.group) { return none }
  offered.labels.first_where(label => @fits(chosen, earlier, label))
}

spec fn Rules.occupies(self, chosen: [Text], taken: [Taken], id: GroupId) -> Bool {
  opaque
  any label: Text { @groups.has(id, label) and @gives(chosen, taken, label) }
}

spec fn Rules.fits(self, chosen: [Text], taken: [Taken], candidate: Str) -> Bool {
  opaque
  not @has_rivals(label => @gives(chosen, taken, label) or @implications.leads_to(candidate, label))
}

// Whether one of these choices or defaults is the label, or implies it.
spec fn Rules.gives(self, chosen: [Text], taken: [Taken], label: Str) -> Bool {
  opaque
  @follows_from(chosen, label)
    or any source in taken { @implications.leads_to(source.label, label) }
}

// Whether the set that these choices make has the label, once its groups are filled.
spec fn Rules.ends_up_with(self, chosen: [Text], label: Str) -> Bool {
  @gives(chosen, @defaults_taken(chosen), label)
}

spec fn Rules.fills_groups(self, chosen: [Text]) -> Bool {
  opaque
  @has_all_required(label => @ends_up_with(chosen, label))
}

// Whether these are just the labels that the choices and defaults give, and their reasons name
// exactly the defaults behind them.
spec fn Rules.is_filled(self, labels: Reasons, chosen: [Text], taken: [Taken]) -> Bool {
  opaque
  (every label: Text { labels.has(label) == @gives(chosen, taken, label) })
    and (every label: Text {
      every group: Text {
        is_default_for(labels, label, group)
          == any source in taken { source.label == label and source.group == group }
      }
    })
    and every label: Text {
      every other: Text {
        is_implied_by_default(labels, label, other)
          == (other != label
            and @implications.leads_to(other, label)
            and any source in taken { source.label == other })
      }
    }
}

// Whether these are exactly the groups whose default is the label or implies it, and there are
// some.
spec fn Rules.are_groups_bringing(self, groups: [Text], taken: [Taken], label: Str) -> Bool {
  groups.size > 0 and every group: Text {
    groups.has(group) == any source in taken {
      source.group == group and @implications.leads_to(source.label, label)
    }
  }
}
