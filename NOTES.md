# Notes

## What must always hold
1. An accepted set has everything that its labels imply.
2. An accepted set never has two labels that exclude each other, and has one from each group that
   needs one.
3. A label is there only if I chose it, it's a default in use, or one of those implies it, and its
   reason says which.
4. A label that I remove is gone, or else I'm refused and told which of my choices still imply it. If
   none does, I'm told which groups' defaults in use bring it.
5. A label that I chose stays until I remove it, reset a group that it's in, or add something that can't
   stand with it and the group's policy lets it go. I'm told when it's displaced.
6. A retired name is never in a set. It means its replacement wherever I use it, even when I ask a set
   whether it has that name. The set answers by the rules that made it.
7. A label that some accepted set has is never reported as unusable.
8. Labels *clash* if they, with all that they imply, include two rivals. A label is reported as
   unusable exactly when it clashes by itself, or with every option of a required group whose options
   don't all clash by themselves. It's reported once, by its current name, and what its entry says is
   true.
9. Defaults only fill gaps. A check or edit that's accepted without the default rules, or refused for
   anything but a missing group, gets the same answer with them. An edit with resets is apart from this,
   since it's always refused without them.
10. Checking an accepted set's saved choices under the same rules gives an equal set.
11. After an accepted reset, none of the group's options is saved, unless the same edit added it.

## Other rules
- A group has one of three policies: refuse the newcomer, displace a rival unless it's still implied,
  or displace it along with the choices that imply it. If two groups disagree about an edit, the one
  that refuses wins.
- A label needn't be declared. One that no rule mentions is accepted, so a typo is too.
- Removing a label that's both chosen and implied is refused, and it stays chosen.
- `==` on sets ignores order. To see a change of order too, compare `chosen()`.
- Adding a label that's only implied, or there by default, makes it chosen, so it outlives its supports.
- Adding a choice again, or removing a label that isn't there, changes nothing in a valid set.
- Rivals that one edit brings in together are refused under every policy.
- A displaced choice doesn't come back when its rival is removed.
- Once the choices are settled, each group with defaults is taken once, in the order of the default
  rules. If it's still empty, it takes its first default that doesn't clash with the set so far, if any.
- A default in use isn't chosen, and policies don't see it. It gives way to any addition that clashes
  with it, isn't reported as displaced, and returns when there's room.
- A group that refuses takes its default once another group has displaced its choice, though adding
  that default in the same edit would be refused.
- A removal never makes a group skip a default. If defaults would bring a removed label, the edit is
  refused, even if the label wasn't there before.
- A reset takes every saved option of its group out of the choices, with the removals and before the
  additions. None is reported as displaced. One that the edit adds again counts as newly chosen.
- A reset is refused if a choice that stays implies one of the group's options, unless the additions
  bring in that option too. That's so even if the option is the group's default. As with a removal, a
  choice that the edit displaces doesn't stay.
- Policies still see what a displaced choice implies. But no group that refuses defends a label that the
  edit removes, or an option of a group that it resets. Any other label is defended, even one that the
  displaced choice only implied through that one.
- Only a required group with defaults can be reset. Its name isn't a label, so it's never renamed.
- Chosen labels are listed oldest first, then those that they imply, then those that only defaults bring.
- `renamed` has each retired name once: the saved ones, then the added, then the removed.
- An edit with several faults is refused for the first of these: a name to reset that has no default
  (the first such), a label that's both added and removed, rivals among the additions, a removed or
  reset label that's still implied, any other conflict, a removed label that comes with a default, and
  a missing group.
- In a conflict, a rival that the additions bring in is blamed on them alone. Any other is blamed on
  the choices that the edit would leave. If none of those gives it, as when a group refuses and another
  displaces, it's blamed on the choices that would have been displaced.
- Rules are refused for two groups of one name, a required group with no labels, a label that excludes
  itself (under any of its names), a name with two replacements, or a cycle of replacements. They
  aren't refused for making a label unusable.
- A default rule is refused if no required group has its name, its list is empty, a default isn't one
  of the group's options, or the group has another. A default that isn't an option is reported by its
  current name. One that can never fit isn't a mistake, and is passed over.
- Two different replacements for one name are refused even if they end at one label. With `a` retired
  to `b` and `b` to `c`, `a` can't also be retired to `c`.
- "Two groups of one name" only compares names that the user wrote, and not the `a/b` that `:excludes`
  makes. So a pair may be declared twice, or share its name with another group. All of them apply, but
  a report's `group` doesn't tell them apart.
