# Notes
README.md explains the words that are used here.

## What must always hold
1. An accepted set has everything that its labels imply, no two rivals, and a label from each required
   group.
2. A label is there only if I chose it, it's a default in use, or one of those implies it, and its
   reason says which.
3. A label that I remove is gone, or else I'm refused and told which of my choices still imply it. If
   none does, I'm told which groups' defaults in use bring it.
4. A label that I chose stays until I remove it, reset a group that it's in, or add something that can't
   stand with it and the group's policy lets it go. I'm told when it's displaced.
5. After an accepted reset, none of the group's options is saved, unless the same edit added it.
6. A retired name is never in a set. It means its replacement wherever I use it, even when I ask a set
   whether it has that name. The set answers by the rules that made it.
7. A label is reported as unusable exactly when it clashes by itself, or with every option of a required
   group whose options don't all clash by themselves. So one that some accepted set has never is. It's
   reported once, by its current name, and what its entry says is true.
8. Defaults only fill gaps. A check, or an edit with no resets, that's accepted without the default rules,
   or refused for anything but a missing group, gets the same answer with them.
9. Checking an accepted set's saved choices under the same rules gives an equal set.

## Other rules
- Adding a label that's only implied makes it chosen, so it outlives its supports. Removing one that's
  both chosen and implied is refused, and it stays chosen.
- Adding a choice again, or removing a label that isn't there, changes nothing in a valid set.
- A displaced choice doesn't come back when its rival is removed.
- Every policy goes by what the choices imply before any of them is displaced. So a group that cascades
  drops the choices that imply its holder, even if the edit removes or resets that label.
- Chosen labels are listed oldest first, then those that they imply, then those that only defaults bring.
  An option that one edit resets and adds again counts as newly chosen.
- `renamed` has each retired name once: the saved ones, then the added, then the removed.
- In a conflict, a rival that the additions bring in is blamed on them alone. Any other is blamed on
  the choices that the edit would leave. If none of those gives it, as when a group refuses and another
  displaces, it's blamed on the choices that would have been displaced.
- Rules are refused for two groups of one name, a required group with no labels, a label that excludes
  itself (under any of its names), a cycle of replacements, or a name with two different replacements,
  even if those end at one label. They aren't refused for making a label unusable, or for a default that
  can never fit. A default that isn't an option is reported by its current name.
- A group's name isn't a label, so it's never renamed. The `a/b` that `:excludes` makes isn't reserved,
  so a pair may be declared twice, or share its name with another group. All of them apply, but a
  report's `group` doesn't tell them apart.
