# Reviews

## 2027-01-08, at caaaa75
**No bug found.**

### What I tried
All of it ran through a separate program that added the package with `stet add`.
- 30,000 random sets of rules, read from JSON, and 342,000 edits, against a model of my own. Most edits
  began from what the last one saved, and the rest from arbitrary choices, as after a change of rules.
  54,000 were accepted with resets. `Rules.new`, `check`, `apply` and `unusable` all agreed with the
  model, down to the order of labels and the wording of reasons and refusals.
- Odd labels in a third of those: empty, blank, long, with a NUL or a newline, two spellings of é, and
  ones that look like a pair's or a group's name.
- Edits from each of the ticket's eight cases, README.md's first example, and the gaps below.
- Large input: 324,000 rules for venues, cities and countries, 80,000 defaults for one group, 700 labels
  that all exclude each other in pairs, and a chain of 500,000 retired names. No call took over half a
  second. Two shapes that did are items 5 and 6.

### For the owner to decide
Items 1 to 3 use the ticket's rules, with the additions given. In each, the edit is refused and nothing
is lost. Items 1 to 4 do what README.md or NOTES.md says.

1. **Should a reset work when another choice implies the default itself?** `routine` implies `normal`,
   and both are saved. Resetting `priority` is refused with "normal is still implied by routine", though
   `normal` is what the button asks for. Removing `normal` is refused too. Yet the same reset is
   accepted, and unsaves `normal`, if the edit also adds `routine` again. This bears on the open question
   in NOTES.md.
2. **Should a policy defend a reset label that only a displaced choice implies?** `fixed` implies
   `closed`, and excludes `reopened`, displacing. With `fixed` and `closed` saved, resetting `status` and
   adding `reopened` gives `open` by default. Add `open` as well, and it's refused with "closed (implied
   by fixed) and open (chosen) exclude each other in status". Removals work the same way, but the ticket
   says that "no policy defends the old label".
3. **Should resetting one group be able to leave another missing?** `open` implies `low`, and `low` is
   saved. Resetting `priority` is refused with "status needs one of open, closed", since earlier defaults
   are never reconsidered. Neither `Rules.new` nor `unusable` warns of such rules.
4. **Should `set.has` understand retired names?** With `vuln` retired to `security`,
   `rules.check(["vuln"]).has("vuln")` is false, so a caller's old test silently stops matching.
   README.md says that `has` goes by current names, but rule 6 in NOTES.md says that a retired name
   "means its replacement wherever I use it".
5. **May `unusable` stay slow on one more shape?** README.md didn't list it. For each n below 20,000,
   `g{n}` needs exactly one of `on{n}` and `off{n}`, `on{n}` excludes `m{2n}`, and `off{n}` excludes
   `m{2n+1}`. That takes 0.05 seconds. Add one `:at_most_one` group of `m0` to `m49999`, and the same
   empty list takes 49 seconds (13 with 5,000 required groups, and 0.5 with 200). I don't count it as a
   bug, since it takes thousands of required groups, and similar times are already accepted.
6. **May many choices on one long chain stay costly?** With a chain of 5,000 implications and 5,000 of
   its labels saved, adding an unrelated label took 3 seconds and 1.2 GB. README.md says that each choice
   is followed separately, but gives no figure for it.
