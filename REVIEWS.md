# Reviews

## 2027-01-08, at caaaa75
**No bug found.**

### What I tried
All of it ran through a separate program that added the package with `stet add`.
- 30,000 random sets of rules, read from JSON, and 342,000 edits, against a model of my own. Most edits
  began from what the last one saved, and the rest from arbitrary choices, as after a change of rules.
  54,000 were accepted with resets. `Rules.new`, `check`, `apply` and `unusable` all agreed with the
  model, down to the order of labels and the wording of reasons and refusals.
- Odd labels in a third of those: empty, blank, long, with a NUL or a newline, two spellings of é, and
  ones that look like a pair's or a group's name.
- Edits from each of the ticket's eight cases, README.md's first example, and the gaps below.
- Large input: 324,000 rules for venues, cities and countries, 80,000 defaults for one group, 700 labels
  that all exclude each other in pairs, and a chain of 500,000 retired names. No call took over half a
  second. Two shapes that did are items 5 and 6.

### For the owner to decide
Items 1 to 3 use the ticket's rules, with the additions given. In each, the edit is refused and nothing
is lost. Items 1 to 4 do what README.md or NOTES.md says.

1. **Should a reset work when another choice implies the default itself?** `routine` implies `normal`,
   and both are saved. Resetting `priority` is refused with "normal is still implied by routine", though
   `normal` is what the button asks for. Removing `normal` is refused too. Yet the same reset is
   accepted, and unsaves `normal`, if the edit also adds `routine` again. This bears on the open question
   in NOTES.md.
2. **Should a policy defend a reset label that only a displaced choice implies?** `fixed` implies
   `closed`, and excludes `reopened`, displacing. With `fixed` and `closed` saved, resetting `status` and
   adding `reopened` gives `open` by default. Add `open` as well, and it's refused with "closed (implied
   by fixed) and open (chosen) exclude each other in status". Removals work the same way, but the ticket
   says that "no policy defends the old label".
3. **Should resetting one group be able to leave another missing?** `open` implies `low`, and `low` is
   saved. Resetting `priority` is refused with "status needs one of open, closed", since earlier defaults
   are never reconsidered. Neither `Rules.new` nor `unusable` warns of such rules.
4. **Should `set.has` understand retired names?** With `vuln` retired to `security`,
   `rules.check(["vuln"]).has("vuln")` is false, so a caller's old test silently stops matching.
   README.md says that `has` goes by current names, but rule 6 in NOTES.md says that a retired name
   "means its replacement wherever I use it".
5. **May `unusable` stay slow on one more shape?** README.md didn't list it. For each n below 20,000,
   `g{n}` needs exactly one of `on{n}` and `off{n}`, `on{n}` excludes `m{2n}`, and `off{n}` excludes
   `m{2n+1}`. That takes 0.05 seconds. Add one `:at_most_one` group of `m0` to `m49999`, and the same
   empty list takes 49 seconds (13 with 5,000 required groups, and 0.5 with 200). I don't count it as a
   bug, since it takes thousands of required groups, and similar times are already accepted.
6. **May many choices on one long chain stay costly?** With a chain of 5,000 implications and 5,000 of
   its labels saved, adding an unrelated label took 3 seconds and 1.2 GB. README.md says that each choice
   is followed separately, but gives no figure for it.

## 2027-01-08, at a46d899
**One bug: `unusable` takes minutes on a shop's catalogue.** I found no wrong answer.

### The bug
**Input.** These are 200,405 rules, with no mistake in them. Every policy is `:refuse`.
- `product` needs exactly one of `product0` to `product49999`.
- Four `:at_most_one` groups have 301 brands, 20 colours, 11 sizes and 97 categories, from `brand0`,
  `colour0`, `size0` and `category0` on.
- `product{n}` implies `brand{n % 301}`, `colour{n % 20}`, `size{n % 11}` and `category{n % 97}`.
- For each k below 100, `offer{k}` implies the same four labels as `product{500 * k + 499}` does.

**The right answer** is an empty list from `rules.unusable()`, in seconds. The owner asked that it "stays
quick … on one required group of 50,000 options" (the ticket at a8a8b6e). A caller gets the same answer
in 4.8 seconds by brute force, calling `check` on each other label with one product after another.

**What it did.** It returned the empty list after 300 seconds (408 on a busy machine). With the offers
spread as evenly, one took 0.2 seconds, ten took 3, and twenty took 11. With 100 offers, 5,000 products
took 3 seconds, and 20,000 took 56.

That ticket allows slow shapes if README.md gives them, and README.md does warn of options that "clash
with many labels, each through different rivals". I count this one anyway. The warning's examples give
each option a rival or a label of its own, and take 7 seconds. Here all the options share 429 labels,
and just 100 more turn a fraction of a second into five minutes.

### What else I tried
All of it ran through separate programs that added the package with `stet add`, and none found a bug.
- The tickets' "answers as before". On 200,000 random checks and edits each, and `unusable`, the package
  printed just what it did before resets (419bc8f), and with no default rules, before defaults (c371954).
  A small edit was no slower than before resets.
- 200,000 more, on up to 80 labels and with resets, beside the same with rules and arguments shuffled and
  repeated. The sets and the kinds of refusal were the same, and no label was listed twice.
- Eight tasks sharing one `Rules`, with two million edits each. They agreed, and memory didn't grow.
- JSON that's cut short, or has a misspelled rule, too many values or two rules in one object. Each is
  refused. Rules also read back as they were written.
- Sets compared inside lists and records, an option of two reset groups, labels that imply each other,
  retired names that merge, a dozen more large shapes, the demo, and `stet release`.

### For the owner to decide
Items 1 to 3 are gaps that README.md or NOTES.md names.

1. **May the listed slow shapes take minutes at real sizes?** A required group has 40,000 postcodes, and
   each implies one of 20,000 cities, of which a set has at most one. Each city also has a landmark that
   implies it. `unusable` took 199 seconds. It took 100 with 2,000 required groups of two options, where
   each option excludes one of two labels that 100,000 others imply.
2. **Should anything warn of a misspelled label in a rule?** With `secruity` excluding `staff`, a set has
   both `security` and `staff`, and neither `Rules.new` nor `unusable` says a word. NOTES.md only speaks
   of a typo in a set.
3. **Should an outcome say that a default has changed?** `audience` defaults to `private` and then
   `public`, and `press` excludes `private`, refusing. With nothing saved, adding `press` is accepted, and
   makes the set `public`, with nothing in `displaced`. That's as the ticket asks, but a caller only
   notices by comparing the two sets.
4. **Should `==` on reasons ignore order, as it does on sets?** `cat` and `dog` imply `mammal`. The sets
   from choosing them in either order are equal, but their `reasons` aren't, so a caller that looks for
   changed reasons sees one.
