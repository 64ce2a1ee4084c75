# Notes

## What must always hold
1. One retained particle descends from another after pruning exactly when it did before.
2. Incoming and final particles are always kept, and so is any other that I asked to keep.
3. A kept particle's numbers are copied digit for digit. Only its parent references change.
4. An incomplete event is left out whole and counted, and never costs me a complete one, with two
   limits. A file that a restarted job began again is refused whole, since it may repeat events. And
   a comment or other unusual text can be misread (see below), which can cost its event or the file.
5. No event with broken ancestry or unbalanced momentum is written. The sums are in floating point, so
   huge values that cancel can hide an imbalance.
6. My input is never overwritten, unless it's piped in: `-o` may replace any file but the input, and
   can't see behind a pipe. But a `.saving~` file is cleared even if it's the input (see below). An output
   file is never left half written.
7. No event is written with a block of weights that was cut short. A cut between two blocks can't be
   seen, and nor can one whose block was closed afterwards.
8. Remnants never decide whether an event balances, before pruning or after it.
9. Stray text after the closing tag never changes which events are written, and is never dropped
   silently.
10. With `--weight`, `--weight-group` or `--no-weights`, each written event has exactly the weights that
    the output declares, and each has the id and the digits that it had before. But a comment that's left
    open in the header can hide declarations (see below).
11. Choosing weights never changes a written event's particles or their references.
12. `--sort` never changes which events are written, or which particles and weights they keep.
13. An event that's already in order is written just as it would be without `--sort`.
14. No event after a second `<init>` block is written, unless that block's tags are lost or only
    mentioned (see below).
15. Between the written events there's nothing but comments and blank lines.

## Other rules
- Parents `3 5` are a range, as the Les Houches standard says: lines 3, 4 and 5.
- If a remaining particle's nearest remaining ancestors wouldn't be on consecutive lines, exact
  ancestry wins: its own parents stay, and the summary counts them. If it inherits that gap from a
  removed ancestor, that ancestor's parents stay. They all stay, even where fewer would do.
- Tags that name particle lines aren't renumbered. An event whose extra lines have `pt_clust_`,
  `pt_start_`, `scalup_`, `<clus`, or a `pos` or `emitter` attribute, is checked and written unpruned, and
  the summary counts it. Such an attribute may have spaces and line breaks before its `=`. Other extra
  lines, such as `scalup="30"` or an `#aMCatNLO` line, are assumed not to name particles.
- Status -1 is incoming, -9 is a beam and 1 is final. These always stay. Statuses 2, 3 and -2 are
  intermediate.
- An event is **incomplete** if it lacks its opening or closing tag or its header, has fewer particles
  than its header says, or has zero bytes in it.
- Between events, text outside a comment is **stray**, whatever comments surround it. It's left out and
  counts as one incomplete event. A comment that shares a line with it goes too, as do any that follow
  before the next event. But a `</event>` ends it, like any event that has lost its opening tag. Several
  whole comments on a line are copied. A `#` only starts a comment at the start of its line.
- A torn `</LesHouchesEvents>` is stray text too, unless it's the last line or the whole tag comes next.
- It's incomplete too if its extra lines open a `<rwgt>`, `<weights>` or `<mgrwt>` block and never close
  it, or end inside a tag, a `<!--` comment or a CDATA section. `<weights/>` opens nothing. A tag opens
  and closes nothing in such a comment or section, or on a line that starts with `#`. A `<` before a
  space, a digit or a sign starts no tag. `<?…?>` is read as a tag, so a lone apostrophe leaves it open.
- An event is **malformed** if its header isn't 6 finite numbers, a particle isn't 13 with a known
  status, or it has more particles than its header says. Fortran's `1.5D+02` is a number. A surplus
  particle that can't be read is copied as an extra line, and no line in a `<weights>` block is a
  particle. Any other line that reads as one counts, even in a comment, a CDATA section or another tag.
- **Ancestry is broken** by a reference outside the event, a backward range, a loop, a final particle
  with a child, a final or intermediate one with no parent, a beam with a parent, or an incoming
  particle whose parent isn't a beam. A parent may be listed after its child.
- **Momentum** is compared between all incoming and all final particles, and not at each decay. Beams
  and remnants aren't in the sum.
- In an event that has an incoming particle, a final one that descends from no incoming one is a
  **remnant**. It's kept like any final particle. An event with no incoming particle has no remnants.
- An `<event>` tag has to end its line, and its attributes have to be on that line.
- A `</event>` never closes an event on a line that starts with `#`, indented or not, or on one that
  starts with `<!--` and ends with `-->`. So an event with no other closing tag is incomplete. Anywhere
  else it's a tag, even in a comment.
- An `<event>` or a `</LesHouchesEvents>` that ends a line is a tag, even on a `#` line or in a comment,
  since a job may have died there. An event that's commented out is therefore written like any other.
- An event with several faults is counted once, under the first that's found.
- An event that was appended to a torn line, as by a restarted job, is recovered. An event is whole at
  the `>` of `</event>`, whatever follows on the line. So is the preamble at that of a `</init>` that starts
  its line. Any other `</init>` only counts if it ends its line.
- Damaged events in a row may count as one, unless a whole opening tag ends a line between them.
- A reference or a count that changes keeps the space or tab that its column starts with, and the
  column's width if it fits.
- The file's header, its `<init>` block, comments and each event's extra lines are copied, but for
  weights that aren't chosen. So a cross section or an event count in the header isn't corrected for
  events that are left out.
- The header's tags may have the spaces and line breaks that XML allows, and its opening tag the
  attributes. The other closing tags that frame a file may not. So `</init >` gets its file refused,
  `</event >` leaves its event incomplete, and `</LesHouchesEvents >` counts as a cut-off event.
- A `</init>` in the `<header>` or in a `<!-- -->` comment is only text. So a file is refused if
  either is still open at a line that's just an `<event>` tag. Headers don't nest, so the first
  `</header>` ends it. A `</init>` in a CDATA section, or at the end of a `#` line, is a tag.
- A `#` line never opens the header, and is copied. It can still close the header, and before `</init>` it
  can open or close a `<!-- -->` comment.
- A `<!--` comment lasts until its first `-->`, even if it has another `<!--` in it. One between events
  that's never closed is stray text.
- Comments before `<LesHouchesEvents>` are copied, however many lines they have. The file is refused as not
  a Les Houches file if one is never closed, has zero bytes or a line that's just an `<event>` tag, or is
  followed on its line by anything but comments and that opening tag.
- `<LesHouchesEvents>` starts another file if it starts or ends a line, or if a tag follows it on the
  line. Elsewhere it's only a mention, as it is inside a `<!-- -->` comment that ends later on its line.
- So does a line that ends with `<init>` or `</init>` and doesn't start with `#`, if it's in text that
  would be left out as cut off. The message names the first such line. In a whole event, even one that
  fails a check, or in a copied comment, it's only a mention.
- After `</LesHouchesEvents>`, everything is dropped from the first line that isn't blank or part of a
  whole comment, and no event is counted for it. A comment that's never closed, or shares a line with
  stray text, isn't whole. The summary then ends with `text after the closing tag was dropped`.
- With stray text on its own line, as in `</LesHouchesEvents>Killed`, the closing tag is a torn line. The
  events are written and the exit code is 1, and it counts as an incomplete event in a cut-off file.
- Zero bytes in the header or the `<init>` block are copied, and the summary reports them, even if they
  go with a weight's declaration.
- After the `<init>` block, a stretch of zero bytes of any length takes under 50 MB, from a file or a pipe,
  and has the same effect as one zero byte.
- A run that's killed can leave a hidden `.saving~` file beside its output. The next run with that
  output clears it, even if it's that run's input.
- Blank lines within an event are dropped, and every line ends with LF.
- A file is refused, with exit code 2, if it's cut off before `</init>`, is several files joined
  together, or uses `<eventgroup>` before its closing tag. So is one with an `<event` tag after its
  closing tag, even one that's torn after its name, unless that's only a mention in a whole comment.
  Anything that had already gone to standard output is then incomplete.
- So is a file with anything but comments and the XML declaration before its opening tag, such as a DOCTYPE,
  or whose opening tag is between that declaration and another tag or comment on one line.

### Sorting
These apply only with `--sort`.
- After pruning, the **standard order** is beams, incoming, intermediate, final. Beams and incoming
  particles keep their old order. Intermediate ones of any status, and then final ones, go by the absolute
  value of their type, with a particle before its antiparticle: 5, -5, 11, -11, 12. Equal types keep their
  old order, and remnants sort like any final particle. A parent may end up after its child.
- Each particle has the parents that pruning gave it. Their references are renumbered, and laid out as
  they are after pruning. The event's first line and its extra lines stay where they are.
- An event whose tags name particle lines keeps its order, even if it had nothing to prune, or the tag
  goes with a weight. If it's out of order, the summary counts it in
  `events not sorted, since their tags refer to particle lines: 1`.
- Any other event keeps its order if the standard one would put a stranger between a particle's parents.
  A line can only name a range of parents, and rule 1 wins over `--sort`. That holds even where other
  parents would give the same descent. The event is counted in
  `events not sorted, since a particle's parents wouldn't be on consecutive lines: 1`.
- An event's balance is judged once, in the input's order. Its sums can round differently once it's sorted,
  so a second run may leave out one that's within rounding of the tolerance.
- Those two lines follow the ones on particles and pruning, and come before the one on weights. Each is
  left out if its count is 0, and neither changes the exit code.

### Choosing weights
These apply only with `--weight`, `--weight-group` or `--no-weights`.
- Weights are **declared** in any `<initrwgt>` before `</init>`, as `<weight id="…">…</weight>` or
  `<weight id="…"/>`, perhaps inside a `<weightgroup>`. A group's name is its `name` attribute, or else its
  `type`. Groups may share a name, and a group has the weights of any group inside it.
- Ids and names match byte for byte, so case counts and `&amp;` isn't decoded. They need quotes, of either
  kind. A tag may have other attributes, share its line or span several.
- A tag in a comment, in a CDATA section or on a `#` line is only text. So is a `<weight>` outside
  `<initrwgt>`, and a `<wgt>` outside `<rwgt>`. A comment that's left open in the header ends with it,
  unless a `-->` follows before `</init>`. Then the declarations in between are only text too.
- The declarations that aren't chosen go. So does a group or an `<initrwgt>` that's left with none, or
  never had any, with all that's in it.
- In `<rwgt>`, each `<wgt>` that isn't chosen goes, declared or not. In a `<weights>` list, the values
  belong to the input's declarations in order, and those that aren't chosen go. A value is any word
  outside tags, comments and `#` lines, and is never checked.
- An event may have both kinds of block, and several of one kind count as one. A block that's left with no
  weights goes whole. The event's own weight and `<mgrwt>` stay.
- A `<rwgt>` with no `<wgt>`, or a `<weights>` with no value, goes and counts as no block at all, whether
  it's self-closed or not.
- A `<wgt>` that's never closed, in a `<rwgt>` that is, reaches the next `<wgt>` or the block's end. If it's
  chosen, the event is incomplete, since digits may be lost. If not, it goes like any other.
- An event that can't be pruned still has its weights chosen. Whether it can is decided before they go.
- Whatever goes is cut out with the spaces and tabs before it, and a line that this leaves blank is
  dropped. The rest is copied, in its old order.
- If a cut would change how the rest reads, the event is left out as malformed, or for declarations the
  file is refused. Cutting the first weight from `<wgt id="a">1</wgt> # <wgt id="b">2</wgt>` would leave the
  second on a `#` line. It's the same if the only blocks of one kind are empty but for chosen weights of
  the other kind, which would go with them. A cut that leaves `<event>` at the end of a line isn't noticed.
- An event's other checks come first, so a torn block costs it even with `--no-weights`. Then, if any
  weight is chosen, it's **incomplete** if it has neither kind of block, its `<rwgt>` lacks a chosen weight,
  or its list is shorter than the declarations. Else it's **malformed** if its `<rwgt>` has a chosen id
  twice, or its list is longer than the declarations.
- A file is **refused**, with exit code 2 and nothing written, if:
  - a chosen id isn't declared, or a chosen group has no declared weight. The message names it and lists
    the file's groups;
  - weights are chosen, and a declaration has no id or repeats one. The message names a repeated id;
  - `<initrwgt>`, or a group or declaration in it, is never closed. One in the header has to close there;
  - it declares weights by `<weightinfo>`. The message names that tag.
- `--no-weights` accepts a file that declares no weights.
- The summary's `weights in kept events: 290 read, 18 kept` follows all its lines on particles, pruning
  and sorting. It counts each `<wgt>` and each value in a list. Dropping weights doesn't change the exit code.
