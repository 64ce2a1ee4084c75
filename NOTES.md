# Notes

## What must always hold
README.md's limits, and the other rules below, say where unusual input makes an exception.
1. One retained particle descends from another after pruning exactly when it did before.
2. Incoming and final particles are always kept, and so is any other that I asked to keep.
3. A kept particle's numbers are copied digit for digit. Only its parent references change.
4. An incomplete event is left out whole and counted. It never costs me a complete one, unless the file is
   refused as restarted, or unusual text is misread.
5. No event with broken ancestry or unbalanced momentum is written, as far as floating-point sums can tell.
6. My input is never overwritten, unless it's piped in or is a `.saving~` file. An output file is never left
   half written.
7. No event is written with a block of weights that was cut short and left open.
8. Remnants never decide whether an event balances, before pruning or after it.
9. Stray text after the closing tag never changes which events are written, and is never dropped silently.
10. With a weight option, each written event has exactly the weights that the output declares, and each has
    the id and the digits that it had before. But an open comment in the header can hide declarations.
11. Choosing weights never changes a written event's particles or their references.
12. `--sort` never changes which events are written, or which particles and weights they keep.
13. An event that's already in order is written just as it would be without `--sort`.
14. No event after a second `<init>` block is written, unless that block's tags are lost or only mentioned.
15. Between the written events there's nothing but comments and blank lines.

## Other rules

### Checking an event
- Status -1 is incoming, -9 is a beam and 1 is final. Statuses 2, 3 and -2 are intermediate. Parents `3 5`
  are a range: lines 3, 4 and 5. An event's **extra lines** are those after its particles.
- An event is **incomplete** if it lacks either tag or its first line, has fewer particles than that line
  says, or has zero bytes. So it is if its extra lines end inside a `<rwgt>`, `<weights>` or `<mgrwt>` block,
  a tag, an XML comment or a CDATA section. `<weights/>` opens nothing, and a `<` before a space, a digit or
  a sign starts no tag. `<?…?>` is read as a tag, so a lone apostrophe leaves it open.
- An event is **malformed** if its first line isn't 6 finite numbers, even if that line is a comment. So it
  is if a particle isn't 13 with a known status, or there are too many. Fortran's `1.5D+02` is a number. An
  extra line counts as a particle if it reads as one, even in a comment, a CDATA section or a tag, but never
  in a `<weights>` block. A surplus particle that can't be read is copied as an extra line.
- **Ancestry is broken** by a reference outside the event, a backward range, a loop, a final particle with a
  child, a final or intermediate one with no parent, a beam with a parent, or an incoming particle whose
  parent isn't a beam. A parent may be listed after its child.
- **Momentum** is compared between all incoming and all final particles, and not at each decay. Beams and
  remnants aren't in the sum. A **remnant** is a final particle that descends from no incoming one, in an
  event that has some. It's kept and sorted like any final particle.
- An event with several faults is counted once, under the first that's found. Choosing weights comes last,
  so a torn block costs its event even with `--no-weights`.

### Pruning and sorting
- If a remaining particle's nearest remaining ancestors wouldn't be on consecutive lines, its own parents
  stay, and the summary counts them. If it inherits that gap from a removed ancestor, that ancestor's parents
  stay. They all stay, even where fewer would do.
- An event's tags **name particle lines** if its extra lines have `pt_clust_`, `pt_start_`, `scalup_`,
  `<clus`, or a `pos` or `emitter` attribute, which may have spaces and line breaks before its `=`. Nothing
  else counts, not even `scalup="30"`. Such an event is neither pruned nor sorted, even if the tag goes with
  a weight. The summary counts it as not pruned if it had something to lose, and as not sorted if it's out
  of order.
- In the **standard order**, beams and incoming particles each keep their old order. Intermediate ones of
  any status, and then final ones, go by the absolute value of their type, with a particle before its
  antiparticle: 5, -5, 11, -11, 12. Equal types keep their old order. A parent may end up after its child.
- An event isn't sorted if that would put a stranger between the parents that pruning gave a particle, even
  where other parents would give the same descent.
- A reference or a count that changes keeps the space or tab that its column starts with, and the column's
  width if it fits.

### Choosing weights
These apply only with `--weight`, `--weight-group` or `--no-weights`.
- Weights are **declared** in any `<initrwgt>` before `</init>`, as `<weight id="…">…</weight>` or
  `<weight id="…"/>`, perhaps inside a `<weightgroup>`. A group's name is its `name` attribute, or else its
  `type`. Groups may share a name, and a group has the weights of any group inside it. A `<weight>` anywhere
  else is only text, and stays even under `--no-weights`, as does a `<wgt>` outside `<rwgt>`.
- Ids and names match byte for byte, so case counts and `&amp;` isn't decoded. They need quotes, of either
  kind. A tag may have other attributes, share its line or span several.
- In a `<weights>` list, the values belong to the input's declarations in order. A value is any word outside
  tags and comments. No weight is checked to be a number.
- An event may have both `<rwgt>` and `<weights>` blocks, and several of one kind count as one. A block that
  has no weights counts as none, whether it's self-closed or not. A `<wgt>` that's never closed, in a
  `<rwgt>` that is, reaches the next `<wgt>` or the block's end.
- Each declaration, value and `<wgt>` that isn't chosen goes, declared or not. So does a block, a group or an
  `<initrwgt>` that's left with no weights, or never had any, with all that's in it. Whatever goes takes the
  spaces and tabs before it, and a line that this leaves blank is dropped. The rest keeps its order.
- If any weight is chosen, an event that **doesn't fit** is left out. It's incomplete if it has neither kind
  of block, its `<rwgt>` lacks a chosen weight or never closes one, or its list is shorter than the
  declarations. Else it's malformed if its `<rwgt>` has a chosen id twice, or its list is longer.
- If a cut would change how the rest reads, the event is left out as malformed, or for declarations the file
  is refused. Cutting the first weight from `<wgt id="a">1</wgt> # <wgt id="b">2</wgt>` would leave the second
  on a `#` line. It's the same if the only blocks of one kind are empty but for chosen weights of the other
  kind. A cut that leaves `<event>` at the end of a line isn't noticed, and a second run loses that event.
- A file is refused, with nothing written, if:
  - a chosen id isn't declared, or a chosen group has no declared weight. The message names it and lists
    the file's groups. `--no-weights` needs no declarations;
  - weights are chosen, and a declaration has no id or repeats one. The message names a repeated id;
  - `<initrwgt>`, or a group or declaration in it, is never closed. One in the header has to close there;
  - it uses `<weightinfo>`, which the message names.

### Comments
- A comment is either XML's `<!-- -->` or a **`#` line**, which starts with `#`, indented or not. Comments
  are copied, as are the file's header, its `<init>` block and each event's extra lines.
- **Before the file's opening tag,** an XML comment may have any number of lines. The file is refused as not
  a Les Houches file if one is never closed, has zero bytes or a line that's just an `<event>` tag, or is
  followed on its line by anything but XML comments and that opening tag.
- **From there to `</init>`,** a `#` line never opens the header. It can still close it, and outside the header
  it can open or close an XML comment. The file is refused if the header or such a comment is still open at
  a line that's just an `<event>` tag. A comment that's left open in the header ends with the header. But if
  a `-->` follows before `</init>`, the declarations in between can't be chosen, and `--no-weights` keeps them.
- **Among declarations and extra lines,** a tag in a comment or a CDATA section is only text, apart from the
  tags that frame a file (see below).
- **Between events and after the file,** a line may have several whole XML comments. One is stray text if it
  shares a line with such text, or if a zero byte, an event's or the file's tag, or the input's end comes
  before its own end.

### The tags that frame a file
- Only comments, blank lines and the XML declaration may come before `<LesHouchesEvents>`. The file is also
  refused if that tag is between the declaration and another tag or comment on one line.
- The header's tags may have the spaces, line breaks and attributes that XML allows. Headers don't nest, so
  the first `</header>` ends it. The other closing tags can't have spaces: `</init >` gets its file refused,
  `</event >` leaves its event incomplete, and `</LesHouchesEvents >` counts as a cut-off event.
- `</init>` counts if it starts or ends a line, outside the header and any XML comment, even in a CDATA
  section or at the end of a `#` line. A file with none that counts is refused.
- `<event>` has to end its line, with its attributes on that line. It counts there whatever comes before it,
  even in a comment, since a job may have died on that line. So an event that was appended to a torn line is
  recovered, and one that's commented out is written.
- An event is whole at the `>` of `</event>`, whatever follows. That tag counts anywhere, even in a comment,
  except on a `#` line or one that starts with `<!--` and ends with `-->`.
- `</LesHouchesEvents>` counts if it ends a line, as `<event>` does. With any text after it, even a comment,
  it's a torn line, which counts as an incomplete event in a cut-off file.
- **A second file** gets the whole input refused. It shows by a `<LesHouchesEvents>` that starts or ends a
  line or is followed by a tag, unless it's in an XML comment that ends later on that line. It also shows by
  a line that ends with `<init>` or `</init>` and isn't a `#` line, in text that would be left out as cut off.
  The message names the first such line. In a whole event, even one that fails a check, or in a copied
  comment, that line is only a mention. But a header that quotes another header and `<init>` block is refused.

### Damage
- Between events, text outside a comment is **stray**. It's left out with all that follows, comments too, up to
  the next event, a `</event>` or the file's end, and counts as one incomplete event. So damaged events in a
  row may count as one, unless a whole opening tag ends a line between them. A torn `</LesHouchesEvents>` is
  stray text too, unless it's the last line or the whole tag comes next.
- After `</LesHouchesEvents>`, everything is dropped from the first stray text on, and no event is counted
  for it. But an `<event` tag there gets the file refused, even one that's torn after its name, unless it's
  only a mention in a whole comment. An `<eventgroup>` there is just stray text.
- Zero bytes in the header or the `<init>` block are copied, and the summary reports them, even if they go
  with a weight's declaration. After that block, a stretch of any length takes under 50 MB, from a file or a
  pipe, and has the same effect as one zero byte.

### Output
- Blank lines within an event are dropped, and every line ends with LF.
- After its particles, the summary counts the events that weren't pruned, and then those that weren't sorted,
  by their reason. It leaves out any of those counts that's 0. With a weight option, it then counts each
  `<wgt>` and each value in a list, and dropping those doesn't change the exit code. If text after the closing
  tag was dropped, the last line says so.
- A run that's killed can leave a hidden `.saving~` file beside its output. The next run with that output
  clears it, even if it's that run's input.
