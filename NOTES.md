# Notes

## Open questions
- **Which format?** SPEC.md names none. Its description fits Les Houches event files (LHE), which
  most generators write, so that's what is read and written.
- **What if an event can't be written without an unwanted particle?** LHE gives a particle's parents
  as one range of lines. If a remaining particle's nearest remaining ancestors wouldn't be on
  consecutive lines, exact ancestry wins: its own parents stay, and the summary counts them. If it
  inherits that gap from a removed ancestor, that ancestor's parents stay. They all stay, even where
  fewer would do.
- **What about tags that name particle lines?** Each generator has its own, so they aren't
  renumbered. An event whose extra lines have `pt_clust_`, `pt_start_`, `<clus`, or a `pos` or
  `emitter` attribute, is checked and written unpruned, and the summary counts it. Other extra lines
  are assumed not to name particles.
- **What if a comment ends with `<event>` or `</event>`?** That's just how a torn comment looks with a
  tag appended, so it's taken as the tag. Inside an event, that cuts the event short, despite rule 4.
  A comment that mentions either tag before its end is only a comment.
- **Are parents `3 5` a range or a pair?** They're read as the standard says: lines 3, 4 and 5.
- **What happens to an event that fails a check?** SPEC.md only says that it's checked. It's left
  out and counted, like an incomplete one.

## What must always hold
1. One retained particle descends from another after pruning exactly when it did before.
2. Incoming and final particles are always kept, and so is any other that I asked to keep.
3. A kept particle's numbers are copied digit for digit. Only its parent references change.
4. An incomplete event is left out whole and counted, and never costs me a complete one.
5. No event with broken ancestry or unbalanced momentum is written.
6. My input is never overwritten, and an output file is never left half written.

## Other rules
- Status -1 is incoming, -9 is a beam and 1 is final. These always stay. Statuses 2, 3 and -2 are
  intermediate.
- An event is **incomplete** if it lacks its opening or closing tag or its header, has fewer particles
  than its header says, or has zero bytes in it. Stray text between events counts as one such event.
- An event is **malformed** if its header isn't 6 finite numbers, a particle isn't 13 with a known
  status, or it has more particles than its header says. Fortran's `1.5D+02` is a number.
- **Ancestry is broken** by a reference outside the event, a backward range, a loop, a final particle
  with a child, a final or intermediate one with no parent, a beam with a parent, or an incoming
  particle whose parent isn't a beam. A parent may be listed after its child.
- **Momentum** is compared between all incoming and all final particles, and not at each decay. Beams
  aren't in the sum.
- An event with several faults is counted once, under the first that's found.
- An event that was appended to a torn line, as by a restarted job, is recovered. An event is whole at
  the `>` of `</event>`, and the preamble at that of `</init>`, whatever follows on the line.
- Damaged events in a row may count as one, unless a whole opening tag ends a line between them.
- A reference or a count that changes keeps the space or tab that its column starts with, and the
  column's width if it fits.
- The file's header, its `<init>` block, comments and each event's extra lines are copied.
  So a cross section or an event count in the header isn't corrected for events that are left out.
- A `</init>` in the `<header>` or in a `<!-- -->` comment is only text. So a file is refused if
  either is still open at its first event.
- A `<!--` comment between events that's never closed is stray text. Before `<LesHouchesEvents>`, a
  comment can have only one line.
- `<LesHouchesEvents>` starts another file if it starts or ends a line, or if a tag follows it on the
  line, outside a `<!-- -->` comment. Elsewhere it's only a mention.
- Zero bytes in the header or the `<init>` block are copied, and the summary reports them.
- Blank lines within an event are dropped, and every line ends with LF.
- A file is refused, with exit code 2, if it's cut off before `</init>`, is several files joined
  together, has more than comments after its closing tag, or uses `<eventgroup>`. Anything that had
  already gone to standard output is then incomplete.
