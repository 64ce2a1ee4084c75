# lheslim

Checks the simulated collisions in a Les Houches event file (LHE), and writes them again without
their intermediate particles. Each particle that's left gets its nearest remaining ancestors as
parents, renumbered. An event that was cut off, or fails a check, is left out whole and counted.
It can also drop the event weights that you don't need, and write the particles in a standard order.

Build it with `stet release -o out/lheslim`. Then:

    $ out/lheslim examples/failed-job.lhe -o out/slim.lhe
    line 28: event left out (incomplete): it's cut off
    events: 3 read, 2 kept
      incomplete: 1
      malformed: 0
      broken ancestry: 0
      unbalanced momentum: 0
    particles in kept events: 16 read, 12 kept
    the input is cut off: it has no closing tag

With no file it reads standard input, and with no `-o` it writes standard output. The summary goes to
standard error. So a compressed file goes through a pipe, here keeping its tops and Ws:

    gzip -c examples/failed-job.lhe > out/job.lhe.gz
    gzip -dc out/job.lhe.gz | out/lheslim --keep 6 --keep 24 | gzip > out/slim.lhe.gz

Weights are copied unless you choose among them. This keeps the two scale variations and one PDF member,
and cuts the other weights from the header and from every event:

    $ out/lheslim examples/weights.lhe --weight-group scale --weight 10 -o out/slim.lhe
    events: 2 read, 2 kept
      incomplete: 0
      malformed: 0
      broken ancestry: 0
      unbalanced momentum: 0
    particles in kept events: 16 read, 12 kept
    weights in kept events: 10 read, 6 kept

An event that lacks a chosen weight is left out. If you name an id or a group that the file doesn't
declare, nothing is written, and the message lists its groups.

`--sort` writes beams, then incoming, intermediate and final particles. The last two kinds go by type, as
in 5, -5, 11, -11, 12, and references are renumbered to match. This event came with its positron before
its electron, and its Z last:

    $ out/lheslim examples/unsorted.lhe --sort --keep 23
    …
    <event>
     5 1 1.0 100.0 0.0075 0.118
      2 -1 0 0 501   0   0.0 0.0  50.0  50.0   0.0 0. 9.
     -2 -1 0 0   0 501   0.0 0.0 -50.0  50.0   0.0 0. 9.
     23  2 1 2   0   0   0.0 0.0   0.0 100.0 100.0 0. 9.
     11  1 3 3   0   0 -30.0 0.0 -40.0  50.0   0.0 0. 9.
    -11  1 3 3   0   0  30.0 0.0  40.0  50.0   0.0 0. 9.
    </event>
    …

An event keeps its order if its tags refer to particle lines, or if sorting would put a stranger between
a particle's parents, which a line can only name as a range. That doesn't change the exit code. So if your
script relies on the order, look for `events not sorted` in the summary.

| Option | Meaning |
|-|-|
| `-o`, `--out FILE` | Save to this file, whole or not at all. It can't be the input, but one that's piped in isn't recognized. |
| `-k`, `--keep TYPE` | Keep intermediate particles of this PDG type, and their antiparticles. Repeatable. |
| `-r`, `--remove TYPE` | Instead, remove only those of this type, and their antiparticles. Repeatable. |
| `--sort` | After pruning, write each event's particles in the standard order. |
| `--tolerance FRACTION` | How far px, py, pz and energy may each be out of balance, as a fraction of the incoming energy. The default is 0.00001. |
| `--weight ID` | Keep the weight with this id, and drop those that aren't chosen. Repeatable. |
| `--weight-group NAME` | Keep all of this group's weights. Repeatable, and can be mixed with `--weight`. |
| `--no-weights` | Instead, drop them all. The event's own weight and `<mgrwt>` always stay. |
| `--check` | Print the summary, and write no events. |

| Exit code | Meaning |
|-|-|
| 0 | Every event was kept, and the input was complete. |
| 1 | Events were left out, the input was cut off, its header has zero bytes, or text after its closing tag was dropped. The output is still a closed file. |
| 2 | The command line or the input can't be used. |
| 3 | The output couldn't be written. |

It holds one event in memory at a time: a file of 130 MB took 1.5 s and under 15 MB. Choosing 9 of 145
weights in one of 380 MB took 3 s and no more memory. Sorting events of a dozen particles added up to a
fifth to the time. After the `<init>` block, a stretch of zero bytes adds nothing to the memory, however
long it is. NOTES.md has the exact checks, the rules for weights and sorting, and the two cases in which
an unwanted particle stays.

## Limits
- **Line numbers in `#aMCatNLO` lines aren't corrected.** Such a line is copied while its event is pruned or
  sorted, with no warning. Only the tags that NOTES.md lists keep an event's particles on their lines.
- If a script closes a torn event with `</event>`, the tear only shows if it's inside a tag, an XML
  comment, or a `<rwgt>`, `<weights>` or `<mgrwt>` block. A cut between two blocks can't be seen, so that
  event is written without its later weights. Nor can a cut be seen in the last particle's last number, or
  if the script closes the block too.
- A comment lasts until its first `-->`. So one that's torn, as in `<!-- eve<!-- event 2 -->`, is copied with
  all up to the next one's end, unless an event's tag or a zero byte comes first.
- `<!-->` and `<!--->` only open a comment between events and after the last one, but are whole comments
  in an event and at the top of the file. So a longer comment that starts that way can get a file refused.
- A file that a restarted job began again is refused, whole events and all, since it may repeat some.
  That takes its `<LesHouchesEvents>` tag, or an `<init>` or `</init>` that ends a line other than a `#`
  line. A restart that lost all three can't be seen, so its events are written twice.
- Stray text after `</LesHouchesEvents>` is dropped, unless it holds an event's opening tag or another
  file, which gets the file refused. Text on the closing tag's own line, even a comment, counts as a
  cut-off event.
- `-o` replaces any file but the input, and can't see behind a pipe. So `cat a.lhe | lheslim -o a.lhe`
  replaces the original. It also clears a killed run's `.saving~` file, even if that's the input.
- The weight options refuse a file that declares its weights by `<weightinfo>`.
- Choosing weights leaves out an event, or refuses the file, if a cut would change how the rest reads, as
  when it leaves a chosen weight on a line that starts with `#`.
- Momentum is added up in the input's order. A sorted event's sums can round differently, so a second run
  could leave out one that's within rounding of the tolerance, as under `--tolerance 0`.

**These pass with no warning:**
- Huge momenta that cancel, such as 1e30 and -1e30, and so hide an imbalance.
- An `<init>` block with no numbers, and a chosen weight that isn't a number.
- Two events spliced together with no zero bytes between, unless that repeats or loses a chosen weight.
- A `<weight>` tag in an event, which stays even under `--no-weights`.
- Declarations between a comment that's left open in the header and a later one. `--no-weights` keeps them,
  and they can't be chosen.
- A cut weight that leaves `<event>` at the end of a line. A second run loses that event.

**These cost a sound event,** which is reported:
- An `<event>` that ends a comment line, or a `</event>` in a comment that spans lines or shares its line with
  other text. An event that's commented out is written.
- A `</event>` between two comments on one line, a comment after `<event>` on its line, or one before the
  event's header.
- A line that reads as a particle in a comment, a CDATA section or any tag but `<weights>`.
- A lone apostrophe in a processing instruction, such as `<?note it's LO?>`.

**These get a sound file refused:**
- A header that quotes another file's header and `<init>` block.
- A `</init>` that's mentioned at the end of a `#` line or in a CDATA section, outside the header.
- The real `</init>`, if it has text on both sides.
- A comment line among the events that ends with `</LesHouchesEvents>`. In the last event, it costs just that.
- After the opening tag, a comment with a line that starts or ends with `<LesHouchesEvents>`.
- A `#` line that opens a `<!--` comment which is never closed, before `</init>` and outside the header.
- A DOCTYPE, or `<?xml …?><LesHouchesEvents …><header>` on one line.

## What's proved
The proofs are about runs that finish. That no input crashes the program is only tested.

**Finding the events** in a file's lines, unless the file is refused. Seeing where the header, the `<init>`
block and the file end is only tested. A tag that's just mentioned can be taken for one of those ends, or
for an event's (see Limits).
- A whole event is found, with all its lines, whatever damage comes before or after it, provided that:
  - it comes after a line that's just `</init>`, outside the header and any comment;
  - its opening tag ends a line, and its closing tag starts one;
  - no line between them has a zero byte, `<event` or `LesHouchesEvents`, even in a comment, and only
    lines that start with `#` have `</event>`.
- Whatever is taken for an event is all the text from an opening tag to a closing one, but for blank
  lines. It has no zero byte, and it's taken once. None of its inner lines ends with an opening tag,
  and only a `#` line may end with a closing one. A `#` line never closes it.
- After that `</init>`, each line that ends with an opening tag starts an event that's either found or
  reported as cut off.
- Among the events, only a line with `LesHouchesEvents`, `<eventgroup` or `init>` can get the file refused.
- Once the file's closing tag has been seen, no event is found or counted, and each line is either
  passed on to be copied or reported as dropped, which counts as a fault in the file.

**Checking an event:**
- Its count, and each particle's type, status and references, are what their columns say. Each
  momentum is read from its own column.
- An event that passes has as many particles as its header says, and every parent exists. A beam has
  no parent, an incoming particle has only beams, any other has a parent, no parent is final, and
  nobody is their own ancestor.
- Its final particles, apart from beam remnants, balance its incoming ones in px, py, pz and energy,
  to within the tolerance times the incoming energy. That's of sums in 64-bit floating point, so huge
  values that cancel can hide an imbalance.
- A remnant's momentum never decides that balance. In an event that has an incoming particle, the
  remnants are the final ones that descend from none.
- Those two checks, of ancestry and of momentum, refuse nothing else. What's left after pruning still
  keeps the same rules, and has the same remnants. So does a sorted event, but for how its sums round.
- An event is written if its lines are accepted and it passes, and only then. With a weight option, that
  includes the checks on weights below. That well-formed lines are accepted is only tested.
- An event that fails, or is reported as cut off, writes nothing and adds one to the count.

**The text that's written for an event.** Its extra lines are those that follow its particles.
- The text is the opening tag, the header, a line for each kept particle, the extra lines and the
  closing tag. The header counts those particles. Without `--sort`, they're in their old order.
- By the references as they're written, one particle descends from another exactly when it did before.
- The header and the particles' lines are the same byte for byte, apart from the count and the references.
  So are the extra lines, unless you use a weight option. But blank lines go, and every line ends with LF.
- It has every incoming and final particle, every beam, and every particle that you asked for. If its
  extra lines name particle lines in a way that NOTES.md lists, such as `pt_clust_`, no particle goes.
  Any other line numbers in them aren't corrected.
- No other particle stays, unless a kept one's nearest remaining ancestors wouldn't be on consecutive
  lines. Then its parents stay, or those of an ancestor that it inherits the gap from. That needn't be
  the fewest that would do.
- Pruning always ends.

**Sorting:**
- All that's said above of the text holds with `--sort` too. It has no say in which events are written,
  or in which particles and weights they keep.
- The particles are written in NOTES.md's standard order, each with just the parents that pruning gave it.
  The only exceptions are an event whose extra lines name particle lines, as above, and one in which that
  order would put another particle between someone's parents.
- Those events, and any that's in order already, have the same particles on the same lines as without
  `--sort`, with the same parents.

**Choosing weights.** These are about the declarations and weights that were found in the text. Finding
them is only tested, and so is that the text around them, such as `<mgrwt>` and comments, is copied.
- All that's said above of an event's particles and references holds whichever weights are chosen, and is
  judged by the extra lines that it had in the input.
- The declarations that are kept are just those that you named, by id or by group. If you named any, the
  file is refused unless every declaration has an id of its own and each name has a weight. A file that's
  refused for its declarations has none of its header written.
- If you chose any weights, an event that lacks or repeats one, or whose list is the wrong length, is left
  out and counted as NOTES.md says. Any other is only left out for its weights if the next check fails.
- The weights that are left after cutting are checked on every call, by reading them again. So the output
  declares just the kept weights, in their old order. A written event has each of those once in each kind
  of block that it has, and no others, with the id and the text that it had before. If any is chosen, it
  has such a block. The check doesn't notice a cut that leaves an `<event>` tag at the end of a line.

**Saving:** events go to one file or to standard output, and only after a check has said that this
isn't the input.

## What's only tested
- The loop in main that reads lines, passes them on and writes what comes back, and how the options
  reach the checks. The claims on a whole file are proved of a loop that feeds the same code from a
  list.
- All the text outside the events: that the header, the `<init>` block and comments are copied and
  nothing else is, seeing where each ends, counting stray text, and noticing a second file. After the
  closing tag, that includes which lines are dropped and which get the file refused. Tests draw mixes of
  comments and damage, and join two files at every byte.
- Reading a long line in parts, and that zero bytes take no memory. A script puts 60 MB of them at each
  kind of place after the `<init>` block, and 1,000 MB at two.
- That a torn event is reported just once, and finding an event whose closing tag follows other text.
  Tests cut an event at every byte, and mix whole, cut and zeroed ones.
- Seeing that an event's extra lines end inside a block of weights, a tag or a comment. It's proved
  that no event is written without passing that check, and tests cut drawn lines at every byte.
- Turning a column's digits into a floating-point number, that well-formed lines are accepted, and
  that a particle beyond the header's count is noticed, unless it's in a `<weights>` block.
- That the new parents are the nearest remaining ancestors, and not just ones that give the same
  descent. A script compares 20,000 random events with the originals, for that, for their digits and
  for which particles went.
- That a changed column keeps its width.
- That an event which `--sort` doesn't move is the same byte for byte as without it, down to the spacing
  of its references. The script checks that on its 20,000 events, and compares the rest with a model.
- Finding declarations, groups and weights, refusing those that are never closed or use `<weightinfo>`,
  and that sound ones are accepted. Also the layout after a cut, and that the rest of the text is copied.
  Tests compare drawn files with a model, and a script reads events of 2,000 weights with an XML parser.
- The summary's text and its counts of particles, weights and unsorted events, the category of each other
  fault, and the exit code.
- Seeing that two names are the same file, and that a kill or a power cut never leaves half an output
  file.

All the test files are synthetic. None came from a real generator.
