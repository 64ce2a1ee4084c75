# lheslim

lheslim makes files of simulated particle collisions smaller. It reads a Les Houches event file (LHE),
checks each event's ancestry and momentum, and writes it again without its intermediate particles. Each
particle that's left gets its nearest remaining ancestors as parents, and its other numbers are copied
digit for digit. An event that a failed job cut off, or that fails a check, is left out whole and counted.

## Running it
Build it with `stet release -o out/lheslim`. Then try it on the output of a job that died in its third
event:

    $ out/lheslim examples/failed-job.lhe -o out/slim.lhe
    line 28: event left out (incomplete): it's cut off
    events: 3 read, 2 kept
      incomplete: 1
      malformed: 0
      broken ancestry: 0
      unbalanced momentum: 0
    particles in kept events: 16 read, 12 kept
    the input is cut off: it has no closing tag

out/slim.lhe is a properly closed file with the two whole events, each without its decayed top and W.

With no file it reads standard input, and with no `-o` it writes standard output. The summary goes to
standard error. So a compressed file can go through a pipe, here keeping its tops and Ws:

    gzip -c examples/failed-job.lhe > out/job.lhe.gz
    gzip -dc out/job.lhe.gz | out/lheslim --keep 6 --keep 24 | gzip > out/slim.lhe.gz

Event weights are copied unless you choose among them. This keeps two scale variations and one PDF member,
and cuts the others from the header and from every event. An event that lacks a chosen weight is left out.

    out/lheslim examples/weights.lhe --weight-group scale --weight 10 -o out/slim.lhe

This keeps the Z, and writes the particles in a standard order, so that an electron always comes before a
positron:

    out/lheslim examples/unsorted.lhe --sort --keep 23

| Option | Meaning |
|-|-|
| `-o`, `--out FILE` | Save to this file, whole or not at all. It can't be the input. |
| `-k`, `--keep TYPE` | Keep intermediate particles of this PDG type, and their antiparticles. Repeatable. |
| `-r`, `--remove TYPE` | Instead, remove only those of this type, and their antiparticles. Repeatable. |
| `--sort` | Write beams, then incoming, intermediate and final particles, the last two kinds by type. |
| `--tolerance FRACTION` | Allow px, py, pz and energy to be out of balance by this fraction of the incoming energy. The default is 0.00001. |
| `--weight ID` | Keep the weight with this id, and drop those that aren't chosen. Repeatable. |
| `--weight-group NAME` | Keep all of this group's weights. Repeatable, and can be mixed with `--weight`. |
| `--no-weights` | Instead, drop them all. The event's own weight and `<mgrwt>` always stay. |
| `--check` | Print the summary, and write no events. |

| Exit code | Meaning |
|-|-|
| 0 | Every event was kept, and the input was complete. |
| 1 | Events were left out, the input was cut off, its header has zero bytes, or text after its closing tag was dropped. The output is still a closed file. |
| 2 | The command line or the input is refused. Anything that had gone to standard output is incomplete. |
| 3 | The output couldn't be written. |

It holds one event in memory at a time, so a file of 130 MB took about a second and under 15 MB.
[NOTES.md](NOTES.md) has the exact rules.

## Limits
A real production is likely to meet these:
- **A merged sample, with `pt_clust_` in every event, isn't pruned or sorted at all.** Such tags name
  particles by their lines, and aren't renumbered. The events are still checked, and their weights can be
  chosen. Only the summary shows this, and not the exit code.
- **Line numbers in `#aMCatNLO` lines aren't corrected.** Such a line is copied while its event is pruned or
  sorted, with no warning.
- The header's cross section and event count aren't corrected for events that are left out.
- A particle can only name a range of lines as its parents. To keep its ancestry exact, an unwanted particle
  sometimes stays, or an event isn't sorted. If you rely on the order, look for `events not sorted` in the
  summary, since the exit code doesn't change.
- A file that a restarted job began again is refused, since it may repeat events. So are joined files, and
  those that use `<eventgroup>`. The weight options also refuse a file that uses `<weightinfo>`.
- If a script closes a torn event with `</event>`, the tear can go unseen. That happens if it's in the last
  particle's last number or between two blocks of weights, or if the script closes the block too.
- `-o` can't see behind a pipe, so `cat a.lhe | lheslim -o a.lhe` replaces the original.

These take unusual text or bad luck:
- A comment lasts until its first `-->`. So a torn one, as in `<!-- eve<!-- event 2 -->`, is copied with no
  warning, and an XML reader will refuse the output.
- `<!-->` and `<!--->` only open a comment between events and after them, but are whole comments in an
  event and at the top of the file. So a longer comment that starts that way can get a file refused.
- The file is read by lines, and not as XML. So a tag that's only mentioned or is oddly placed can cost a
  sound event or get a sound file refused, which is always reported. Examples are a comment line that ends
  with `<event>`, a comment after `<event>` on its line, and a DOCTYPE.
- Some damage passes with no warning. Two events may be spliced together with no zero bytes between them,
  or the `<init>` block may have no numbers. A restart that lost its opening tag and both `<init>` tags has
  its events written twice.
- Momentum is added up in floating point, in the input's order. So huge values that cancel can hide an
  imbalance, and a second run could leave out a sorted event that's within rounding of the tolerance.

## What's proved
Stet's prover has shown that these hold for every input, in any run that finishes and isn't refused.

**No damage costs a plainly written event.** That's one whose opening tag ends a line, whose closing tag
starts one, and whose other lines have no zero byte, `<event`, `</event>` or `LesHouchesEvents`. It has to
follow a line that's just `</init>`, outside the header and any comment. From there on, every line that ends
with an opening tag starts an event that's either found or reported as cut off. Whatever is found is all the
text between an opening and a closing tag, but for blank lines. It has no zero byte, and is found only once.
After the file's closing tag, no event is found, and no text is dropped without a report.

**Only sound events are written.** Such an event has as many particles as it says. Every parent exists and
suits its child's status, nobody is their own ancestor, and the sums of momentum balance to within the
tolerance. Beam remnants never decide that balance. The checks of ancestry and momentum refuse nothing else,
and the pruned event would pass them too. An event that can be read and passes every check is written. Any
other writes nothing, and is counted once.

**Pruning keeps ancestry and digits.** In the written text, one particle descends from another exactly when
it did before. Every beam, incoming and final particle stays, and so does each one that you asked for. No
other stays, unless the event has one of the tags that NOTES.md lists as naming lines, or someone's parents
would no longer be a range. The event's lines are the same byte for byte, apart from the count, the
references, blank lines, line endings and any change from choosing weights.

**Sorting changes only the order.** All of the above still holds, but for how the sums would round in a
second run. Each particle has the parents that pruning gave it, and the order is the standard one. The only
exceptions are an event with those tags, and one in which someone's parents would no longer be a range.

**Choosing weights keeps just the chosen ones,** and changes no particle. An event that lacks or repeats a
chosen weight is left out. That the written weights are the declared ones, each with its old id and digits,
is checked on every call by reading them again. All this is about the weights that were found in the text,
and finding them is only tested.

**Nothing is saved until a check has said that the output isn't the input.** That check is only tested.

## What's only tested
The rest is only tested, and all the test files are synthetic. None came from a real generator.
- Tests cut files at every byte and mix comments with damage. They check that the header and comments are
  copied, that stray text is counted, and that the file's end, a second file or a torn block is noticed.
- Tests check that numbers are read correctly, that well-formed lines are accepted, and that a surplus
  particle is noticed.
- A script compares 20,000 random events with a model. That's what shows that the new parents are the
  nearest remaining ancestors, and that `--sort` leaves an event that's in order the same byte for byte.
- Finding weights, and copying the text around them, is compared with a model and with an XML parser.
- Tests run the whole command, for its options, messages and exit codes, and the loop that reads and writes.
  They also look for crashes, and check that a kill or a power cut never leaves half an output file, and
  that 1,000 MB of zero bytes among the events take under 50 MB.
