# Reviews

## 2027-01-07, of commit 4c2488b
Seven bugs, all with text that looks like a tag, and none in pruning, sorting or the sums. Each needs
unusual text. Only 5 and 6 end with exit code 0. All the inputs were synthetic.

### What I tried
- The 24 given cases. They pass.
- 60,000 random events with beams, remnants, several parents and shuffled lines, under three selections,
  with and without `--sort`. Nearest ancestors, order and the exceptions to it all matched my own model.
- 60,000 damaged copies of the examples, each output piped into the program again. None caused a panic.
- About 80 cases by hand: tags in comments, one header inside another, torn events, CRLF and odd options.
- Links, a full disk, a kill, two runs with one output, and an input replaced or emptied while in use.
- Size: 100,000 weights an event, and 200 MB of zero bytes, took about a second. Awkward ancestry takes
  quadratic time, but that's 0.08 s for an event of 5,000 particles, and 7 s for one of 50,000.

### Bugs, worst first
Each input is a sed script. Run it as `sed 'SCRIPT' examples/weights.lhe | tmp/main`.

1. **A header that quotes another file's header and `<init>` block costs the file its own.**
   - Input: `2a <source>\n<header></header>\n<init>\n2212 2212 4000 4000 0 0 0 0 3 1\n1 0 1 1\n</init>\n</source>`,
     which is well-formed XML.
   - Right: the header and the `<init>` block are copied, with exit code 0. NOTES.md says that a `</init>`
     in the header is only text.
   - Seen: the rest of the header, its weights' declarations and the real `<init>` block are dropped. The
     events are written under the quoted block, so with beams of 4000 GeV for 6500 and a cross section of
     1 for 504. The header is never closed. The only warning is one "incomplete" event, with exit code 1,
     as for any failed job.
2. **A comment that ends with `</LesHouchesEvents>` ends the file.**
   - Input: `28a # a whole file ends with </LesHouchesEvents>`.
   - Right: both events are written, with exit code 0. NOTES.md says that a `#` line never closes an event,
     whatever it ends with, and rule 4's limit on comments covers only an event's tags.
   - Seen: the file is refused, with "there's more after </LesHouchesEvents>". With `46a`, which is in the
     last event, that whole event is lost as cut off.
3. **`</event>` in a one-line XML comment costs a whole event, if the comment follows a tag.**
   - Input: `28a <scales muf="173"/> <!-- weights go before </event> -->`, which is well-formed XML.
   - Right: both events are written, as they are when the comment has a line to itself. Rule 4 only lets
     a closing tag count in a comment of several lines.
   - Seen: "3 read, 1 kept", with two incomplete.
4. **A tag that's mentioned in the `<init>` block is taken as a real one.**
   - Input: `17a <![CDATA[\n</init>\n]]>`, which is well-formed XML.
   - Right: the block is copied whole, as NOTES.md says, with exit code 0.
   - Seen: the rest of the block is dropped, and counted as an incomplete event. The output's CDATA section
     never ends, so an XML parser finds none of its events.
   - Likewise, `15a # ends at </init>` drops the block's numbers, and
     `17a # cuts are listed in the <header> block` gets the file refused.
5. **A comment that's left open in the header hides later declarations, if another comment follows them.**
   - Input: both `3,13c <!-- never closed` and `17a <initrwgt><weight id="1"/></initrwgt>\n<!-- a remark -->`.
   - Right: `--no-weights` drops the declaration, as it does without the remark, and `--weight 1` keeps that
     weight. NOTES.md says that such a comment ends with the header.
   - Seen: with `--no-weights`, the output declares a weight that no event has, against rule 10, and the exit
     code is 0. `--weight 1` is refused, since "no weight is declared with the id".
6. **Cutting out a weight can leave an opening tag inside a written event.**
   - Input: `31s/^/<event>/`, with `--weight 1`.
   - Right: that event is left out as malformed, since the cut changes how the rest reads.
   - Seen: it's written with a line that's just `<event>`, and the exit code is 0. A second run on that
     output loses the event.
7. **`<LesHouchesEvents>` in a comment of two lines gets the file refused.**
   - Input: `2a <!-- the root tag is <LesHouchesEvents>\nas usual -->`, which is well-formed XML.
   - Right: it's copied. NOTES.md says that this tag only starts another file outside a comment.
   - Seen: "another file starts here", with exit code 2 and nothing written.

### For the owner to decide
README.md or NOTES.md names each of these gaps. I tried them, and they could hurt a user. The first five
give no warning.
- **Should more extra lines count as naming particles?** `<scales scalup_3_4="30"/>` and an `#aMCatNLO` line
  are copied unchanged while pruning and `--sort` move the particles, so any line numbers in them go wrong.
  As I recall, MadGraph5_aMC@NLO puts line numbers in both. That needs checking on a real file.
- **Should a torn event that a script closed be written?** One that's torn in its last particle's last
  column is written with that shorter number, and without its weights. `<wgt id="1"> +5.` followed by
  `</rwgt>` is written too, though its missing `</wgt>` shows the tear. A run that chooses that weight
  leaves such events out.
- **Should `-o` replace an existing file when the input is a pipe?** `cat a.lhe | lheslim -o a.lhe` replaces
  the original.
- **Should a killed run's `.saving~` file be cleared when it's the input?** Salvaging it with the same `-o`
  deletes it, though its whole events do reach the output.
- **Should huge momenta be refused?** Final px values of 1e30, 500 and -1e30 pass as balanced, with 3 GeV
  coming in.
- **Should an event's tags count in comments?** An event that's commented out is written, and the comment's
  two ends count as incomplete events. `# each record starts with <event>` costs its event.
- **Should a comment be allowed beside a tag?** `<event> <!-- 1 -->` costs its event, as does a comment line
  before the event's header. `</LesHouchesEvents> <!-- done -->` makes a whole file count as cut off.
- **Should an event that can't be sorted change the exit code?** Only the summary shows it. And under
  `--tolerance 0`, a sorted event with energies of 0.3, 0.2 and 0.1 is lost on a second run. These are
  NOTES.md's two open questions.

## 2027-01-07, of commit e9b22ee
A second look at the same code, so the seven bugs above are still open. Here are eight more. The first three
come from damage that a failed job could leave, and the rest need unusual text. Only 2 and 4 end with exit
code 0. All the inputs were synthetic.

### What I tried
- 10,000 well-formed files with weights, in odd layouts: tags over several lines, decoy attributes, odd ids,
  comments, CDATA and CRLF. An XML parser found just the chosen declarations and values in every output.
- An event torn at each byte and followed by more events, 20,808 files in all. They had four kinds of comment
  before each event or none, and a log line, a line break, zeros or nothing after the tear. No whole event
  was lost and no torn one was kept, but they found bug 2.
- About 70 cases by hand: tags that share a line, text that reads as a particle, and a byte-order mark.
- About 50 command lines: odd numbers and names, closed or full standard streams, and `-o` to a device, a
  pipe or a dangling link. Also eight signals, a file size limit, and pipes that stall for over two minutes.
  I found nothing wrong.
- Size: zero-filled files of up to 1 GB (bug 3). Ancestry that's built to be slow took 1.4 s for an event of
  4,800 particles, and no time to speak of for one of 480.

### Bugs, worst first
Run a sed script as above: `sed 'SCRIPT' examples/weights.lhe | tmp/main`.

1. **A restarted job's events are written twice, if its opening tag is lost.**
   - Input: `f=examples/failed-job.lhe; (cat $f; head -c 40 /dev/zero; tail -c +41 $f) | tmp/main`. The job
     began again, and its first 40 bytes never reached the disk. Its numbers and `</init>` are still there.
   - Right: the file is refused, with exit code 2. Rule 4 and README.md say so of a file that a restarted job
     began again, since it may repeat events.
   - Seen: "6 read, 4 kept", which is each of the two events twice. The exit code is 1 and the only warnings
     are of cut-off text, as for any failed job.
   - Likewise for two files that are joined without the tags between them, which NOTES.md says are refused:
     `f=examples/weights.lhe; (sed '$d' $f; sed '1d;s/6.5e+03/4.0e+03/g' $f) | tmp/main`. The second's whole
     header and `<init>` block count as one incomplete event, and its events are written under the first's
     beams, of 6500 GeV for 4000.
2. **A torn event or stray text between two XML comments is copied, and isn't counted.**
   - Input: `37s/^/<!-- event 2 --><even<!-- event 2 -->/`. The job writes a comment before each opening tag,
     died in that tag, and carried on.
   - Right: the torn tag is left out and counted as incomplete, with exit code 1, as it is if either comment is
     missing. SPEC.md says that an incomplete event is excluded whole and counted.
   - Seen: "2 read, 2 kept", with exit code 0. The torn tag is in the output, which an XML parser refuses.
   - Likewise, `36a <!-- event 2 -->Segmentation fault\n<!-- event 3 -->` copies the message, though NOTES.md
     counts stray text as an incomplete event. And `37s/.*/<!-- event 2 --><eve/;54s/.*/<!-- event 3 -->/`
     copies all the lines of an event that lost both tags, unchecked, with "1 read, 1 kept" and exit code 0.
3. **A stretch of zero bytes takes twice its size in memory.**
   - Input: `cp examples/failed-job.lhe z.lhe; truncate -s 1000M z.lhe; tmp/main z.lhe`, as when a file's
     space was reserved and its job or its transfer died.
   - Right: a few MB. README.md says that it holds one event at a time, and took under 15 MB for 130 MB.
   - Seen: the right answer, but with a peak of 2,000 MB. It's 200 MB for a file of 100 MB, and the same
     goes for zeros after the closing tag. A grid job with a memory limit could be killed for that.
4. **A `pos` attribute isn't seen if its `=` is on the next line.**
   - Input: `28a <scale pos\n="7">30</scale>`, which is well-formed XML.
   - Right: the event is written unpruned and unsorted, and the summary counts it, as with `pos="7"`. NOTES.md
     says so of any event with that attribute.
   - Seen: it's pruned to six particles, and sorted too under `--sort`. The tag still names line 7, and the
     exit code is 0.
5. **Thirteen numbers in a comment of several lines cost a sound event.**
   - Input: `28a <!-- was:\n22 1 1 2 0 0 0. 0. 0. 0. 0. 0. 9.\n-->`, a particle that's been commented out.
   - Right: both events are written, as they are when the comment is on one line. The event has just the eight
     particles that its header says, and NOTES.md says that comments are copied.
   - Seen: it's left out as malformed, since "it has more than its 8 particles".
   - Likewise in a CDATA section, or in another tag: `28a <grid>\n1 2 3 4 5 6 7 8 9 10 11 12 13\n</grid>`.
6. **A `</init>` with text on both sides gets a whole file refused.**
   - Input: `18s/.*/<generator>x<\/generator><\/init> <!-- done -->/`, which is well-formed XML.
   - Right: exit code 0, as with either side's text alone. NOTES.md says that the preamble is whole at the `>`
     of `</init>`, whatever follows on the line.
   - Seen: "the file is cut off before the end of its <init> block", with exit code 2 and nothing written.
7. **So does an opening tag that's between the XML declaration and another tag or a comment.**
   - Input: `1{N;s/\n//;s/^/<?xml version="1.0"?>/}`, which starts the file with
     `<?xml version="1.0"?><LesHouchesEvents version="3.0"><header>`, and is well-formed XML.
   - Right: exit code 0, as with either neighbor alone. None of NOTES.md's reasons to refuse a file applies.
   - Seen: "this isn't a Les Houches event file, or it's compressed", with exit code 2. A first line of
     `<!DOCTYPE LesHouchesEvents>` gets the same.
8. **An apostrophe in a processing instruction costs a whole event.**
   - Input: `28a <?note it's LO?>`, which is well-formed XML.
   - Right: both events are written, as they are without the apostrophe. Nothing in the event is left open.
   - Seen: it's left out as incomplete, since "it ends inside a block of weights, a tag or a comment".

### For the owner to decide
These follow from NOTES.md's rules, and aren't in the list above. Each ends with exit code 0 and no warning.
- **Should a plain run check an event's weights against the declarations?** `33,47d` loses the lines from one
  event's weights to the next's, with no zeros to show it. One event is written, with three ids twice and five
  weights of the lost event, and nothing is counted. Only choosing one of those ids would catch it. With
  `33,50d` no id repeats, so no check could.
- **Should the `<init>` block be checked?** With `16,17d` it has no numbers, and with `15,17d` it's just a
  `</init>`. Both pass as clean, even under `--check`, though the beams and the cross section are gone.
- **Should a chosen weight have to be a number?** `30s/+5.6120e+02/NaN/` is written under `--weight 1`, and so
  is a `<wgt>` with no value at all. A `NaN` as the event's own weight makes it malformed.
- **Should `--no-weights` drop an event's `<weight>` tags?** With `29,35c <weight name="1">1.0</weight>` the tag
  stays and its declaration goes, though README.md says that the option drops them all.
