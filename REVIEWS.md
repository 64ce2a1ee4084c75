# Reviews

## 2027-01-07, of commit 4c2488b
Seven bugs, all with text that looks like a tag, and none in pruning, sorting or the sums. Each needs
unusual text. Only 5 and 6 end with exit code 0. All the inputs were synthetic.

### What I tried
- The 24 given cases. They pass.
- 60,000 random events with beams, remnants, several parents and shuffled lines, under three selections,
  with and without `--sort`. Nearest ancestors, order and the exceptions to it all matched my own model.
- 60,000 damaged copies of the examples, each output piped into the program again. None caused a panic.
- About 80 cases by hand: tags in comments, one header inside another, torn events, CRLF and odd options.
- Links, a full disk, a kill, two runs with one output, and an input replaced or emptied while in use.
- Size: 100,000 weights an event, and 200 MB of zero bytes, took about a second. Awkward ancestry takes
  quadratic time, but that's 0.08 s for an event of 5,000 particles, and 7 s for one of 50,000.

### Bugs, worst first
Each input is a sed script. Run it as `sed 'SCRIPT' examples/weights.lhe | tmp/main`.

1. **A header that quotes another file's header and `<init>` block costs the file its own.**
   - Input: `2a <source>\n<header></header>\n<init>\n2212 2212 4000 4000 0 0 0 0 3 1\n1 0 1 1\n</init>\n</source>`,
     which is well-formed XML.
   - Right: the header and the `<init>` block are copied, with exit code 0. NOTES.md says that a `</init>`
     in the header is only text.
   - Seen: the rest of the header, its weights' declarations and the real `<init>` block are dropped. The
     events are written under the quoted block, so with beams of 4000 GeV for 6500 and a cross section of
     1 for 504. The header is never closed. The only warning is one "incomplete" event, with exit code 1,
     as for any failed job.
2. **A comment that ends with `</LesHouchesEvents>` ends the file.**
   - Input: `28a # a whole file ends with </LesHouchesEvents>`.
   - Right: both events are written, with exit code 0. NOTES.md says that a `#` line never closes an event,
     whatever it ends with, and rule 4's limit on comments covers only an event's tags.
   - Seen: the file is refused, with "there's more after </LesHouchesEvents>". With `46a`, which is in the
     last event, that whole event is lost as cut off.
3. **`</event>` in a one-line XML comment costs a whole event, if the comment follows a tag.**
   - Input: `28a <scales muf="173"/> <!-- weights go before </event> -->`, which is well-formed XML.
   - Right: both events are written, as they are when the comment has a line to itself. Rule 4 only lets
     a closing tag count in a comment of several lines.
   - Seen: "3 read, 1 kept", with two incomplete.
4. **A tag that's mentioned in the `<init>` block is taken as a real one.**
   - Input: `17a <![CDATA[\n</init>\n]]>`, which is well-formed XML.
   - Right: the block is copied whole, as NOTES.md says, with exit code 0.
   - Seen: the rest of the block is dropped, and counted as an incomplete event. The output's CDATA section
     never ends, so an XML parser finds none of its events.
   - Likewise, `15a # ends at </init>` drops the block's numbers, and
     `17a # cuts are listed in the <header> block` gets the file refused.
5. **A comment that's left open in the header hides later declarations, if another comment follows them.**
   - Input: both `3,13c <!-- never closed` and `17a <initrwgt><weight id="1"/></initrwgt>\n<!-- a remark -->`.
   - Right: `--no-weights` drops the declaration, as it does without the remark, and `--weight 1` keeps that
     weight. NOTES.md says that such a comment ends with the header.
   - Seen: with `--no-weights`, the output declares a weight that no event has, against rule 10, and the exit
     code is 0. `--weight 1` is refused, since "no weight is declared with the id".
6. **Cutting out a weight can leave an opening tag inside a written event.**
   - Input: `31s/^/<event>/`, with `--weight 1`.
   - Right: that event is left out as malformed, since the cut changes how the rest reads.
   - Seen: it's written with a line that's just `<event>`, and the exit code is 0. A second run on that
     output loses the event.
7. **`<LesHouchesEvents>` in a comment of two lines gets the file refused.**
   - Input: `2a <!-- the root tag is <LesHouchesEvents>\nas usual -->`, which is well-formed XML.
   - Right: it's copied. NOTES.md says that this tag only starts another file outside a comment.
   - Seen: "another file starts here", with exit code 2 and nothing written.

### For the owner to decide
README.md or NOTES.md names each of these gaps. I tried them, and they could hurt a user. The first five
give no warning.
- **Should more extra lines count as naming particles?** `<scales scalup_3_4="30"/>` and an `#aMCatNLO` line
  are copied unchanged while pruning and `--sort` move the particles, so any line numbers in them go wrong.
  As I recall, MadGraph5_aMC@NLO puts line numbers in both. That needs checking on a real file.
- **Should a torn event that a script closed be written?** One that's torn in its last particle's last
  column is written with that shorter number, and without its weights. `<wgt id="1"> +5.` followed by
  `</rwgt>` is written too, though its missing `</wgt>` shows the tear. A run that chooses that weight
  leaves such events out.
- **Should `-o` replace an existing file when the input is a pipe?** `cat a.lhe | lheslim -o a.lhe` replaces
  the original.
- **Should a killed run's `.saving~` file be cleared when it's the input?** Salvaging it with the same `-o`
  deletes it, though its whole events do reach the output.
- **Should huge momenta be refused?** Final px values of 1e30, 500 and -1e30 pass as balanced, with 3 GeV
  coming in.
- **Should an event's tags count in comments?** An event that's commented out is written, and the comment's
  two ends count as incomplete events. `# each record starts with <event>` costs its event.
- **Should a comment be allowed beside a tag?** `<event> <!-- 1 -->` costs its event, as does a comment line
  before the event's header. `</LesHouchesEvents> <!-- done -->` makes a whole file count as cut off.
- **Should an event that can't be sorted change the exit code?** Only the summary shows it. And under
  `--tolerance 0`, a sorted event with energies of 0.3, 0.2 and 0.1 is lost on a second run. These are
  NOTES.md's two open questions.
