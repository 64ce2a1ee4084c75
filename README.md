# lheslim

Checks the simulated collisions in a Les Houches event file (LHE), and writes them again without
their intermediate particles. Each particle that's left gets its nearest remaining ancestors as
parents, renumbered. An event that was cut off, or fails a check, is left out whole and counted.

Build it with `stet release -o out/lheslim`. Then:

    $ out/lheslim examples/failed-job.lhe -o out/slim.lhe
    line 28: event left out (incomplete): it's cut off
    events: 3 read, 2 kept
      incomplete: 1
      malformed: 0
      broken ancestry: 0
      unbalanced momentum: 0
    particles in kept events: 16 read, 12 kept
    the input is cut off: it has no closing tag

With no file it reads standard input, and with no `-o` it writes standard output. The summary goes to
standard error. So a compressed file goes through a pipe, here keeping its tops and Ws:

    gzip -c examples/failed-job.lhe > out/job.lhe.gz
    gzip -dc out/job.lhe.gz | out/lheslim --keep 6 --keep 24 | gzip > out/slim.lhe.gz

| Option | Meaning |
|-|-|
| `-o`, `--out FILE` | Save to this file, whole or not at all. It can't be the input. |
| `-k`, `--keep TYPE` | Keep intermediate particles of this PDG type, and their antiparticles. Repeatable. |
| `-r`, `--remove TYPE` | Instead, remove only those of this type, and their antiparticles. Repeatable. |
| `--tolerance FRACTION` | How far px, py, pz and energy may each be out of balance, as a fraction of the incoming energy. The default is 0.00001. |
| `--check` | Print the summary, and write no events. |

| Exit code | Meaning |
|-|-|
| 0 | Every event was kept, and the input was complete. |
| 1 | Events were left out, or the input was cut off. The output is still a complete, closed file. |
| 2 | The command line or the input can't be used. |
| 3 | The output couldn't be written. |

It holds one event in memory at a time: a file of 130 MB took 1.5 s and under 15 MB. NOTES.md has
the exact checks, and the two cases in which an unwanted particle stays.

## What's proved
- After pruning, one particle descends from another exactly when it did before, and their order is
  the same. Pruning always ends.
- Pruning keeps every incoming and final particle, and every one that you asked for. Any other can
  only stay if it's one of a particle's several parents, or its event's tags refer to particle lines.
- An event that passes the checks has as many particles as its header says. Every parent exists and
  isn't final, only incoming particles and beams lack one, and nobody is their own ancestor.
- A particle's line is split around its two references without losing a byte. The line that's written
  starts and ends with the same text as it had on either side of them.
- An event that's found to be cut off is left out. One that's left out, for any reason, writes
  nothing and is counted once.

## What's only tested
- Finding the events in a file, and seeing that one is cut off. A test cuts an event at every byte.
- Reading the columns and the status codes, writing the new references, and assembling the lines of
  the output. A script compares 20,000 random events with the originals, digit for digit and
  ancestor for ancestor.
- The momentum check, the rule that incoming particles come only from beams, and that sound events
  pass the checks.
- Seeing that an event's tags refer to its particle lines.
- That the input isn't overwritten, and that a kill or a power cut never leaves half an output file.

All the test files are synthetic. None came from a real generator.
