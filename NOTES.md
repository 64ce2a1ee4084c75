# Notes

## Open questions
- **Which format?** SPEC.md names none. Its description fits Les Houches event files (LHE), which
  most generators write, so that's what is read and written.
- **What if an event can't be written without an unwanted particle?** LHE gives a particle's parents
  as one range of lines. If its nearest remaining ancestors wouldn't be on consecutive lines, exact
  ancestry wins: its own parents stay, and the summary counts them.
- **Are parents `3 5` a range or a pair?** They're read as the standard says: lines 3, 4 and 5.
- **What happens to an event that fails a check?** SPEC.md only says that it's checked. It's left out
  and counted, like an incomplete one.

## What must always hold
1. One retained particle descends from another after pruning exactly when it did before.
2. Incoming and final particles are always kept, and so is any other that I asked to keep.
3. A kept particle's numbers are copied digit for digit. Only its parent references change.
4. An incomplete event is left out whole and counted, and never costs me a complete one.
5. No event with broken ancestry or unbalanced momentum is written.
6. My input is never overwritten, and an output file is never left half written.
