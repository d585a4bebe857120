# Notes

## Rules that must always hold
1. Missing footage never counts as evidence that a flaw is absent. So a flaw whose findings are all copied or missing never decides which of two conflicting flaws the tree follows.
2. A print is never placed below one whose copied flaws it demonstrably lacks, or said to maybe belong under it.
3. Every flaw that contradicts the tree is listed, with the prints involved.
4. If one history of copying could explain the whole list, no flaw is called a contradiction.
5. In a list with no physical flaws, if taking out one row would leave no contradictions, at most one flaw is listed.
6. Every surviving print is in the tree exactly once.
7. A print is never offered as nearest the original for a scene that it doesn't have.
8. Missing footage is never taken as clean in a generation or a rank.
   - If reading one missing finding as copied would put a print below the one on which that flaw is physical, with no new contradiction, its range ends after that one's first generation, and a warning names that one.
   - In a list with no contradictions, a print's generation is never exact if it's missing the spot of a flaw that one print shows and another lacks, and reading that as copied would make it later with no contradiction.
9. The evidence gives a reason for every range. With no missing footage, there are no ranges, and no warnings about where a print may belong.
10. A suggestion changes one finding, never to or from missing. Taking it leaves exactly the number of contradictions that it promised, which is fewer than the whole film has now. With up to 20 prints and 250 flaws, every one is listed, however long that takes.
11. After any corrections and undos, the tree, evidence, ranks and contradictions are those that saving and opening the file again would give.
12. Only `w` writes to the file, and only if something is unsaved and the file is as it was last read or saved. It changes the corrected cells and no other byte. A failed save keeps the corrections, and never leaves half a file.
13. Whichever of two compared prints is marked, the same flaws are under each name, and the same print is the cleaner. Marking and comparing change nothing in the tree, the ranks, the contradictions or the file.

## Other rules
These are the ones that neither SPEC.md nor README.md gives.

### Reading the list
- A list with any mistake is refused whole, with its line or column, and exit code 1. An empty cell is a mistake, since it could mean absent or missing.
- Cells may be separated by commas, semicolons, tabs or bars, whichever the first row has after "flaw". Empty rows are skipped.
- Findings, print names and scene names ignore case. Two flaws can share a name.
- In a print's name, "Lost source" and a number means a space and then only digits. So "Lost source 1b" is allowed.

### The tree and its ranges
- A flaw is always a contradiction, and places no print, if it's physical on two prints, or if it conflicts with the order in which a print's other flaws say its copies were made.
- No lost source is put between a print and its copy for flaws in footage that the print is missing, unless several of its copies each need one.
- A print may be said to belong under one that's below it in the tree, and that goes for the top print too. Its own copies' ranges still end later than its own.
- A range counts from the first generation of the print that it may belong under, even if that one has a range too.
- A flaw that no print lacks, in the branch that holds both a print and the flaw's origin, widens no range, since it could have come from the head of that branch.
- A "may come from a lost source" warning names one flaw, the one that ends the range latest, and only if nothing else ends it as late.
- A range with a warning of its own doesn't say what it follows from, even if part of it comes from above.

### The screen
- Scenes are listed in the order in which the file first names them.
- If a row of the tree doesn't fit, a closed branch's count is left out, and then the name is cut short, so that the rank and the mark stay whole.
- A comparison gives its two prints in the order of the file's columns. The marked one is compared even if it's inside a closed branch.
- `m` works only on the tree's page, and `1` to `4` only on the Findings page, whichever side has the focus.
- Recheck searches only while its page is showing. Until it's done, it lists nothing and Enter does nothing.
- The tree, the scenes and the contradictions show the keys `u` and `w` only when there's something to undo or save.
- After a correction, the prints that were on show in the tree still are. If a lost source was selected, the selection goes to the lowest one that's above all of its prints, or else to the top.
- The key that cancels the warning about quitting does nothing else, even if it's `w`.

### Saving
- A finding is unsaved if it differs from the file as it was last read or saved, however many corrections led to it.
- A corrected cell keeps its quotes and spaces. Only its first letter can be a capital, so "COPIED" becomes "Absent". One that's set back to the finding that it was opened with gets its old spelling back.
- The file has changed if its bytes have, or if it's gone.
- If the disk fails after the new file has taken the old one's place, the old one is put back. If that fails too, the whole corrected file stays, and the next `w` says that it has changed.
