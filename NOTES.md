# Notes

## Open questions about the spec
None.

## Rules that must always hold
1. Missing footage never counts as evidence that a flaw is absent.
2. A print is never placed below one whose copied flaws it demonstrably lacks.
3. Every flaw that contradicts the tree is listed, with the prints involved.
4. If one history of copying could explain the whole list, no flaw is called a contradiction.
5. Every surviving print is in the tree exactly once.
6. A print is never offered as nearest the original for a scene that it doesn't have.
7. Missing footage is never taken as clean in a generation or a rank. If reading one missing finding as copied would put a print below the one on which that flaw is physical, with no new contradiction, its range ends after that one's first generation, and a warning names that one. In a list with no contradictions, a print's generation is never exact if it's missing the spot of a flaw that one print shows and another lacks, and reading that as copied would make it later with no contradiction.
8. A print is never said to maybe belong under one whose copied flaws it demonstrably lacks.
9. With no missing footage, every generation is exact and has no such warning.
10. Taking a suggestion leaves exactly the number of contradictions that it promised.
11. A suggestion changes one finding, never to or from missing, and leaves fewer contradictions than there are now, in the whole film. With up to 20 prints and 250 flaws, every one is listed, however long that takes.
12. After any corrections and undos, the tree, evidence, ranks and contradictions are those that saving and opening the file again would give.
13. Saving changes only the corrected cells. Every other byte stays.
14. Only `w` writes to the file, and only if something is unsaved and the file is as it was last read or saved. A failed save keeps the corrections, and never leaves half a file.
15. Whichever of two compared prints is the marked one, the same flaws are under each name, and the same print is the cleaner.
16. Marking and comparing change nothing in the tree, the ranks, the contradictions or the file.
17. A flaw whose findings are all copied or missing never decides which of two conflicting flaws the tree follows.
18. In a list with no physical flaws, if taking out one row would leave no contradictions, at most one flaw is listed.
19. The evidence gives a reason for every range.

## Other rules
- A copy may lack a *physical* flaw of the print above it, since a reel can be scratched after a copy was made from it.
- A print on which a flaw is physical lacks the copied flaw, so it's never below one that has it copied.
- An empty cell is refused, since it could mean absent or missing. A list with any mistake is refused whole, with its line or column, and exit code 1.
- Findings, print names and scene names ignore case. Two prints can't share a name, but two flaws can.
- In a print's name, "Lost source" and a number means a space and then only digits. So "Lost source 1b" is allowed.
- Cells may be separated by commas, semicolons, tabs or bars, whichever the first row has after "flaw". Empty rows are skipped.
- Scenes are listed in the order in which the file first names them.
- A scene is known only by its listed flaws. A print has the whole scene if none of them is missing there.
- A flaw that's physical on two prints is always a contradiction, and places no print.
- So is a flaw that conflicts with the order in which a print's other flaws say its copies were made.
- Of conflicting flaws that are equally well supported, the earlier in the list wins.
- A flaw that the tree doesn't follow still keeps a print from being placed below another (rule 2).
- No lost source is put between a print and its copy for flaws in footage that the print is missing, unless several of its copies each need one.
- A print's known copies, in README.md's rule for ranges, are those that have one of its physical flaws copied. A flaw that contradicts the tree doesn't count.
- A print may be said to belong under one that's below it in the tree, and that goes for the top print too. Its own copies' ranges still end later than its own.
- A flaw that no print lacks, in the branch that holds both a print and the flaw's origin, widens no range, since it could have come from the head of that branch.
- A "may come from a lost source" warning names one flaw, the one that ends the range latest, and only if nothing else ends it as late.
- A range counts from the first generation of the print that it may belong under, even if that one has a range too.
- The evidence says where a range follows from only if it has no warning of its own, even if part of its range comes from above.
- Prints that are equally near the original share a rank.
- Narrowing to a scene filters the evidence, a comparison, the contradictions and the findings. The tree still comes from the whole film.
- If a row of the tree doesn't fit, a closed branch's count is left out, and then the name is cut short, so that the rank and the mark stay whole.
- A finding is unsaved if it differs from the file as it was last read or saved, however many corrections led to it.
- A corrected cell keeps its quotes and spaces. Only its first letter can be a capital, so "COPIED" becomes "Absent". One that's set back to the finding that it was opened with gets its old spelling back.
- The file has changed if its bytes have, or if it's gone.
- If the disk fails after the new file has taken the old one's place, the old one is put back. If that fails too, the whole corrected file stays, and the next `w` says that it has changed.
- The key that cancels the warning about quitting does nothing else, even if it's `w`.
- Recheck searches only while its page is showing, and lists nothing until it's done. Enter does nothing until then.
- `1` to `4` work whichever side of the Findings page has the focus.
- The tree, the scenes and the contradictions show the keys `u` and `w` only when there's something to undo or save.
- After a correction, the prints that were on show in the tree still are. If a lost source was selected, the selection goes to the lowest one that's above all of its prints, or else to the top.
- A comparison gives its two prints in the order of the file's columns, whichever is marked.
- `m` works whichever side of the tree's page has the focus, and on no other page.
- A marked print that's inside a closed branch stays marked, and is still compared.
