# Notes

## Open questions about the spec
- Should the program point to the one finding that's behind many contradictions? By rule 2, a single false "copied" on a print bars its real copies from being below it, so each flaw that they have from it is listed too. In test/large.py, 250 such mistakes give 1,230 contradictions. Today they're all listed alike, and a barred print's explanation names the flaw that bars it, though that flaw may not be listed itself.
- Should a range be a sure bound? Today it weighs one missing spot at a time in the tree that was found, so it can end too early. With the four flaws `map`, `cpm`, `ccc` and `cma` on three prints, the first is "2 to 3", yet it's 4 if its one missing spot is copied. A sure bound would be wider, and on lists with scenes missing from most prints, nearly every print has a range already.

## Rules that must always hold
1. Missing footage never counts as evidence that a flaw is absent.
2. A print is never placed below one whose copied flaws it demonstrably lacks.
3. Every flaw that contradicts the tree is listed, with the prints involved.
4. If one history of copying could explain the whole list, no flaw is called a contradiction.
5. Every surviving print is in the tree exactly once.
6. A print is never offered as nearest the original for a scene that it doesn't have.
7. Missing footage is never taken as clean in a generation or a rank. If reading one missing finding as copied would put a print below the one on which that flaw is physical, with no new contradiction, its range ends after that one's first generation, and a warning names that one. In a list with no contradictions, a print's generation is never exact if it's missing the spot of a flaw that one print shows and another lacks, and reading that as copied would make it later with no contradiction.
8. A print is never said to maybe belong under one whose copied flaws it demonstrably lacks.
9. With no missing footage, every generation is exact and has no such warning.

## Other rules
- A copy may lack a *physical* flaw of the print above it, since a reel can be scratched after a copy was made from it.
- A print on which a flaw is physical lacks the copied flaw, so it's never below one that has it copied.
- An empty cell is refused, since it could mean absent or missing. A list with any mistake is refused whole, with its line or column, and exit code 1.
- Findings, print names and scene names ignore case. Two prints can't share a name, but two flaws can.
- Cells may be separated by commas, semicolons, tabs or bars, whichever the first row has after "flaw". Empty rows are skipped.
- Scenes are listed in the order in which the file first names them.
- A scene is known only by its listed flaws. A print has the whole scene if none of them is missing there.
- A flaw that's physical on two prints is always a contradiction, and places no print.
- So is a flaw that conflicts with the order in which a print's other flaws say its copies were made.
- Of conflicting flaws that are equally well supported, the earlier in the list wins.
- A flaw that the tree doesn't follow still keeps a print from being placed below another (rule 2).
- No lost source is put between a print and its copy for flaws in footage that the print is missing, unless several of its copies each need one.
- A print's known copies, in README.md's rule for ranges, are those that have one of its physical flaws copied. A flaw that contradicts the tree doesn't count.
- A print may be said to belong under one that's below it in the tree, and that goes for the top print too. Its own copies' ranges still end later than its own.
- A flaw that no print lacks, in the branch that holds both a print and the flaw's origin, widens no range, since it could have come from the head of that branch.
- A "may come from a lost source" warning names one flaw, the one that ends the range latest, and only if nothing else ends it as late.
- A range counts from the first generation of the print that it may belong under, even if that one has a range too.
- Prints that are equally near the original share a rank.
- Narrowing to a scene filters the evidence and the contradictions. The tree still comes from the whole film.
- If a row of the tree doesn't fit, a closed branch's count is left out, and then the name is cut short, so that the rank stays whole.
