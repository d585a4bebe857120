# Notes

## Open questions about the spec
- **May a copy lack a *physical* flaw of the print above it?** Taken as yes, since a reel can be scratched after a copy was made from it. The spec only forbids lacking its *copied* flaws.
- **Does a print on which a flaw is physical "lack" the copied flaw?** Taken as yes. The flaw began there, so that print is never placed below one that has it copied.
- **What does the inspection list look like?** The spec doesn't say. It's a CSV table, which README.md describes.

## Rules that must always hold
1. Missing footage never counts as evidence that a flaw is absent.
2. A print is never placed below one whose copied flaws it demonstrably lacks.
3. Every flaw that contradicts the tree is listed, with the prints involved.
4. If one history of copying could explain the whole list, no flaw is called a contradiction.
5. Every surviving print is in the tree exactly once.
6. A print is never offered as nearest the original for a scene that it doesn't have.

## Other rules
- An empty cell is refused, since it could mean absent or missing. A list with any mistake is refused whole, with its line or column, and exit code 1.
- Findings, print names and scene names ignore case. Two prints can't share a name, but two flaws can.
- Cells may be separated by commas, semicolons, tabs or bars. Empty rows are skipped.
- Scenes are listed in the order in which the file first names them.
- A scene is known only by its listed flaws. A print has the whole scene if none of them is missing there.
- A flaw that's physical on two prints is always a contradiction, and places no print.
- So is a flaw that conflicts with the order in which a print's other flaws say its copies were made.
- Of conflicting flaws that are equally well supported, the earlier in the list wins.
- A flaw that the tree doesn't follow still keeps a print from being placed below another (rule 2).
- No lost source is put between a print and its copy for flaws in footage that the print is missing, unless several of its copies each need one.
- Prints that are equally near the original share a rank.
- Narrowing to a scene filters the evidence and the contradictions. The tree still comes from the whole film.
