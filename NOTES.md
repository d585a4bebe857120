# Notes

## Open questions about the spec
- **May a copy lack a *physical* flaw of the print above it?** Taken as yes, since a reel can be scratched after a copy was made from it. The spec only forbids lacking its *copied* flaws.
- **Does a print on which a flaw is physical "lack" the copied flaw?** Taken as yes. The flaw began there, so that print is never placed below one that has it copied.
- **What does the inspection list look like?** The spec doesn't say. It's a CSV table, which README.md describes.

## Rules that must always hold
1. Missing footage never counts as evidence that a flaw is absent.
2. A print is never placed below one whose copied flaws it demonstrably lacks.
3. Every flaw that contradicts the tree is listed, with the prints involved.
4. If one history of copying could explain the whole list, no flaw is called a contradiction.
5. Every surviving print is in the tree exactly once.
6. A print is never offered as nearest the original for a scene that it doesn't have.
