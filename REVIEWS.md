# Reviews

## 2027-01-09, at 5830f48
Two bugs, both seen in the built program.

### Bug 1: one flaw outvotes any number that agree, if it's listed first

    flaw,scene,Oslo,Rome,Lima,Kyiv
    Speck,Titles,c,c,a,a
    Hair 1,Quay,c,m,c,a
    Hair 2,Quay,c,m,c,a
    Hair 3,Quay,c,m,c,a
    Hair 4,Quay,c,m,c,a
    Hair 5,Quay,c,m,c,a
    Stain 1,Storm,m,c,a,c
    Stain 2,Storm,m,c,a,c
    Stain 3,Storm,m,c,a,c
    Stain 4,Storm,m,c,a,c
    Stain 5,Storm,m,c,a,c

Oslo and Rome have each lost a scene, and one finding of Speck was misread.

**Right:** Oslo and Lima share a lost source, Rome and Kyiv share another, and Speck is the one contradiction. README.md says that "the tree follows those that more flaws agree with and fewer clash with". No two of these clash. Four others agree with each Hair and each Stain, and none with Speck. By NOTES.md the list's order only decides among flaws that are equally well supported.

**Seen:** Rome is put with Oslo. The five Stains are the contradictions, and Speck isn't listed. For Storm, Kyiv is first, as "generation 1, 5 copied flaws", ahead of Lima, which has no flaws there. Moving Speck's row to the end gives the right tree and the one contradiction.

With 125 Hairs and 125 Stains, Speck still wins, and there are 125 contradictions. That list is too large for Recheck to try everything, and its best suggestion is to change a sound finding, Stain 1 in Lima, which leaves 124.

### Bug 2: one negative and its prints take 15 seconds to open, and Recheck tries nothing
This writes a list of 200 prints and 5,000 flaws. A surviving negative gathered damage while the other 199 were made from it, and at most 250 flaws have a mistake.

    import random
    r = random.Random(1)
    print("flaw,scene", *(f"Print {p}" for p in range(199)), "Negative", sep=",")
    for f in range(5000):
        first = r.randrange(199)
        row = ["m" if (p + f) % 10 == 0 else "c" if p >= first else "a" for p in range(199)]
        if f % 20 == 0: row[r.randrange(199)] = r.choice("ca")
        print(f"Flaw {f},Scene {f % 10}", *row, "p", sep=",")

**Right:** README.md says that a list of this size, with this many mistakes, "opens in under a second", that a correction takes about as long, and that Recheck may have time for few tries or none "on a very deep tree". This tree is one generation deep. Recheck should offer to put a misread finding back.

**Seen,** on four cores: it opens in 15 seconds, with 113 contradictions. A correction freezes the screen for 14 seconds, and so does an undo, during which even Ctrl-C waits. After 12 seconds Recheck says that it tried "0 of them", and has no suggestions. It's the same with no missing footage. Without the mistakes it opens in 0.8 seconds, and lists like test/large.py's open in 0.2.

### For the owner to decide
- **Should the order of the columns decide which print is first for a scene?** With Oslo, Rome and Lima, take Hair (Quay) `p,m,c`, Stain (Quay) `m,p,c` and Oil (Storm) `p,a,a`. Nothing tells whether Oslo or Rome was made from the other. For Storm, Oslo is first ("0 to 2") and the clean Rome second ("1 to 3"). Swap their columns, and Rome is first. Two prints that may each be a copy of the other share a rank if they have no copy in common.
- **Should a generation look exact when it rests on a contradiction's missing spot?** On four prints, take the flaws `ccpm`, `amcm`, `amcc` and `camc`. The third print is "generation 2", with no range, yet it's 3 if its one missing spot is copied. Rule 7 promises this only for lists with no contradictions, and real lists will usually have some.
- **Should a fragment be called the cleaner?** In the sample, Yukon fragment is the cleaner against Wellington on 3 spots out of 19. The screen does say that only shared footage counts. This bears on NOTES.md's open question.

### What was tried, and found sound
- About two million small histories with missing footage, through the study's own code. None had a contradiction or a lost source without a flaw of its own, or broke rule 7. Reversing the rows and repeating one changed no generation. Reversing the columns changed some, only where footage was missing.
- 500 generated files, corrected, undone and saved by keys in the built program, and compared byte for byte with a model. They had every separator, quoted line breaks, odd spaces, empty rows, mixed line endings and byte order marks.
- Files that were cut short, doubled, in other encodings, changed while open, reached through a link, or read from a pipe. Each was saved rightly or refused with a reason. A read-only file couldn't be tried, since the review ran as root.
- 100 runs of 400 random keys and clicks, at sizes from 2 by 2 up. Marking and comparing, scrolling long text, and pasting on the Findings page.
- Bushy lists of 200 prints and 5,000 flaws with a column shifted by a row, with 1% of findings random, and with much footage missing.
