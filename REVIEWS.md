# Reviews

## 2027-01-09, at 5830f48
Two bugs, both seen in the built program.

### Bug 1: one flaw outvotes any number that agree, if it's listed first

    flaw,scene,Oslo,Rome,Lima,Kyiv
    Speck,Titles,c,c,a,a
    Hair 1,Quay,c,m,c,a
    Hair 2,Quay,c,m,c,a
    Hair 3,Quay,c,m,c,a
    Hair 4,Quay,c,m,c,a
    Hair 5,Quay,c,m,c,a
    Stain 1,Storm,m,c,a,c
    Stain 2,Storm,m,c,a,c
    Stain 3,Storm,m,c,a,c
    Stain 4,Storm,m,c,a,c
    Stain 5,Storm,m,c,a,c

Oslo and Rome have each lost a scene, and one finding of Speck was misread.

**Right:** Oslo and Lima share a lost source, Rome and Kyiv share another, and Speck is the one contradiction. README.md says that "the tree follows those that more flaws agree with and fewer clash with". No two of these clash. Four others agree with each Hair and each Stain, and none with Speck. By NOTES.md the list's order only decides among flaws that are equally well supported.

**Seen:** Rome is put with Oslo. The five Stains are the contradictions, and Speck isn't listed. For Storm, Kyiv is first, as "generation 1, 5 copied flaws", ahead of Lima, which has no flaws there. Moving Speck's row to the end gives the right tree and the one contradiction.

With 125 Hairs and 125 Stains, Speck still wins, and there are 125 contradictions. That list is too large for Recheck to try everything, and its best suggestion is to change a sound finding, Stain 1 in Lima, which leaves 124.

### Bug 2: one negative and its prints take 15 seconds to open, and Recheck tries nothing
This writes a list of 200 prints and 5,000 flaws. A surviving negative gathered damage while the other 199 were made from it, and at most 250 flaws have a mistake.

    import random
    r = random.Random(1)
    print("flaw,scene", *(f"Print {p}" for p in range(199)), "Negative", sep=",")
    for f in range(5000):
        first = r.randrange(199)
        row = ["m" if (p + f) % 10 == 0 else "c" if p >= first else "a" for p in range(199)]
        if f % 20 == 0: row[r.randrange(199)] = r.choice("ca")
        print(f"Flaw {f},Scene {f % 10}", *row, "p", sep=",")

**Right:** README.md says that a list of this size, with this many mistakes, "opens in under a second", that a correction takes about as long, and that Recheck may have time for few tries or none "on a very deep tree". This tree is one generation deep. Recheck should offer to put a misread finding back.

**Seen,** on four cores: it opens in 15 seconds, with 113 contradictions. A correction freezes the screen for 14 seconds, and so does an undo, during which even Ctrl-C waits. After 12 seconds Recheck says that it tried "0 of them", and has no suggestions. It's the same with no missing footage. Without the mistakes it opens in 0.8 seconds, and lists like test/large.py's open in 0.2.

### For the owner to decide
- **Should the order of the columns decide which print is first for a scene?** With Oslo, Rome and Lima, take Hair (Quay) `p,m,c`, Stain (Quay) `m,p,c` and Oil (Storm) `p,a,a`. Nothing tells whether Oslo or Rome was made from the other. For Storm, Oslo is first ("0 to 2") and the clean Rome second ("1 to 3"). Swap their columns, and Rome is first. Two prints that may each be a copy of the other share a rank if they have no copy in common.
- **Should a generation look exact when it rests on a contradiction's missing spot?** On four prints, take the flaws `ccpm`, `amcm`, `amcc` and `camc`. The third print is "generation 2", with no range, yet it's 3 if its one missing spot is copied. Rule 7 promises this only for lists with no contradictions, and real lists will usually have some.
- **Should a fragment be called the cleaner?** In the sample, Yukon fragment is the cleaner against Wellington on 3 spots out of 19. The screen does say that only shared footage counts. This bears on NOTES.md's open question.

### What was tried, and found sound
- About two million small histories with missing footage, through the study's own code. None had a contradiction or a lost source without a flaw of its own, or broke rule 7. Reversing the rows and repeating one changed no generation. Reversing the columns changed some, only where footage was missing.
- 500 generated files, corrected, undone and saved by keys in the built program, and compared byte for byte with a model. They had every separator, quoted line breaks, odd spaces, empty rows, mixed line endings and byte order marks.
- Files that were cut short, doubled, in other encodings, changed while open, reached through a link, or read from a pipe. Each was saved rightly or refused with a reason. A read-only file couldn't be tried, since the review ran as root.
- 100 runs of 400 random keys and clicks, at sizes from 2 by 2 up. Marking and comparing, scrolling long text, and pasting on the Findings page.
- Bushy lists of 200 prints and 5,000 flaws with a column shifted by a row, with 1% of findings random, and with much footage missing.

## 2027-01-09, a second review, at 383e044
One new bug, seen in the built program. The code hasn't changed since the review above, so its two bugs are still open.

### Bug 3: missing footage counts as absent, and lets a misread flaw outvote sound ones

    flaw,scene,Oslo,Rome,Lima,Kyiv
    Hair 1,Quay,c,a,c,a
    Hair 2,Quay,c,a,c,a
    Speck,Quay,c,c,a,a
    Dust 1,Storm,c,c,m,m
    Dust 2,Storm,c,c,m,m
    Dust 3,Storm,c,c,m,m
    Dust 4,Storm,c,c,m,m

Lima and Kyiv have lost a scene, the Dusts were in the source of all four prints, and one finding of Speck was misread.

**Right:** Oslo and Lima share a lost source, Speck is the one contradiction, and Rome is first for Storm, ahead of Oslo. Two Hairs outvote one Speck. No print is seen to lack a Dust, so the Dusts fit either tree. They side with Speck only if Lima and Kyiv lack them, and SPEC.md says that "missing footage never counts as evidence that a flaw is absent".

**Seen:** Oslo is put with Rome, both Hairs are the contradictions, and Speck isn't listed. Oslo and Rome share first place for Storm, and for Quay, Lima is ahead of the cleaner Rome. No generation has a range. The Hairs lose in the same way if the Dusts' `m`s are `a`s. The tree is right if those are `c`s, or if there are three Dusts or none.

This isn't bug 1, since the Hairs and Speck do clash, and reversing the rows doesn't help. With 100 Dusts, Speck outvotes 10 Hairs. So it does if the Dusts are `m,c,m,m`, in a scene that only Rome has, where they can't link any two prints. Recheck's first suggestion does change Speck.

### More on bug 2
It also slows Recheck on a small list. In its script, put 19 for 199, 250 for 5000 and 25 for 20, and leave out the missing footage. Recheck then takes 17 seconds for 7 contradictions, and 17 again after a suggestion is taken. A list of that shape with a mistake in most rows took 64. README.md says "up to about 4", or 20 for a chain, and a bushy list took 6 here. The owner has said that a small list may take as long as it needs, so this isn't counted as another bug.

### For the owner to decide
- **Should a scrap of one print push another, complete and clean, out of first place?** With Oslo, Rome and Scrap, take Hair (Titles) `c,a,a`, Stain (Storm) `c,a,m` and 20 Scratches (Quay) `a,c,m`. For Quay, Rome is first with "20 copied flaws", and Oslo second with "no flaws". Without Scrap's column, Oslo is first. Scrap has none of Quay, but its missing spot makes Oslo "2 to 3", and the end of a range counts before any number of flaws. That's README.md's rule, yet neither the Scenes page nor Oslo's evidence says why it has a range.

### What was tried, and found sound
- Recheck just past the size at which it tries everything, on 1,868 generated lists whose contradictions came from one misread finding. They had 8 to 30 prints and 60 to 400 flaws. The first suggestion always left 0.
- About 7,000 lists with one misread finding and no surviving source, where one contradiction is the most that's needed. None had more unless footage was missing, and then 8 had two, so bugs 1 and 3 seem rare in random lists.
- Opening and browsing 200 prints and 5,000 flaws with no mistakes, in 36 mixes of flat and bushy trees, with 10% to 90% of the footage missing. Each opened in a second or less. Lists of 10 prints and 50,000 flaws, and of 2,000 prints and 200 flaws, took about a second.
- Two sittings saving one file at the same time, a save that hits a limit on file size and is then repeated, and a hangup or SIGTERM with unsaved corrections. No file was harmed, and a refused save kept its corrections.
- File names that are very long, aren't UTF-8 or hold an escape. Stray quotes and bare CRs, which are refused with a reason.
- Every page on 80 columns by 24 rows with long names, Japanese names and a print called "Common source". Enter, and the keys that correct, with the focus on the right.
