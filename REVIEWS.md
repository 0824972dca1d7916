# Reviews

## 2027-01-09, at a579326

Two small bugs. I found no wrong measurement, no lost work and no panic.

### What I tried

All of it was in the built program, on a terminal.

- 6,000 small random sets against a separate model that tries every arrangement, with margins at an
  area's exact distance, gaps of 0, pins and limits. The heading, the spines' pages, pixels and fold
  problems in slices.csv, the contents' page numbers and the search's answer all agreed.
- 400 sets of four to nine volumes, each at most three moves from a known answer. Every one that had a
  problem got an unmarked proposal that was no longer. Also 440 searches on variants of the sample, and
  on sets with tight page limits.
- 900 runs of 200 random keys, with the smallest and largest settings, on screens from 1×1 to 300×90.
  Every warning at once at 80×24, a long proposal, and 5,000 moves in a row.
- Odd titles and numbers, names that look like formulas, and pasted text. A plan.json that's cut short,
  doubled or linked, a folder that's moved or replaced while open, two copies saving, four signals, a
  closed terminal, and a picture.ppm of 1.3 GB.

### Bugs

1. **An Enter that's typed ahead can apply a proposal that was never shown.**
   - Input: 50 volumes titled "V", each with 40 stories of 40 pages, and two more of 60 pages in the
     first. The picture is 3000×9000, the most pages 1,700, and the rest is at the defaults. Press `f`,
     and send Enter 10 to 20 ms after "Searching" is drawn.
   - Right answer: the proposal opens and the plan is unchanged. NOTES.md says "an Enter that was typed
     ahead applies nothing".
   - What it did: in 10 runs of 10, a story moved and the heading said "✓ no problems". The proposal was
     never drawn, and no notice said what had moved. An Esc at that moment closes the proposal at once,
     though it should show what was found.
   - It only happens just before the answer appears: for a few milliseconds with the sample, and at least
     a tenth of a second with 500 volumes of 200 stories. An earlier Enter is ignored, and `u` undoes the
     move.
2. **A dozen unpinned stories can be too many to say "none exists".**
   - Input: the sample's options, but with sections of 8, limits of 343 and 423, a picture 90,000 px high
     and no areas. There are ten volumes titled "V", each with a pinned story of 200 pages. Volume 2 also
     has stories of 126, 115 and 189 pages; 3 has 70 and 182; 5 has 167, 184 and 151; 6 has 95; 9 has 163;
     and 10 has 190 and 137. Press `f`.
   - Right answer: "none exists", as a separate count shows. README.md only warns of running out of time
     "with more than a dozen unpinned stories".
   - What it did: "none found in time", after eight seconds. So did 6 of 80 sets like it, and none of 160
     with nine or ten unpinned stories. The answer isn't false, so it may be README.md that should change.

### For the owner to decide

All but the last are as README.md or NOTES.md says, but each could hurt a designer.

- **Should the areas scale with the picture?** Change the sample's size to 6000×4400, as for a sharper
  scan. The areas keep their old pixels, so they no longer mark their subjects. The Whale gets a ✓ while
  the gap still runs through the real one, and `f` and Enter give "✓ no problems". Nothing warns, since
  the shape is the same.
- **Should a title's length allow for wide letters?** On the sample, 24 W's are said to fit, and 25 i's
  are "1.5 mm too long". So rule 6 in NOTES.md, "A title that's said to fit does fit", only holds for
  letters of average width.
- **Should a save ask before it replaces a report that was edited or linked?** Edits to contents.txt are
  lost, with only "stale reports" as a warning. If slices.csv was a link to the printer's copy, that copy
  keeps its old figures, and the screen says "Saved".
- **Should the line about the selected area mention the fold?** With a margin of 4.5, the list says
  "✗ Ship 2.8 mm from fold" while that line says "whole". With `v` the list is hidden, and the selected
  outline is yellow, so nothing says that this area is one of those near a fold.
- **Should picture.ppm or plan.json be allowed to link out of the set's folder?** Either stops the program
  from starting, with "access is denied" and advice to edit package.stet. README.md doesn't say so, and
  artwork is often kept elsewhere.
