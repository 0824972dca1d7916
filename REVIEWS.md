# Reviews

## 2027-01-09, at a579326

Two small bugs. I found no wrong measurement, no lost work and no panic.

### What I tried

All of it was in the built program, on a terminal.

- 6,000 small random sets against a separate model that tries every arrangement, with margins at an
  area's exact distance, gaps of 0, pins and limits. The heading, the spines' pages, pixels and fold
  problems in slices.csv, the contents' page numbers and the search's answer all agreed.
- 400 sets of four to nine volumes, each at most three moves from a known answer. Every one that had a
  problem got an unmarked proposal that was no longer. Also 440 searches on variants of the sample, and
  on sets with tight page limits.
- 900 runs of 200 random keys, with the smallest and largest settings, on screens from 1×1 to 300×90.
  Every warning at once at 80×24, a long proposal, and 5,000 moves in a row.
- Odd titles and numbers, names that look like formulas, and pasted text. A plan.json that's cut short,
  doubled or linked, a folder that's moved or replaced while open, two copies saving, four signals, a
  closed terminal, and a picture.ppm of 1.3 GB.

### Bugs

1. **An Enter that's typed ahead can apply a proposal that was never shown.**
   - Input: 50 volumes titled "V", each with 40 stories of 40 pages, and two more of 60 pages in the
     first. The picture is 3000×9000, the most pages 1,700, and the rest is at the defaults. Press `f`,
     and send Enter 10 to 20 ms after "Searching" is drawn.
   - Right answer: the proposal opens and the plan is unchanged. NOTES.md says "an Enter that was typed
     ahead applies nothing".
   - What it did: in 10 runs of 10, a story moved and the heading said "✓ no problems". The proposal was
     never drawn, and no notice said what had moved. An Esc at that moment closes the proposal at once,
     though it should show what was found.
   - It only happens just before the answer appears: for a few milliseconds with the sample, and at least
     a tenth of a second with 500 volumes of 200 stories. An earlier Enter is ignored, and `u` undoes the
     move.
2. **A dozen unpinned stories can be too many to say "none exists".**
   - Input: the sample's options, but with sections of 8, limits of 343 and 423, a picture 90,000 px high
     and no areas. There are ten volumes titled "V", each with a pinned story of 200 pages. Volume 2 also
     has stories of 126, 115 and 189 pages; 3 has 70 and 182; 5 has 167, 184 and 151; 6 has 95; 9 has 163;
     and 10 has 190 and 137. Press `f`.
   - Right answer: "none exists", as a separate count shows. README.md only warns of running out of time
     "with more than a dozen unpinned stories".
   - What it did: "none found in time", after eight seconds. So did 6 of 80 sets like it, and none of 160
     with nine or ten unpinned stories. The answer isn't false, so it may be README.md that should change.

### For the owner to decide

All but the last are as README.md or NOTES.md says, but each could hurt a designer.

- **Should the areas scale with the picture?** Change the sample's size to 6000×4400, as for a sharper
  scan. The areas keep their old pixels, so they no longer mark their subjects. The Whale gets a ✓ while
  the gap still runs through the real one, and `f` and Enter give "✓ no problems". Nothing warns, since
  the shape is the same.
- **Should a title's length allow for wide letters?** On the sample, 24 W's are said to fit, and 25 i's
  are "1.5 mm too long". So rule 6 in NOTES.md, "A title that's said to fit does fit", only holds for
  letters of average width.
- **Should a save ask before it replaces a report that was edited or linked?** Edits to contents.txt are
  lost, with only "stale reports" as a warning. If slices.csv was a link to the printer's copy, that copy
  keeps its old figures, and the screen says "Saved".
- **Should the line about the selected area mention the fold?** With a margin of 4.5, the list says
  "✗ Ship 2.8 mm from fold" while that line says "whole". With `v` the list is hidden, and the selected
  outline is yellow, so nothing says that this area is one of those near a fold.
- **Should picture.ppm or plan.json be allowed to link out of the set's folder?** Either stops the program
  from starting, with "access is denied" and advice to edit package.stet. README.md doesn't say so, and
  artwork is often kept elsewhere.

## 2027-01-09, at c647514

Three more bugs. The first loses work, but only on a terminal that has stopped responding. I found no wrong
measurement, no wrong proposal and no panic. The code hasn't changed since the review above.

### What I tried

All of it was in the built program, on a terminal, where the review above hadn't looked.

- 930 searches on sets of two to six volumes of up to 30 stories each, too large to try every arrangement.
  A separate model tried all those of the first few moves, and confirmed 893 proposals as the best, ties
  included. It couldn't reach the 6 longest, and contradicted none of 29 "none exists". Two ran out of time.
- README.md's figures for ten volumes of twelve stories, on 50 sets, and sets of up to 5,000 poems. A search
  with a key held down, the wheel turning, the window being resized, or a screen of 500×140.
- Ctrl-Z followed by `fg`, `bg`, `kill`, `exit` or closing the terminal, a save that waits for the lock, and
  a limit on a file's size. None of those lost any work. Then a terminal that has stopped taking output.
- Forms typed ahead one after another, the mouse, other terminals' key codes, proposals with long titles,
  and titles in Persian, Hindi, Thai and Korean, or with emoji and soft hyphens.
- Thirty ways to name the folder, a plan.json that was edited by hand, other programs' PPM headers, a
  picture.ppm that's replaced while open, and doing what the notice about rescued work says.

### Bugs

1. **A signal loses unsaved work if the terminal has stopped taking output.**
   - Input: the sample, at 80×24 on a pseudo-terminal. Press `L`. Then stop reading the program's output, as
     a frozen window or a hung connection would, press `v` once, and send SIGTERM. Or pause the output with
     `tcflow(TCOOFF)`, and send the signal with no further key.
   - Right answer: the plan is in unsaved-1.json. NOTES.md says that a signal keeps unsaved changes, and its
     rule 7 that work is never lost. It allows five seconds for that, and the disk was free throughout.
   - What it did: in every run it died by the signal after 10 to 12 seconds, with no rescue and no message.
     SIGHUP, SIGINT and SIGQUIT did the same. Killing the program is what a designer would try next when its
     window freezes.
   - The work is kept if the terminal recovers three seconds after the signal, but not seven. It's also kept
     if the frozen terminal is closed instead. Ctrl-C waits for the terminal, and then keeps it.
2. **A story that's too long for any book can get "none found in time".**
   - Input: five volumes titled "V". The third has one story of 700 pages, and each of the others has five, of
     40, 50, 60, 70 and 80 pages. The picture is 3000×9000, with five areas of 520×100 at top 8000 and left 40,
     640, 1240, 1840 and 2440. The rest is at the defaults. Press `f`.
   - Right answer: "none exists", soon, as README.md promises when "a story is too long for any book". A
     separate count shows that a book of more than 432 pages always leaves an area cut here.
   - What it did: "none found in time", after eight seconds. With that story pinned, or a most of 688 pages,
     it says "none exists" at once. The answer isn't false, so it may be README.md that should change.
3. **The warning about picture.ppm's shape doesn't follow the file.**
   - Input: open the sample, replace picture.ppm with one of 30×30, and press some keys, Ctrl-L and `s`. Then
     start again, put the first picture back, and press the same keys.
   - Right answer: a warning the first time, and none the second. NOTES.md says that the screen warns "for as
     long as picture.ppm and the options disagree in shape", and exporting it again is how she'd mend that.
   - What it did: no warning the first time, and the second it still said "picture.ppm is 30×30". The preview
     only changes at a restart too, and neither README.md nor NOTES.md says that one is needed.

### For the owner to decide

- **Should the notice about rescued work say to quit first, and whether that work is older?** It says to rename
  unsaved-1.json to plan.json. Do that while the program is open, and the screen keeps the old plan. Then `s` says
  that "someone else" changed plan.json, and Ctrl-O destroys the only copy of the rescued work. The notice is also
  the same after later work has been saved, when the rename would replace that work.
- **Should a title that runs across a protected area be flagged?** NOTES.md says that it isn't. With `v`, the
  sample's titles run through the Ship and the Lighthouse, which both have a ✓. The outlines also replace letters,
  with no ellipsis, so at 80×24 "Harbour Lights" reads "Ha─bour Lights".
- **Should slices.csv put an apostrophe before a title such as "1914-1918"?** It's written as `'1914-1918`, so
  that a spreadsheet won't take it for a date or a sum, but the printer sees that. Neither README.md nor NOTES.md
  mentions it.
- **Should the shelf scroll to the selected area?** With the sample's volumes three times over, at 80×24, select
  the Lighthouse. The shelf still shows volumes 1 to 10, without that area or its ✗, and no arrow says there's more.
- **Should a proposal tell apart stories with one title?** With two called "Fragment" in volume 4, of 43 and 25
  pages, it only says "Fragment from 4 to 1".
- **Should picture.ppm's header be read more loosely?** If its lines end in CR LF, red is drawn as green, with no
  warning. A comment straight after a number, as in `30 22#c`, stops the program from starting.
