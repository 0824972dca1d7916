# Notes

## Rules that must always hold

1. Moving stories never loses, doubles or changes one.
2. Every story stays whole, on pages of its own, and starts on a right-hand page.
3. Each volume's page count is a multiple of the section size, with no section more than it needs.
4. The slices and gaps cover the picture's width exactly, and each is in proportion to its width on
   the shelf.
5. Any cut through a protected area is flagged. An area that isn't flagged is whole on one spine, and at
   least my margin from both of its folds.
6. A title that's said to fit does fit, if its letters are of the average width that I set.
7. What's saved is what the screen showed, and my work is never lost or overwritten unless I say so, not
   even by a signal or by doing what the screen tells me.
8. Opening or saving a plan never leaves reports that don't fit it unmarked.
9. I'm never told "no problems" while an area is cut or near a fold, a title doesn't fit, a book is
   outside my limits or the picture stops short of the head.
10. At 80×24, no warning hides or shortens another.
11. A proposal is never applied before it has been shown. Applying it leaves no problems, makes just the
    moves that it listed, and never moves a pinned story to another volume.
12. I'm told that none exists only when that's true, and a proposal that isn't marked is the best.
13. After the picture is scaled, every area still covers all that it marked, with less than a pixel extra
    on each side.

## Other rules

### Books and the picture

- A volume is its front pages, its contents, its stories and then blank pages. The contents start on a
  right-hand page.
- There are gaps only between books, all of the size that was set. A gap of no width still cuts an area
  that crosses it. An area that only touches a gap isn't cut.
- A title runs down the spine. A wide character counts as two letters, and a run of plain spaces as one.
  Titles may overlap protected areas without a flag.
- The page limits are inclusive, and apply to a volume's whole page count, even an empty one's.

### Problems and warnings

- No problem or warning stops a move or a save.
- The heading counts cut areas, areas near a fold, titles that are too big, thin books and thick books, in
  that order, and ends with any "picture N px short". It shortens the set's title to make room. If that
  isn't enough, the problems go on a second row, and on more if they need them.
- A spine's problems in slices.csv are its title, its head cuts, its areas near a fold in the areas' order,
  "N pages too few" or "too many", which its lane shows too, and then "picture is N px short". The gaps'
  rows don't mention a short picture.
- The warning about picture.ppm's shape gives both sizes. They agree if the options' size, scaled in
  proportion to picture.ppm's width or to its height, comes within one pixel of its other side, inclusive.
  The warning isn't one of the heading's problems, and changes no saved file. With no picture.ppm there's none.
- The preview isn't to scale: each gap is one column, and each spine at least four. It only scrolls if
  the books wouldn't all fit at that width. A title that it has no room to draw ends in an ellipsis.
- On the shelf, no outline hides a cut's mark. A gap that cuts an area above the head of the spines is
  marked at its top.

### Editing

- A pinned story can still go up or down, be edited or be removed.
- Only an empty volume can be removed, and never the last one.
- Areas have to be inside the picture.
- A section has an even number of pages. Lengths are in millimetres, with up to three decimals. So that
  nothing overflows, a count of pages or pixels is at most 1,000,000, a length 10 m and a leaf 10 mm.
- Of the options, only a page limit can be blank, which means that there's none. Otherwise it's at least 1,
  and a fewest above the most is refused. Of several mistakes, the one that's highest in the form is reported.
- Pins, page limits and the fold margin can be undone. plan.json leaves out a pin or a limit that isn't
  set, and a margin of 0.
- At 80×24 the options scroll if the heading has more than two rows, or the warning about picture.ppm
  shows, so that they hide neither.

### Finding an arrangement

- The plan can't be changed during a search. With no problems, `f` only says that there's nothing to move.
- The pages that an arrangement moves are its stories' own lengths, with no blank pages. For one plan, a
  tie between the best arrangements always falls the same way.

### Opening and saving

- A plan.json with a mistake or an unknown field, or a damaged picture.ppm, stops the program from
  starting, with the reason.
- A save asks before it overwrites a plan.json that someone else has changed. Only Ctrl-O says yes, so
  that keys that were typed ahead can't. A save needn't recognise its own failed attempt, and may ask about
  that too. The question adds that quitting without saving, and starting again, opens the changed plan.
- If a save fails or is called off before the plan is safe, the plan counts as unsaved until the next
  one, even after undo, since plan.json may have changed.
- A save doesn't ask before it replaces the reports. One that fails may leave them missing, but never
  leaves old ones beside a new plan, and marks them as stale even if it changed no file.
- The heading says "stale reports" if, at the start, either report exists but is unreadable or isn't
  what saving the opened plan would write. A folder, a pipe, or a link that's broken or leads out of the
  set's folder is unreadable. A report that's just absent gets no mark.
- `q` asks about unsaved changes, and about stale reports in the same way. Stale reports never stop the
  program from starting, and aren't work for Ctrl-C to rescue.

### Rescued work

- If a rescue fails, the plan is printed. Another Ctrl-C or signal doesn't cut a rescue short. Text in an
  open form isn't rescued.
- A rescue takes the number after the highest that's there. If the folder can't be listed, or that name
  would be too long for a file, it takes the lowest that's free. N is any run of digits.
- The notice at the start names the unsaved-N.json with the highest N, counts them if there are several,
  and says to quit and then rename it to plan.json. The first key clears the notice and does its usual job.
  Those files are never changed or removed. If the folder can't be listed, the program still starts, and
  the notice says so.
- Only if plan.json was modified later than the rescue that's named does the notice add that the saved plan
  is newer, and would be replaced. If a time can't be read, it says that it may be newer.
