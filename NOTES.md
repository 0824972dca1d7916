# Notes

## Rules that must always hold

1. Moving stories never loses, doubles or changes one.
2. Every story stays whole, on pages of its own, and starts on a right-hand page.
3. Each volume's page count is a multiple of the section size, with no section more than it needs.
4. The slices and gaps cover the picture's width exactly, and each is in proportion to its width on
   the shelf.
5. Any cut through a protected area is flagged. An area that isn't flagged is whole on one spine, and at
   least my margin from both of its folds.
6. A title that's said to fit does fit, if its letters are of the average width that I set.
7. What's saved is what the screen showed, and my work is never lost or overwritten unless I say so, not
   even by a signal or by doing what the screen tells me.
8. Opening or saving a plan never leaves reports that don't fit it unmarked.
9. I'm never told "no problems" while an area is cut or near a fold, a title doesn't fit, a book is
   outside my limits or the picture stops short of the head.
10. At 80×24, no warning hides or shortens another.
11. A proposal is never applied before it has been shown. Applying it leaves no problems, makes just the
    moves that it listed, and never moves a pinned story to another volume.
12. I'm told that none exists only when that's true, and a proposal that isn't marked is the best.
13. After the picture is scaled, every area still covers all that it marked, with less than a pixel extra
    on each side.

## Other rules

- A story's length is given in typeset pages.
- A volume is its front pages, its contents, its stories and then blank pages. The contents start on a
  right-hand page, and take as many pages as their entries need. An empty volume still has one.
- A spine's width includes both covers. There are gaps only between books, all of one size.
- The gaps stay as they were set, and the picture is scaled, in proportion, to span the shelf. It stands
  on the foot of the spines. If it's too tall its top is trimmed off, and a protected area that the trim
  reaches is flagged.
- A gap of no width still cuts an area that crosses it. An area that only touches a gap isn't cut.
- The fold margin can't be blank. It's saved and can be undone. A margin of 0 is left out of plan.json.
- The heading counts the areas near a fold after the cut ones. In slices.csv they're in the areas' order,
  after any head cuts and before the page limits.
- At 80×24 the options scroll if the heading has more than two rows, or the warning about picture.ppm
  shows, so that they hide neither.
- A title runs down the spine, and is measured by an average letter width that the designer sets. A wide
  character counts as two letters. It breaks only at plain spaces, and a run of them counts as one.
  Titles may overlap protected areas without a flag.
- A short picture is a problem exactly when `top_px` is negative, so less than a whole row doesn't
  count. The heading's list then ends with "picture N px short", and every spine's problems in
  slices.csv with "picture is N px short". The gaps' rows don't mention it.
- The page limits are each from 1 to 1,000,000, or blank for none, and a fewest above the most is
  refused. They're inclusive, and apply to a volume's whole page count, even an empty one's.
- A book outside them has "N pages too few" or "too many" in its lane, and in slices.csv, last but for a
  short picture. The heading counts the thin books and then the thick ones, after the titles.
- Cuts, areas near a fold, titles that don't fit, books outside the limits and a short picture are
  flagged, but never stop a move or a save.
- A story that's moved sideways keeps its row, or goes to the end of a shorter lane. A pinned one stays
  where it is, and the screen says why. It can still go up or down, be edited or be removed.
- Pins and limits are saved and can be undone. plan.json only has those that are set.
- Stories that a proposal moves keep their former order along the shelf, and the rest keep theirs. The
  same story stays selected, even if it moved.
- The pages that an arrangement moves are its stories' own lengths, with no blank pages. For one plan, a
  tie between the best arrangements always falls the same way.
- A search ends within ten seconds. Until then the plan can't be changed, and an Enter that was typed
  ahead applies nothing. With no problems, `f` only says that there's nothing to move.
- Esc during a search stops it as if its time were up, and shows what it has found. A second Esc closes
  the proposal, once that has been shown.
- Only an empty volume can be removed, and never the last one.
- Areas have to be inside the picture.
- The screen warns, with both sizes, for as long as picture.ppm and the options disagree in shape. They
  agree if the options' size, scaled in proportion to picture.ppm's width or to its height, comes within
  one pixel of its other side, inclusive. The warning isn't one of the heading's problems, changes no
  saved file and stops nothing. With no picture.ppm there's none.
- A section has an even number of pages. Lengths are in millimetres, with up to three decimals. So that
  nothing overflows, a count of pages or pixels is at most 1,000,000, a length 10 m and a leaf 10 mm.
- A plan.json with a mistake or an unknown field, or a damaged picture.ppm, stops the program from
  starting, with the reason.
- The heading shortens the set's title to make room. If that isn't enough, the problems go on a second
  row, and on more if they need them.
- The preview isn't to scale: each gap is one column, and each spine at least four. It only scrolls if
  the books wouldn't all fit at that width. A title that it has no room to draw ends in an ellipsis.
- On the shelf, no outline hides a cut's mark. A gap that cuts an area above the head of the spines is
  marked at its top.
- `q` asks about unsaved changes. Ctrl-C or a signal keeps them in a new unsaved-N.json, or prints them
  if that fails. Another Ctrl-C or signal doesn't cut that short, but a signal only allows five seconds.
  Text in an open form isn't rescued.
- A rescue takes the number after the highest that's there. If the folder can't be listed, or that name
  would be too long for a file, it takes the lowest that's free.
- If the folder has any unsaved-N.json, the program starts with a notice that names the one with the
  highest N, counts them if there are several, and says to quit and then rename it to plan.json. N is
  any run of digits. The first key clears the notice and does its usual job. Those files are never changed
  or removed. If the folder can't be listed, the program still starts, and the notice says so.
- If plan.json was modified later than the rescue that's named, the notice adds that the saved plan is
  newer, and would be replaced. If a time can't be read, it says that it may be newer.
- If a save fails or is called off before the plan is safe, the plan counts as unsaved until the next
  one, even after undo, since plan.json may have changed.
- A save asks before it overwrites a plan.json that someone else has changed. Only Ctrl-O says yes, so
  that keys that were typed ahead can't. A save needn't recognise its own failed attempt, and may ask about
  that too. The question adds that quitting without saving, and starting again, opens the changed plan.
- A save replaces contents.txt and slices.csv with ordinary new files, without asking, even if they were
  links. One that fails may leave those two missing, but never leaves old ones beside a new plan.
- The heading says "stale reports" if, at the start, either report exists but is unreadable or isn't
  what saving the opened plan would write, and after a save that fails. A folder, a pipe, or a link that's
  broken or leads out of the set's folder is unreadable. A report that's just absent gets no mark.
- A save that fails sets that mark even if it changed no file. One that's called off at the question
  about overwriting hasn't failed, and leaves the mark as it was.
- Only a save that finishes clears that mark. While it shows, `q` asks as it does about unsaved
  changes. Stale reports never stop the program from starting, and aren't work for Ctrl-C to rescue.
