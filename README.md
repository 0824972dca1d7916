# Spines of a Boxed Set

This is a full-screen terminal program for a cover designer who is planning collected works whose spines
form one picture on the shelf. You enter the stories, share them among the volumes, and mark the parts of
the picture that mustn't be cut, which are called protected areas. The program works out each book's page
count, its spine's width and its slice of the picture, and shows where a gap between books cuts an area or
a title doesn't fit. It saves two reports for the printer: the contents pages, and the measurements of
every slice.

## Your first set

Build the program, and start it on a folder, in a terminal of at least 80 by 24. The folder is made when
you save.

    stet build
    tmp/main tmp/my-set

A new set has one empty volume. Each volume is a lane of stories, below a preview of the shelf. In a form,
Tab goes to the next field, Ctrl-U clears a field, Enter accepts the form and Esc cancels it.

1. Name the volume. Press `t` and Ctrl-U, type `Early Tales`, and press Enter.
2. Add a story, with its length in typeset pages. Press `a`, type `The Tide`, press Tab, type `101`, and
   press Enter. Add `The Mast` with `200` pages, and `The Reef` with `150`, in the same way.
3. Add a second volume. Press `n`, type `Late Tales`, and press Enter. Give it the story `The Gale`, with
   `180` pages. The heading says "✗ picture 9954 px short", since you haven't given your picture's size yet.
4. Give that size in the options. Press `o`, Tab and Ctrl-U, and type `600` for the width. Press Tab and
   Ctrl-U, type `2600` for the height, and press Enter. The heading says "✓ no problems".
5. Protect a part of the picture. Press Tab to go to the areas, and then `a`. Type `Moon`, `330`, `400`,
   `100` and `100`, with Tab between them, and press Enter. The list says "✗ Moon cut at 1|2", because the
   gap between volumes 1 and 2 runs through it.
6. Press `f` to find an arrangement with no problems. It proposes "The Reef from 1 to 2". Read that, and
   press Enter to apply it.
7. Press `s` to save, and `q` to quit.

The folder now has your plan in plan.json, and the two reports. This is contents.txt, which also has a form
feed between its pages:

```
Collected Works
Volume 1: Early Tales

Contents

The Tide ................................................. 7
The Mast ............................................... 109

[page 5 of 320]

Collected Works
Volume 2: Late Tales

Contents

The Gale ................................................. 7
The Reef ............................................... 187

[page 5 of 336]
```

This is slices.csv:

```
part,volume,title,pages,left_mm,width_mm,height_mm,left_px,width_px,top_px,height_px,problems
spine,1,Early Tales,320,0,22.6,198,0,282,130,2470,
gap,,,,22.6,2,198,282,25,130,2470,
spine,2,Late Tales,336,24.6,23.48,198,307,293,130,2470,
```

To see a larger set with artwork, run `tmp/main sample`. It has five volumes, with a whale that's cut in
two and a title that doesn't fit. Pressing `f` and then Enter solves it, by moving *Eight Bells* to volume 1,
*The Lamp Trimmer* to volume 3 and *Dead Reckoning* to volume 5.

## The keys

| Keys | What they do |
|-|-|
| Arrows, or `h` `j` `k` `l` | Select a story |
| Shift and an arrow, or `H` `J` `K` `L` | Move it to another volume, or up or down |
| `p` | Pin it to its volume, which marks it ◆, or unpin it |
| `f` | Find an arrangement with no problems |
| Tab | Go to the protected areas, and back |
| `a` `e` `x` | Add, edit or remove a story or an area. Enter also edits, and Delete also removes. |
| `n` `t` `X` | Add, retitle or remove a volume |
| `o` | Set the picture's size, the section size, the paper, the gap, the lettering, the fewest and most pages in a book, and the fold margin |
| `v` | Fill the screen with the shelf, and back |
| `u` `r` | Undo, redo |
| `s` `q` `?` | Save, quit, help |

A spine's title only breaks at a plain space. In a Chinese or Japanese title, type one wherever it may
break, since a wide space won't do.

## Finding an arrangement

`f` looks for moves that leave no problems of any kind, including areas near a fold and books outside
your page limits. It never moves a pinned story or empties a volume, and it puts moved stories at the end
of their new volumes. The best arrangement moves the fewest stories, then has the least difference
between the thickest and thinnest books, and then moves the fewest pages. Enter applies the proposal, as
one step for undo, and Esc leaves everything as it was.

Those two keys only count once the proposal has been drawn and the program has waited for keys for 0.2
seconds, so one that you sent earlier leaves it open. It counts as drawn once the terminal has taken it, since
the program can't tell how far behind a window or a connection is after that.

The search has limits:

- It stops at Esc, or after eight seconds, and shows what it has found. That leaves two seconds to answer
  within ten, which is enough unless a set is so large that any key takes a second, as with 20,000 volumes
  and as many areas.
- If it stops unfinished, its proposal is marked "may not be the best". That still leaves no problems,
  but a faster machine may find another. "None found in time" doesn't mean that none exists.
- A set like the sample nearly always finishes, mostly at once. Ten volumes of twelve stories usually
  finish if about four moves will do, and otherwise get a marked proposal. With many thousands of
  stories it often finds none in time. Pinning stories leaves it less to try.
- It soon says "none exists" if no thicknesses of books would clear the problems, or if a story is too
  long for any book because of your page limit. If it's the areas that rule out so thick a book, or the
  thicknesses would do but the stories can't be shared to make them, it has to try every way. That can run
  out of time with just a dozen unpinned stories.

## Keeping clear of the folds

A cover can slip a millimetre or two when it's folded round the book. To allow for that, set "Fold
margin (mm)", the last of the options, to anything from 0 to 10,000. It starts at 0, which lets an area
touch the edge of its spine.

Every spine has two folds, at the left and right edges of its slice, even at the ends of the shelf. The
head and the foot aren't folds. An area's distance from a fold is the pixels between them, times the
shelf's width, divided by the picture's width. If an area is whole on one spine, but less than the margin
from either fold, that's a problem. Exactly the margin is enough room, and an area that's cut is only cut.

With a margin of 3, the sample's list says "✗ Ship 2.8 mm from fold", and the heading counts "1 area near
a fold". Volume 2's row in slices.csv says "Ship is 2.8 mm from fold", and on the shelf the Ship is
outlined in red, with no ✗. When it's selected, the line above the key hints says "Ship: 690–1210 px, 2.8 mm
from fold". The distance is shown rounded down to a tenth, but compared exactly.

The margin never stops a move or a save, and alters no page count or slice.

## Changing the picture's size

If the options change both the width and the height, and the shape is the same, the protected areas scale
with the picture. The shape is the same if the old size, scaled in proportion to the new width or height,
comes within one pixel of the other new side, inclusive. Left and right edges scale as the width does, and
top and bottom edges as the height does, each rounded outwards to a pixel. It's all one step for undo.

Any other change of size leaves the areas at their pixels, and is refused if they wouldn't fit. If there
are areas, a notice says which happened. Opening a plan scales nothing.

## A set's folder

| File | What it has |
|-|-|
| plan.json | It holds the stories and their pins, the options and the protected areas. Areas are in the picture's pixels, from its top left corner. |
| picture.ppm | This is the artwork for the preview, if you supply it. |
| contents.txt | Each save writes every volume's contents pages here, with form feeds between them. |
| slices.csv | Each save writes every spine and gap here, in millimetres and in the picture's pixels, with any problem that it has. |
| unsaved-N.json | It holds work that was rescued when the program was interrupted. |

A plan.json or picture.ppm that's a link to somewhere outside the folder stops the program from starting,
so copy the file in.

### The picture

The picture is scaled, in proportion, to span the shelf, and stands on the foot of the spines. In
slices.csv, a positive `top_px` is how many rows are trimmed off its top. A negative one means that it
stops short of the head of the spines by that many, which counts as a problem.

picture.ppm has to be a binary PPM. A small copy will do, since measurements go by the size in the options,
and the screen warns if the two differ in shape. The file is only read at the start, so after you replace
it, start the program again to bring the preview and that warning up to date.

The lines of its header can't end in CR LF, which gives wrong colours with no warning. The header can't
have a comment straight after a number either, as in `30 22#c`, which stops the program from starting.

### The reports

If the heading says "stale reports", contents.txt and slices.csv may not fit the plan, so save before
you send them anywhere.

A save replaces contents.txt and slices.csv with ordinary new files, even if they were links. They
don't keep their permissions, and a file that one of them linked to keeps its old figures.

slices.csv puts an apostrophe before a title such as 1914-1918, so that a spreadsheet won't take it for a
date or a sum. Your printer may see it as `'1914-1918`. contents.txt has the title as you typed it.

### Rescued work

If Ctrl-C or a signal ends the program, it keeps your unsaved changes in a new unsaved-N.json. Each start
points that file out while it's there, and says if the saved plan is newer. To use it, quit and then rename
it to plan.json.

That rename replaces the saved plan, whatever the notice says. Even a plan.json that's older than the rescue
may hold work that the rescue lacks, so keep a copy of it if you aren't sure.

SIGTERM, SIGHUP, SIGINT and SIGQUIT rescue unsaved work at once, even if the terminal has stopped taking
output. The program may then wait ten seconds for that terminal before it ends, and say nothing until its
next start. Keys that were waiting behind the frozen screen are dropped, so use a signal and not Ctrl-C.
Work can still be lost to SIGKILL, to a disk that takes over five seconds, or to one that refuses the rescue
while the terminal is frozen, since the plan can't then be printed either. So can it if the terminal freezes
in the very instant that Ctrl-Z hands it back to the shell.

## What's proved

These hold for any plan that the program accepts. The proofs stop at the figures and the words: putting
them on the screen or in the right place in a file is only tested, and so is which key does what.

Pages and slices:

- Every story has all of its pages in one run, shares none of them, and starts on the first
  right-hand page that's free.
- The contents have room for every story, and take no page more than they need. An empty volume has
  one contents page.
- Each volume's page count is a multiple of the section size, with no section to spare, and its spine
  is as wide as its leaves and covers.
- A book is flagged exactly when it's outside the page limits, and the pages that it lacks or has over
  are exact.
- The slices and gaps cover the picture's width exactly, with no overlap. Each edge is rounded to the
  nearest pixel, and cuts and folds are judged from those rounded edges.

Protected areas:

- An area that isn't flagged is whole on one spine and at least the margin from both of its folds. An
  area like that is never flagged.
- An area is cut exactly when it isn't whole on one spine. Its "cut at …" names just the gaps that run
  through it, from left to right, and the head of the spines if it reaches above that. A gap's list of
  cuts, for slices.csv, names just the areas that the gap runs through.
- An area is near a fold exactly when it's whole on one spine but less than the margin from a fold,
  which never happens with a margin of 0. The right spine is found, and the right distance, rounded down
  to a tenth of a millimetre.
- If the options accept a new width and a new height in the same shape, every area still covers all that
  it marked, with less than a pixel extra on each side. Otherwise they leave the areas at their pixels.

Titles:

- A spine's lines have the words of its volume's title, whole and in order. A line only ends where the
  next word wouldn't fit, and only a single word can overrun.
- A title is said to fit exactly when those lines stay inside the spine's margins, and the room that's
  spare or missing is worked out exactly. But a line's length is an estimate: its count of letters, from
  the Unicode library, times your average letter width. A title of broad letters may not fit in print.

The heading:

- Its list of problems is empty exactly when no area is flagged, every title fits, every book is within
  the page limits and the picture isn't a whole row short of the head of the spines.
- Otherwise it has the right count of cut areas, of areas near a fold, of titles that are too big, of thin
  and thick books and of missing rows.

Changes:

- Moving a story puts it in the volume that it was sent to, as near to the row as it can go, and keeps it
  selected. No other story is lost, doubled or reordered, and nothing else in the plan changes. A pinned
  story that's sent sideways stays where it is, with a notice.
- A proposal makes just the moves in its list, as one step for undo. Moved stories go to the end of their
  new volumes, in their order along the shelf. The rest keep their order, and nothing else changes.
- Undo brings back the plan from before the last recorded change, and redo brings back the change. With
  nothing to undo or redo they do nothing, and neither alters what counts as saved. That every key's
  change gets recorded is only tested.

Files:

- Only a save, and the rescue of unsaved work, change any file. A rescue never replaces one.
- A save doesn't overwrite someone else's plan.json unless you say so. The proved part is that it takes a
  lock and looks for a saved plan before it changes a file, and stops if it finds one that's neither the
  plan it expected nor the one it's saving. The rest is only tested: that it locks and reads the right
  files, keeps the lock to the end, expects the right plan and only overwrites after Ctrl-O.
- A save that fails marks the reports as stale, and one that finishes clears the mark. Calling a save
  off, changing the plan, undo and redo leave the mark as it was. Finding stale reports at the start, and
  asking before you quit with them, are only tested.

## What's only tested

Tests check the rest on chosen or generated cases, which can't rule out a mistake in some other case.

- The screen and its preview are tested, including that words that don't fit are shortened with an
  ellipsis. The shelf's ✗ marks are compared with a plain model on generated sets, and so is what the keys
  do to the stories and volumes.
- The search is compared with trying every arrangement, on generated sets of up to nine stories. It isn't
  proved that an unmarked proposal is the best, that "none exists" is true, or that it stops in time.
- Tests check that a proposal is drawn before Enter or Esc can answer it, even on a slow terminal, that the
  same story stays selected after a proposal, and that an edit keeps a pin.
- They check which changes of the picture's size are refused, and the notice about whether the areas were
  scaled.
- They check the warning about picture.ppm's shape, and that no warning hides another at 80×24.
- They check the forms, reading the files, and that plan.json holds your plan and opens again as it was.
- The text of the reports is only tested, apart from a gap's list of cuts. That includes a spine's problems
  in slices.csv, such as "head cuts", an area near a fold or a short picture. Each cell, and each entry of
  the contents, is checked on generated sets.
- So are the count of spare pages, and the wording of how much too big a title is, how far an area is from
  a fold, or how many pages too few or too many a book has.
- Tests check that the fold margin alters no page count, slice or cut.
- Saving is tested through crashes and failing disks, and by two copies at once, and so is the "unsaved"
  warning.
- Keeping unsaved work is tested after Ctrl-C or a signal, however many follow, and on a frozen terminal. So
  are the number that a rescue takes, finding rescued work at the start, and the notice about it.

## What's checked as it runs

Every proposal is checked before it's shown: it leaves no problems, moves no pinned story and empties
no volume. It's proved that no proposal can skip that check, but not that the search always passes it.

Numbers and titles are checked as they come in. Arithmetic is checked for overflow, and positions in
lists for range. Nothing proves that those last checks never fail, and the proofs only speak of
calculations that finish.
