# Spines of a Boxed Set

A full-screen terminal program for planning collected works whose spines form one picture. Each
volume is a lane of stories. As you move them, it works out the page counts, the spine widths and
each book's slice of the picture. A shelf preview shows where a gap cuts a protected area, and
whether each title still fits.

    stet build
    tmp/main sample     # five volumes, with a whale cut in two and a title that doesn't fit
    tmp/main my-set     # a new set, whose folder is made when you save

To solve the sample, move *Low Water* and *Fast Fish, Loose Fish* to volume 4, and *The Grey Widow*
to volume 5.

| Keys | What they do |
|-|-|
| Arrows, or `h` `j` `k` `l` | Select a story |
| Shift and an arrow, or `H` `J` `K` `L` | Move it to another volume, or up or down |
| Tab | Go to the protected areas, and back |
| `a` `e` `x` | Add, edit or remove a story or an area |
| `n` `t` `X` | Add, retitle or remove a volume |
| `o` | Set the picture's size, the section size, the paper, the gap and the lettering |
| `v` | Fill the screen with the shelf, and back |
| `u` `r` | Undo, redo |
| `s` `q` `?` | Save, quit, help |

## A set's folder

| File | What it has |
|-|-|
| plan.json | The stories, the options and the protected areas. Areas are in the picture's pixels, from its top left corner. |
| picture.ppm | The artwork for the preview, if you supply it, as a binary PPM. A small copy will do, since measurements go by the size in the options. |
| contents.txt | Written at each save: every volume's contents pages, with form feeds between them. |
| slices.csv | Written at each save: every spine and gap, in millimetres and in the picture's pixels, with any problem that it has. |

The picture is scaled, in proportion, to span the shelf, and stands on the foot of the spines. A
positive `top_px` is how many rows are trimmed off its top. A negative one means that it stops short
of the head of the spines.

## What's proved

For any plan that the program accepts, whenever the calculation returns:

- Every story has all of its pages in one run, shares none of them, and starts on the first
  right-hand page that's free.
- Each volume's page count is a multiple of the section size, with no section to spare, and its spine
  is as wide as its leaves and covers.
- The slices and gaps cover the picture's width exactly, with no overlap. Each edge is within half a
  pixel of its true place.
- A protected area is flagged exactly when it isn't whole on one spine.
- A title is said to fit exactly when its lines stay inside the spine's margins. Breaking it into
  those lines is only tested, and a line's length is an estimate from the average letter width.
- Moving a story puts it where it was sent, and loses, doubles or reorders no other. Turning a key
  into that move is only tested.

## What's only tested

The screen and its preview, the forms, undo, reading the files, and the text of the saved ones. So is
saving: through crashes and failing disks, and by two copies at once. Numbers are checked for range
as they come in, and arithmetic is checked for overflow as it runs.
