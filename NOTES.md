# Notes

## Open questions about the spec

- **What gives when the spines don't add up to the picture's width?** Moving a story can add or save
  a section, so the shelf's width changes. The gaps stay as the designer set them, and the picture is
  scaled, in proportion, to span the shelf. The other reading, a picture of a fixed size and gaps that
  take up the slack, has no answer once the books are wider than the picture.
- **What happens to the picture's height?** It stands on the foot of the spines. If it's then too
  tall, its top is trimmed off, and a protected area that this trim reaches is flagged too.
- **When does a title fit?** The spec names no typeface. A title runs down the spine, may break
  between words into several lines, and is measured by an average letter width that the designer sets.

## Rules that must always hold

1. Moving stories never loses, doubles or changes one.
2. Every story stays whole, on pages of its own, and starts on a right-hand page.
3. Each volume's page count is a multiple of the section size, with no section more than it needs.
4. The slices and gaps cover the picture's width exactly, and each is in proportion to its width on
   the shelf.
5. Any cut through a protected area is flagged, and an area that isn't flagged is whole on one spine.
6. A title that's said to fit does fit.
7. What's saved is what the screen showed, and my work is never lost or overwritten unless I say so.
