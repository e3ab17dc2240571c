# Notes

## Rules that must always hold
1. Every usable seat gets exactly one card, and a blocked seat gets none.
2. The plan never uses more cards of a color than the club owns.
3. A scarce color goes where it matters most. Seats are served in four groups: clear lettering, lettering that's hard to see, clear background, and background that's hard to see. No other way to hand out the stock looks closer to the design in one group, unless it looks further from it in an earlier one. So a seat in the lettering, even one that's hard to see, never goes without a better color that's in the background or still in the box. Within a group, a color matters most where its replacement would look worst.
4. If there are too few cards, or anything else is refused, the whole plan that we had stays as it was, with its zoom, its counts and its list of unreadable seats. That holds under every placement.
5. Each row's bundle holds exactly the cards that its seats need.
6. From the viewpoint, the picture is upright, not mirrored and in proportion, whatever the shape of the stand.
7. Under Whole, no part of the picture lies outside the stand's outline, and it couldn't be larger about the same middle, rounding aside. README.md says what the outline and the middle are.
8. Blocking a seat, or flagging it as hard to see, never moves the picture, under any placement. A flag never decides whether a plan or a preview is refused. A flagged seat is still usable, and flagging a blocked seat changes nothing.
9. The plan lists every unreadable seat, and no other. README.md says which those are.
10. Unreadable lettering, and lettering on gaps, are only reported. Neither changes a card or a bundle, moves the picture, or is a reason to refuse.
11. On a stand with seats, no plan leaves any part of a marked pixel outside the outline. Full stops short of that, and Pinned is refused.
12. A call that names no placement means Whole.
13. A preview has the patches that the plan uses, and is refused for the same reasons, stock aside.
14. Changing a color in the design or the backdrop to another that counts the same never changes the plan. README.md says what a color counts as, and rules 3 and 9 are about colors as they count.
15. The sample caller's drawing shows each usable seat's card in its place, whatever the design's size or the zoom. Its frame is the smallest rectangle around all of the patches, blocked seats included, and each card's edges are its patch's, to within a hundredth of its width and height.

## Other rules
- Every seat in a group counts the same, however far away it is.
- A color that's just too light to be a black, and whose nearest card within 3 is any batch of black, counts as the first black listed.
- A shortage in a fade moves each tone along to the next, so a seat may give up its own color to one that would look worse without it. It keeps its color if the swap would leave the two much further from the design in all.
- Apart from lettering and flagged seats, the artist can't mark one area as more important than another.
- Blocked seats too have to be in front of the viewpoint, so leave out seats that aren't part of the mosaic.
- The viewer faces the mean position of the cards, with a level horizon. Cards are taken to face the viewer.
- Seats with the same `row` text share a bundle. A row whose seats are all blocked has a bundle of zeros.
- In the sample caller's packing list, a column is 8 characters wide, or wider if its names or counts need it. An accented letter is one character, even if its accent is a separate code point.
- The drawing is 1,000 units along its longer side. With no seats it's empty, and its frame has no size. It's only as exact as the patches, so a pin whose zoom or point is so extreme that rounding leaves a patch no width draws that card with none.
- The millionth of a pixel that counts as inside is a pixel of the placed picture, and is measured straight out from each edge. Full doesn't use it to grow: it stops where the lettering touches the outline.
- A stand that's within a billionth of its size of looking like a rectangle is fitted as one under Whole. So a picture that's over 1,000 pixels across can be out of such a stand by a few millionths of a pixel. This counts as rounding in rules 7 and 11.
- If Full would enlarge the picture by under a millionth of a pixel, it gives exactly what Whole does.
- A zoom is too extreme if a patch could overflow, whichever seat is pinned, or if the whole stand's width or height would round to nothing beside the picture's. That goes for a zoom that Full arrives at too. A point that's merely far away isn't a bad view.
- The same input always gives the same plan, ties included.
