# Notes

## Open questions
None.

## Rules that must always hold
1. Every usable seat gets exactly one card, and a blocked seat gets none.
2. The plan never uses more cards of a color than the club owns.
3. A seat in the lettering never goes without a better color that's in the background or still in the box.
4. If there are too few cards, or anything else is refused, the plan that we had stays as it was.
5. Each row's bundle holds exactly the cards that its seats need.
6. A scarce color goes where it matters most: no other way to hand out the same cards looks closer to the design. A color matters most where its replacement would look worst.
7. From the viewpoint, the picture is upright, not mirrored and in proportion, whatever the shape of the stand.
8. No part of the picture lies outside the stand's outline, and it couldn't be larger about the same middle, rounding aside. README.md says what the outline and the middle are.
9. Blocking a seat never moves the picture.

## Other rules
- Since a seat's patch is read at just 5 by 5 points, a stroke that's thinner than half a card may be lost.
- A color's score at a seat is a distance in Oklab, and lower is better. It's counted in whole steps, with 10,000 from black to white. Every seat counts the same, however far away it is.
- A large score counts for a little more than two halves of it. So a shortage in a fade moves each tone along to the next, and a seat may give up its own color to one that would look worse without it.
- If the lettering's own color runs out, it gets the nearest that's left, even if the background around it has that color too.
- Apart from lettering, the artist can't mark one area as more important than another.
- Blocked seats too have to be in front of the viewpoint, so leave out seats that aren't part of the mosaic.
- The viewer faces the mean position of the cards, with a level horizon. Cards are taken to face the viewer, and not to hide each other.
- Seats with the same `row` text share a bundle. A row whose seats are all blocked has a bundle of zeros.
- If there are too few cards and the viewpoint is bad as well, the failure is `TooFewCards`.
- A new plan doesn't depend on the old one, and the same input always gives the same plan.
