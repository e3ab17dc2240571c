# Notes

## Open questions
- **Where does the picture go on the stand?** The spec gives only a viewpoint. The picture is centered on the seats, as large as fits without cropping or stretching it. To move or shrink it, the tool adds margins to the artwork.
- **Where does a color matter most?** The spec doesn't say. Here it's wherever the card that would replace it would look most wrong. Apart from lettering, the artist can't mark one area as more important than another.

## Rules that must always hold
1. Every usable seat gets exactly one card, and a blocked seat gets none.
2. The plan never uses more cards of a color than the club owns.
3. A seat in the lettering never goes without a better color that's in the background or still in the box.
4. If there are too few cards, or anything else is refused, the plan that we had stays as it was.
5. Each row's bundle holds exactly the cards that its seats need.
6. A scarce color goes where it matters most: no other way to hand out the same cards looks closer to the design.
7. From the viewpoint, the picture is upright, not mirrored and in proportion, whatever the shape of the stand.
