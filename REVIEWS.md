# Reviews

## 2027-01-09, at 53937e0
No bug was found in the library's plans. There's one small bug in the Rust caller's preview.

### What was tried
All of it was run from a Rust caller that isn't committed.
- 150,000 small stands with blocked and flagged seats, many ties, stands that face any way, survey-sized coordinates and all three placements. A separate model agreed on the fit, where Full stops, the count for a refused pin, the best sharing among the four groups, the unreadable seats and the gaps. Each refusal left the plan as it was.
- 400,000 calls with extreme positions, sizes, pins and zooms, and none panicked. Also no seats, every seat blocked, no stock, the largest counts, odd row names, seats in reverse order and four threads at once.
- 10,000 plans with no flags, which matched those of the build from before flags.
- A quarter of a color missing, on 7,500 straight, curved, two-tier and stairway stands. No block of 8 by 8 was more than 8 off its share of 16 replacements.
- 120,000 seats with photographs, fades, flat art and repeated colors, and five patterns of flags. Flags never added time. The slowest was a fade in 120 grays, at 33 s and 2.5 GB.

### Bugs
**1. The SVG preview is blank when the design has very few pixels.**
- Input: 40 rows of 450 seats, at (0.5 × (place − 224.5), 0.8 × row, 0.5 × row), counting from 0. Cards are 0.5 by 0.5 with a lift of 2, and the viewpoint is (0, −100, 20). The design is 2 by 1, red and black, with nothing marked, and the stock has 9,000 of each. Plan it with Full, and pass the patches from `place` to `print::preview`.
- Right answer: a stand that's half red and half black. The plan and the patches are valid, README.md tells the club to look at the preview, and its own example has a design of 2 by 1.
- What it did: all 18,000 rectangles have `width='0.00'`, so only the gray background is drawn, with no error. Under Whole, 200 rows of 600 such seats with a design of 3 by 1 lose 22,800 of their 120,000 cards in the same way. The sample's own preview is fine.

### For the owner to decide
1. **Should a stroke be lost without warning where cards overlap?** Take an upright wall of 10 rows of 20 seats, with the seats 0.5 apart, the rows 0.3 apart and cards 0.5 wide by 0.7 high, seen head on. A level marked stroke that's 0.35 thick is thicker than the step between rows, as README.md advised. At 45 of 100 heights it got no card of its color, with plenty in stock. The plan then has no unreadable seats and nothing on gaps, so the packing list has no warning. At 0.45 thick it was never lost. Thin strokes are a known limit, but this one takes in thicker strokes than README.md said.
2. **Should flagged lettering take a color from clear background?** This is the open question in NOTES.md. With `Ww`, one white card and seat 0 flagged, the white goes to the seat in the shadow. That follows SPEC.md, though the ticket says that clear seats get a short color first.
3. **Is it enough that a shortage is spread evenly, if it shows as pinstripes?** Take 24 rows, where row r has seats at (0.5 × c, 0.8 × r, 0.6 × r) for c from 3r to 99. Cards are as in bug 1, and the viewpoint is (30, −100, 25). With an all-red design, 1,179 red and 393 white, the white forms thin upright lines of up to 10 seats. On the full rectangle of 24 by 100, the longest is 2. Two of the 7,500 stands above also had a line of 10 or more.
4. **Should there be a warning when one marked color vanishes into another?** With the design `YWYY` on four seats, all marked, and only yellow and black in stock, every card is yellow and none is unreadable. That's as README.md says, since there's no ground seat. It matters if the artist marks a word's panel or outline along with the word.
