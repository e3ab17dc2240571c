# Reviews

## 2027-01-09, at 53937e0
No bug was found in the library's plans. There's one small bug in the Rust caller's preview.

### What was tried
All of it was run from a Rust caller that isn't committed.
- 150,000 small stands with blocked and flagged seats, many ties, stands that face any way, survey-sized coordinates and all three placements. A separate model agreed on the fit, where Full stops, the count for a refused pin, the best sharing among the four groups, the unreadable seats and the gaps. Each refusal left the plan as it was.
- 400,000 calls with extreme positions, sizes, pins and zooms, and none panicked. Also no seats, every seat blocked, no stock, the largest counts, odd row names, seats in reverse order and four threads at once.
- 10,000 plans with no flags, which matched those of the build from before flags.
- A quarter of a color missing, on 7,500 straight, curved, two-tier and stairway stands. No block of 8 by 8 was more than 8 off its share of 16 replacements.
- 120,000 seats with photographs, fades, flat art and repeated colors, and five patterns of flags. Flags never added time. The slowest was a fade in 120 grays, at 33 s and 2.5 GB.

### Bugs
**1. The SVG preview is blank when the design has very few pixels.**
- Input: 40 rows of 450 seats, at (0.5 × (place − 224.5), 0.8 × row, 0.5 × row), counting from 0. Cards are 0.5 by 0.5 with a lift of 2, and the viewpoint is (0, −100, 20). The design is 2 by 1, red and black, with nothing marked, and the stock has 9,000 of each. Plan it with Full, and pass the patches from `place` to `print::preview`.
- Right answer: a stand that's half red and half black. The plan and the patches are valid, README.md tells the club to look at the preview, and its own example has a design of 2 by 1.
- What it did: all 18,000 rectangles have `width='0.00'`, so only the gray background is drawn, with no error. Under Whole, 200 rows of 600 such seats with a design of 3 by 1 lose 22,800 of their 120,000 cards in the same way. The sample's own preview is fine.

### For the owner to decide
1. **Should a stroke be lost without warning where cards overlap?** Take an upright wall of 10 rows of 20 seats, with the seats 0.5 apart, the rows 0.3 apart and cards 0.5 wide by 0.7 high, seen head on. A level marked stroke that's 0.35 thick is thicker than the step between rows, as README.md advised. At 45 of 100 heights it got no card of its color, with plenty in stock. The plan then has no unreadable seats and nothing on gaps, so the packing list has no warning. At 0.45 thick it was never lost. Thin strokes are a known limit, but this one takes in thicker strokes than README.md said.
2. **Should flagged lettering take a color from clear background?** This is the open question in NOTES.md. With `Ww`, one white card and seat 0 flagged, the white goes to the seat in the shadow. That follows SPEC.md, though the ticket says that clear seats get a short color first.
3. **Is it enough that a shortage is spread evenly, if it shows as pinstripes?** Take 24 rows, where row r has seats at (0.5 × c, 0.8 × r, 0.6 × r) for c from 3r to 99. Cards are as in bug 1, and the viewpoint is (30, −100, 25). With an all-red design, 1,179 red and 393 white, the white forms thin upright lines of up to 10 seats. On the full rectangle of 24 by 100, the longest is 2. Two of the 7,500 stands above also had a line of 10 or more.
4. **Should there be a warning when one marked color vanishes into another?** With the design `YWYY` on four seats, all marked, and only yellow and black in stock, every card is yellow and none is unreadable. That's as README.md says, since there's no ground seat. It matters if the artist marks a word's panel or outline along with the word.

## 2027-01-09, at dc9793b
This second review looked where the first didn't. There's one bug, in the choice of a card for near-black artwork. The first review's bug in the preview is still open.

### What was tried
All of it was run from a Rust caller that isn't committed.
- Artwork as a drawing program might save it: near-blacks, every gray against 24 stocks, colors that are one level apart, and fine hatching.
- 1,500 plans with three flat areas and several colors short at once, half of them with flags. No block of 8 by 8 was more than 5 cards off its share of any color.
- The border with Rust. Malformed input was refused and left the plan as it was, 1,200 calls leaked no memory, and too small a stack gave an error. README.md's examples run as they're written.
- 300 pins that restate the sample's Whole or Full, and the sample in three other units. Each gave the same cards.
- Pictures of the sample from the side, from very close, with one stray seat, and with its lettering short. The word was upright and unmirrored wherever it showed. From the closest view, the word fell in the stand's hollow, and the plan counted all of it as on gaps.
- 120,000 seats with the stock listed as 240 boxes, which took 10 s, and with 200 colors that the club has none of, which took 2 s.

### Bugs
**1. Near-black artwork gets blue cards, while the black ones stay in the box.**
- Input: three seats at (0, 100, 0), (1, 100, 0) and (2, 100, 0), with cards of 1 by 1 and no lift, seen from (1, 0, 0). The design is 3 by 1. Its middle pixel is marked and is (35, 31, 32), and the other two are white (255, 255, 255), as is the backdrop. The stock has 10 each of black (0, 0, 0), white and the sample's blue (10, 50, 140). Call `fill`.
- Right answer: white, black, white. (35, 31, 32), or #231F20, is what a printer's black commonly becomes in RGB, and anyone would call it black. The tickets give black cards as (0, 0, 0), and nothing is short. The plan does follow the score in NOTES.md, so no claim is broken, but no club would want this card.
- What it did: white, blue, white, with no warning. On a blue ground all three cards are blue, and the letter is listed as unreadable, though the stock could show it.
- At full size: take the sample with its word in (35, 31, 32), its oval white, its black cards (0, 0, 0) and 10,000 of each color. All 587 seats in the lettering got blue, and no black card was used.
- How far it goes: against that blue, black loses every gray from (25, 25, 25) up. (35, 31, 32) also went to navy (0, 0, 128), dark green (0, 100, 55) and maroon (128, 0, 0). It got black when the black cards were listed as (10, 10, 10), or as the sample's (20, 20, 20).

### For the owner to decide
1. **Should black on black count as readable?** A marked (20, 20, 20) beside an unmarked (0, 0, 0), with one card of each, isn't listed as unreadable. Nor is (4, 4, 4). That follows the rule of 1,000 steps, but a club with two batches of black could lose a word with no warning.
2. **Should gray artwork get colored cards?** With plenty of the sample's black, green, yellow and blue, and of red and white, a fade from black to white comes out as solid bands of black, blue, green, yellow and white. Each is the nearest card, but a club might expect a black-and-white portrait to use only black and white.
3. **Should an area that only looks flat have its shortage spread?** Take an upright wall of 40 rows of 100 seats, seen head on, with the seats and rows 0.5 apart and cards of 0.5 by 0.5. The design is 100 by 40 in red (200, 0, 0), and the stock is 3,000 of that red and 1,000 white. The left quarter gets 249 white cards. Make that quarter (201, 0, 0), and it gets all 1,000, as a solid white block. A backdrop that's one level off the picture's own ground draws the shortage in the same way.
4. **Should fine hatching be read by its area?** On that wall, take a white design of 2,500 by 1,000, with a black line in each column x where x mod 5 is 2, and plenty of both colors. It's 80% white, but all 4,000 cards are black. Move the lines by one pixel, and they're all white. On a raked stand, stripes of one pixel come out as large rings. That follows from the 25 points in README.md, whose limits don't mention it.
5. **Should there be a warning when no seat is in the lettering?** On the sample stand, take a word of 20 upright strokes, each 1 by 60 pixels, in a design of 800 by 200. It has 1,200 marked pixels and no seat in the lettering. The plan counts only 282 of them as on gaps, and none as unreadable, so the packing list suggests that most of the word is there. Thin strokes are a settled limit, but here the whole word is lost.
