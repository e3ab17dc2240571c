# Card mosaics for the stands
This library helps a supporters' club plan a giant picture made of cards held overhead. A Rust program gives it a design, the seats' positions, a viewpoint and the club's stock of each color. It chooses a card for each seat so that the picture looks right from that viewpoint, and counts the cards to pack in each row's bundle.

When a color is short, the lettering gets it first, and after that it goes where its replacement would look worst. The plan also warns you of lettering that won't stand out, or that falls where nobody holds a card.

## Try it
Run these commands in this folder. They build the library as a crate, print the packing list for a sample stand of 8,000 seats, and save a drawing of it as seen from across the pitch. The sample caller is in hosts/rust.
```sh
stet build --lib rust mosaic.stet -o dist/rust
cargo run --manifest-path hosts/rust/Cargo.toml -- dist/preview.svg
```

## Plan a mosaic
Add `stet_mosaic = { path = "dist/rust" }` to your dependencies, with the path to that folder, and call `fill`. This program plans two seats with only one white card.
```rust
use stet_mosaic::{fill, Card, Design, Pixel, Plan, Point, Rgb, Seat, Stand, Supply};

fn main() -> Result<(), Box<dyn std::error::Error>> {
    let white = Rgb { red: 255, green: 255, blue: 255 };
    let green = Rgb { red: 0, green: 130, blue: 60 };

    // The design is two white pixels, and the right one is marked as lettering.
    let pixels = [false, true].map(|is_lettering| Pixel { color: white, is_lettering }).to_vec();
    let design = Design { width: 2, height: 1, pixels, backdrop: green };

    // Seen from above, x points east and y points north. z is the height.
    let seat = |x| Seat {
        row: "North 1".into(),
        position: Point { x, y: 40.0, z: 5.0 },
        is_blocked: false,
        is_hard_to_see: false,
    };
    let card = Card { width: 0.5, height: 0.5, lift: 2.0 };
    let stand = Stand { seats: vec![seat(0.0), seat(0.5)], card };
    let viewpoint = Point { x: 0.0, y: -60.0, z: 20.0 };
    let stock = [Supply { color: white, count: 1 }, Supply { color: green, count: 10 }];

    let mut plan = Plan::with_defaults();
    fill(&mut plan, &design, &stand, &viewpoint, &stock)?;

    // A card is an index into the stock. The only white one went to the lettering.
    assert_eq!(plan.cards, [Some(1), Some(0)]);
    assert_eq!(plan.bundles["North 1"], [1, 1]);

    // White stands out from green, so there's nothing to warn about.
    assert!(plan.unreadable.is_empty());
    Ok(())
}
```
Block a seat with `is_blocked` if nobody will hold a card there, or if the card can't be seen at all. The others are *usable*. Flag a seat with `is_hard_to_see` if its card shows only a little, as in a shadow. The others are *clear*.

`fill` shows the whole picture. To enlarge, move or shrink it, call `fill_placed`, which also takes a placement: Whole, Full or Pinned. For a preview with no stock, `project` returns each seat's *patch*, which is the rectangle of the picture that its card covers, and `place` does the same for any placement.

## What's proved
The compiler proves these rules for every call of `fill_placed`, and it proves that `fill` matches that call under the Whole placement.
- Every usable seat gets exactly one card, and a blocked seat gets none.
- No color is used more often than its stock allows.
- Each row has a bundle, which counts exactly its seats' cards.
- If a color would suit a seat in the lettering better than the one it got, every card of that color is already in the lettering.
- If a color would suit a clear seat better than the one it got, none is left in the box and no flagged seat has it. The one exception is that flagged lettering comes before clear background.
- No other way to hand out the stock is closer to the design, as measured under "Which card a seat gets".
- Colors count as "Colors that count as one" says, both in choosing cards and in judging what can be read.
- The counts and the list under "What a plan reports" are exact, and the plan's zoom is the one that `place` gives.
- A call fails with `TooFewCards`, and gives both numbers, exactly when there are fewer cards than usable seats. Otherwise it fails exactly when `place` does, and for the same reason.
- After any refusal, the whole plan is as it was.

It also proves these rules for `project` and `place`.
- Each call finishes without a panic, unless memory runs out, and gives either a patch for each seat or a refusal.
- Blocking or flagging seats, or renaming rows, changes no patch, and doesn't decide whether a preview is refused.
- The Whole placement gives exactly what `project` does, with a zoom of 1. A view that `project` refuses is a `BadView` under every placement.
- Only a pin is refused with `BadPin`, and `NoSuchSeat` only names a pinned index that's past the last seat. A pin is accepted only if its seat exists, and then reports the zoom that was asked for.

## What's only tested
A plan is proved to follow the patches that `place` gives, but **the geometry is only tested,** mostly against slow models on generated stands. That includes where each patch and its middle are, which pixels a patch covers, where each placement puts the picture and at what size, whether lettering stays on the stand, and which views and zooms are refused, in what order.

These are only tested too.
- Each color has the right position in Oklab, the color space that distances are measured in.
- A shortage in a flat area is spread thinly over it, even with flags or with several batches of black.
- In tones of one hue, as they count, a plainly darker seat never gets a plainly lighter card, except to favor the lettering or the clear seats.
- Changing a color to another that counts the same leaves the whole plan as it is.
- The choice among equally good plans is fixed. It doesn't depend on the old plan, and doesn't change if you flag the blocked seats or every seat.
- `fill` and `fill_placed` finish without a panic. Any index or sum that isn't proved safe is checked as it runs, and a panic would reach Rust as an error.
- The sample caller's packing list and drawing are right, and the example above runs.

## The finer rules
### Where the picture goes
The stand's *outline* is the shape of a rubber band around all the whole cards, blocked or not, as seen from the viewpoint. The picture is upright and in proportion, and seats outside it show the `backdrop`. A *zoom* compares its size with Whole's, so at 2 it's twice as wide and high.
- **Whole** is what `fill` and `project` use. It puts the picture's middle at the center of the outline's area, where that shape would balance. The picture is as large as it can be with all four corners inside the outline.
- **Full** enlarges the picture about that middle, and lets its edges fall off the stand. It stops as soon as every whole card, blocked or not, is inside the picture, or sooner if any part of a marked pixel would leave the outline.
- **Pinned**, as in `Placement::Pinned(Pin { seat: 0, x: 1.5, y: 0.5, zoom: 0.9 })`, puts a point of the picture on the middle of a seat's card. The point is in pixels from the top left corner, and may be fractional or outside the picture. The seat may be blocked, and the zoom may be under 1.

An edge counts as inside, for both the outline and a patch, and so does anything that's out by under a millionth of a pixel. With no seats, Whole and Full give no cards and a zoom of 1.

### Which card a seat gets
A seat's patch is cut into 5 by 5 cells, and read at the middle of each. A point outside the picture is the backdrop, and isn't marked. The seat is in the lettering if 13 or more of those 25 points are marked. Then only its marked points count, and otherwise only its unmarked ones do.

A color's *mismatch* at a seat is its mean distance from those points, in whole steps, rounded down. Black to white is 10,000 steps, and the color with the lowest mismatch suits the seat best. A seat's *penalty* is its card's mismatch plus 1/40,000 of that mismatch's square, rounded down to a quarter of a step.

Plans are compared by the total penalty of the first of these groups, and each later group only settles ties. So a seat in an earlier group gets a scarce color however much better it would look at a later one.
1. Clear lettering.
2. Lettering that's hard to see.
3. Clear background, which includes the backdrop.
4. Background that's hard to see.

If part of a word isn't worth a scarce color, unmark its pixels, or move it out of the shadow with a placement.

### Colors that count as one
Artwork seldom has exactly the colors of the cards, so there are two rules. Both go by the cards that the stock lists, even with a count of 0.
- **Blacks.** A *black* is a color whose red, green and blue are each 45 or under. If the stock lists a black, then every black in the design, the backdrop and the stock counts as the first one listed. Each batch of black cards still has its own count in a bundle.
- **Colors close to a card's.** Any other color in the design or the backdrop whose red, green and blue are each within 3 of a card's counts as that card. So with cards of (200, 0, 0), a (197, 3, 3) is that red, and a (204, 0, 0) isn't. If the stock lists no black, this goes for blacks too. If several cards are that close, it counts as the nearest, which is measured in Oklab, unrounded.

Colors that count as one are one flat color, so a shortage is spread over all of them. Every other color counts as itself, however like another it looks, and two cards are only taken for one if both are blacks.

### What a plan reports
- `zoom` is the zoom that the picture ended up with. `place` reports it too.
- `lettering_count` is the number of usable seats in the lettering.
- `unreadable` lists those of them whose card is under 1,000 steps from that of their *ground seat*, by their indexes in the stand, in rising order. The ground seat is the nearest usable seat that isn't in the lettering, in any row, even one that's flagged or shows the backdrop. That's measured between the middles of their patches, and any one of several that tie may be used. With no such seat, nothing is unreadable. An empty list doesn't prove that the word can be read, because of the limits below.
- `marked_count` is the number of marked pixels, and `marked_on_gaps` is how many of them have their middles in no usable seat's patch. Stairways, hollows in the stand's edge, blocked seats and the slits between cards are all *gaps*, so this is seldom 0 on a real stand. Whatever falls on a gap is lost, so look at the preview.

After its total, the sample's packing list says how much of the lettering is on gaps, if any is. It ends with a warning if some seats are unreadable, or if some pixel is marked and no usable seat is in the lettering.

To build a `Plan` yourself, end it with `..Plan::with_defaults()`. Plans compare with `==`, but can't be hashed or sorted, since the zoom is a float.

### Refusals
Each call checks its input first, and rejects it as a `CallError` unless positions and pinned points are finite, sizes and zooms are finite and over 0, and the design has all of its pixels. Otherwise a refusal is the first of these that applies.
1. `TooFewCards` means that the stock is too small. A preview never gives it.
2. `BadView` means that the view can't be worked out, as when some seat isn't in front of a viewer who faces the middle of the stand. A zoom that's too extreme to compute with is `BadView::OutOfScale`.
3. `BadPin::NoSuchSeat` gives the pinned index, if the stand has no such seat.
4. `BadPin::LetteringOffStand` gives the number of marked pixels that wouldn't be wholly inside the outline.

NOTES.md has the rules for rarer cases.

## Limits
- **A thin stroke may be lost,** since a seat is in the lettering only when most of its card is, and `unreadable` doesn't report that. Draw strokes at least as wide as the distance from one seat to the next, and at least 3/5 as wide as a card. For a level stroke, use the distance between rows as it's seen, and the card's height.
- **Cards are taken not to hide each other,** since the input says nothing of roofs or overhangs. A hidden seat may get a scarce color unless you flag or block it.
- **Gray artwork may get colored cards.** A gray gets the nearest card, which may be blue, green or yellow. For a picture in black and white, list only those cards and any grays.
- **Fine hatching may be misread.** If a patch's 25 points all fall on thin black lines, a mostly white area comes out black. Paint such an area in one flat color.
- **One marked color may vanish into another** with no warning, since lettering is only compared with seats outside the lettering. Mark the word alone, and not its panel or outline.
- **A shortage may show as thin lines on a tapered stand,** though it's still spread over the whole area.

## Speed
A plan for 120,000 seats and an 8-megapixel photograph, with no card to spare, takes about 0.5 s with 8 colors, 2 s and 250 MB with 32, and 15 s and 1.1 GB with 120. A stock that has dozens of tones of one hue takes a few times as long. Flags, placements and the reports add little, though a contrived stand can add a second.
