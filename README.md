# Card mosaics for the stands
A library for Rust programs that plans a giant picture made of cards held overhead. Give it a design, the seats' positions, a viewpoint and the club's stock of each color. It works out which part of the picture each seat covers from that viewpoint, and fills in each seat's card and each row's bundle. You can choose where on the stand the picture goes. The plan also says which seats in the lettering won't stand out, and how much of the lettering falls on gaps.

Lettering gets its colors first, and you can flag the seats that are hard to see, so that clear ones come before them. After that, a scarce color goes where its replacement would look worst, and a shortage in a flat area is spread thinly over it.

## Try it
This builds the crate, prints the packing list for a sample stand of 8,000 seats, and saves a picture of it as seen from across the pitch.
```sh
stet build --lib rust mosaic.stet -o dist/rust
cargo run --manifest-path hosts/rust/Cargo.toml -- dist/preview.svg
```
After its total, the list says how much of the lettering is on gaps, if any is. It ends with a warning if some of the lettering can't be read, or if some pixel is marked and no usable seat is in the lettering. The picture's frame fits tightly around all of the seats, whatever the design's size or the zoom. The caller is in hosts/rust, and test/hosts.sh runs its tests.

## Use it
Add `stet_mosaic = { path = "dist/rust" }` to your dependencies, with the path to that folder.
```rust
use stet_mosaic::{fill, Card, Design, Pixel, Plan, Point, Rgb, Seat, Stand, Supply};

fn main() -> Result<(), Box<dyn std::error::Error>> {
    let white = Rgb { red: 255, green: 255, blue: 255 };
    let green = Rgb { red: 0, green: 130, blue: 60 };

    // Two white pixels. The right one is lettering.
    let pixels = [false, true].map(|is_lettering| Pixel { color: white, is_lettering }).to_vec();
    let design = Design { width: 2, height: 1, pixels, backdrop: green };

    // Seen from above, x points east and y points north. z is the height.
    let seat = |x| Seat {
        row: "North 1".into(),
        position: Point { x, y: 40.0, z: 5.0 },
        is_blocked: false,
        is_hard_to_see: false,
    };
    let stand = Stand { seats: vec![seat(0.0), seat(0.5)], card: Card { width: 0.5, height: 0.5, lift: 2.0 } };
    let viewpoint = Point { x: 0.0, y: -60.0, z: 20.0 };
    let stock = [Supply { color: white, count: 1 }, Supply { color: green, count: 10 }];

    let mut plan = Plan::with_defaults();
    fill(&mut plan, &design, &stand, &viewpoint, &stock)?;

    // A color is an index into the stock. The only white card went to the lettering.
    assert_eq!(plan.cards, [Some(1), Some(0)]);
    assert_eq!(plan.bundles["North 1"], [1, 1]);

    // White stands out from green, so there's nothing to warn about.
    assert_eq!(plan.lettering_count, 1);
    assert!(plan.unreadable.is_empty());
    Ok(())
}
```
- The stand's outline is the shape of a rubber band around all the whole cards, as seen from the viewpoint. Blocked seats count, so blocking one never moves the picture.
- `fill` shows the whole picture. Its middle is at the center of the outline's area, where that shape would balance. The picture is upright, in proportion, and as large as it can be with all four corners inside the outline or on it. Seats outside it show the `backdrop`. To enlarge, move or shrink it, choose a placement, as below.
- Whatever falls on a gap inside the outline is lost, such as on a stairway, a blocked seat or a hollow in the stand's edge. The picture isn't moved to avoid gaps, so look at the preview, and at `plan.marked_on_gaps`.
- Lettering can vanish into its ground, so check `plan.unreadable`. It lists the seats that don't stand out, by their indexes in the stand, in rising order. `plan.lettering_count` is the number of usable seats in the lettering. Whether to buy cards or recolor the word is up to you.
  - A usable seat in the lettering is unreadable if its card is under 1,000 steps from the card of its ground seat, whether because of a shortage, the stock or the artwork. Black to white is 10,000 steps, and any two blacks are 0 apart, as below.
  - Its ground seat is the nearest usable seat that isn't in the lettering, in any row, even one that shows the backdrop. That's measured between the middles of their patches, and any one of several that tie may be used. With no such seat, nothing is unreadable.
- `fill` fails with `TooFewCards`, or with `BadView` if some seat isn't in front of a viewer who faces the middle of the stand. Malformed input, such as a position that isn't finite, is rejected as a `CallError`.
- `project` returns the rectangle of the picture that each seat covers, for drawing a preview.
- To build a `Plan` yourself, end it with `..Plan::with_defaults()`. Plans compare with `==`, but can't be hashed or sorted, since the zoom is a float.

## Colors that count as one
Artwork seldom has exactly the colors of the cards, so there are two rules.
- **Blacks.** A *black* is a color whose red, green and blue are each 45 or under. If the stock lists a black, even with a count of 0, then every black in the design, the backdrop and the stock counts as the first one listed. Each batch of black cards keeps its own count and its own column. If the stock lists no black, a black is like any other color, so it counts as a card that's within 3 of it.
- **Colors close to a card's.** Any other color in the design or the backdrop whose red, green and blue are each within 3 of a listed card's counts as that card, or as the nearest if there are several. The nearest is measured in Oklab, unrounded. So with cards of (200, 0, 0), a (197, 3, 3) is that red, and a (204, 0, 0) isn't.

Colors that count as one are one flat color when cards are shared, so a shortage is spread over all of them. Mismatches and readability go by what each color counts as.

**The rules go no further.** Every other color counts as itself, however like another it looks. Two colors in the design aren't joined just for being close to each other, and two cards are only taken for one if both are blacks.

## Flag the seats that are hard to see
Every `Seat` says whether it `is_hard_to_see`. The others are *clear*. These lines go on from the example above.
```rust
// Neither pixel is lettering now, and the first seat is in the roof's shadow.
let (mut plain, mut shaded) = (design.clone(), stand.clone());
plain.pixels[1].is_lettering = false;
shaded.seats[0].is_hard_to_see = true;
fill(&mut plan, &plain, &shaded, &viewpoint, &stock)?;

// The only white card went to the clear seat, and the other still has a card.
assert_eq!(plan.cards, [Some(1), Some(0)]);
```
- **Flag a seat** if someone sits there and their card still shows a little, as in a shadow. It gets a card, is counted in its row's bundle, and can be a ground seat. Its patch isn't a gap.
- **Block it instead** if nobody will hold a card there, or if the card can't be seen at all. It then needs no card, and its patch is a gap. Flagging a blocked seat changes nothing.
- When a color is short, seats get it in this order, however much better it would look at a later one. Within each group, it goes where its replacement would look worst.
  1. Clear lettering.
  2. Lettering that's hard to see.
  3. Clear background, which includes the backdrop.
  4. Background that's hard to see.
- So **flagged lettering still comes before clear background.** If part of a word isn't worth a scarce color, unmark its pixels, or move it out of the shadow with a placement.
- With enough of every color, each seat gets its best one. Flags never move the picture or cause a refusal.

## Choose where the picture goes
`fill_placed` is `fill` with a placement. `place` gives the same patches and zoom with no stock, for a preview. A zoom is the picture's size compared with Whole's, so at 2 it's twice as wide and high. These lines go on from the first example.
```rust
use stet_mosaic::{fill_placed, place, Pin, Placement};

// Whole is what `fill` and `project` give.
fill_placed(&mut plan, &design, &stand, &viewpoint, &stock, &Placement::Whole)?;
assert_eq!(plan.zoom, 1.0);

// Full enlarges the picture as far as it's useful and the lettering allows.
fill_placed(&mut plan, &design, &stand, &viewpoint, &stock, &Placement::Full)?;
println!("zoom {:.2}, {} of {} on gaps", plan.zoom, plan.marked_on_gaps, plan.marked_count);

// This puts the middle of the marked pixel on the first seat, and draws the picture a bit smaller.
let pinned = Placement::Pinned(Pin { seat: 0, x: 1.5, y: 0.5, zoom: 0.9 });
fill_placed(&mut plan, &design, &stand, &viewpoint, &stock, &pinned)?;
assert_eq!(plan.cards, [Some(0), Some(1)]);

let preview = place(&design, &stand, &viewpoint, &pinned)?;
assert!(preview.patches[0].left < 1.0 && preview.patches[0].right > 2.0);
```
- **Full** enlarges the picture about Whole's middle, and lets its edges fall off the stand. It stops as soon as every whole card, blocked or not, is inside the picture, or sooner if any part of a marked pixel would leave the outline. A marked pixel is one whose `is_lettering` is true.
- **Pinned** puts a point of the picture on the middle of a seat's card. The point is in pixels from the top left corner, and may be fractional or outside the picture. The seat may be blocked, and the zoom may be under 1.
- To compare placements, read the plan's `zoom`, `marked_count` and `marked_on_gaps`. A marked pixel is on a gap if its middle is in no usable seat's patch. Stairways, hollows, blocked seats and the slits between cards all count, so **this is seldom 0 on a real stand.** Gaps never move the picture or cause a refusal.
- An edge counts as inside, for both the outline and a patch, and so does anything that's out by under a millionth of a pixel.
- With no seats, Whole and Full give no cards and a zoom of 1.

A point that isn't finite, or a zoom that isn't finite and over 0, is rejected as a `CallError`. Otherwise a refusal is the first of these that applies, and `place` gives the same ones apart from the first.
1. `TooFewCards`.
2. `BadView`. A zoom that's too extreme to compute with is `BadView::OutOfScale`.
3. `BadPin::NoSuchSeat`, with the pinned index.
4. `BadPin::LetteringOffStand`, with the number of marked pixels that aren't wholly inside the outline.

## Speed
For 120,000 seats and an 8-megapixel photograph, with no card to spare, it took 0.5 s with 8 colors, and 2 s and 250 MB with 32. With 120 colors it took 15 s and 1.1 GB. A stock that has dozens of tones of one hue takes a few times as long. Of the first two times, 0.1 to 0.2 s goes on what each color counts as. Flagging the back rows, or seats at random, added no time. Finding the unreadable seats adds under 0.1 s, or about a second for a contrived stand whose ground is a ring around tightly packed lettering. A placement and its counts add under 0.1 s, however many pixels are marked, or 0.2 s for a pinned picture that's one pixel wide.

## Limits
- **A thin stroke may be lost,** since a seat is in the lettering only when most of its card is. `plan.unreadable` doesn't report that. If all of the lettering is lost, `plan.lettering_count` is 0 though `plan.marked_count` isn't, and the packing list warns of it. Draw strokes at least as wide as the distance from one seat to the next, and at least 3/5 as wide as a card. For a level stroke, use the distance between rows as it's seen, and the card's height.
- **Cards are taken not to hide each other,** since the input says nothing of roofs or overhangs. It's up to you to flag the seats that are hard to see, and to block those that can't be seen. Otherwise they may get a scarce color like any other.
- **Gray artwork may get colored cards.** A gray gets the nearest card, which may be blue, green or yellow. For a picture in black and white, list only those cards and any grays.
- **Fine hatching may be misread,** since a seat's patch is read at just 25 points. If they all fall on thin black lines, a mostly white area comes out black. Paint such an area in one flat color.
- **One marked color may vanish into another** with no warning, since lettering is only compared with seats outside the lettering. Mark the word alone, and not its panel or outline.
- **A shortage may show as thin lines on a tapered stand,** though it's still spread over the whole area.

## What's proved
These rules hold for `fill_placed`, and for `fill`, which is proved to match it under Whole.

**The cards**
- Every usable seat gets exactly one card, and a blocked seat gets none.
- No color is used more often than its stock allows.
- Each row has a bundle, which counts exactly its seats' cards.

**Who gets a scarce color**
- Lettering comes first. If a color would suit a lettering seat better than the one it got, every card of that color is already in the lettering.
- Clear seats come before flagged ones. If a color would suit a clear seat better than the one it got, none is left in the box and no flagged seat has it. The one exception is that flagged lettering comes before clear background.
- No other way to hand out the stock is closer to the design. Plans are compared by their total penalty for clear lettering. Ties are settled by flagged lettering, then clear background, then flagged background.

**Colors that count as one**
- Each color counts as the two rules above say, and otherwise as itself. A card counts as itself, unless it's a black and an earlier black is listed.
- Every mismatch, and the list of unreadable seats, goes by what the points and the cards count as.

**What "suits" and "penalty" mean**
- A seat's patch is cut into 5 by 5 cells, and read at the middle of each. A point outside the picture is the backdrop, and isn't marked.
- The seat is in the lettering exactly when 13 or more of those 25 points are marked. Then only its marked points count, and otherwise only its unmarked ones do.
- A color's mismatch is its mean distance from those points, in whole steps, rounded down. A lower mismatch suits the seat better.
- A seat's penalty is its card's mismatch plus 1/40,000 of that mismatch's square, rounded down to a quarter of a step.

**What the plan reports**
- `lettering_count` is the number of usable seats in the lettering.
- `unreadable` lists every unreadable seat and no other, in rising order, each once. Where several seats tie to be a ground seat, it agrees with one of them. An empty list doesn't prove that the word can be read, because of the limits above.
- `zoom` is the one that `place` gives, and `marked_count` is the number of marked pixels.
- `marked_on_gaps` is the number of marked pixels whose middles are in no usable seat's patch. Working out which pixels one patch covers is only tested.

**Refusals**
- After any refusal, the whole plan is as it was.
- It fails with `TooFewCards` exactly when there are fewer cards than usable seats, and gives both numbers.
- With enough cards, it fails exactly when `place` does, and for the same reason.

**Previews, by `project` and `place`**
- Each call finishes without a panic, unless memory runs out, and gives one patch for each seat or a refusal.
- Blocking or flagging seats, or renaming rows, changes no patch, and doesn't decide whether the preview is refused.
- Whole gives exactly what `project` does, with a zoom of 1. A view that `project` refuses is a `BadView` under every placement.
- Only Pinned is refused with `BadPin`. It's accepted only if its seat exists, and then reports the zoom that was asked for. `NoSuchSeat` is only given for an index past the last seat, and names that index.

**Where the proofs stop.** A plan is proved to follow the patches that `place` gives, but the geometry is only tested. That includes where each patch and its middle are, that the picture really has the zoom that's reported, that lettering stays on the stand, and which views are refused. Where each color lies in Oklab, the space that distances are measured in, is only tested too.

## What's only tested
- The conversion of a color to Oklab, against published values and a second version of the formulas.
- The projection, and when a viewpoint is refused. Generated stands are compared with a slow model of the view.
- Where the picture goes under Whole: that it's centered in the outline, and as large as fits inside it. This is tried on generated stands, with a slow model of the outline.
- Where it goes under Full and Pinned: where Full stops, where a pinned point falls, that no marked pixel leaves the outline, and how many would. This too is tried on generated stands, with a slow model.
- Which zooms are too extreme, and that they're reported before a missing seat.
- The middles of the patches, which decide the ground seats. Generated stands are compared with a slow model that measures every pair.
- That in tones of one hue, as they count, a shortage never gives a plainly darker seat a plainly lighter card, except to favor the lettering or the clear seats.
- The even spread of a shortage, on generated stands with cards of many sizes, and over the clear or the flagged seats for five patterns of flags.
- That changing a color to another that counts the same leaves the whole plan as it is, and that splitting the black cards into batches doesn't move a shortage.
- Which of several equally good plans is chosen: that where every color counts as itself, it's as it was before seats could be flagged, and that flagging blocked seats, or every seat, doesn't change it.
- That a new plan doesn't depend on the old one.
- That `fill` and `fill_placed` finish, and don't panic.
- The Rust caller, with its packing list's columns, its line about gaps and its warnings, and where its drawing puts the frame and each card.

## What's checked as it runs
- Input from Rust: that positions and pinned points are finite, sizes and zooms are finite and over 0, and a design has all of its pixels.
- The indexes and arithmetic in `fill` and `fill_placed` that aren't proved safe. A panic would reach Rust as an error.
