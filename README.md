# Card mosaics for the stands
A library for Rust programs that plans a giant picture made of cards held overhead. Give it a design, the seats' positions, a viewpoint and the club's stock of each color. It works out which part of the picture each seat covers from that viewpoint, and fills in each seat's card and each row's bundle. The plan also says which seats in the lettering won't stand out.

Lettering gets its colors first. After that, a scarce color goes where its replacement would look worst, and a shortage in a flat area is spread thinly over it.

## Try it
This builds the crate, prints the packing list for a sample stand of 8,000 seats, and saves a picture of it as seen from across the pitch.
```sh
stet build --lib rust mosaic.stet -o dist/rust
cargo run --manifest-path hosts/rust/Cargo.toml -- dist/preview.svg
```
The list ends with a warning if some of the lettering can't be read. The caller is in hosts/rust, and test/hosts.sh runs its tests.

## Use it
Add `stet_mosaic = { path = "dist/rust" }` to your dependencies, with the path to that folder.
```rust
use stet_mosaic::{fill, Card, Design, Pixel, Plan, Point, Rgb, Seat, Stand, Supply};

fn main() -> Result<(), Box<dyn std::error::Error>> {
    let white = Rgb { red: 255, green: 255, blue: 255 };
    let green = Rgb { red: 0, green: 130, blue: 60 };

    // Two white pixels. The right one is lettering.
    let pixels = [false, true].map(|is_lettering| Pixel { color: white, is_lettering }).to_vec();
    let design = Design { width: 2, height: 1, pixels, backdrop: green };

    // Seen from above, x points east and y points north. z is the height.
    let seat = |x| Seat { row: "North 1".into(), position: Point { x, y: 40.0, z: 5.0 }, is_blocked: false };
    let stand = Stand { seats: vec![seat(0.0), seat(0.5)], card: Card { width: 0.5, height: 0.5, lift: 2.0 } };
    let viewpoint = Point { x: 0.0, y: -60.0, z: 20.0 };
    let stock = [Supply { color: white, count: 1 }, Supply { color: green, count: 10 }];

    let mut plan = Plan::with_defaults();
    fill(&mut plan, &design, &stand, &viewpoint, &stock)?;

    // A color is an index into the stock. The only white card went to the lettering.
    assert_eq!(plan.cards, [Some(1), Some(0)]);
    assert_eq!(plan.bundles["North 1"], [1, 1]);

    // White stands out from green, so there's nothing to warn about.
    assert_eq!(plan.lettering_count, 1);
    assert!(plan.unreadable.is_empty());
    Ok(())
}
```
- The stand's outline is the shape of a rubber band around all the whole cards, as seen from the viewpoint. Blocked seats count, so blocking one never moves the picture.
- The picture's middle is at the center of the outline's area, where that shape would balance. The picture is upright, in proportion, and as large as it can be with all four corners inside the outline or on it. Seats outside it show the `backdrop`. To move or shrink it, add margins to the artwork.
- Whatever falls on a gap inside the outline is lost, such as on a stairway, a blocked seat or a hollow in the stand's edge. The picture isn't moved to avoid gaps, so look at the preview.
- Lettering can vanish into its ground, so check `plan.unreadable`. It lists the seats that don't stand out, by their indexes in the stand, in rising order. `plan.lettering_count` is the number of usable seats in the lettering. Whether to buy cards or recolor the word is up to you.
  - A usable seat in the lettering is unreadable if its card is under 1,000 steps from the card of its ground seat, whether because of a shortage, the stock or the artwork. Black to white is 10,000 steps.
  - Its ground seat is the nearest usable seat that isn't in the lettering, in any row, even one that shows the backdrop. That's measured between the middles of their patches, and any one of several that tie may be used. With no such seat, nothing is unreadable.
- `fill` fails with `TooFewCards`, or with `BadView` if some seat isn't in front of a viewer who faces the middle of the stand. Malformed input, such as a position that isn't finite, is rejected as a `CallError`.
- `project` returns the rectangle of the picture that each seat covers, for drawing a preview.

For 120,000 seats and an 8-megapixel photograph, with no card to spare, it took 0.5 s with 8 colors, and 2 s and 250 MB with 32. With 120 colors it took 15 s and 1.1 GB. A stock that has dozens of tones of one hue takes a few times as long. Finding the unreadable seats adds under 0.1 s, or about a second for a contrived stand whose ground is a ring around tightly packed lettering.

## Limits
- **A thin stroke may be lost,** since a seat is in the lettering only when most of its card is. `plan.unreadable` doesn't report that. Draw strokes at least as wide as the distance from one seat to the next.
- **Cards are taken not to hide each other,** since the input says nothing of roofs or overhangs. A seat that can't be seen may get a scarce color, or be a ground seat, like any other. Block the seats that can't be seen.

## What's proved
For every call of `fill` that returns:
- Every usable seat gets exactly one card, and a blocked seat gets none.
- No color is used more often than its stock allows.
- Each seat is read at the middles of 5 by 5 cells of the patch that `project` gives it. It's in the lettering exactly when 13 or more of those points are marked. A point outside the picture is the backdrop, and isn't marked.
- A color's score at a seat is its mean distance from the marked points if the seat is in the lettering, and otherwise from the unmarked ones. Distances are in whole steps, and the mean is rounded down.
- If a color would score better at a seat in the lettering than the one it got, all the cards of that color are in the lettering already.
- No other plan within the stock has a lower total penalty for the lettering, or the same and a lower one for the background. A seat's penalty is its score plus 1/40,000 of that score's square, rounded down to a quarter of a step.
- Each row has a bundle, which counts exactly its seats' cards.
- `lettering_count` is the number of usable seats in the lettering.
- `unreadable` lists every unreadable seat and no other, in rising order, each once. Where several seats tie to be a ground seat, it agrees with one of them.
- It fails with `TooFewCards` exactly when there are fewer cards than usable seats, and gives both numbers. With enough cards, it fails exactly when `project` refuses the view. After any failure, the whole plan is as it was.

For every call of `project`:
- Blocking seats or renaming rows changes no patch, and doesn't decide whether the view is refused.
- It finishes without a panic, unless memory runs out, and gives one patch for each seat or a refusal.

These proofs take three things as given: where each patch is, where its middle is, and where each color lies in Oklab. Those are only tested. They don't say that lettering with no unreadable seats can be read, because of the limits above.

## What's only tested
- The conversion of a color to Oklab, against published values and a second version of the formulas.
- The projection, and when a viewpoint is refused. Generated stands are compared with a slow model of the view.
- Where the picture goes: that it's centered in the outline, and as large as fits inside it. This is tried on generated stands, with a slow model of the outline.
- The middles of the patches, which decide the ground seats. Generated stands are compared with a slow model that measures every pair.
- That in tones of one hue, a shortage never gives a plainly darker seat a plainly lighter card, except to favor the lettering.
- The even spread of a shortage, on generated stands with cards of many sizes.
- That a new plan doesn't depend on the old one.
- That `fill` finishes, and doesn't panic.
- The Rust caller, with its packing list's columns and warning.

## What's checked as it runs
- Input from Rust: that positions are finite, sizes are over 0, and a design has all of its pixels.
- The indexes and arithmetic in `fill` that aren't proved safe. A panic would reach Rust as an error.
