//! Plans more seats than any stadium has, from a large photograph, with every card needed.

mod common;

use common::{design_of, pin, plan_for, seat_at, BLACK};
use std::f64::consts::TAU;
use std::time::{Duration, Instant};
use stet_mosaic::{Card, Design, Pixel, Placement, Plan, Point, Rgb, Stand, Supply};

const ROWS: usize = 200;
const SEATS_PER_ROW: usize = 600;

const HIGH_UP: Point = Point { x: 150.0, y: -200.0, z: 30.0 };
const GROUND_LEVEL: Point = Point { z: 0.0, ..HIGH_UP };

fn stand() -> Stand {
    let seats = (0..ROWS * SEATS_PER_ROW).map(|index| {
        let (row, column) = (index / SEATS_PER_ROW, index % SEATS_PER_ROW);
        seat_at(row, 0.5 * column as f64, 0.8 * row as f64, 0.6 * row as f64)
    });

    Stand { seats: seats.collect(), card: Card { width: 0.5, height: 0.5, lift: 2.0 } }
}

fn timed_plan(
    design: &Design,
    stand: &Stand,
    viewpoint: &Point,
    stock: &[Supply],
    placement: &Placement,
) -> (Plan, Duration) {
    let start = Instant::now();
    let plan = plan_for(design, stand, viewpoint, stock, placement);
    (plan, start.elapsed())
}

fn noise(index: usize) -> Rgb {
    let [red, green, blue, ..] = (index as u64).wrapping_mul(0x9e37_79b9_7f4a_7c15).to_be_bytes();
    Rgb { red, green, blue }
}

/// No two neighboring pixels match, so few seats tie. A band across the middle is lettering.
fn photograph() -> Design {
    design_of(4096, 2048, noise(0), |x, y| {
        let blue = noise(y * 4096 + x).red;
        let color = Rgb { red: (x / 16) as u8, green: (y / 8) as u8, blue };
        Pixel { color, is_lettering: (900..1200).contains(&y) }
    })
}

#[test]
fn a_whole_stadium_uses_every_card() {
    let (design, stand) = (photograph(), stand());
    for color_count in [8, 32] {
        let count = stand.seats.len() / color_count;
        let stock: Vec<Supply> = (0..color_count)
            .map(|color| Supply { color: noise(color), count: count as u32 })
            .collect();

        let (plan, time) = timed_plan(&design, &stand, &HIGH_UP, &stock, &Placement::Whole);
        println!("{color_count} colors took {time:.2?}");

        assert_eq!(plan.bundles.len(), ROWS);
        for color in 0..color_count {
            assert_eq!(plan.cards.iter().filter(|card| **card == Some(color)).count(), count);
            assert_eq!(plan.bundles.values().map(|bundle| bundle[color]).sum::<usize>(), count);
        }
    }
}

#[test]
fn colors_that_count_as_one_add_little_time() {
    // Each of eight bands has a color of the stock, and half of the bands are short of theirs.
    let color_of = |band: usize| {
        let Rgb { red, green, blue } = noise(band);
        Rgb { red: red.min(252), green: green.min(252), blue: blue.min(252) }
    };
    let stock: Vec<Supply> = (0..8)
        .map(|band| Supply { color: color_of(band), count: [5_000, 25_000][band % 2] })
        .collect();

    let (mut design, stand) = (photograph(), stand());
    let mut plan_with = |levels_off: u8| {
        for (index, pixel) in design.pixels.iter_mut().enumerate() {
            let Rgb { red, green, blue } = color_of(index % 4096 / 512);
            let off = noise(index).red % (levels_off + 1);
            pixel.color = Rgb { red: red + off, green, blue: blue + levels_off - off };
        }

        timed_plan(&design, &stand, &HIGH_UP, &stock, &Placement::Whole)
    };

    let ((flat, plain), (uneven, time)) = (plan_with(0), plan_with(3));
    println!("uneven colors took {time:.2?}, and flat ones {plain:.2?}");
    assert!(uneven == flat);

    // The aim is a few tenths of a second more. This leaves room for a busy machine.
    assert!(time < 3 * plain + Duration::from_secs(2), "{time:?}");
}

#[test]
fn flags_add_little_time() {
    let (design, mut stand) = (photograph(), stand());
    let count = stand.seats.len() as u32 / 16;
    let stock: Vec<Supply> = (0..16).map(|color| Supply { color: noise(color), count }).collect();
    let mut time_with = |is_flagged: fn(usize) -> bool| {
        for (index, seat) in stand.seats.iter_mut().enumerate() {
            seat.is_hard_to_see = is_flagged(index);
        }

        let (plan, time) = timed_plan(&design, &stand, &HIGH_UP, &stock, &Placement::Whole);
        assert_eq!(plan.cards.iter().flatten().count(), stand.seats.len());
        time
    };

    let plain = time_with(|_| false);
    for time in [
        time_with(|index| index / SEATS_PER_ROW >= ROWS - 10),
        time_with(|index| noise(index).red < 128),
    ] {
        println!("flags took {time:.2?}, and none {plain:.2?}");

        // The aim is no longer at all. This leaves room for a busy machine.
        assert!(time < 3 * plain + Duration::from_secs(2), "{time:?}");
    }
}

/// Plans a black picture in black cards, so all of its lettering is unreadable if it has any ground.
fn plan_in_black(stand: &Stand, is_lettering: impl Fn(usize) -> bool) -> (Plan, Duration) {
    let design =
        design_of(100, 40, BLACK, |x, _| Pixel { color: BLACK, is_lettering: is_lettering(x) });
    let stock = [Supply { color: BLACK, count: stand.seats.len() as u32 }];
    timed_plan(&design, stand, &GROUND_LEVEL, &stock, &Placement::Whole)
}

/// Half of the seats are in a ring, and are all almost equally near to the rest, at its center.
fn ring() -> Stand {
    let mut stand = stand();
    let half = stand.seats.len() / 2;
    for (index, seat) in stand.seats.iter_mut().enumerate() {
        let radius = if index < half { 100.0 } else { 0.01 * (index - half) as f64 / half as f64 };
        let (sin, cos) = (TAU * 0.618_034 * index as f64).sin_cos();
        seat.position =
            Point { x: 150.0 + radius * cos, y: 0.0, z: radius * sin - stand.card.lift };
    }

    stand
}

#[test]
fn finding_the_unreadable_seats_adds_little_time() {
    for stand in [stand(), ring()] {
        let (_, plain) = plan_in_black(&stand, |_| false);
        for columns in [0..1, 0..50, 0..100] {
            let (plan, time) = plan_in_black(&stand, |column| columns.contains(&column));
            println!(
                "{} lettering seats took {time:.2?}, and none {plain:.2?}",
                plan.lettering_count
            );
            assert_eq!(plan.unreadable.len(), plan.lettering_count);
            assert!(columns.len() < 100 || plan.lettering_count >= 60_000);

            // The aim is a second. This leaves room for a busy machine, but not for trying each pair.
            assert!(time < 10 * plain + Duration::from_secs(5), "{time:?} for {columns:?}");
        }
    }
}

/// Every seat is on the outline, and each card covers much of the picture.
fn ring_of_huge_cards() -> Stand {
    let mut stand = stand();
    let count = stand.seats.len() as f64;
    for (index, seat) in stand.seats.iter_mut().enumerate() {
        let (sin, cos) = (TAU * index as f64 / count).sin_cos();
        seat.position = Point { x: 150.0 + 100.0 * cos, y: 0.0, z: 100.0 * sin };
    }

    Stand { card: Card { width: 150.0, height: 150.0, lift: 0.0 }, ..stand }
}

/// A black picture of 8 megapixels. Its lettering is an oval, which has many corners.
fn oval(width: usize, radius: f64) -> Design {
    let height = (8 << 20) / width;
    let from_middle = |at: usize, size: usize| (at as f64 + 0.5) / size as f64 - 0.5;
    design_of(width, height, BLACK, |column, row| {
        let (x, y) = (from_middle(column, width), from_middle(row, height));
        Pixel { color: BLACK, is_lettering: x * x + y * y < radius * radius }
    })
}

#[test]
fn a_placement_adds_little_time_however_many_pixels_are_marked() {
    for (stand, seat) in [(stand(), 60_300), (ring_of_huge_cards(), 0)] {
        let (_, plain) = plan_in_black(&stand, |_| false);
        for (width, radius) in [(4096, 0.45), (4096, 1.0), (1, 0.45), (8 << 20, 0.45)] {
            let design = oval(width, radius);
            let marked = design.pixels.iter().filter(|pixel| pixel.is_lettering).count();
            let stock = [Supply { color: design.backdrop, count: stand.seats.len() as u32 }];
            let (x, y) = (design.width as f64 / 2.0, design.height as f64 / 2.0);
            for placement in [Placement::Whole, Placement::Full, pin(x, y, seat, 0.4)] {
                let (plan, time) = timed_plan(&design, &stand, &GROUND_LEVEL, &stock, &placement);
                println!("{placement:?}, {width} wide, took {time:.2?}, and plain {plain:.2?}");
                assert_eq!(plan.marked_count, marked);

                // The aim is a second. This leaves room for a busy machine, but not for trying each
                // pixel against each card or each side of the outline.
                assert!(time < 10 * plain + Duration::from_secs(5), "{time:?} for {placement:?}");
            }
        }
    }
}
