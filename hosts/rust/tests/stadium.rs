//! Plans more seats than any stadium has, from a large photograph, with every card needed.

use std::time::Instant;
use stet_mosaic::{fill, Card, Design, Pixel, Plan, Point, Rgb, Seat, Stand, Supply};

const ROWS: usize = 200;
const SEATS_PER_ROW: usize = 600;

fn stand() -> Stand {
    let seats = (0..ROWS * SEATS_PER_ROW).map(|index| {
        let (row, place) = (index / SEATS_PER_ROW, index % SEATS_PER_ROW);
        let (x, y, z) = (0.5 * place as f64, 0.8 * row as f64, 0.6 * row as f64);
        Seat { row: row.to_string(), position: Point { x, y, z }, is_blocked: false }
    });

    Stand { seats: seats.collect(), card: Card { width: 0.5, height: 0.5, lift: 2.0 } }
}

fn noise(index: usize) -> Rgb {
    let [red, green, blue, ..] = (index as u64).wrapping_mul(0x9e37_79b9_7f4a_7c15).to_be_bytes();
    Rgb { red, green, blue }
}

/// No two neighboring pixels match, so few seats tie. A band across the middle is lettering.
fn photograph() -> Design {
    let (width, height) = (4096, 2048);
    let pixels = (0..width * height).map(|index| {
        let (x, y) = (index % width, index / width);
        let color = Rgb { red: (x / 16) as u8, green: (y / 8) as u8, blue: noise(index).red };
        Pixel { color, is_lettering: (900..1200).contains(&y) }
    });

    Design { width, height, pixels: pixels.collect(), backdrop: noise(0) }
}

#[test]
fn a_whole_stadium_uses_every_card() {
    let (design, stand) = (photograph(), stand());
    let viewpoint = Point { x: 150.0, y: -200.0, z: 30.0 };
    for color_count in [8, 32] {
        let count = stand.seats.len() / color_count;
        let stock: Vec<Supply> = (0..color_count)
            .map(|color| Supply { color: noise(color), count: count as u32 })
            .collect();

        let mut plan = Plan::with_defaults();
        let start = Instant::now();
        fill(&mut plan, &design, &stand, &viewpoint, &stock).unwrap();
        println!("{color_count} colors took {:.2?}", start.elapsed());

        assert_eq!(plan.bundles.len(), ROWS);
        for color in 0..color_count {
            assert_eq!(plan.cards.iter().filter(|card| **card == Some(color)).count(), count);
            assert_eq!(plan.bundles.values().map(|bundle| bundle[color]).sum::<usize>(), count);
        }
    }
}
