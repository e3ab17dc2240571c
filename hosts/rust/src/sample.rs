//! A made-up stand, design and stock. Lengths are in meters, from the center of the pitch.

use stet_mosaic::{Card, Design, Pixel, Point, Rgb, Seat, Stand, Supply};

/// Where the television camera is, across the pitch.
pub const VIEWPOINT: Point = Point { x: 0.0, y: -60.0, z: 22.0 };

pub const BLACK: Rgb = Rgb { red: 20, green: 20, blue: 20 };
pub const WHITE: Rgb = Rgb { red: 245, green: 245, blue: 245 };
pub const GREEN: Rgb = Rgb { red: 0, green: 130, blue: 60 };
pub const LIGHT_GREEN: Rgb = Rgb { red: 70, green: 165, blue: 80 };
pub const YELLOW: Rgb = Rgb { red: 255, green: 215, blue: 0 };
pub const BLUE: Rgb = Rgb { red: 10, green: 50, blue: 140 };

/// The name of each color in the stock.
pub const COLOR_NAMES: [&str; 6] = ["black", "white", "green", "lime", "yellow", "blue"];

/// There's too little green, and too little white for both the lettering and the stripes.
pub fn stock() -> Vec<Supply> {
    [(BLACK, 900), (WHITE, 920), (GREEN, 2400), (LIGHT_GREEN, 1500), (YELLOW, 2200), (BLUE, 2600)]
        .map(|(color, count)| Supply { color, count })
        .to_vec()
}

/// A curved stand in two tiers, with stairways between its sectors and a blocked-off platform.
pub fn stand() -> Stand {
    let mut seats = Vec::new();
    for row in 0..48_i32 {
        let upper_tier_rise = 0.2 * f64::from((row - 24).max(0));
        let radius = 110.0 + 0.8 * f64::from(row);
        let z = 2.0 + 0.45 * f64::from(row) + upper_tier_rise;
        let half = 75 + row / 2;
        for column in -half..=half {
            let from_stairway = (column + 125) % 50;
            if from_stairway == 0 {
                continue;
            }

            let angle = 0.55 * f64::from(column) / radius;
            let sector = char::from(b'A' + ((column + 125) / 50) as u8);
            seats.push(Seat {
                row: format!("{sector}{:02}", row + 1),
                position: Point { x: radius * angle.sin(), y: radius * angle.cos() - 65.0, z },
                is_blocked: row < 3 && column.abs() < 7,
                is_hard_to_see: false,
            });
        }
    }

    Stand { seats, card: Card { width: 0.5, height: 0.5, lift: 2.0 } }
}

const WORD: [&str; 7] = [
    "#...#..###..#...#..###...####",
    "#...#.#...#.##.##.#...#.#....",
    "#...#.#...#.#.#.#.#...#.#....",
    "#...#.#####.#.#.#.#...#..###.",
    "#...#.#...#.#...#.#...#.....#",
    ".#.#..#...#.#...#.#...#.....#",
    "..#...#...#.#...#..###..####.",
];

/// VAMOS in white, on a blue oval in a yellow diamond, between two white stripes.
pub fn design(height: usize) -> Design {
    let width = 4 * height;
    let pixels = (0..width * height)
        .map(|index| {
            let x = ((index % width) as f64 + 0.5) / height as f64 - 2.0;
            let y = ((index / width) as f64 + 0.5) / height as f64 - 0.5;
            pixel_at(x, y)
        })
        .collect();
    Design { width, height, pixels, backdrop: GREEN }
}

/// The picture runs from -2 to 2 across, and from -0.5 to 0.5 down.
fn pixel_at(x: f64, y: f64) -> Pixel {
    let is_lettering = is_in_word(x / 0.062 + 14.5, y / 0.062 + 3.5);
    let color = if is_lettering || (1.72..1.84).contains(&x.abs()) {
        WHITE
    } else if (x / 1.2).hypot(y / 0.38) < 1.0 {
        BLUE
    } else if x.abs() / 1.7 + y.abs() / 0.75 < 1.0 {
        YELLOW
    } else {
        GREEN
    };

    Pixel { color, is_lettering }
}

fn is_in_word(column: f64, row: f64) -> bool {
    (0.0..29.0).contains(&column)
        && (0.0..7.0).contains(&row)
        && WORD[row as usize].as_bytes()[column as usize] == b'#'
}
