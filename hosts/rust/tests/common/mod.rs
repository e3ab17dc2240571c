//! The colors, designs, stands and plans that the tests share.

// Each test file is a crate of its own, and none of them uses all of these.
#![allow(dead_code)]

use club::print::packing_list;
use stet_mosaic::{
    fill_placed, Card, Design, Pin, Pixel, Placement, Plan, Point, Rgb, Seat, Stand, Supply,
};

pub const BLACK: Rgb = Rgb { red: 0, green: 0, blue: 0 };
pub const WHITE: Rgb = Rgb { red: 255, green: 255, blue: 255 };
pub const RED: Rgb = Rgb { red: 200, green: 0, blue: 0 };

/// `pixel_at` is given a pixel's column and its row.
pub fn design_of(
    width: usize,
    height: usize,
    backdrop: Rgb,
    pixel_at: impl Fn(usize, usize) -> Pixel,
) -> Design {
    let pixels = (0..width * height).map(|at| pixel_at(at % width, at / width));
    Design { width, height, pixels: pixels.collect(), backdrop }
}

pub fn seat_at(row: impl ToString, x: f64, y: f64, z: f64) -> Seat {
    let position = Point { x, y, z };
    Seat { row: row.to_string(), position, is_blocked: false, is_hard_to_see: false }
}

/// Every `wall` faces this viewpoint.
pub const ORIGIN: Point = Point { x: 0.0, y: 0.0, z: 0.0 };

/// An upright stand of square cards that touch, whose middle is 100 north of the origin. Its seats
/// are listed from the top left, and its rows are "0", "1" and so on.
pub fn wall(columns: usize, rows: usize, blocked: &[usize]) -> Stand {
    let seats = (0..columns * rows).map(|index| {
        let (column, row) = (index % columns, index / columns);
        let x = column as f64 - (columns - 1) as f64 / 2.0;
        let z = (rows - 1) as f64 / 2.0 - row as f64;
        Seat { is_blocked: blocked.contains(&index), ..seat_at(row, x, 100.0, z) }
    });

    Stand { seats: seats.collect(), card: Card { width: 1.0, height: 1.0, lift: 0.0 } }
}

pub fn pin(x: f64, y: f64, seat: u64, zoom: f64) -> Placement {
    Placement::Pinned(Pin { seat, x, y, zoom })
}

pub fn plan_for(
    design: &Design,
    stand: &Stand,
    viewpoint: &Point,
    stock: &[Supply],
    placement: &Placement,
) -> Plan {
    let mut plan = Plan::with_defaults();
    fill_placed(&mut plan, design, stand, viewpoint, stock, placement).unwrap();
    plan
}

/// Returns what the plan's packing list says about the lettering.
pub fn lines_after_total(plan: &Plan, color_names: &[&str]) -> Vec<String> {
    let list = packing_list(plan, color_names);
    assert!(list.ends_with('\n'));
    list.lines().skip_while(|line| !line.starts_with("total")).skip(1).map(String::from).collect()
}
