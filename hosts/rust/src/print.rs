//! What the club prints from a plan.

use stet_mosaic::{Patch, Plan, Rgb, Supply};

const MIN_COLUMN_WIDTH: usize = 8;

/// The longer side of a preview's frame, in its own units.
const FRAME_SIZE: f64 = 1000.0;

/// A table for the people who pack the bundles, with a line for each row and a total. It goes on to
/// say if some of the lettering falls on gaps, and ends with a warning if some can't be read, or if
/// no seat shows any of it.
pub fn packing_list(plan: &Plan, color_names: &[&str]) -> String {
    let totals: Vec<usize> = (0..color_names.len())
        .map(|color| plan.bundles.values().map(|bundle| bundle[color]).sum())
        .collect();

    let mut lines = vec![line("row", color_names)];
    lines.extend(plan.bundles.iter().map(|(row, bundle)| line(row, bundle)));
    lines.push(line("total", &totals));
    table(&lines) + &gaps(plan) + &warning(plan)
}

fn gaps(plan: &Plan) -> String {
    if plan.marked_on_gaps == 0 {
        return String::new();
    }

    format!("Lettering on gaps: {} of {} pixels.\n", plan.marked_on_gaps, plan.marked_count)
}

fn warning(plan: &Plan) -> String {
    if plan.marked_count > 0 && plan.lettering_count == 0 {
        return "Warning: no seat is in the lettering.\n".into();
    }

    if plan.unreadable.is_empty() {
        return String::new();
    }

    let (unreadable, lettering) = (plan.unreadable.len(), plan.lettering_count);
    format!("Warning: {unreadable} of {lettering} lettering seats don't stand out.\n")
}

/// A line's cells. Each one after the title begins with a space, to keep the columns apart.
fn line(title: &str, cells: &[impl std::fmt::Display]) -> Vec<String> {
    std::iter::once(title.to_string()).chain(cells.iter().map(|cell| format!(" {cell}"))).collect()
}

/// Lines up the first column on its left, and the others on their right.
fn table(lines: &[Vec<String>]) -> String {
    let mut widths = Vec::new();
    for line in lines {
        widths.resize(widths.len().max(line.len()), MIN_COLUMN_WIDTH);
        for (width, cell) in widths.iter_mut().zip(line) {
            *width = width_of(cell).max(*width);
        }
    }

    let mut text = String::new();
    for line in lines {
        for (column, cell) in line.iter().enumerate() {
            let padding = " ".repeat(widths[column] - width_of(cell));
            text += &if column == 0 { format!("{cell}{padding}") } else { padding + cell };
        }

        text.push('\n');
    }

    text
}

/// An accent may be a code point of its own after its letter, and then it takes no room.
fn width_of(text: &str) -> usize {
    text.chars().filter(|c| !('\u{300}'..='\u{36f}').contains(c)).count()
}

/// An SVG picture of the cards, each drawn at its seat's patch. Its frame is the smallest rectangle
/// around all of the patches.
pub fn preview(plan: &Plan, patches: &[Patch], stock: &[Supply]) -> String {
    let frame = bounds_of(patches);

    // A viewer may keep only seven digits, so lengths are measured from the frame's corner and in
    // proportion to it, and not in pixels. They're halved so that they can't overflow.
    let half = |from: f64, to: f64| to / 2.0 - from / 2.0;
    let longest = half(frame.left, frame.right).max(half(frame.top, frame.bottom));
    let length = |from, to| if longest > 0.0 { half(from, to) / longest * FRAME_SIZE } else { 0.0 };

    let mut svg = format!(
        "<svg xmlns='http://www.w3.org/2000/svg' style='background:#555' viewBox='0 0 {} {}'>\n",
        length(frame.left, frame.right),
        length(frame.top, frame.bottom),
    );

    for (patch, card) in patches.iter().zip(&plan.cards) {
        let Some(color) = *card else { continue };
        let Rgb { red, green, blue } = stock[color].color;
        svg += &format!(
            "<rect x='{}' y='{}' width='{}' height='{}' fill='rgb({red},{green},{blue})'/>\n",
            length(frame.left, patch.left),
            length(frame.top, patch.top),
            length(patch.left, patch.right),
            length(patch.top, patch.bottom),
        );
    }

    svg + "</svg>\n"
}

/// With no patches, this has no size.
fn bounds_of(patches: &[Patch]) -> Patch {
    let bounds = patches.iter().cloned().reduce(|a, b| Patch {
        left: a.left.min(b.left),
        top: a.top.min(b.top),
        right: a.right.max(b.right),
        bottom: a.bottom.max(b.bottom),
    });

    bounds.unwrap_or(Patch { left: 0.0, top: 0.0, right: 0.0, bottom: 0.0 })
}
