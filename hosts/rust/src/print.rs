//! What the club prints from a plan.

use stet_mosaic::{Patch, Plan, Rgb, Supply};

const MIN_COLUMN_WIDTH: usize = 8;

/// A table for the people who pack the bundles, with a line for each row and a total. It goes on to
/// say if some of the lettering falls on gaps, and ends with a warning if some can't be read, or if
/// no seat shows any of it.
pub fn packing_list(plan: &Plan, color_names: &[&str]) -> String {
    let totals: Vec<usize> = (0..color_names.len())
        .map(|color| plan.bundles.values().map(|bundle| bundle[color]).sum())
        .collect();

    let mut lines = vec![line("row", color_names)];
    lines.extend(plan.bundles.iter().map(|(row, bundle)| line(row, bundle)));
    lines.push(line("total", &totals));
    table(&lines) + &gaps(plan) + &warning(plan)
}

fn gaps(plan: &Plan) -> String {
    if plan.marked_on_gaps == 0 {
        return String::new();
    }

    format!("Lettering on gaps: {} of {} pixels.\n", plan.marked_on_gaps, plan.marked_count)
}

fn warning(plan: &Plan) -> String {
    if plan.marked_count > 0 && plan.lettering_count == 0 {
        return "Warning: no seat is in the lettering.\n".into();
    }

    if plan.unreadable.is_empty() {
        return String::new();
    }

    let (unreadable, lettering) = (plan.unreadable.len(), plan.lettering_count);
    format!("Warning: {unreadable} of {lettering} lettering seats don't stand out.\n")
}

/// A line's cells. Each one after the title begins with a space, to keep the columns apart.
fn line(title: &str, cells: &[impl std::fmt::Display]) -> Vec<String> {
    std::iter::once(title.to_string()).chain(cells.iter().map(|cell| format!(" {cell}"))).collect()
}

/// Lines up the first column on its left, and the others on their right.
fn table(lines: &[Vec<String>]) -> String {
    let mut widths = Vec::new();
    for line in lines {
        widths.resize(widths.len().max(line.len()), MIN_COLUMN_WIDTH);
        for (width, cell) in widths.iter_mut().zip(line) {
            *width = width_of(cell).max(*width);
        }
    }

    let mut text = String::new();
    for line in lines {
        for (column, cell) in line.iter().enumerate() {
            let padding = " ".repeat(widths[column] - width_of(cell));
            text += &if column == 0 { format!("{cell}{padding}") } else { padding + cell };
        }

        text.push('\n');
    }

    text
}

/// An accent may be a code point of its own after its letter, and then it takes no room.
fn width_of(text: &str) -> usize {
    text.chars().filter(|c| !('\u{300}'..='\u{36f}').contains(c)).count()
}

/// An SVG picture of the cards, each drawn at its seat's patch.
pub fn preview(plan: &Plan, patches: &[Patch], stock: &[Supply]) -> String {
    let left = patches.iter().map(|patch| patch.left).fold(0.0, f64::min);
    let top = patches.iter().map(|patch| patch.top).fold(0.0, f64::min);
    let width = patches.iter().map(|patch| patch.right).fold(0.0, f64::max) - left;
    let height = patches.iter().map(|patch| patch.bottom).fold(0.0, f64::max) - top;
    let mut svg = format!(
        "<svg xmlns='http://www.w3.org/2000/svg' style='background:#555' \
         viewBox='{left:.2} {top:.2} {width:.2} {height:.2}'>\n"
    );

    for (patch, card) in patches.iter().zip(&plan.cards) {
        let Some(color) = *card else { continue };
        let Rgb { red, green, blue } = stock[color].color;
        svg += &format!(
            "<rect x='{:.2}' y='{:.2}' width='{:.2}' height='{:.2}' fill='rgb({red},{green},{blue})'/>\n",
            patch.left,
            patch.top,
            patch.right - patch.left,
            patch.bottom - patch.top,
        );
    }

    svg + "</svg>\n"
}
