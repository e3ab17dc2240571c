//! What the club prints from a plan.

use stet_mosaic::Plan;

/// A table for the people who pack the bundles, with a line for each row and a total.
pub fn packing_list(plan: &Plan, color_names: &[&str]) -> String {
    let totals: Vec<usize> = (0..color_names.len())
        .map(|color| plan.bundles.values().map(|bundle| bundle[color]).sum())
        .collect();

    let mut text = line("row", color_names);
    for (row, bundle) in &plan.bundles {
        text += &line(row, bundle);
    }

    text + &line("total", &totals)
}

fn line(title: &str, cells: &[impl std::fmt::Display]) -> String {
    let cells: String = cells.iter().map(|cell| format!("{cell:>8}")).collect();
    format!("{title:<8}{cells}\n")
}
