//! What the people who pack the bundles are given.

mod common;

use club::print::packing_list;
use club::sample::{COLOR_NAMES, YELLOW};
use common::{design_of, lines_after_total, plan_for, wall, BLACK, ORIGIN, WHITE};
use std::collections::BTreeMap;
use std::ops::Range;
use stet_mosaic::{Pixel, Placement, Plan, Supply};

#[test]
fn the_packing_list_has_a_line_for_each_row_and_a_total() {
    let bundles = BTreeMap::from([("A01".into(), vec![3, 0]), ("A02".into(), vec![1, 12])]);
    let list = packing_list(&Plan { bundles, ..Plan::with_defaults() }, &COLOR_NAMES[..2]);
    let expected = [
        "row        black   white",
        "A01            3       0",
        "A02            1      12",
        "total          4      12",
    ];
    assert_eq!(list.lines().collect::<Vec<_>>(), expected);
}

#[test]
fn long_names_leave_each_count_under_its_color() {
    let bundles = BTreeMap::from([
        ("Arquibancada 12".into(), vec![25, 7]),
        ("Leste 1".into(), vec![3, 40]),
        ("Praça Tricolor 3".into(), vec![0, 12]),
    ]);
    let list = packing_list(&Plan { bundles, ..Plan::with_defaults() }, &["branco", "vermelho"]);
    let expected = [
        "row               branco vermelho",
        "Arquibancada 12       25        7",
        "Leste 1                3       40",
        "Praça Tricolor 3       0       12",
        "total                 28       59",
    ];
    assert_eq!(list.lines().collect::<Vec<_>>(), expected);
}

/// Returns a line's words, and the column where each ends. A cedilla that's a code point of its own
/// is first joined to its letter.
fn words_of(line: &str) -> (Vec<String>, Vec<usize>) {
    let line: Vec<char> = line.replace("c\u{327}", "ç").chars().chain([' ']).collect();
    let ends = (1..line.len()).filter(|&at| line[at - 1] != ' ' && line[at] == ' ').collect();
    (String::from_iter(&line).split_whitespace().map(String::from).collect(), ends)
}

fn assert_lined_up(row: &str, colors: [&str; 2], counts: [usize; 2]) {
    let bundles = BTreeMap::from([("A".into(), vec![1, 1]), (row.into(), counts.to_vec())]);
    let list = packing_list(&Plan { bundles, ..Plan::with_defaults() }, &colors);
    let expected = [
        format!("row {} {}", colors[0], colors[1]),
        "A 1 1".into(),
        format!("{row} {} {}", counts[0], counts[1]),
        format!("total {} {}", counts[0] + 1, counts[1] + 1),
    ];

    let lines: Vec<_> = list.lines().map(words_of).collect();
    assert_eq!(lines.len(), expected.len());
    for ((words, ends), expected) in lines.iter().zip(expected) {
        assert_eq!(*words, words_of(&expected).0, "columns run together in\n{list}");
        assert_eq!(ends[1..], lines[0].1[1..], "a count isn't under its color in\n{list}");
    }
}

#[test]
fn every_count_ends_under_its_color_however_long_the_names_and_counts_are() {
    let names: Vec<String> = ["c", "ç", "c\u{327}"]
        .iter()
        .flat_map(|letter| [1, 7, 8, 9, 30].map(|length| letter.repeat(length)))
        .collect();

    // A total is one more than these, so it may be wider than any count above it.
    let counts = [0, 9_999_999, 99_999_999, 999_999_999_999];
    for row in &names {
        for first in &names {
            for second in &names {
                for count in counts {
                    assert_lined_up(row, [first, second], [count, 5]);
                    assert_lined_up(row, [first, second], [5, count]);
                }
            }
        }
    }
}

/// The list for five seats that alternate between a yellow ground and white lettering.
fn list_for_white_on_yellow(white_cards: u32) -> String {
    let design = design_of(5, 1, BLACK, |column, _| {
        let is_lettering = column % 2 == 1;
        Pixel { color: if is_lettering { WHITE } else { YELLOW }, is_lettering }
    });
    let stock = [(WHITE, white_cards), (YELLOW, 10), (BLACK, 10)]
        .map(|(color, count)| Supply { color, count });

    let plan = plan_for(&design, &wall(5, 1, &[]), &ORIGIN, &stock, &Placement::Whole);
    packing_list(&plan, &["white", "yellow", "black"])
}

#[test]
fn the_list_ends_with_a_warning_if_lettering_is_unreadable() {
    for (white_cards, unreadable) in [(0, 2), (1, 1)] {
        let list = list_for_white_on_yellow(white_cards);
        let warning = format!("\nWarning: {unreadable} of 2 lettering seats don't stand out.\n");
        assert!(list.ends_with(&warning), "{list}");
    }
}

#[test]
fn there_is_no_warning_if_all_the_lettering_stands_out() {
    let list = list_for_white_on_yellow(2);
    assert!(list.ends_with("\ntotal          2       3       0\n"), "{list}");
}

#[test]
fn lettering_on_gaps_comes_after_the_total_and_before_the_warning() {
    let plan = Plan {
        lettering_count: 2,
        unreadable: vec![0],
        marked_count: 6700,
        marked_on_gaps: 492,
        ..Plan::with_defaults()
    };
    let expected = [
        "row        black",
        "total          0",
        "Lettering on gaps: 492 of 6700 pixels.",
        "Warning: 1 of 2 lettering seats don't stand out.",
    ];
    assert_eq!(packing_list(&plan, &COLOR_NAMES[..1]).lines().collect::<Vec<_>>(), expected);
}

const BLACK_AND_WHITE: [&str; 2] = ["black", "white"];
const NO_LETTERING: &str = "Warning: no seat is in the lettering.";

/// Plans a white design of 15 by 5 on three seats, with some columns black and marked. White is
/// color 1.
fn plan_with_stroke(columns: Range<usize>, blocked: &[usize]) -> Plan {
    let design = design_of(15, 5, WHITE, |column, _| {
        let is_lettering = columns.contains(&column);
        Pixel { color: if is_lettering { BLACK } else { WHITE }, is_lettering }
    });
    let stock = [BLACK, WHITE].map(|color| Supply { color, count: 10 });
    plan_for(&design, &wall(3, 1, blocked), &ORIGIN, &stock, &Placement::Whole)
}

#[test]
fn the_list_warns_of_a_word_that_is_too_thin_for_any_seat() {
    let thin = plan_with_stroke(7..8, &[]);
    assert_eq!(thin.cards, [Some(1); 3]);
    assert_eq!(lines_after_total(&thin, &BLACK_AND_WHITE), [NO_LETTERING]);

    let thick = plan_with_stroke(6..9, &[]);
    assert_eq!(thick.cards, [Some(1), Some(0), Some(1)]);
    assert!(lines_after_total(&thick, &BLACK_AND_WHITE).is_empty());
    assert!(lines_after_total(&plan_with_stroke(0..0, &[]), &BLACK_AND_WHITE).is_empty());
}

#[test]
fn a_stand_that_is_all_blocked_needs_no_stock_and_has_its_lettering_on_gaps() {
    let design =
        design_of(3, 1, WHITE, |column, _| Pixel { color: BLACK, is_lettering: column == 1 });
    let plan = plan_for(&design, &wall(3, 1, &[0, 1, 2]), &ORIGIN, &[], &Placement::Whole);
    assert_eq!(plan.cards, [None; 3]);
    assert_eq!(plan.bundles, BTreeMap::from([("0".into(), vec![])]));
    assert_eq!(lines_after_total(&plan, &[]), ["Lettering on gaps: 1 of 1 pixels.", NO_LETTERING]);
}

#[test]
fn the_list_ends_with_a_warning_just_when_a_marked_word_gets_no_cards() {
    for start in 0..15 {
        for end in start..=15 {
            for bits in 0..8 {
                let blocked: Vec<usize> = (0..3).filter(|seat| bits & (1 << seat) != 0).collect();
                let plan = plan_with_stroke(start..end, &blocked);
                let mut expected = Vec::new();
                if plan.marked_on_gaps > 0 {
                    let (on_gaps, marked) = (plan.marked_on_gaps, 5 * (end - start));
                    expected.push(format!("Lettering on gaps: {on_gaps} of {marked} pixels."));
                }

                if start < end && !plan.cards.contains(&Some(0)) {
                    expected.push(NO_LETTERING.into());
                }

                let lines = lines_after_total(&plan, &BLACK_AND_WHITE);
                assert_eq!(lines, expected, "{start}..{end}, {blocked:?}");
            }
        }
    }
}
