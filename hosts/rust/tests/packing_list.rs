//! What the people who pack the bundles are given.

use club::print::packing_list;
use club::sample::{COLOR_NAMES, YELLOW};
use std::collections::BTreeMap;
use std::ops::Range;
use stet_mosaic::{fill, Card, Design, Pixel, Plan, Point, Rgb, Seat, Stand, Supply};

#[test]
fn the_packing_list_has_a_line_for_each_row_and_a_total() {
    let bundles = BTreeMap::from([("A01".into(), vec![3, 0]), ("A02".into(), vec![1, 12])]);
    let list = packing_list(&Plan { bundles, ..Plan::with_defaults() }, &COLOR_NAMES[..2]);
    let expected = [
        "row        black   white",
        "A01            3       0",
        "A02            1      12",
        "total          4      12",
    ];
    assert_eq!(list.lines().collect::<Vec<_>>(), expected);
}

#[test]
fn long_names_leave_each_count_under_its_color() {
    let bundles = BTreeMap::from([
        ("Arquibancada 12".into(), vec![25, 7]),
        ("Leste 1".into(), vec![3, 40]),
        ("Praça Tricolor 3".into(), vec![0, 12]),
    ]);
    let list = packing_list(&Plan { bundles, ..Plan::with_defaults() }, &["branco", "vermelho"]);
    let expected = [
        "row               branco vermelho",
        "Arquibancada 12       25        7",
        "Leste 1                3       40",
        "Praça Tricolor 3       0       12",
        "total                 28       59",
    ];
    assert_eq!(list.lines().collect::<Vec<_>>(), expected);
}

/// Returns a line's words, and the column where each ends. A cedilla that's a code point of its own
/// is first joined to its letter.
fn words_of(line: &str) -> (Vec<String>, Vec<usize>) {
    let line: Vec<char> = line.replace("c\u{327}", "ç").chars().chain([' ']).collect();
    let ends = (1..line.len()).filter(|&at| line[at - 1] != ' ' && line[at] == ' ').collect();
    (String::from_iter(&line).split_whitespace().map(String::from).collect(), ends)
}

fn assert_lined_up(row: &str, colors: [&str; 2], counts: [usize; 2]) {
    let bundles = BTreeMap::from([("A".into(), vec![1, 1]), (row.into(), counts.to_vec())]);
    let list = packing_list(&Plan { bundles, ..Plan::with_defaults() }, &colors);
    let expected = [
        format!("row {} {}", colors[0], colors[1]),
        "A 1 1".into(),
        format!("{row} {} {}", counts[0], counts[1]),
        format!("total {} {}", counts[0] + 1, counts[1] + 1),
    ];

    let lines: Vec<_> = list.lines().map(words_of).collect();
    assert_eq!(lines.len(), expected.len());
    for ((words, ends), expected) in lines.iter().zip(expected) {
        assert_eq!(*words, words_of(&expected).0, "columns run together in\n{list}");
        assert_eq!(ends[1..], lines[0].1[1..], "a count isn't under its color in\n{list}");
    }
}

#[test]
fn every_count_ends_under_its_color_however_long_the_names_and_counts_are() {
    let names: Vec<String> = ["c", "ç", "c\u{327}"]
        .iter()
        .flat_map(|letter| [1, 7, 8, 9, 30].map(|length| letter.repeat(length)))
        .collect();

    // A total is one more than these, so it may be wider than any count above it.
    let counts = [0, 9_999_999, 99_999_999, 999_999_999_999];
    for row in &names {
        for first in &names {
            for second in &names {
                for count in counts {
                    assert_lined_up(row, [first, second], [count, 5]);
                    assert_lined_up(row, [first, second], [5, count]);
                }
            }
        }
    }
}

/// The list for five seats that alternate between a yellow ground and white lettering.
fn list_for_white_on_yellow(white_cards: u32) -> String {
    let [white, black] = [255, 0].map(|level| Rgb { red: level, green: level, blue: level });
    let pixels = [YELLOW, white, YELLOW, white, YELLOW]
        .map(|color| Pixel { color, is_lettering: color == white });
    let design = Design { width: 5, height: 1, pixels: pixels.to_vec(), backdrop: black };
    let seats = [0.0, 1.0, 2.0, 3.0, 4.0].map(|x| Seat {
        row: "A01".into(),
        position: Point { x, y: 100.0, z: 0.0 },
        is_blocked: false,
        is_hard_to_see: false,
    });
    let stand = Stand { seats: seats.to_vec(), card: Card { width: 1.0, height: 1.0, lift: 0.0 } };
    let stock = [(white, white_cards), (YELLOW, 10), (black, 10)]
        .map(|(color, count)| Supply { color, count });

    let mut plan = Plan::with_defaults();
    fill(&mut plan, &design, &stand, &Point { x: 2.0, y: 0.0, z: 0.0 }, &stock).unwrap();
    packing_list(&plan, &["white", "yellow", "black"])
}

#[test]
fn the_list_ends_with_a_warning_if_lettering_is_unreadable() {
    for (white_cards, unreadable) in [(0, 2), (1, 1)] {
        let list = list_for_white_on_yellow(white_cards);
        let warning = format!("\nWarning: {unreadable} of 2 lettering seats don't stand out.\n");
        assert!(list.ends_with(&warning), "{list}");
    }
}

#[test]
fn there_is_no_warning_if_all_the_lettering_stands_out() {
    let list = list_for_white_on_yellow(2);
    assert!(list.ends_with("\ntotal          2       3       0\n"), "{list}");
}

#[test]
fn lettering_on_gaps_comes_after_the_total_and_before_the_warning() {
    let plan = Plan {
        lettering_count: 2,
        unreadable: vec![0],
        marked_count: 6700,
        marked_on_gaps: 492,
        ..Plan::with_defaults()
    };
    let expected = [
        "row        black",
        "total          0",
        "Lettering on gaps: 492 of 6700 pixels.",
        "Warning: 1 of 2 lettering seats don't stand out.",
    ];
    assert_eq!(packing_list(&plan, &COLOR_NAMES[..1]).lines().collect::<Vec<_>>(), expected);
}

const NO_LETTERING: &str = "Warning: no seat is in the lettering.";

/// Plans a white design of 15 by 5 on three seats, with some columns black and marked. White is
/// color 1.
fn plan_with_stroke(columns: Range<usize>, is_blocked: [bool; 3]) -> Plan {
    let [black, white] = [0, 255].map(|level| Rgb { red: level, green: level, blue: level });
    let pixels = (0..75).map(|at| columns.contains(&(at % 15))).map(|is_lettering| Pixel {
        color: if is_lettering { black } else { white },
        is_lettering,
    });
    let design = Design { width: 15, height: 5, pixels: pixels.collect(), backdrop: white };
    let seats = [0, 1, 2].map(|index| Seat {
        row: "A01".into(),
        position: Point { x: index as f64, y: 100.0, z: 0.0 },
        is_blocked: is_blocked[index],
        is_hard_to_see: false,
    });
    let stand = Stand { seats: seats.to_vec(), card: Card { width: 1.0, height: 1.0, lift: 0.0 } };
    let stock = [black, white].map(|color| Supply { color, count: 10 });

    let mut plan = Plan::with_defaults();
    fill(&mut plan, &design, &stand, &Point { x: 1.0, y: 0.0, z: 0.0 }, &stock).unwrap();
    plan
}

fn lines_after_total(plan: &Plan) -> Vec<String> {
    let list = packing_list(plan, &COLOR_NAMES[..2]);
    assert!(list.ends_with('\n'));
    list.lines().skip_while(|line| !line.starts_with("total")).skip(1).map(String::from).collect()
}

#[test]
fn the_list_warns_of_a_word_that_is_too_thin_for_any_seat() {
    let thin = plan_with_stroke(7..8, [false; 3]);
    assert_eq!(thin.cards, [Some(1); 3]);
    assert_eq!(lines_after_total(&thin), [NO_LETTERING]);

    let thick = plan_with_stroke(6..9, [false; 3]);
    assert_eq!(thick.cards, [Some(1), Some(0), Some(1)]);
    assert!(lines_after_total(&thick).is_empty());
    assert!(lines_after_total(&plan_with_stroke(0..0, [false; 3])).is_empty());
}

#[test]
fn the_list_ends_with_a_warning_just_when_a_marked_word_gets_no_cards() {
    for start in 0..15 {
        for end in start..=15 {
            for blocked in 0..8 {
                let plan = plan_with_stroke(start..end, [1, 2, 4].map(|bit| blocked & bit != 0));
                let mut expected = Vec::new();
                if plan.marked_on_gaps > 0 {
                    let (on_gaps, marked) = (plan.marked_on_gaps, 5 * (end - start));
                    expected.push(format!("Lettering on gaps: {on_gaps} of {marked} pixels."));
                }

                if start < end && !plan.cards.contains(&Some(0)) {
                    expected.push(NO_LETTERING.into());
                }

                assert_eq!(lines_after_total(&plan), expected, "{start}..{end}, {blocked:03b}");
            }
        }
    }
}
