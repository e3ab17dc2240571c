//! Calls the built library as the club's tool would.

use club::print::preview;
use club::sample::{design, stand, stock, GREEN, VIEWPOINT, WHITE};
use std::collections::BTreeMap;
use std::f64::consts::{PI, TAU};
use stet_mosaic::{fill, project, stet, BadView, FillFailure, Patch, Plan, Point, TooFewCards};

fn sample_plan() -> Plan {
    let mut plan = Plan::with_defaults();
    fill(&mut plan, &design(100), &stand(), &VIEWPOINT, &stock()).unwrap();
    plan
}

#[test]
fn every_usable_seat_gets_a_card_from_the_stock_and_its_row_has_it() {
    let (plan, seats, stock) = (sample_plan(), stand().seats, stock());
    assert_eq!(plan.cards.len(), seats.len());

    let mut bundles = BTreeMap::new();
    for (seat, card) in seats.iter().zip(&plan.cards) {
        assert_eq!(card.is_none(), seat.is_blocked);
        let bundle = bundles.entry(seat.row.clone()).or_insert(vec![0; stock.len()]);
        if let Some(color) = *card {
            bundle[color] += 1;
        }
    }

    assert_eq!(plan.bundles, bundles);
    for (color, supply) in stock.iter().enumerate() {
        let used = plan.cards.iter().filter(|card| **card == Some(color)).count();
        assert!(used <= supply.count as usize);
    }
}

#[test]
fn the_lettering_stays_white_though_white_runs_out() {
    let (plan, design, stock) = (sample_plan(), design(100), stock());
    let white = stock.iter().position(|supply| supply.color == WHITE).unwrap();
    let used: usize = plan.bundles.values().map(|bundle| bundle[white]).sum();
    assert_eq!(used, stock[white].count as usize);

    let is_lettering = |x: f64, y: f64| {
        (0.0..design.width as f64).contains(&x)
            && (0.0..design.height as f64).contains(&y)
            && design.pixels[y as usize * design.width + x as usize].is_lettering
    };

    let patches = project(&stand(), &VIEWPOINT, design.width, design.height).unwrap();
    let mut seats_in_letters = 0;
    for (patch, card) in patches.iter().zip(&plan.cards) {
        let corners = [patch.left, patch.right].map(|x| [(x, patch.top), (x, patch.bottom)]);
        if corners.concat().iter().all(|&(x, y)| is_lettering(x, y)) {
            assert_eq!(*card, Some(white));
            seats_in_letters += 1;
        }
    }

    assert!(seats_in_letters > 300, "only {seats_in_letters} seats are in the letters");
}

#[test]
fn the_clear_seats_get_all_their_green_and_the_back_rows_get_the_rest() {
    let mut stand = stand();
    for seat in &mut stand.seats {
        seat.is_hard_to_see = seat.row[1..] > *"38";
    }

    let green = stock().iter().position(|supply| supply.color == GREEN);
    let greens = |plan: &Plan, is_hard_to_see: bool| {
        let cards = stand.seats.iter().zip(&plan.cards);
        cards
            .filter(|(seat, card)| seat.is_hard_to_see == is_hard_to_see && **card == green)
            .count()
    };

    let (plain, mut plan) = (sample_plan(), Plan::with_defaults());
    fill(&mut plan, &design(100), &stand, &VIEWPOINT, &stock()).unwrap();

    let (mut ideal, mut plenty) = (Plan::with_defaults(), stock());
    plenty.iter_mut().for_each(|supply| supply.count = u32::MAX);
    fill(&mut ideal, &design(100), &stand, &VIEWPOINT, &plenty).unwrap();
    let wanted = greens(&ideal, false);
    assert!(greens(&plain, false) < wanted);
    assert_eq!((greens(&plan, false), greens(&plan, true)), (wanted, 2400 - wanted));

    let sizes = |plan: &Plan| plan.bundles.values().map(|b| b.iter().sum()).collect::<Vec<usize>>();
    assert_eq!(sizes(&plan), sizes(&plain));
}

/// A point is inside the outline if every half turn around it has a corner of some patch.
fn is_inside_outline(patches: &[Patch], x: f64, y: f64) -> bool {
    let mut angles: Vec<f64> = patches
        .iter()
        .flat_map(|p| [(p.left, p.top), (p.right, p.top), (p.left, p.bottom), (p.right, p.bottom)])
        .map(|corner| (corner.1 - y).atan2(corner.0 - x))
        .collect();
    angles.sort_by(f64::total_cmp);
    angles.push(angles[0] + TAU);
    angles.windows(2).all(|pair| pair[1] - pair[0] < PI)
}

#[test]
fn the_picture_is_inside_the_outline_and_touches_it() {
    let design = design(200);
    let (width, height) = (design.width as f64, design.height as f64);
    for viewpoint in [VIEWPOINT, Point { x: 55.0, y: -40.0, z: 15.0 }] {
        let patches = project(&stand(), &viewpoint, design.width, design.height).unwrap();
        let fits = |margin: f64| {
            [-margin, width + margin].iter().all(|&x| {
                [-margin, height + margin].iter().all(|&y| is_inside_outline(&patches, x, y))
            })
        };

        assert!(fits(-1e-6), "a corner is off the stand from {viewpoint:?}");
        assert!(!fits(1e-6), "the picture could be larger from {viewpoint:?}");
    }
}

#[test]
fn one_card_too_few_leaves_the_plan_untouched() {
    let (mut plan, mut stock) = (sample_plan(), stock());
    let needed = plan.cards.iter().flatten().count();
    stock.truncate(1);
    stock[0].count = needed as u32 - 1;

    let error = fill(&mut plan, &design(10), &stand(), &VIEWPOINT, &stock).unwrap_err();
    let stet::Error::Failed(failure) = error else { panic!("{error}") };
    assert_eq!(failure, FillFailure::TooFewCards(TooFewCards { needed, owned: needed - 1 }));
    assert_eq!(plan, sample_plan());

    stock[0].count += 1;
    fill(&mut plan, &design(10), &stand(), &VIEWPOINT, &stock).unwrap();
    assert!(plan.cards.iter().flatten().all(|&color| color == 0));
}

#[test]
fn a_viewpoint_among_the_seats_leaves_the_plan_untouched() {
    let mut plan = sample_plan();
    let inside = Point { x: 0.0, y: 50.0, z: 8.0 };
    let error = fill(&mut plan, &design(10), &stand(), &inside, &stock()).unwrap_err();
    assert!(matches!(error, stet::Error::Failed(FillFailure::BadView(BadView::SeatOutOfView(_)))));
    assert_eq!(plan, sample_plan());
}

#[test]
fn malformed_input_is_rejected_and_leaves_the_plan_untouched() {
    let (mut short, mut lost, mut flat) = (design(10), stand(), stand());
    short.pixels.pop();
    lost.seats[5].position.x = f64::NAN;
    flat.card.height = 0.0;

    let mut plan = sample_plan();
    for (design, stand, reason) in [
        (short, stand(), "width * height pixels"),
        (design(0), stand(), "at least one pixel"),
        (design(10), lost, "a coordinate must be a finite number"),
        (design(10), flat, "a length must be finite and over 0"),
    ] {
        let error = fill(&mut plan, &design, &stand, &VIEWPOINT, &stock()).unwrap_err();
        assert!(matches!(error, stet::Error::Call(_)));
        assert!(error.to_string().contains(reason), "{error}");
    }

    assert_eq!(plan, sample_plan());
}

#[test]
fn the_preview_draws_each_card_in_its_color() {
    let plan = sample_plan();
    let svg = preview(&plan, &project(&stand(), &VIEWPOINT, 400, 100).unwrap(), &stock());
    assert_eq!(svg.matches("<rect").count(), plan.cards.iter().flatten().count());
    assert_eq!(svg.matches("rgb(245,245,245)").count(), stock()[1].count as usize);
}
