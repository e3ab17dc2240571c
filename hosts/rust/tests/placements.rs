//! Chooses where the picture goes, as the club's tool would.

mod common;

use club::sample::{design, stand, stock, COLOR_NAMES, VIEWPOINT};
use common::{design_of, lines_after_total, pin, plan_for, wall, ORIGIN};
use stet_mosaic::{
    fill, fill_placed, place, project, stet, BadPin, Design, FillPlacedFailure, Pixel,
    PlaceFailure, Placement, Plan,
};

fn word() -> Design {
    let [black, white, green] = [0, 1, 2].map(|color| stock()[color].color);
    design_of(4, 4, black, |column, row| {
        let letter = ["gggg", "gWwg", "wgWg", "gggg"][row].as_bytes()[column];
        Pixel { color: if letter == b'g' { green } else { white }, is_lettering: letter == b'W' }
    })
}

/// Plans the word on a wall of 12 by 4.
fn placed_plan(placement: &Placement, blocked: &[usize]) -> Plan {
    plan_for(&word(), &wall(12, 4, blocked), &ORIGIN, &stock(), placement)
}

#[test]
fn the_calls_that_name_no_placement_mean_whole() {
    let (design, stand, stock) = (design(100), stand(), stock());
    let (mut unnamed, mut whole) = (Plan::with_defaults(), Plan::with_defaults());
    assert_eq!((whole.zoom, whole.marked_count, whole.marked_on_gaps), (1.0, 0, 0));
    fill(&mut unnamed, &design, &stand, &VIEWPOINT, &stock).unwrap();
    fill_placed(&mut whole, &design, &stand, &VIEWPOINT, &stock, &Placement::Whole).unwrap();
    assert_eq!(unnamed, whole);
    assert_eq!(
        place(&design, &stand, &VIEWPOINT, &Placement::Whole).unwrap().patches,
        project(&stand, &VIEWPOINT, design.width, design.height).unwrap()
    );
}

#[test]
fn a_plan_and_its_preview_are_refused_alike() {
    let (before, stand) = (placed_plan(&pin(1.25, 1.25, 0, 2.0), &[]), wall(12, 4, &[]));
    for (placement, reason) in [
        (pin(1.26, 1.25, 0, 2.0), BadPin::LetteringOffStand(1)),
        (pin(2.5, 2.5, 0, 2.0), BadPin::LetteringOffStand(2)),
        (pin(1.25, 1.25, 48, 2.0), BadPin::NoSuchSeat(48)),
        (pin(1.25, 1.25, u64::MAX, 2.0), BadPin::NoSuchSeat(u64::MAX)),
    ] {
        let mut plan = before.clone();
        let filled = fill_placed(&mut plan, &word(), &stand, &ORIGIN, &stock(), &placement);
        let Err(stet::Error::Failed(failure)) = filled else { panic!("{filled:?}") };
        assert_eq!(failure, FillPlacedFailure::BadPin(reason.clone()));
        assert_eq!(plan, before);

        let placed = place(&word(), &stand, &ORIGIN, &placement);
        let Err(stet::Error::Failed(failure)) = placed else { panic!("{placed:?}") };
        assert_eq!(failure, PlaceFailure::BadPin(reason));
    }
}

#[test]
fn a_malformed_pin_is_rejected_before_anything_else() {
    let (before, stand) = (placed_plan(&pin(1.25, 1.25, 0, 2.0), &[]), wall(12, 4, &[]));
    let zooms = [0.0, -1.0, f64::NAN, f64::INFINITY]
        .map(|zoom| (pin(1.25, 1.25, 48, zoom), "a zoom must be finite and over 0"));
    let points = [(f64::NAN, 1.0), (1.0, f64::NEG_INFINITY)]
        .map(|(x, y)| (pin(x, y, 48, 2.0), "a coordinate must be a finite number"));
    for (placement, reason) in zooms.iter().chain(&points) {
        let mut plan = before.clone();
        let error = fill_placed(&mut plan, &word(), &stand, &ORIGIN, &[], placement).unwrap_err();
        assert!(matches!(error, stet::Error::Call(_)));
        assert!(error.to_string().contains(reason), "{error}");
        assert_eq!(plan, before);

        let error = place(&word(), &stand, &ORIGIN, placement).unwrap_err();
        assert!(matches!(error, stet::Error::Call(_)));
    }
}

#[test]
fn the_packing_list_mentions_gaps_only_if_some_lettering_is_on_one() {
    let after_total = |blocked: &[usize]| {
        let plan = placed_plan(&Placement::Full, blocked);
        lines_after_total(&plan, &COLOR_NAMES).into_iter().next()
    };

    assert!(!after_total(&[4, 5, 16]).is_some_and(|line| line.contains("gaps")));
    assert_eq!(after_total(&[4, 5, 16, 17]).unwrap(), "Lettering on gaps: 1 of 2 pixels.");
}
