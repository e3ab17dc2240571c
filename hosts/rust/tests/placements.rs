//! Chooses where the picture goes, as the club's tool would.

use club::print::packing_list;
use club::sample::{design, stand, stock, COLOR_NAMES, VIEWPOINT};
use stet_mosaic::{
    fill, fill_placed, place, project, stet, BadPin, Card, Design, FillPlacedFailure, Pin, Pixel,
    PlaceFailure, Placement, Plan, Point, Seat, Stand,
};

const OPPOSITE: Point = Point { x: 5.5, y: 0.0, z: 1.5 };

/// Four rows of twelve seats, from the top left.
fn wall(blocked: &[usize]) -> Stand {
    let seats = (0..48).map(|index| Seat {
        row: (index / 12).to_string(),
        position: Point { x: (index % 12) as f64, y: 100.0, z: (3 - index / 12) as f64 },
        is_blocked: blocked.contains(&index),
        is_hard_to_see: false,
    });

    Stand { seats: seats.collect(), card: Card { width: 1.0, height: 1.0, lift: 0.0 } }
}

fn word() -> Design {
    let [black, white, green] = [0, 1, 2].map(|color| stock()[color].color);
    let pixels = ["gggg", "gWwg", "wgWg", "gggg"].concat().into_bytes().into_iter().map(|letter| {
        Pixel { color: if letter == b'g' { green } else { white }, is_lettering: letter == b'W' }
    });

    Design { width: 4, height: 4, pixels: pixels.collect(), backdrop: black }
}

fn pin(x: f64, y: f64, seat: u64, zoom: f64) -> Placement {
    Placement::Pinned(Pin { seat, x, y, zoom })
}

fn plan_for(stand: &Stand, placement: &Placement) -> Plan {
    let mut plan = Plan::with_defaults();
    fill_placed(&mut plan, &word(), stand, &OPPOSITE, &stock(), placement).unwrap();
    plan
}

#[test]
fn the_calls_that_name_no_placement_mean_whole() {
    let (design, stand, stock) = (design(100), stand(), stock());
    let (mut unnamed, mut whole) = (Plan::with_defaults(), Plan::with_defaults());
    assert_eq!((whole.zoom, whole.marked_count, whole.marked_on_gaps), (1.0, 0, 0));
    fill(&mut unnamed, &design, &stand, &VIEWPOINT, &stock).unwrap();
    fill_placed(&mut whole, &design, &stand, &VIEWPOINT, &stock, &Placement::Whole).unwrap();
    assert_eq!(unnamed, whole);
    assert_eq!(
        place(&design, &stand, &VIEWPOINT, &Placement::Whole).unwrap().patches,
        project(&stand, &VIEWPOINT, design.width, design.height).unwrap()
    );
}

#[test]
fn a_plan_and_its_preview_are_refused_alike() {
    let before = plan_for(&wall(&[]), &pin(1.25, 1.25, 0, 2.0));
    for (placement, reason) in [
        (pin(1.26, 1.25, 0, 2.0), BadPin::LetteringOffStand(1)),
        (pin(2.5, 2.5, 0, 2.0), BadPin::LetteringOffStand(2)),
        (pin(1.25, 1.25, 48, 2.0), BadPin::NoSuchSeat(48)),
        (pin(1.25, 1.25, u64::MAX, 2.0), BadPin::NoSuchSeat(u64::MAX)),
    ] {
        let mut plan = before.clone();
        let filled = fill_placed(&mut plan, &word(), &wall(&[]), &OPPOSITE, &stock(), &placement);
        let Err(stet::Error::Failed(failure)) = filled else { panic!("{filled:?}") };
        assert_eq!(failure, FillPlacedFailure::BadPin(reason.clone()));
        assert_eq!(plan, before);

        let placed = place(&word(), &wall(&[]), &OPPOSITE, &placement);
        let Err(stet::Error::Failed(failure)) = placed else { panic!("{placed:?}") };
        assert_eq!(failure, PlaceFailure::BadPin(reason));
    }
}

#[test]
fn a_malformed_pin_is_rejected_before_anything_else() {
    let before = plan_for(&wall(&[]), &pin(1.25, 1.25, 0, 2.0));
    let zooms = [0.0, -1.0, f64::NAN, f64::INFINITY]
        .map(|zoom| (pin(1.25, 1.25, 48, zoom), "a zoom must be finite and over 0"));
    let points = [(f64::NAN, 1.0), (1.0, f64::NEG_INFINITY)]
        .map(|(x, y)| (pin(x, y, 48, 2.0), "a coordinate must be a finite number"));
    for (placement, reason) in zooms.iter().chain(&points) {
        let mut plan = before.clone();
        let error =
            fill_placed(&mut plan, &word(), &wall(&[]), &OPPOSITE, &[], placement).unwrap_err();
        assert!(matches!(error, stet::Error::Call(_)));
        assert!(error.to_string().contains(reason), "{error}");
        assert_eq!(plan, before);

        let error = place(&word(), &wall(&[]), &OPPOSITE, placement).unwrap_err();
        assert!(matches!(error, stet::Error::Call(_)));
    }
}

#[test]
fn the_packing_list_mentions_gaps_only_if_some_lettering_is_on_one() {
    let after_total = |blocked: &[usize]| {
        let list = packing_list(&plan_for(&wall(blocked), &Placement::Full), &COLOR_NAMES);
        let mut lines = list.lines().skip_while(|line| !line.starts_with("total"));
        lines.nth(1).map(String::from)
    };

    assert!(!after_total(&[4, 5, 16]).is_some_and(|line| line.contains("gaps")));
    assert_eq!(after_total(&[4, 5, 16, 17]).unwrap(), "Lettering on gaps: 1 of 2 pixels.");
}
