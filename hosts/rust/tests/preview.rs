//! Reads back the picture that the club is shown.

mod common;

use club::print::preview;
use club::sample;
use common::{design_of, pin, plan_for, seat_at, wall, BLACK, ORIGIN, RED};
use stet_mosaic::{
    place, Card, Design, Patch, Pixel, Placement, Plan, Point, Rgb, Seat, Stand, Supply,
};

/// Each rectangle is its left, top, width and height.
struct Drawing {
    frame: [f64; 4],
    cards: Vec<([f64; 4], String)>,
}

fn attribute<'a>(tag: &'a str, name: &str) -> &'a str {
    tag.split_once(&format!(" {name}='")).unwrap().1.split_once('\'').unwrap().0
}

/// A viewer may keep a number in 32 bits, so that's all that is read.
fn number(text: &str) -> f64 {
    let number: f32 = text.parse().unwrap();
    assert!(number.is_finite(), "{text}");
    number.into()
}

fn read(svg: &str) -> Drawing {
    assert!(svg.starts_with("<svg ") && svg.ends_with("</svg>\n"));
    let frame: Vec<f64> = attribute(svg, "viewBox").split(' ').map(number).collect();
    let cards = svg.split("<rect").skip(1).map(|tag| {
        let rectangle = ["x", "y", "width", "height"].map(|name| number(attribute(tag, name)));
        (rectangle, attribute(tag, "fill").into())
    });

    Drawing { frame: frame.try_into().unwrap(), cards: cards.collect() }
}

/// Upright stripes of equal width, with no lettering.
fn stripes(width: usize, height: usize, colors: &[Rgb]) -> Design {
    design_of(width, height, BLACK, |column, _| Pixel {
        color: colors[column * colors.len() / width],
        is_lettering: false,
    })
}

fn drawn(
    design: &Design,
    stand: &Stand,
    viewpoint: &Point,
    stock: &[Supply],
    placement: &Placement,
) -> (Plan, Vec<Patch>, Drawing) {
    let plan = plan_for(design, stand, viewpoint, stock, placement);
    let patches = place(design, stand, viewpoint, placement).unwrap().patches;
    let drawing = read(&preview(&plan, &patches, stock));
    (plan, patches, drawing)
}

#[test]
fn every_card_shows_though_the_design_has_two_pixels() {
    let seats = (0..18_000).map(|index| {
        let (row, column) = (f64::from(index / 450), f64::from(index % 450));
        seat_at("A", 0.5 * (column - 224.5), 0.8 * row, 0.5 * row)
    });
    let stand = Stand { seats: seats.collect(), card: Card { width: 0.5, height: 0.5, lift: 2.0 } };
    let design = stripes(2, 1, &[RED, BLACK]);
    let stock = [RED, BLACK].map(|color| Supply { color, count: 9_000 });
    let viewpoint = Point { x: 0.0, y: -100.0, z: 20.0 };

    let (_, _, drawing) = drawn(&design, &stand, &viewpoint, &stock, &Placement::Full);
    let shown = drawing.cards.iter().filter(|([.., width, height], _)| width.min(*height) > 0.0);
    assert_eq!(shown.count(), 18_000);
}

#[test]
fn three_cards_fill_the_frame_at_any_zoom() {
    let (design, stock) = (stripes(3, 1, &[RED]), [Supply { color: RED, count: 3 }]);
    for zoom in [10.0, 1_000.0] {
        let pinned = pin(1.5, 0.5, 1, zoom);
        let (_, _, drawing) = drawn(&design, &wall(3, 1, &[]), &ORIGIN, &stock, &pinned);

        let [left, top, width, side] = drawing.frame;
        let is_near = |a: f64, b: f64| (a - b).abs() < side / 100.0;
        assert!(is_near(width, 3.0 * side), "{:?}", drawing.frame);
        assert_eq!(drawing.cards.len(), 3);
        for (index, (card, fill)) in drawing.cards.iter().enumerate() {
            let square = [left + index as f64 * side, top, side, side];
            assert!(card.iter().zip(square).all(|(&a, b)| is_near(a, b)), "{card:?}");
            assert_eq!(fill, "rgb(200,0,0)");
        }
    }
}

#[test]
fn with_no_seats_the_drawing_is_empty() {
    let drawing = read(&preview(&Plan::with_defaults(), &[], &[]));
    assert!(drawing.cards.is_empty());
    assert_eq!(drawing.frame, [0.0; 4]);
}

/// Checks that one scale takes the patches' bounds to the frame, and each usable patch to its card.
fn assert_in_place(plan: &Plan, patches: &[Patch], stock: &[Supply], drawing: &Drawing) {
    let least = |of: fn(&Patch) -> f64| patches.iter().map(of).reduce(f64::min).unwrap();
    let (left, top) = (least(|patch| patch.left), least(|patch| patch.top));
    let (right, bottom) = (-least(|patch| -patch.right), -least(|patch| -patch.bottom));
    let [x, y, width, height] = drawing.frame;
    let scale = width / (right - left);
    assert!((scale * (bottom - top) / height - 1.0).abs() < 1e-6, "{:?}", drawing.frame);

    let usable: Vec<_> = patches
        .iter()
        .zip(&plan.cards)
        .filter_map(|(patch, card)| Some((patch, (*card)?)))
        .collect();
    assert_eq!(drawing.cards.len(), usable.len());
    for ((patch, color), (card, fill)) in usable.into_iter().zip(&drawing.cards) {
        let Rgb { red, green, blue } = stock[color].color;
        assert_eq!(*fill, format!("rgb({red},{green},{blue})"));
        for (start, size, from, to) in [
            (card[0] - x, card[2], patch.left - left, patch.right - left),
            (card[1] - y, card[3], patch.top - top, patch.bottom - top),
        ] {
            let error = (start - scale * from).abs().max((start + size - scale * to).abs());
            assert!(error < scale * (to - from) / 100.0, "{patch:?} is drawn as {card:?}");
        }
    }
}

#[test]
fn each_card_is_in_its_place_whatever_the_design_and_the_placement() {
    let mut placements = vec![Placement::Whole, Placement::Full];
    for zoom in [1e-200, 1e-3, 1.0, 10.0, 1e3, 1e7] {
        for (x, y) in [(0.5, 0.5), (4_000.0, 900.0), (-700.0, -30.0)] {
            placements.push(pin(x, y, 7, zoom));
        }
    }

    // The seats on the left and in the top row are blocked, and the frame still goes around them.
    let mut seats: Vec<Seat> = sample::stand().seats.into_iter().step_by(29).collect();
    for seat in &mut seats {
        seat.is_blocked |= seat.position.x < -40.0 || seat.row.ends_with("48");
    }

    let stock = sample::stock();
    let colors: Vec<Rgb> = stock.iter().map(|supply| supply.color).collect();
    for (width, height) in [(1, 1), (2, 1), (1, 3_000), (400, 100), (100_000, 1)] {
        let design = stripes(width, height, &colors);
        for (card_width, card_height) in [(0.5, 0.5), (0.01, 3.0), (3.0, 0.01)] {
            let card = Card { width: card_width, height: card_height, lift: 2.0 };
            let stand = Stand { seats: seats.clone(), card };
            for placement in &placements {
                let (plan, patches, drawing) =
                    drawn(&design, &stand, &sample::VIEWPOINT, &stock, placement);
                assert_in_place(&plan, &patches, &stock, &drawing);
            }
        }
    }
}

#[test]
fn the_drawing_has_only_finite_numbers_however_large_or_small_the_patches_are() {
    let plan = Plan { cards: vec![Some(0); 2], ..Plan::with_defaults() };
    let square = |from, to| Patch { left: from, top: from, right: to, bottom: to };
    let drawing_of = |patches: [Patch; 2]| read(&preview(&plan, &patches, &sample::stock()));

    // These are further apart than the largest float.
    let apart = drawing_of([square(-1.5e308, -0.5e308), square(0.5e308, 1.5e308)]);
    assert!((apart.frame[2] / apart.cards[1].0[2] - 3.0).abs() < 0.01);

    // A pin that's far enough away rounds every patch to the same point.
    assert_eq!(drawing_of([square(1e300, 1e300), square(1e300, 1e300)]).frame, [0.0; 4]);
}
