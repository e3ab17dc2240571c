// Why a call that names no placement means the whole one.
part of mosaic

// `fill` leaves the same plan as `fill_placed` with the whole placement, and fails in the same way.
// So the claims of that function hold for both.
pub fn fill_means_whole(
  plan: Plan,
  design: Design,
  stand: Stand,
  viewpoint: Point,
  stock: [Supply],
) -> ProofOnly<Bool> {
  claim result

  var unnamed = copy plan, named = copy plan
  var unnamed_refusal: Refusal? = none, named_refusal: Refusal? = none
  fill(edit unnamed, design, stand, viewpoint, stock) catch e {
    unnamed_refusal = match e {
      TooFewCards(short) => some(Refusal.stock(short))
      BadView(reason) => some(Refusal.view(reason))
    }
  }

  fill_placed(edit named, design, stand, viewpoint, stock, :whole) catch e {
    named_refusal = match e {
      TooFewCards(short) => some(Refusal.stock(short))
      BadView(reason) => some(Refusal.view(reason))
      BadPin(_) => return proof_only(false)
    }
  }

  proof_only(identical(unnamed, named) and unnamed_refusal == named_refusal)
}

type Refusal = stock(TooFewCards) | view(BadView)
