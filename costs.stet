// Adds up and compares what seats lose, where some seats come before others whatever is at stake.

// The smallest loss at one rank outweighs any total of losses at the ranks below it.
pub type Rank = u8 where it <= 3

pub type Loss = i32 where it >= 0

// What a seat would lose with each color of card.
pub data Bid { rank: Rank, losses: List<Loss> }

// A total for each rank, from the highest. They're compared in this order. One number with a weight
// for each rank would overflow on a large stand.
pub data Cost { first: Int = 0, second: Int = 0, third: Int = 0, fourth: Int = 0 }

Cost is Ordered

pub fn Cost.at_rank(rank: Rank, amount: Int) -> Cost {
  claim result.value() == weighted(rank, amount)

  Cost {
    first: if rank == 3 { amount } else { 0 },
    second: if rank == 2 { amount } else { 0 },
    third: if rank == 1 { amount } else { 0 },
    fourth: if rank == 0 { amount } else { 0 },
  }
}

pub fn Cost.plus(self, other: Cost) -> Cost {
  claim result.value() == @value() + other.value()

  Cost {
    first: @first + other.first,
    second: @second + other.second,
    third: @third + other.third,
    fourth: @fourth + other.fourth,
  }
}

pub fn Cost.minus(self, other: Cost) -> Cost {
  claim result.value() == @value() - other.value()

  Cost {
    first: @first - other.first,
    second: @second - other.second,
    third: @third - other.third,
    fourth: @fourth - other.fourth,
  }
}

pub fn Cost.is_under(self, other: Cost) -> Bool {
  claim result == (@value() < other.value())

  self < other
}

// A proof's numbers can't overflow, so it can take a cost as one number. Each rank's weight is more
// than all the seats below it could lose.
pub spec fn weighted(rank: Int, amount: Int) -> Int {
  match rank {
    0 => amount
    1 => amount * (1 << 80)
    2 => amount * (1 << 160)
    else => amount * (1 << 240)
  }
}

pub spec fn Cost.value(self) -> Int {
  weighted(3, @first) + weighted(2, @second) + weighted(1, @third) + weighted(0, @fourth)
}

pub spec fn Bid.cost_of(self, color: Int) -> Int { weighted(@rank, @losses.get(color) else 0) }

// What it costs one seat to change its color. There's one of these for each seat and color, so it's
// packed into one number that sorts as the cost does. That has the sign of the change in the loss,
// with the rank above its 32 bits.
pub type Change { packed: Int }
  claim @packed.abs() < (4 << 32) and (@packed == 0 or @packed % (1 << 32) != 0)

Change is Ordered

pub fn Bid.change(self, from: Size, to: Size) -> Change {
  claim result.value() == @cost_of(to) - @cost_of(from)

  amount = Int(@losses[to]) - @losses[from]
  Change { packed: amount + amount.sign() * (Int(@rank) << 32) }
}

pub fn Change.cost(self) -> Cost {
  claim result.value() == @value()

  Cost.at_rank(Rank(@packed.abs() >> 32), @packed % (1 << 32))
}

pub spec fn Change.value(self) -> Int { weighted(@packed.abs() / (1 << 32), @packed % (1 << 32)) }
