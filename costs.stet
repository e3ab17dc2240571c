// Adds up and compares what seats lose, where some seats come before others whatever is at stake.

// The four groups of seats, in the order that they're served. "Hard" is short for hard to see. The
// smallest loss at one rank outweighs any total of losses at the ranks after it.
pub type Rank = clear_lettering | hard_lettering | clear_background | hard_background

pub spec fn Rank.comes_before(self, other: Rank) -> Bool { Int(self) < Int(other) }

pub type Loss = i32 where it >= 0

// What a seat would lose with each color of card.
pub data Bid { rank: Rank, losses: List<Loss> }

// A total for each rank. They're compared in this order. One number with a weight for each rank
// would overflow on a large stand.
pub data Cost {
  clear_lettering: Int = 0,
  hard_lettering: Int = 0,
  clear_background: Int = 0,
  hard_background: Int = 0,
}

Cost is Ordered

pub fn Cost.at_rank(rank: Rank, amount: Int) -> Cost {
  claim result.value() == weighted(rank, amount)

  Cost {
    clear_lettering: if rank is :clear_lettering { amount } else { 0 },
    hard_lettering: if rank is :hard_lettering { amount } else { 0 },
    clear_background: if rank is :clear_background { amount } else { 0 },
    hard_background: if rank is :hard_background { amount } else { 0 },
  }
}

pub fn Cost.plus(self, other: Cost) -> Cost {
  claim result.value() == @value() + other.value()

  Cost {
    clear_lettering: @clear_lettering + other.clear_lettering,
    hard_lettering: @hard_lettering + other.hard_lettering,
    clear_background: @clear_background + other.clear_background,
    hard_background: @hard_background + other.hard_background,
  }
}

pub fn Cost.minus(self, other: Cost) -> Cost {
  claim result.value() == @value() - other.value()

  Cost {
    clear_lettering: @clear_lettering - other.clear_lettering,
    hard_lettering: @hard_lettering - other.hard_lettering,
    clear_background: @clear_background - other.clear_background,
    hard_background: @hard_background - other.hard_background,
  }
}

pub fn Cost.is_under(self, other: Cost) -> Bool {
  claim result == (@value() < other.value())

  self < other
}

// A proof's numbers can't overflow, so it can take a cost as one number. Each rank's weight is more
// than all the seats after it could lose.
pub spec fn weighted(rank: Rank, amount: Int) -> Int {
  match rank {
    :clear_lettering => amount * (1 << 240)
    :hard_lettering => amount * (1 << 160)
    :clear_background => amount * (1 << 80)
    :hard_background => amount
  }
}

pub spec fn Cost.value(self) -> Int {
  weighted(:clear_lettering, @clear_lettering)
    + weighted(:hard_lettering, @hard_lettering)
    + weighted(:clear_background, @clear_background)
    + weighted(:hard_background, @hard_background)
}

pub spec fn Bid.cost_of(self, color: Int) -> Int { weighted(@rank, @losses.get(color) else 0) }

// What it costs one seat to change its color. There's one of these for each seat and color, so it's
// packed into one number that sorts as the cost does. That has the sign of the change in the loss,
// and above its 32 bits is the number of ranks that come after the seat's.
pub type Change { packed: Int }
  claim @packed.abs() < (4 << 32) and (@packed == 0 or @packed % (1 << 32) != 0)

Change is Ordered

pub fn Bid.change(self, from: Size, to: Size) -> Change {
  claim result.value() == @cost_of(to) - @cost_of(from)

  amount = Int(@losses[to]) - @losses[from]
  Change { packed: amount + amount.sign() * (@rank.ranks_after() << 32) }
}

pub fn Change.cost(self) -> Cost {
  claim result.value() == @value()

  Cost.at_rank(Rank.with_ranks_after(@packed.abs() >> 32), @packed % (1 << 32))
}

pub spec fn Change.value(self) -> Int {
  rank = Rank.all.first_where(each => each.ranks_after() == @packed.abs() / (1 << 32)) else return 0
  weighted(rank, @packed % (1 << 32))
}

fn Rank.ranks_after(self) -> Int { Rank.all.size - 1 - Int(self) }

fn Rank.with_ranks_after(count: Int) -> Rank { Rank.all[Rank.all.size - 1 - count] }
