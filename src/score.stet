// How good a plan is, or a part of one. Lower is better, and shortfall counts before cost, so no
// saving makes up for a unit of demand that isn't served.
pub data Score { shortfall: Int = 0, cost: Int = 0 }
pub Score is Ordered

pub const unit_unserved = Score { shortfall: 1 }

pub fn Score.plus(self, other: Score) -> Score {
  Score { shortfall: @shortfall + other.shortfall, cost: @cost + other.cost }
}

pub fn Score.times(self, count: Int) -> Score {
  Score { shortfall: @shortfall * count, cost: @cost * count }
}
