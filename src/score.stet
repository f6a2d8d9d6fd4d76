// How good a plan is, or a part of one. Lower is better, and the fields count in this order. So
// nothing makes up for a unit of demand that isn't served, and no saving for a unit of the reserve.
pub data Score { shortfall: Int = 0, reserve_missing: Int = 0, cost: Int = 0 }
pub Score is Ordered

pub const unit_unserved = Score { shortfall: 1 }
pub const unit_of_reserve = Score { reserve_missing: 1 }

pub fn Score.plus(self, other: Score) -> Score {
  Score {
    shortfall: @shortfall + other.shortfall,
    reserve_missing: @reserve_missing + other.reserve_missing,
    cost: @cost + other.cost,
  }
}

pub fn Score.times(self, count: Int) -> Score {
  Score {
    shortfall: @shortfall * count,
    reserve_missing: @reserve_missing * count,
    cost: @cost * count,
  }
}
