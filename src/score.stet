// How good a plan is, or a part of one. Lower is better, and shortfall counts before cost, so no
// saving makes up for a unit of demand that isn't served.
pub data Score { shortfall: Int = 0, cost: Int = 0 }
pub Score is Ordered
