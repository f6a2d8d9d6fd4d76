// When one plan is better than another, and whether by enough to be sent.
part of rules

pub spec fn improves_on(new: Plan, earlier: Plan) -> Bool {
  new.shortfall <= earlier.shortfall
    and (new.shortfall < earlier.shortfall or new.reserve_missing <= earlier.reserve_missing)
    and (new.shortfall < earlier.shortfall
      or new.reserve_missing < earlier.reserve_missing
      or new.cost < earlier.cost)
}

// Whether it serves more demand, or serves as much and keeps more of the reserve.
pub spec fn gains_cooling(new: Score, sent: Plan) -> Bool {
  new.shortfall < sent.shortfall
    or (new.shortfall == sent.shortfall and new.reserve_missing < sent.reserve_missing)
}

// Whether it does as well on demand and the reserve, and is cheaper by at least `min_saving`.
pub spec fn saves_enough(new: Score, sent: Plan, min_saving: Int) -> Bool {
  new.shortfall == sent.shortfall
    and new.reserve_missing == sent.reserve_missing
    and new.cost < sent.cost
    and new.cost + min_saving <= sent.cost
}
