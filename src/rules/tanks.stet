// When a tank is so large that extra room changes nothing.
part of rules

// Whether the tank has room for all that the plant could make in the whole day.
pub spec fn is_roomy(day: Day) -> Bool {
  day.tank.capacity
    >= day.tank.level + day.chillers.sum(chiller => chiller.capacity) * day.demand.size
}
