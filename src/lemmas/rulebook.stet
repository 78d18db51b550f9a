part of rulebook

// Each step of a circle would move to an earlier place, so it could never come back to its start.
proof fn an_order_rules_out_circles(permits: [Permit], places: [Size], ring: [Size]) {
  require places.size == permits.size
  require every at, permit in permits {
    every needed in permit.prerequisites { needed < places.size and places[needed] < places[at] }
  }

  claim not is_circle(ring, permits)
}

internal proof fn chain_goes_on(permits: [Permit], from: Size, permit: Size, needed: Size) {
  require needed < permit < permits.size and permits[permit].prerequisites.has(needed)
  decreases from
  claim if leads_to(permits, from, permit) { leads_to(permits, from, needed) }

  prove every next in 0..from {
    if leads_to(permits, next, permit) { leads_to(permits, next, needed) }
  } by {
    chain_goes_on(permits, next, permit, needed)
  }
}
