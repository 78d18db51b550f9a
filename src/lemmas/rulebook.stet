part of rulebook

// Each step of a circle would move to an earlier place, so it could never come back to its start.
proof fn an_order_rules_out_circles(permits: [Permit], places: [Size], ring: [Size]) {
  require places.size == permits.size
  require every at, permit in permits {
    every needed in permit.prerequisites { needed < places.size and places[needed] < places[at] }
  }

  claim not is_circle(ring, permits)
}
