// Lemmas about the flood's rounds, each of which reaches the cubes of one overhang.
part of flood

// Whether the flood has spread from all that overhangs by less, and has then climbed.
spec fn has_had_round(plan: Plan, is_reached: [Bool], overhang: Int) -> Bool {
  has_every_foot(plan, is_reached) and has_climbed(plan, is_reached) and every cube: Cube {
    if overhangs_at_most(fitting(plan), cube, overhang - 1) { has_spread(plan, is_reached, cube) }
  }
}

proof fn round_is_complete(plan: Plan, is_reached: [Bool], overhang: Int) {
  require has_had_round(plan, is_reached, overhang)
  claim is_complete(plan, is_reached, overhang)

  prove every cube: Cube {
    if overhangs_at_most(fitting(plan), cube, overhang) { has_reached(plan, is_reached, cube) }
  } by {
    round_reaches(plan, is_reached, overhang, cube)
  }
}

// A way's last step is either a climb from this round, or a step from an earlier one.
proof fn round_reaches(plan: Plan, is_reached: [Bool], overhang: Int, cube: Cube) {
  require has_had_round(plan, is_reached, overhang)
    and overhangs_at_most(fitting(plan), cube, overhang)
  claim has_reached(plan, is_reached, cube)
  decreases cube.z

  if cube.z != 0 {
    ways.has_a_last_step(fitting(plan), cube, overhang)
    prove every support: Cube {
      if ways.can_bear(fitting(plan), support, cube, overhang) {
        has_reached(plan, is_reached, cube)
      }
    } by {
      if is_directly_on(cube, support) { round_reaches(plan, is_reached, overhang, support) }
    }
  }
}

proof fn flood_is_over(plan: Plan, is_reached: [Bool], tips: [Cube], overhang: Int) {
  require is_flooded_to(plan, is_reached, tips, overhang) and permits(plan.limit, overhang)
  require tips.size == 0 or (plan.limit is some(limit) and limit == overhang)
  claim is_flooded(plan, is_reached)

  prove every cube: Cube {
    if could_stand(plan, cube) { has_reached(plan, is_reached, cube) }
  } by {
    if tips.size == 0 {
      sculpture.is_grown_into(plan, cube, other => has_reached(plan, is_reached, other))
    }
  }
}
