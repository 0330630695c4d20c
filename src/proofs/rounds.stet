// Lemmas about the flood's rounds, each of which reaches the cubes of one overhang.
part of flood

// Whether the flood has spread from all that overhangs by less, and has then climbed.
spec fn has_had_round(plan: Plan, open: Solid, overhang: Int) -> Bool {
  has_every_foot(plan, open) and has_climbed(plan, open) and every cube: Cube {
    if overhangs_at_most(fitting(plan), cube, overhang - 1) { has_spread(plan, open, cube) }
  }
}

proof fn round_is_complete(plan: Plan, open: Solid, overhang: Int) {
  require has_had_round(plan, open, overhang)
  claim is_complete(plan, open, overhang)

  prove every cube: Cube {
    if overhangs_at_most(fitting(plan), cube, overhang) { has_reached(plan, open, cube) }
  } by {
    round_reaches(plan, open, overhang, cube)
  }
}

// A way's last step is either a climb from this round, or a step from an earlier one.
proof fn round_reaches(plan: Plan, open: Solid, overhang: Int, cube: Cube) {
  require has_had_round(plan, open, overhang) and overhangs_at_most(fitting(plan), cube, overhang)
  claim has_reached(plan, open, cube)
  decreases cube.z

  if cube.z != 0 {
    ways.has_a_last_step(fitting(plan), cube, overhang)
    prove every support: Cube {
      if ways.can_bear(fitting(plan), support, cube, overhang) { has_reached(plan, open, cube) }
    } by {
      if is_directly_on(cube, support) { round_reaches(plan, open, overhang, support) }
    }
  }
}

// Climbing straight up from the seeds adds nothing to their overhang.
proof fn climb_is_free(plan: Plan, seeds: Stack, reached: Stack, overhang: Int) {
  require is_borne(plan, seeds, overhang) and is_climb(plan, seeds, reached)
  claim every cube: Cube {
    if fits(plan, cube) and (reached.has(cube) or reached.bears(cube)) {
      overhangs_at_most(fitting(plan), cube, overhang)
    }
  } by {
    climb_bears(plan, seeds, reached, overhang, cube)
  }
}

spec fn is_climb(plan: Plan, seeds: Stack, reached: Stack) -> Bool {
  every cube: Cube {
    if reached.has(cube) {
      fits(plan, cube) and (seeds.has(cube) or reached.bears(cube))
    }
  }
}

proof fn climb_bears(plan: Plan, seeds: Stack, reached: Stack, overhang: Int, cube: Cube) {
  require is_borne(plan, seeds, overhang) and is_climb(plan, seeds, reached)
  require fits(plan, cube) and (seeds.has(cube) or reached.bears(cube))
  claim overhangs_at_most(fitting(plan), cube, overhang)
  decreases cube.z

  if not seeds.has(cube) {
    spec below = Cube { ..cube, z: cube.z - 1 }
    climb_bears(plan, seeds, reached, overhang, below)
    ways.borne_by(fitting(plan), below, cube, overhang)
  }
}

proof fn flood_is_over(plan: Plan, open: Solid, tips: [Stack], overhang: Int) {
  require is_flooded_to(plan, open, tips, overhang) and permits(plan.limit, overhang)
  require tips.size == 0 or (plan.limit is some(limit) and limit == overhang)
  claim is_flooded(plan, open)

  prove every cube: Cube {
    if could_stand(plan, cube) { has_reached(plan, open, cube) }
  } by {
    if tips.size == 0 {
      sculpture.is_grown_into(plan, cube, other => has_reached(plan, open, other))
    }
  }
}
