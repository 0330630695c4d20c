// Lemmas about the flood's rounds, each of which reaches the cubes of one overhang.
part of flood

// Whether the flood has spread from all that overhangs by less, and has then climbed.
spec fn has_had_round(template: Template, open: Solid, overhang: Int) -> Bool {
  has_every_foot(template, open) and has_climbed(template, open) and every cube: Cube {
    if overhangs_at_most(fitting(template), cube, overhang - 1) { has_spread(template, open, cube) }
  }
}

proof fn round_is_complete(template: Template, open: Solid, overhang: Int) {
  require has_had_round(template, open, overhang)
  claim is_complete(template, open, overhang)

  prove every cube: Cube {
    if overhangs_at_most(fitting(template), cube, overhang) { has_reached(template, open, cube) }
  } by {
    round_reaches(template, open, overhang, cube)
  }
}

// A way's last step is either a climb from this round, or a step from an earlier one.
proof fn round_reaches(template: Template, open: Solid, overhang: Int, cube: Cube) {
  require has_had_round(template, open, overhang)
    and overhangs_at_most(fitting(template), cube, overhang)
  claim has_reached(template, open, cube)
  decreases cube.z

  if cube.z != 0 {
    ways.has_a_last_step(fitting(template), cube, overhang)
    prove every support: Cube {
      if ways.can_bear(fitting(template), support, cube, overhang) {
        has_reached(template, open, cube)
      }
    } by {
      if is_directly_on(cube, support) { round_reaches(template, open, overhang, support) }
    }
  }
}

// Climbing straight up from the seeds adds nothing to their overhang.
proof fn climb_is_free(template: Template, seeds: Stack, reached: Stack, overhang: Int) {
  require is_borne(template, seeds, overhang) and is_climb(template, seeds, reached)
  claim every cube: Cube {
    if fits(template, cube) and (reached.has(cube) or reached.bears(cube)) {
      overhangs_at_most(fitting(template), cube, overhang)
    }
  } by {
    climb_bears(template, seeds, reached, overhang, cube)
  }
}

spec fn is_climb(template: Template, seeds: Stack, reached: Stack) -> Bool {
  every cube: Cube {
    if reached.has(cube) {
      fits(template, cube) and (seeds.has(cube) or reached.bears(cube))
    }
  }
}

proof fn climb_bears(template: Template, seeds: Stack, reached: Stack, overhang: Int, cube: Cube) {
  require is_borne(template, seeds, overhang) and is_climb(template, seeds, reached)
  require fits(template, cube) and (seeds.has(cube) or reached.bears(cube))
  claim overhangs_at_most(fitting(template), cube, overhang)
  decreases cube.z

  if not seeds.has(cube) {
    spec below = Cube { ..cube, z: cube.z - 1 }
    climb_bears(template, seeds, reached, overhang, below)
    ways.borne_by(fitting(template), below, cube, overhang)
  }
}

proof fn flood_is_over(template: Template, open: Solid, tips: [Stack], overhang: Int) {
  require is_flooded_to(template, open, tips, overhang)
    and permits(template.bounds.max_overhang, overhang)
  require tips.size == 0
    or (template.bounds.max_overhang is some(max_overhang) and max_overhang == overhang)
  claim is_flooded(template, open)

  prove every cube: Cube {
    if could_stand(template, cube) { has_reached(template, open, cube) }
  } by {
    if tips.size == 0 {
      sculpture.is_grown_into(template, cube, other => has_reached(template, open, other))
    }
  }
}
