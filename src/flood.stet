// Scores a template for the search, by flooding its block from the ground up, 64 layers at a time.
part proofs/rounds

import ./bits
import ./cubes { Cube, touches }
import ./overhang { permits }
import ./sculpture { could_stand, fewest_missing, fewest_missing_from }
import ./stacks { Solid, Stack }
import ./template { Placement, Template, fits, fitting }
import ./ways { is_directly_on, overhangs_at_most }

// Gives what `carve(template).missing_count()` does, many times faster, since it builds no hedge.
pub fn quick_missing_count(template: Template) -> Int {
  claim result == fewest_missing(template)

  standing = flood(template)
  template.placements.sum(placement => missing_from(template, standing, placement))
}

fn missing_from(template: Template, standing: Solid, placement: Placement) -> Int {
  proved require every cube: Cube { standing.has(cube) == could_stand(template, cube) }
  claim result == fewest_missing_from(template, placement)

  shown = standing.flattened(placement.view)
  placement.silhouette.squares()
    .count(square => not shown.has(placement.view.cube_at(placement.spot_of(square), 0)))
}

// `open` has the cubes that fit, and that the flood has yet to reach.
spec fn has_reached(template: Template, open: Solid, cube: Cube) -> Bool {
  fits(template, cube) and not open.has(cube)
}

spec fn is_flooded(template: Template, open: Solid) -> Bool {
  every cube: Cube {
    has_reached(template, open, cube) == could_stand(template, cube)
  }
}

spec fn is_tip(tips: [Stack], cube: Cube) -> Bool {
  any tip in tips { tip.has(cube) }
}

// Whether all that's reached overhangs by no more than this, and the tips have been reached.
spec fn is_sound(template: Template, open: Solid, tips: [Stack], overhang: Int) -> Bool {
  (every cube: Cube {
    if has_reached(template, open, cube) { overhangs_at_most(fitting(template), cube, overhang) }
  })
    and (every cube: Cube {
      if is_tip(tips, cube) { has_reached(template, open, cube) }
    })
    and every cube: Cube {
      if open.has(cube) { fits(template, cube) }
    }
}

spec fn has_spread(template: Template, open: Solid, cube: Cube) -> Bool {
  every other: Cube {
    if touches(cube, other) and fits(template, other) { has_reached(template, open, other) }
  }
}

// Whether the cube has been reached, if it fits directly on one that has.
spec fn has_climbed_to(template: Template, open: Solid, cube: Cube) -> Bool {
  every below: Cube {
    if is_directly_on(cube, below) and has_reached(template, open, below) and fits(template, cube) {
      has_reached(template, open, cube)
    }
  }
}

spec fn has_climbed(template: Template, open: Solid) -> Bool {
  every cube: Cube { has_climbed_to(template, open, cube) }
}

// Whether all that overhangs by no more than this has been reached.
spec fn is_complete(template: Template, open: Solid, overhang: Int) -> Bool {
  every cube: Cube {
    if overhangs_at_most(fitting(template), cube, overhang) { has_reached(template, open, cube) }
  }
}

spec fn has_every_foot(template: Template, open: Solid) -> Bool {
  every cube: Cube {
    if fits(template, cube) and cube.z == 0 { has_reached(template, open, cube) }
  }
}

// Whether just the cubes within this overhang have been reached, and only the tips have yet to
// spread.
spec fn is_flooded_to(template: Template, open: Solid, tips: [Stack], overhang: Int) -> Bool {
  is_sound(template, open, tips, overhang)
    and is_complete(template, open, overhang)
    and has_every_foot(template, open)
    and has_climbed(template, open)
    and every cube: Cube {
      if has_reached(template, open, cube) {
        is_tip(tips, cube) or has_spread(template, open, cube)
      }
    }
}

// Returns the cubes that could stand.
fn flood(template: Template) -> Solid {
  claim every cube: Cube { result.has(cube) == could_stand(template, cube) }

  block = template.block
  room = Solid.fitting(template)
  var open = copy room, tips = List<Stack>()
  for y in 0..block.depth {
    for x in 0..block.width {
      invariant is_sound(template, open, tips, 0) and has_climbed(template, open)
      invariant every cube: Cube {
        if has_reached(template, open, cube) { is_tip(tips, cube) }
      }

      invariant every cube: Cube {
        if fits(template, cube) and cube.z == 0 and (cube.y, cube.x) < (y, x) {
          has_reached(template, open, cube)
        }
      }

      foot = Stack { x, y, tier: 0, word: bits.only(0) }
      prove is_borne(template, foot, 0) by {
        if fits(template, Cube { x, y, z: 0 }) {
          ways.borne_by_ground(fitting(template), Cube { x, y, z: 0 }, 0)
        }
      }

      climb_from(foot, template, edit open, edit tips, 0)
    }
  }

  proof round_is_complete(template, open, 0)
  var overhang = 0
  while not tips.is_empty() and template.bounds.max_overhang != overhang {
    // Each round reaches the cubes of the next overhang, so the flood can stop at the limit.
    invariant is_flooded_to(template, open, tips, overhang)

    overhang += 1
    widen(template, edit open, edit tips, overhang)
  }

  proof flood_is_over(template, open, tips, overhang)
  room.without(open)
}

// Reaches the cubes that overhang by just this much, which become the tips.
inline fn widen(template: Template, edit open: Solid, edit tips: List<Stack>, overhang: Int) {
  proved require is_flooded_to(template, open, tips, overhang - 1)
  claim is_flooded_to(template, open, tips, overhang)

  prove every cube: Cube {
    if has_reached(template, open, cube) { overhangs_at_most(fitting(template), cube, overhang) }
  }

  edge = replace(edit tips, [])
  for done, tip in edge {
    invariant has_advanced(template, old open, [], open, tips)
    invariant every cube: Cube {
      if is_tip(edge[..done], cube) { has_spread(template, open, cube) }
    }

    spread(tip, template, edit open, edit tips, overhang)
  }

  proof round_is_complete(template, open, overhang)
}

// Whether no mark or tip is lost, and each cube that's newly reached is a tip.
spec fn has_advanced(
  template: Template,
  was_open: Solid,
  old_tips: [Stack],
  open: Solid,
  tips: [Stack],
) -> Bool {
  (every tip in old_tips { tips.has(tip) }) and every cube: Cube {
    if has_reached(template, was_open, cube) {
      has_reached(template, open, cube)
    } else {
      not has_reached(template, open, cube) or is_tip(tips, cube)
    }
  }
}

inline fn spread(
  tip: Stack,
  template: Template,
  edit open: Solid,
  edit tips: List<Stack>,
  overhang: Int,
) {
  proved require is_sound(template, open, tips, overhang)
    and has_climbed(template, open)
    and every cube: Cube {
      if tip.has(cube) {
        has_reached(template, open, cube)
          and overhangs_at_most(fitting(template), cube, overhang - 1)
      }
    }

  claim is_sound(template, open, tips, overhang)
    and has_climbed(template, open)
    and every cube: Cube {
      if tip.has(cube) { has_spread(template, open, cube) }
    }

  claim has_advanced(template, old open, old tips, open, tips)

  steps = tip.steps()
  for done, step in steps {
    invariant is_sound(template, open, tips, overhang) and has_climbed(template, open)
    invariant has_advanced(template, old open, old tips, open, tips)
    invariant every other in steps[..done] { has_filled(template, open, other) }

    prove every cube: Cube {
      every from: Cube {
        if tip.has(from) and touches(from, cube) and fits(template, cube) {
          overhangs_at_most(fitting(template), cube, overhang)
        }
      }
    } by {
      ways.borne_by(fitting(template), from, cube, overhang)
    }

    climb_from(step, template, edit open, edit tips, overhang)
  }
}

// Whether each of the stack's cubes that fits has been reached.
spec fn has_filled(template: Template, open: Solid, stack: Stack) -> Bool {
  every cube: Cube {
    if stack.has(cube) and fits(template, cube) { has_reached(template, open, cube) }
  }
}

// Whether each of the stack's cubes that fits overhangs by no more than this.
spec fn is_borne(template: Template, stack: Stack, overhang: Int) -> Bool {
  every cube: Cube {
    if stack.has(cube) and fits(template, cube) {
      overhangs_at_most(fitting(template), cube, overhang)
    }
  }
}

// Reaches the cubes and those straight above them, which overhang by no more than they do.
inline fn climb_from(
  start: Stack,
  template: Template,
  edit open: Solid,
  edit tips: List<Stack>,
  overhang: Int,
) {
  proved require is_sound(template, open, tips, overhang)
    and has_climbed(template, open)
    and is_borne(template, start, overhang)
  claim is_sound(template, open, tips, overhang)
    and has_climbed(template, open)
    and has_advanced(template, old open, old tips, open, tips)
  claim has_filled(template, open, start)

  var seeds = start
  loop {
    invariant is_sound(template, open, tips, overhang) and is_borne(template, seeds, overhang)
    invariant seeds == start or has_filled(template, open, start)
    invariant every cube: Cube { seeds.has(cube) or has_climbed_to(template, open, cube) }

    reached = open.take_upward(seeds)
    if bits.is_empty(reached.word) { return }
    proof climb_is_free(template, seeds, reached, overhang)
    tips.push(reached)
    seeds = reached.step_up()
  }
}
