// Ways through cubes that meet face to face. Only claims and proofs use this module.
import ./cubes { Cube, touches }

pub spec data Way { steps: [Cube] }

pub spec fn Way.leads(self, from: Cube, to: Cube) -> Bool {
  @steps.size > 0
    and @steps[0] == from
    and @steps[@steps.size - 1] == to
    and every i in 1..@steps.size { touches(@steps[i - 1], @steps[i]) }
}

// Whether it leads from the cube to one that stands on the ground.
pub spec fn Way.grounds(self, cube: Cube) -> Bool {
  @steps.last() is some(foot) and foot.z == 0 and @leads(cube, foot)
}

// If no step leads into a region, a way that ends there started there.
pub proof fn started_within(way: Way, is_within: fn(Cube) -> Bool) {
  require way.steps.last() is some(end) and is_within(end)
  require every i in 1..way.steps.size {
    if is_within(way.steps[i]) { is_within(way.steps[i - 1]) }
  }

  claim is_within(way.steps[0])
  decreases way.steps.size

  if way.steps.size > 1 { started_within(Way { steps: way.steps[1..] }, is_within) }
}

// Whether the two are in the same piece of these cubes.
pub spec fn are_joined(cubes: [Cube], a: Cube, b: Cube) -> Bool {
  opaque

  claim if result { cubes.has(a) and cubes.has(b) }

  any way: Way {
    way.leads(a, b) and every step in way.steps { cubes.has(step) }
  }
}

pub proof fn joins(cubes: [Cube], way: Way, a: Cube, b: Cube) {
  require way.leads(a, b) and every step in way.steps { cubes.has(step) }
  claim are_joined(cubes, a, b)
}

pub proof fn touching_joins(cubes: [Cube], a: Cube, b: Cube) {
  require cubes.has(a) and cubes.has(b) and (a == b or touches(a, b))
  claim are_joined(cubes, a, b)

  if a == b {
    joins(cubes, Way { steps: [a] }, a, b)
  } else {
    joins(cubes, Way { steps: [a, b] }, a, b)
  }
}

pub proof fn joined_both_ways(cubes: [Cube], a: Cube, b: Cube) {
  require are_joined(cubes, a, b)
  claim are_joined(cubes, b, a)

  prove every way: Way {
    if way.leads(a, b) and every step in way.steps { cubes.has(step) } { are_joined(cubes, b, a) }
  } by {
    joins(cubes, Way { steps: way.steps.reversed() }, b, a)
  }
}

pub proof fn joined_through(cubes: [Cube], a: Cube, middle: Cube, b: Cube) {
  require are_joined(cubes, a, middle) and are_joined(cubes, middle, b)
  claim are_joined(cubes, a, b)

  prove every first: Way {
    every second: Way {
      if first.leads(a, middle)
          and second.leads(middle, b)
          and (every step in first.steps { cubes.has(step) })
          and every step in second.steps { cubes.has(step) } {
        are_joined(cubes, a, b)
      }
    }
  } by {
    joins(cubes, Way { steps: first.steps + second.steps[1..] }, a, b)
  }
}

pub proof fn joined_among_more(cubes: [Cube], more: [Cube], a: Cube, b: Cube) {
  require are_joined(cubes, a, b) and every cube in cubes { more.has(cube) }
  claim are_joined(more, a, b)
}

// A region that has all of its cubes' neighbors has the whole of their pieces.
pub proof fn joined_within(cubes: [Cube], a: Cube, b: Cube, is_within: fn(Cube) -> Bool) {
  require are_joined(cubes, a, b) and is_within(b)
  require every cube in cubes {
    every other in cubes {
      if is_within(cube) and touches(cube, other) { is_within(other) }
    }
  }

  claim is_within(a)

  prove every way: Way {
    if way.leads(a, b) and every step in way.steps { cubes.has(step) } { is_within(a) }
  } by {
    started_within(way, is_within)
  }
}

pub spec fn is_directly_on(cube: Cube, below: Cube) -> Bool {
  cube.x == below.x and cube.y == below.y and cube.z == below.z + 1
}

// A step straight up counts 0, and a step sideways or down counts 1.
pub spec fn step_overhang(from: Cube, to: Cube) -> Int {
  if is_directly_on(to, from) { 0 } else { 1 }
}

// A way lists its foot last, so its steps are counted as they'd be taken from that end.
pub spec fn Way.overhang(self) -> Int {
  claim result >= 0
  decreases @steps.size

  if @steps.size < 2 { return 0 }
  Way { steps: @steps[1..] }.overhang() + step_overhang(@steps[1], @steps[0])
}

// Whether some way from the ground to the cube, through these cubes, counts no more than `most`.
pub spec fn overhangs_at_most(cubes: [Cube], cube: Cube, most: Int) -> Bool {
  opaque

  claim if result { cubes.has(cube) and most >= 0 }

  any way: Way { way.bears(cubes, cube, most) }
}

pub spec fn Way.bears(self, cubes: [Cube], cube: Cube, most: Int) -> Bool {
  @grounds(cube) and @overhang() <= most and every step in @steps { cubes.has(step) }
}

proof fn borne_along(cubes: [Cube], way: Way, cube: Cube, most: Int) {
  require way.bears(cubes, cube, most)
  claim overhangs_at_most(cubes, cube, most)
}

pub proof fn borne_by_ground(cubes: [Cube], cube: Cube, most: Int) {
  require cubes.has(cube) and cube.z == 0 and most >= 0
  claim overhangs_at_most(cubes, cube, most)

  borne_along(cubes, Way { steps: [cube] }, cube, most)
}

// Whether a way to the cube that counts no more than `most` can take its last step from `support`.
pub spec fn can_bear(cubes: [Cube], support: Cube, cube: Cube, most: Int) -> Bool {
  touches(support, cube) and overhangs_at_most(cubes, support, most - step_overhang(support, cube))
}

pub proof fn borne_by(cubes: [Cube], support: Cube, cube: Cube, most: Int) {
  require cubes.has(cube) and can_bear(cubes, support, cube, most)
  claim overhangs_at_most(cubes, cube, most)

  prove every way: Way {
    if way.bears(cubes, support, most - step_overhang(support, cube)) {
      overhangs_at_most(cubes, cube, most)
    }
  } by {
    prove ([cube] + way.steps)[1..] == way.steps
    borne_along(cubes, Way { steps: [cube] + way.steps }, cube, most)
  }
}

pub proof fn has_a_last_step(cubes: [Cube], cube: Cube, most: Int) {
  require overhangs_at_most(cubes, cube, most) and cube.z != 0
  claim any support: Cube { can_bear(cubes, support, cube, most) }

  prove every way: Way {
    if way.bears(cubes, cube, most) {
      way.steps.size > 1 and can_bear(cubes, way.steps[1], cube, most)
    }
  }
}

pub proof fn borne_among_more(cubes: [Cube], more: [Cube], cube: Cube, least: Int, most: Int) {
  require overhangs_at_most(cubes, cube, least) and least <= most
  require every other in cubes { more.has(other) }
  claim overhangs_at_most(more, cube, most)
}

// A region has every cube within the limit, if it has those on the ground and those beside it.
pub proof fn borne_within(
  cubes: [Cube],
  cube: Cube,
  most: Int,
  limit: Int,
  is_within: fn(Cube) -> Bool,
) {
  require overhangs_at_most(cubes, cube, most)
    and most <= limit
    and every other in cubes { other.z >= 0 }
  require every other: Cube {
    is_held = other.z == 0 or any support: Cube { is_within(support) and touches(support, other) }
    if is_held and overhangs_at_most(cubes, other, limit) { is_within(other) }
  }

  claim is_within(cube)
  decreases (most, cube.z)

  if cube.z != 0 {
    has_a_last_step(cubes, cube, most)
    prove every support: Cube {
      if can_bear(cubes, support, cube, most) { is_within(support) }
    } by {
      borne_within(cubes, support, most - step_overhang(support, cube), limit, is_within)
    }
  }
}
