// Ways through cubes that meet face to face. Only claims and proofs use this module.
import ./cubes { Cube, touches }

pub spec data Way { steps: [Cube] }

pub spec fn Way.leads(self, from: Cube, to: Cube) -> Bool {
  @steps.size > 0
    and @steps[0] == from
    and @steps[@steps.size - 1] == to
    and every i in 1..@steps.size { touches(@steps[i - 1], @steps[i]) }
}

// Whether it leads from the cube to one that stands on the ground.
pub spec fn Way.grounds(self, cube: Cube) -> Bool {
  @steps.last() is some(foot) and foot.z == 0 and @leads(cube, foot)
}

// If no step leads into a region, a way that ends there started there.
pub proof fn started_within(way: Way, is_within: fn(Cube) -> Bool) {
  require way.steps.last() is some(end) and is_within(end)
  require every i in 1..way.steps.size {
    if is_within(way.steps[i]) { is_within(way.steps[i - 1]) }
  }

  claim is_within(way.steps[0])
  decreases way.steps.size

  if way.steps.size > 1 { started_within(Way { steps: way.steps[1..] }, is_within) }
}

// Whether the two are in the same piece of these cubes.
pub spec fn are_joined(cubes: [Cube], a: Cube, b: Cube) -> Bool {
  opaque

  claim if result { cubes.has(a) and cubes.has(b) }

  any way: Way {
    way.leads(a, b) and every step in way.steps { cubes.has(step) }
  }
}

pub proof fn joins(cubes: [Cube], way: Way, a: Cube, b: Cube) {
  require way.leads(a, b) and every step in way.steps { cubes.has(step) }
  claim are_joined(cubes, a, b)
}

pub proof fn touching_joins(cubes: [Cube], a: Cube, b: Cube) {
  require cubes.has(a) and cubes.has(b) and (a == b or touches(a, b))
  claim are_joined(cubes, a, b)

  if a == b {
    joins(cubes, Way { steps: [a] }, a, b)
  } else {
    joins(cubes, Way { steps: [a, b] }, a, b)
  }
}

pub proof fn joined_both_ways(cubes: [Cube], a: Cube, b: Cube) {
  require are_joined(cubes, a, b)
  claim are_joined(cubes, b, a)

  prove every way: Way {
    if way.leads(a, b) and every step in way.steps { cubes.has(step) } { are_joined(cubes, b, a) }
  } by {
    joins(cubes, Way { steps: way.steps.reversed() }, b, a)
  }
}

pub proof fn joined_through(cubes: [Cube], a: Cube, middle: Cube, b: Cube) {
  require are_joined(cubes, a, middle) and are_joined(cubes, middle, b)
  claim are_joined(cubes, a, b)

  prove every first: Way {
    every second: Way {
      if first.leads(a, middle)
          and second.leads(middle, b)
          and (every step in first.steps { cubes.has(step) })
          and every step in second.steps { cubes.has(step) } {
        are_joined(cubes, a, b)
      }
    }
  } by {
    joins(cubes, Way { steps: first.steps + second.steps[1..] }, a, b)
  }
}

pub proof fn joined_among_more(cubes: [Cube], more: [Cube], a: Cube, b: Cube) {
  require are_joined(cubes, a, b) and every cube in cubes { more.has(cube) }
  claim are_joined(more, a, b)
}

// A region that has all of its cubes' neighbors has the whole of their pieces.
pub proof fn joined_within(cubes: [Cube], a: Cube, b: Cube, is_within: fn(Cube) -> Bool) {
  require are_joined(cubes, a, b) and is_within(b)
  require every cube in cubes {
    every other in cubes {
      if is_within(cube) and touches(cube, other) { is_within(other) }
    }
  }

  claim is_within(a)

  prove every way: Way {
    if way.leads(a, b) and every step in way.steps { cubes.has(step) } { is_within(a) }
  } by {
    started_within(way, is_within)
  }
}
