// Ways through cubes that meet face to face. Only claims and proofs use this module.
import ./cubes { Cube, touches }

pub spec data Way { steps: [Cube] }

pub spec fn Way.leads(self, from: Cube, to: Cube) -> Bool {
  @steps.size > 0
    and @steps[0] == from
    and @steps[@steps.size - 1] == to
    and every i in 1..@steps.size { touches(@steps[i - 1], @steps[i]) }
}

// Whether it leads from the cube to one that stands on the ground.
pub spec fn Way.grounds(self, cube: Cube) -> Bool {
  @steps.last() is some(foot) and foot.z == 0 and @leads(cube, foot)
}

// If no step leads into a region, a way that ends there started there.
pub proof fn started_within(way: Way, is_within: fn(Cube) -> Bool) {
  require way.steps.last() is some(end) and is_within(end)
  require every i in 1..way.steps.size {
    if is_within(way.steps[i]) { is_within(way.steps[i - 1]) }
  }

  claim is_within(way.steps[0])
  decreases way.steps.size

  if way.steps.size > 1 { started_within(Way { steps: way.steps[1..] }, is_within) }
}
