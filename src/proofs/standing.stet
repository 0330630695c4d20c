// Lemmas about which cubes could stand.
part of sculpture

// A region has every cube that could reach the ground, if it has those that fit on the ground or
// beside it.
pub proof fn is_grown_into(template: Template, cube: Cube, is_within: fn(Cube) -> Bool) {
  require could_reach_ground(template, cube)
  require every foot: Cube {
    if fits(template, foot) and foot.z == 0 { is_within(foot) }
  }

  require every a: Cube {
    every b: Cube {
      if is_within(a) and touches(a, b) and fits(template, b) { is_within(b) }
    }
  }

  claim is_within(cube)

  prove every way: Way {
    if way.grounds(cube) and every step in way.steps { fits(template, step) } { is_within(cube) }
  } by {
    ways.started_within(way, is_within)
  }
}

proof fn has_all_that_could_stand(grown: Hedge, template: Template, cube: Cube) {
  require every other: Cube {
    if grown.has(other) { fits(template, other) }
  }

  require every other: Cube {
    if fits(template, other) and can_hold(grown, other) { grown.has(other) }
  }

  claim grown.has(cube) == could_reach_ground(template, cube)

  if grown.has(cube) { hedge.nothing_floats(grown, cube) }
  if could_reach_ground(template, cube) { is_grown_into(template, cube, other => grown.has(other)) }
}
