import ./bounds { Bounds }
import ./samples { Nudge, towers }

// Also looks just outside the block.
fn Solid.cubes(self) -> Set<Cube> {
  var found = Set<Cube>()
  for z in -1..=@block.height {
    for y in -1..=@block.depth {
      for x in -1..=@block.width {
        if @has(Cube { x, y, z }) { found.add(Cube { x, y, z }) }
      }
    }
  }

  found
}

test "a solid has the cubes that fit, and flattens to what each view shows" (
  seed: u16,
  nudge: Nudge,
) {
  template = Template(towers(seed), nudge.layout(), Bounds { max_height: each(none, 64) })
  solid = Solid.fitting(template)
  allowed = template.allowed_cubes()
  expect solid.cubes() == allowed
  for view in View.all {
    expect solid.flattened(view).cubes()
      == Set.of(allowed.map(cube => view.cube_at(view.spot_of(cube), 0)))
  }
}

test "a seed takes the cubes above it, as far as the next gap" {
  post = "#/./#/#/#/./#"
  var solid = Solid.fitting(Template(samples.two(post, post)))
  expect solid.take_upward(Stack { x: 0, y: 0, tier: 0, word: 0b1010 }).word == 0b11000
  expect solid.cubes() == samples.cubes_at([(0, 0, 0), (0, 0, 2), (0, 0, 6)])
}
