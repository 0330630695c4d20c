const block = Block { width: 3, depth: 4, height: 2 }

test "a straight ray meets the near face of the nearest cube" {
  grid = Grid(block, [Cube { x: 1, y: 1, z: 0 }, Cube { x: 1, y: 3, z: 0 }])
  expect grid.first_hit(Ray { origin: vec3(1.5, -5, 0.5), direction: vec3(0, 1, 0) })
    == Hit { cube: Cube { x: 1, y: 1, z: 0 }, normal: vec3(0, -1, 0), distance: 6 }
  expect grid.first_hit(Ray { origin: vec3(1.5, 2.5, 0.5), direction: vec3(0, 1, 0) })
    == Hit { cube: Cube { x: 1, y: 3, z: 0 }, normal: vec3(0, -1, 0), distance: 0.5 }
  expect grid.first_hit(Ray { origin: vec3(0.5, -5, 0.5), direction: vec3(0, 1, 0) }) is none
  expect grid.first_hit(Ray { origin: vec3(1.5, -5, -0.5), direction: vec3(0, 1, 0) }) is none
  expect grid.first_hit(Ray { origin: vec3(1.5, -5, 0.5), direction: vec3(0, -1, 0) }) is none
}

// How far a point is outside a cube. It's negative inside.
fn gap(cube: Cube, point: Vec3) -> F32 {
  center = vec3(F32(cube.x) + 0.5, F32(cube.y) + 0.5, F32(cube.z) + 0.5)
  (point - center).max_abs_component() - 0.5
}

test "a ray stops on a cube's face, and passes through no cube first" (
  places: List<(u8, u8, u8)>,
  seed: u16,
) {
  cubes = places.map(((x, y, z)) => Cube { x: Int(x) % 3, y: Int(y) % 4, z: Int(z) % 2 })
  draws = List.filled_by(6, i => shading.random(Int(seed) * 6 + i))
  direction = vec3(draws[0] - 0.5, draws[1] - 0.5, draws[2] - 0.5).normalize() else return
  ray = Ray { origin: vec3(draws[3] * 3, draws[4] * 4, draws[5] * 2) - direction * 6, direction }
  hit = Grid(block, cubes).first_hit(ray)
  if hit is some(found) {
    point = ray.at(found.distance)
    expect gap(found.cube, point).abs() < 0.001
    expect gap(found.cube, point + found.normal) > 0.999
  }

  for step in 0..240 {
    distance = F32(step) * 0.05
    if distance >= (hit?.distance else 12) { break }
    expect cubes.all(cube => gap(cube, ray.at(distance)) > -0.001)
  }
}
