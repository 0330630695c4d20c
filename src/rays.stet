// Finds the first cube that a ray meets.
import shading { Vec3, vec3 }
import ./cubes { Block, Cube }

pub data Ray { origin: Vec3, direction: Vec3 }

pub fn Ray.at(self, distance: F32) -> Vec3 { @origin + @direction * distance }

// `normal` points out of the face that was hit.
pub data Hit { cube: Cube, normal: Vec3, distance: F32 }

// A hedge as a dense grid, since a frame looks up many millions of cubes.
pub type Grid { block: Block, is_filled: List<Bool> }

pub fn Grid.new(block: Block, cubes: [Cube]) -> Grid {
  require cubes.all(cube => block.has(cube))
  claim every cube: Cube { result.has(cube) == cubes.has(cube) }

  var is_filled = List.filled(block.width * block.depth * block.height, false)
  for done, cube in cubes {
    invariant every other: Cube {
      if block.has(other) {
        (is_filled.get(number_of(block, other)) == true) == cubes[..done].has(other)
      }
    }

    is_filled[index_of(block, cube)] = true

    // That fills no other cube.
    prove every other: Cube {
      if block.has(other) and number_of(block, other) == number_of(block, cube) { other == cube }
    } by {
      numbers_differ(block, other, cube)
    }
  }

  Grid { block, is_filled }
}

pub fn Grid.has(self, cube: Cube) -> Bool {
  @block.has(cube) and @is_filled[index_of(@block, cube)]
}

// Numbers the block's cubes from 0, for a list that has an item for each.
fn index_of(block: Block, cube: Cube) -> Int {
  claim result == number_of(block, cube)

  (cube.z * block.depth + cube.y) * block.width + cube.x
}

spec fn number_of(block: Block, cube: Cube) -> Int {
  opaque

  (cube.z * block.depth + cube.y) * block.width + cube.x
}

proof fn numbers_differ(block: Block, a: Cube, b: Cube) {
  require block.has(a) and block.has(b) and number_of(block, a) == number_of(block, b)
  claim a == b
}

const axes = [vec3(1, 0, 0), vec3(0, 1, 0), vec3(0, 0, 1)]

// A ray's progress along one axis. It leaves its cell at the distance `next`.
data Walk { cell: Int, step: Int, next: F32, stride: F32 }

fn Walk.new(origin: F32, direction: F32, distance: F32, size: Int) -> Walk {
  // Rounding may put the point of entry just outside the block.
  cell = (origin + direction * distance).to_int_clamped(0, size - 1)
  if direction == 0 {
    return Walk { cell, step: 0, next: F32.infinity(), stride: 0 }
  }

  (step, wall) = if direction > 0 { (1, cell + 1) } else { (-1, cell) }
  Walk { cell, step, next: (F32(wall) - origin) / direction, stride: 1 / direction.abs() }
}

// Moves to the next cell, and returns the distance at which the ray enters it.
fn Walk.advance(edit self) -> F32 {
  @cell += @step
  replace(edit @next, @next + @stride)
}

// Returns the distance at which the ray enters the block, and the axis of the wall that it crosses.
fn entry(block: Block, ray: Ray) -> (F32, Int)? {
  var near = F32(0), far = F32.infinity(), near_axis = 0
  for axis, size in [block.width, block.depth, block.height] {
    origin = ray.origin.component(axis)
    direction = ray.direction.component(axis)
    if direction == 0 {
      if origin < 0 or origin >= F32(size) { return none }
      continue
    }

    (low, high) = (-origin / direction, (F32(size) - origin) / direction)
    if min(low, high) > near { (near, near_axis) = (min(low, high), axis) }
    far = min(far, max(low, high))
  }

  if near < far { (near, near_axis) } else { none }
}

// The ray has to start outside every cube.
pub fn Grid.first_hit(self, ray: Ray) -> Hit? {
  claim if result is some(hit) { @has(hit.cube) }

  (start, first_axis) = try entry(@block, ray)
  var distance = start, axis = first_axis
  var x = Walk(ray.origin.x, ray.direction.x, start, @block.width)
  var y = Walk(ray.origin.y, ray.direction.y, start, @block.depth)
  var z = Walk(ray.origin.z, ray.direction.z, start, @block.height)
  loop {
    cube = Cube { x: x.cell, y: y.cell, z: z.cell }
    if not @block.has(cube) { return none }
    if @has(cube) {
      normal = axes[axis] * -shading.sign(ray.direction.component(axis))
      return Hit { cube, normal, distance }
    }

    axis = if x.next <= min(y.next, z.next) { 0 } else if y.next <= z.next { 1 } else { 2 }
    distance = if axis == 0 { x.advance() } else if axis == 1 { y.advance() } else { z.advance() }
  }
}
