// A cube's overhang is the lowest count of any way to it from the ground, where a step straight up
// counts 0 and any other step counts 1.
import ./cubes { Cube }

type Counts = Map<Cube, Size>

// Returns none if no cube is on the ground.
pub fn longest_overhang(cubes: [Cube]) -> Size? { measure(Set.of(cubes)).values().max() }

// Returns the overhang of each cube that has a way to the ground through the room.
fn measure(room: Set<Cube>) -> Counts {
  feet = room.keys().filter(cube => cube.z == 0)
  var counts = Counts()
  for foot in feet { counts[foot] = 0 }
  settle(edit counts, feet, room)
  counts
}

// Spreads from the queue's cubes into the room, until no count there can be lowered. Only a way
// that leads downward can beat one with fewer steps, so few cubes are queued twice.
fn settle(edit counts: Counts, take queue: List<Cube>, room: Set<Cube>) {
  var done = 0
  while done < queue.size {
    tip = queue[done]
    for cube in tip.neighbors() {
      if room.has(cube) and lower(edit counts, tip, cube) { queue.push(cube) }
    }

    done += 1
  }
}

// Counts the cube by way of the tip beside it, if that's the best way so far.
fn lower(edit counts: Counts, tip: Cube, cube: Cube) -> Bool {
  count = counts[tip] + step_count(tip, cube)
  if counts.get(cube) is some(best) and best <= count { return false }
  counts[cube] = count
  true
}

fn step_count(from: Cube, to: Cube) -> Size {
  if to.z > from.z { 0 } else { 1 }
}
