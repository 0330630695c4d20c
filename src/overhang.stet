// A cube's overhang is the lowest count of any way to it from the ground, where a step straight up
// counts 0 and any other step counts 1.
import ./cubes { Cube }

// The most overhang that's allowed. Where it's optional, none means that there's no limit.
pub type Limit = Int where it >= 0

type Counts = Map<Cube, Size>

// A set of cubes in which none overhangs by more than the limit.
pub type Overhangs { pub readonly limit: Limit, counts: Counts }

// Keeps as much of the room as is within the limit.
pub fn Overhangs.new(room: Set<Cube>, limit: Limit) -> Overhangs {
  Overhangs { limit, counts: measure(room, limit) }
}

pub fn Overhangs.has(self, cube: Cube) -> Bool { @counts.has(cube) }

// Removes the cube unless another would then exceed the limit. Only the cubes whose best ways all
// led through it are counted again.
pub fn Overhangs.cut_if_rest_holds(edit self, cube: Cube) -> Bool {
  require @has(cube)

  branch = take_branch(edit @counts, cube)
  rest = branch.keys().filter(other => other != cube)
  border = rest.flat_map(other => other.neighbors().filter(neighbor => @counts.has(neighbor)))
  settle(edit @counts, border, Set.of(rest), @limit)
  if rest.all(other => @counts.has(other)) { return true }

  for other, count in branch { @counts[other] = count }
  false
}

// Takes out the stem and each cube that owes its count to it, and returns them.
fn take_branch(edit counts: Counts, stem: Cube) -> Counts {
  var branch = Counts(), suspects: List<Cube> = [stem]
  while suspects.pop() is some(cube) {
    count = counts.get(cube) else continue
    if cube != stem and has_support(counts, cube, count) { continue }
    counts.swap_remove(cube)
    branch[cube] = count
    suspects.extend(cube.neighbors())
  }

  branch
}

fn has_support(counts: Counts, cube: Cube, count: Size) -> Bool {
  cube.z == 0
    or cube.neighbors()
      .any(other => counts.get(other) is some(so_far) and so_far + step_count(other, cube) <= count)
}

// Returns none if no cube is on the ground.
pub fn longest_overhang(cubes: [Cube]) -> Size? { measure(Set.of(cubes), none).values().max() }

// Returns the overhang of each cube of the room that's within the limit, and doesn't float.
fn measure(room: Set<Cube>, limit: Limit?) -> Counts {
  feet = room.keys().filter(cube => cube.z == 0)
  var counts = Counts()
  for foot in feet { counts[foot] = 0 }
  settle(edit counts, feet, room, limit)
  counts
}

// Spreads from the queue's cubes into the room, until no count there can be lowered. Only a way
// that leads downward can beat one with fewer steps, so few cubes are queued twice.
fn settle(edit counts: Counts, take queue: List<Cube>, room: Set<Cube>, limit: Limit?) {
  var done = 0
  while done < queue.size {
    tip = queue[done]
    for cube in tip.neighbors() {
      if room.has(cube) and lower(edit counts, tip, cube, limit) { queue.push(cube) }
    }

    done += 1
  }
}

// Counts the cube by way of the tip beside it, if that's allowed and is the best way so far.
fn lower(edit counts: Counts, tip: Cube, cube: Cube, limit: Limit?) -> Bool {
  count = counts[tip] + step_count(tip, cube)
  if limit is some(most) and count > most { return false }
  if counts.get(cube) is some(best) and best <= count { return false }
  counts[cube] = count
  true
}

fn step_count(from: Cube, to: Cube) -> Size {
  if to.z > from.z { 0 } else { 1 }
}
