// A cube's overhang is the lowest count of any way to it from the ground, where a step straight up
// counts 0 and any other step counts 1.
part proofs/counts

import ./bounds { MaxOverhang }
import ./cubes { Cube, touches }
import ./ways { overhangs_at_most, step_overhang }

pub spec fn permits(max_overhang: MaxOverhang?, overhang: Int) -> Bool {
  max_overhang is not some(most) or overhang <= most
}

type Counts = Map<Cube, Size>

// A set of cubes in which none overhangs by more than the limit.
pub type Overhangs { pub readonly max_overhang: MaxOverhang, counts: Counts }
  claim is_sound(@counts, @max_overhang)

spec fn is_sound(counts: Counts, max_overhang: MaxOverhang?) -> Bool {
  every cube, count in counts {
    cube.z >= 0 and permits(max_overhang, count) and is_supported(counts, cube, count)
  }
}

spec fn is_supported(counts: Counts, cube: Cube, count: Int) -> Bool {
  cube.z == 0 or any support: Cube { supports(counts, support, cube, count) }
}

spec fn supports(counts: Counts, support: Cube, cube: Cube, count: Int) -> Bool {
  touches(support, cube) and is_counted(counts, support, count - step_overhang(support, cube))
}

spec fn is_counted(counts: Counts, cube: Cube, most: Int) -> Bool {
  counts.get(cube) is some(count) and count <= most
}

// Each cube is within the limit, by a way through the set's own cubes.
pub proof fn none_exceeds(overhangs: Overhangs, cubes: [Cube], cube: Cube) {
  require overhangs.has(cube) and every other: Cube { cubes.has(other) == overhangs.has(other) }
  claim overhangs_at_most(cubes, cube, overhangs.max_overhang)

  count_has_a_way(overhangs.counts, overhangs.max_overhang, cubes, cube, overhangs.max_overhang)
}

// Keeps as much of the room as is within the limit.
pub fn Overhangs.new(room: Set<Cube>, max_overhang: MaxOverhang) -> Overhangs {
  proved require every cube in room { cube.z >= 0 }
  claim result.max_overhang == max_overhang
  claim every cube: Cube {
    result.has(cube) == overhangs_at_most(room.keys(), cube, max_overhang)
  }

  counts = measure(room, max_overhang)
  prove every cube: Cube {
    counts.has(cube) == overhangs_at_most(room.keys(), cube, max_overhang)
  } by {
    if counts.has(cube) {
      count_has_a_way(counts, max_overhang, room.keys(), cube, max_overhang)
    }

    if overhangs_at_most(room.keys(), cube, max_overhang) {
      way_has_a_count(counts, max_overhang, room, room.keys(), cube, max_overhang)
    }
  }

  Overhangs { max_overhang, counts }
}

pub fn Overhangs.has(self, cube: Cube) -> Bool { @counts.has(cube) }

// Removes the cube unless another would then exceed the limit.
pub fn Overhangs.cut_if_rest_holds(edit self, cube: Cube) -> Bool {
  require @has(cube)
  claim @max_overhang == old @max_overhang
  claim every other: Cube {
    @has(other) == ((old self).has(other) and not (result and other == cube))
  }

  Recount { former, rest_holds } = cut_and_recount(edit @counts, cube, @max_overhang)
  if rest_holds { return true }

  restore(edit @counts, former)
  proof sound_if_restored(old @counts, @counts, @max_overhang)
  false
}

// Whether the others would all keep within the limit. It tries the cut, and always undoes it.
pub fn Overhangs.would_hold_without(edit self, cube: Cube) -> Bool {
  require @has(cube)
  claim @max_overhang == old @max_overhang
  claim every other: Cube { @has(other) == (old self).has(other) }

  Recount { former, rest_holds } = cut_and_recount(edit @counts, cube, @max_overhang)
  restore(edit @counts, former)
  proof sound_if_restored(old @counts, @counts, @max_overhang)
  rest_holds
}

// `former` has the counts that undo the cut. The rest holds if only the stem was lost.
data Recount { former: Counts, rest_holds: Bool }

// Takes out the stem, and counts again just the cubes whose best ways all led through it.
fn cut_and_recount(edit counts: Counts, stem: Cube, max_overhang: MaxOverhang) -> Recount {
  proved require is_sound(counts, max_overhang)
  claim is_sound(counts, max_overhang)
  claim if result.rest_holds {
    every cube: Cube {
      counts.has(cube) == ((old counts).has(cube) and cube != stem)
    }
  }

  claim every cube: Cube {
    (old counts).get(cube) == (result.former.get(cube) else counts.get(cube))
  }

  branch = take_branch(edit counts, stem)
  rest = branch.keys().filter(cube => cube != stem)
  border = rest.flat_map(cube => cube.neighbors().filter(neighbor => counts.has(neighbor)))
  settle(edit counts, border, Set.of(rest), max_overhang)
  Recount { former: branch, rest_holds: rest.all(cube => counts.has(cube)) }
}

fn restore(edit counts: Counts, former: Counts) {
  claim every cube: Cube {
    counts.get(cube) == (former.get(cube) else (old counts).get(cube))
  }

  for cube, count in former { counts[cube] = count }
}

// Whether each of the whole's counts is in just one of the two parts, which have no others.
spec fn is_split(whole: Counts, kept: Counts, taken: Counts) -> Bool {
  every cube: Cube {
    if taken.has(cube) {
      not kept.has(cube) and taken.get(cube) == whole.get(cube)
    } else {
      kept.get(cube) == whole.get(cube)
    }
  }
}

// Takes out the stem and each cube that owes its count to it, and returns them.
fn take_branch(edit counts: Counts, stem: Cube) -> Counts {
  proved require every cube, count in counts { is_supported(counts, cube, count) }
  claim not counts.has(stem) and every cube, count in counts { is_supported(counts, cube, count) }
  claim is_split(old counts, counts, result)

  var branch = Counts(), suspects: List<Cube> = [stem]
  while suspects.pop() is some(cube) {
    invariant is_split(old counts, counts, branch)
    invariant every other, count in counts {
      suspects.has(other) or (other != stem and is_supported(counts, other, count))
    }

    count = counts.get(cube) else continue
    if cube != stem and has_support(counts, cube, count) { continue }
    counts.swap_remove(cube)
    branch[cube] = count
    suspects.extend(cube.neighbors())
  }

  branch
}

fn has_support(counts: Counts, cube: Cube, count: Size) -> Bool {
  claim result == is_supported(counts, cube, count)

  cube.z == 0
    or cube.neighbors()
      .any(other => counts.get(other) is some(so_far) and so_far + step_count(other, cube) <= count)
}

// Returns none if no cube is on the ground.
pub fn longest_overhang(cubes: [Cube]) -> Size? {
  proved require every cube in cubes { cube.z >= 0 }
  claim (result is none) == every cube in cubes { cube.z != 0 }

  // Some cube overhangs by just that much, and no cube that has a way to the ground by more.
  claim if result is some(longest) {
    any cube in cubes {
      overhangs_at_most(cubes, cube, longest) and not overhangs_at_most(cubes, cube, longest - 1)
    }
  }

  claim every cube in cubes {
    every way: ways.Way {
      if way.bears(cubes, cube, way.overhang()) {
        result is some(longest) and overhangs_at_most(cubes, cube, longest)
      }
    }
  }

  room = Set.of(cubes)
  counts = measure(room, none)
  longest = counts.values().max()
  spec most = longest else 0
  prove every cube, count in counts {
    overhangs_at_most(cubes, cube, most) and not overhangs_at_most(cubes, cube, count - 1)
  } by {
    count_has_a_way(counts, none, cubes, cube, most)
    if overhangs_at_most(cubes, cube, count - 1) {
      way_has_a_count(counts, none, room, cubes, cube, count - 1)
    }
  }

  prove every cube in cubes {
    every way: ways.Way {
      if way.bears(cubes, cube, way.overhang()) { counts.has(cube) }
    }
  } by {
    way_has_a_count(counts, none, room, cubes, cube, way.overhang())
  }

  longest
}

// Whether a step from the tip can't lower this cube's count, or give it one.
spec fn has_spread_to(counts: Counts, tip: Cube, cube: Cube, max_overhang: MaxOverhang?) -> Bool {
  so_far = counts.get(tip) else return true
  count = so_far + step_overhang(tip, cube)
  not permits(max_overhang, count) or is_counted(counts, cube, count)
}

spec fn has_spread(counts: Counts, tip: Cube, room: Set<Cube>, max_overhang: MaxOverhang?) -> Bool {
  every cube in room {
    if touches(tip, cube) { has_spread_to(counts, tip, cube, max_overhang) }
  }
}

spec fn is_settled(counts: Counts, room: Set<Cube>, max_overhang: MaxOverhang?) -> Bool {
  (every foot in room {
    if foot.z == 0 { is_counted(counts, foot, 0) }
  }) and every tip, _ in counts { has_spread(counts, tip, room, max_overhang) }
}

// Whether counts have only been added or lowered, and only in the room.
spec fn has_improved(before: Counts, after: Counts, room: Set<Cube>) -> Bool {
  (every cube, count in before { is_counted(after, cube, count) })
    and every cube: Cube { room.has(cube) or after.get(cube) == before.get(cube) }
}

// Returns the overhang of each cube of the room that's within the limit, and doesn't float.
fn measure(room: Set<Cube>, max_overhang: MaxOverhang?) -> Counts {
  proved require every cube in room { cube.z >= 0 }
  claim is_sound(result, max_overhang) and is_settled(result, room, max_overhang)
  claim every cube, _ in result { room.has(cube) }

  feet = room.keys().filter(cube => cube.z == 0)
  var counts = Counts()
  for done, foot in feet {
    invariant every cube: Cube {
      counts.get(cube) == if feet[..done].has(cube) { 0 } else { none }
    }

    counts[foot] = 0
  }

  settle(edit counts, feet, room, max_overhang)
  counts
}

// Spreads from the queue's cubes into the room, until no count there can be lowered. Only a way
// that leads downward can beat one with fewer steps, so few cubes are queued twice.
fn settle(
  edit counts: Counts,
  take queue: List<Cube>,
  room: Set<Cube>,
  max_overhang: MaxOverhang?,
) {
  proved require is_sound(counts, max_overhang) and every cube in room { cube.z >= 0 }
  proved require every tip in queue { counts.has(tip) }
  claim is_sound(counts, max_overhang) and has_improved(old counts, counts, room)
  spec is_all_queued = every tip, _ in (old counts) { (old queue).has(tip) }
  claim if is_all_queued {
    every tip, _ in counts { has_spread(counts, tip, room, max_overhang) }
  }

  var done = 0
  while done < queue.size {
    invariant is_sound(counts, max_overhang) and has_improved(old counts, counts, room)
    invariant every cube in queue { counts.has(cube) }
    invariant if is_all_queued {
      every cube, _ in counts {
        queue[done..].has(cube) or has_spread(counts, cube, room, max_overhang)
      }
    }

    tip = queue[done]
    done += 1
    neighbors = tip.neighbors()
    for tried, cube in neighbors {
      invariant is_sound(counts, max_overhang) and has_improved(old counts, counts, room)
      invariant done <= queue.size
        and counts.has(tip)
        and every other in queue { counts.has(other) }
      invariant every other in neighbors[..tried] {
        if room.has(other) { has_spread_to(counts, tip, other, max_overhang) }
      }

      invariant if is_all_queued {
        every other, _ in counts {
          other == tip or queue[done..].has(other) or has_spread(counts, other, room, max_overhang)
        }
      }

      if room.has(cube) and lower(edit counts, tip, cube, max_overhang) { queue.push(cube) }
    }
  }
}

// Counts the cube by way of the tip beside it, if that's allowed and is the best way so far.
fn lower(edit counts: Counts, tip: Cube, cube: Cube, max_overhang: MaxOverhang?) -> Bool {
  proved require is_sound(counts, max_overhang)
    and counts.has(tip)
    and touches(tip, cube)
    and cube.z >= 0
  claim is_sound(counts, max_overhang) and has_spread_to(counts, tip, cube, max_overhang)
  claim every other, count in old counts { is_counted(counts, other, count) }
  claim every other: Cube {
    if result and other == cube {
      counts.has(other)
    } else {
      counts.get(other) == (old counts).get(other)
    }
  }

  count = counts[tip] + step_count(tip, cube)
  if max_overhang is some(most) and count > most { return false }
  if counts.get(cube) is some(best) and best <= count { return false }
  counts[cube] = count
  true
}

fn step_count(from: Cube, to: Cube) -> Size {
  claim if touches(from, to) { result == step_overhang(from, to) }

  if to.z > from.z { 0 } else { 1 }
}
