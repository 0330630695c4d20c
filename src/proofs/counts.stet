// Lemmas that say when a cube's count is its overhang.
part of overhang

// No count is too low, since following the supports from a cube gives a way to the ground.
proof fn count_has_a_way(
  counts: Counts,
  max_overhang: MaxOverhang?,
  cubes: [Cube],
  cube: Cube,
  most: Int,
) {
  require is_sound(counts, max_overhang) and every other, _ in counts { cubes.has(other) }
  require is_counted(counts, cube, most)
  claim overhangs_at_most(cubes, cube, most)
  decreases (most, cube.z)

  if cube.z == 0 {
    ways.borne_by_ground(cubes, cube, most)
  } else {
    prove every support: Cube {
      if supports(counts, support, cube, most) { overhangs_at_most(cubes, cube, most) }
    } by {
      count_has_a_way(counts, max_overhang, cubes, support, most - step_overhang(support, cube))
      ways.borne_by(cubes, support, cube, most)
    }
  }
}

// Once they've settled, no count is too high, since they've spread along every way.
proof fn way_has_a_count(
  counts: Counts,
  max_overhang: MaxOverhang?,
  room: Set<Cube>,
  cubes: [Cube],
  cube: Cube,
  most: Int,
) {
  require is_settled(counts, room, max_overhang)
    and every other in cubes { room.has(other) and other.z >= 0 }
  require overhangs_at_most(cubes, cube, most) and permits(max_overhang, most)
  claim is_counted(counts, cube, most)
  decreases (most, cube.z)

  if cube.z != 0 {
    ways.has_a_last_step(cubes, cube, most)
    prove every support: Cube {
      if ways.can_bear(cubes, support, cube, most) { is_counted(counts, cube, most) }
    } by {
      way_has_a_count(
        counts,
        max_overhang,
        room,
        cubes,
        support,
        most - step_overhang(support, cube),
      )
    }
  }
}

proof fn sound_if_restored(before: Counts, after: Counts, max_overhang: MaxOverhang?) {
  require is_sound(before, max_overhang)
    and every cube: Cube { after.get(cube) == before.get(cube) }
  claim is_sound(after, max_overhang)
}
