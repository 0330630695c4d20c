// A set of cubes in which none floats. No other module can make or change one.
part proofs/pieces

import ./bounds { MaxOverhang }
import ./cubes { Cube, touches }
import ./overhang { Overhangs }
import ./ways { Way, are_joined, overhangs_at_most }

// Each piece has one root, which stands on the ground and has a rank of 0. Every other cube touches
// one of a lower rank, so following the ranks downward always ends on the ground. A hedge that was
// grown within an overhang limit also keeps track of its overhangs, and refuses any cut that would
// break it.
pub type Hedge { ranks: Map<Cube, Size>, overhangs: Overhangs? = none }
  claim every cube, rank in @ranks { is_held(@ranks, cube, rank) }
  claim has_roots_apart(@ranks, @ranks.keys())
  claim if @overhangs is some(limited) {
    every cube: Cube { limited.has(cube) == @ranks.has(cube) }
  }

spec fn is_held(ranks: Map<Cube, Size>, cube: Cube, rank: Int) -> Bool {
  if rank == 0 { return cube.z == 0 }
  any other, lower in ranks { touches(cube, other) and lower < rank }
}

// Whether no way through the room leads from one root to another.
spec fn has_roots_apart(ranks: Map<Cube, Size>, room: [Cube]) -> Bool {
  every a: Cube {
    every b: Cube {
      if ranks.get(a) == 0 and ranks.get(b) == 0 and are_joined(room, a, b) { a == b }
    }
  }
}

// The way down from a cube to its root, for the proof below.
spec fn way_down(hedge: Hedge, cube: Cube) -> [Cube] {
  claim result.size > 0 and result[0] == cube
  claim every i in 1..result.size { touches(result[i - 1], result[i]) }
  claim if hedge.has(cube) {
    hedge.ranks.get(result[result.size - 1]) == 0 and every step in result { hedge.has(step) }
  }

  decreases hedge.ranks.get(cube) else 0

  rank = hedge.ranks.get(cube) else return [cube]
  if rank == 0 { return [cube] }
  next = hedge.ranks.keys().first_where(
    other => touches(cube, other) and hedge.ranks.get(other) is some(lower) and lower < rank
  ) else return [cube]
  [cube] + way_down(hedge, next)
}

// From any cube of any hedge, there's a way to the ground through cubes that meet face to face.
pub proof fn nothing_floats(hedge: Hedge, cube: Cube) {
  require hedge.has(cube)

  claim any way: Way {
    way.grounds(cube) and every step in way.steps { hedge.has(step) }
  }

  spec down = Way { steps: way_down(hedge, cube) }
  prove down.grounds(cube) and every step in down.steps { hedge.has(step) }
}

// Whether each cube has a way from the ground, through the hedge, that counts no more than `most`.
pub spec fn keeps_within(hedge: Hedge, most: Int) -> Bool {
  every cube: Cube {
    if hedge.has(cube) { overhangs_at_most(hedge.cubes(), cube, most) }
  }
}

pub proof fn keeps_its_max_overhang(hedge: Hedge) {
  claim if hedge.max_overhang() is some(max_overhang) { keeps_within(hedge, max_overhang) }

  if hedge.overhangs is some(limited) {
    prove every cube: Cube {
      if hedge.has(cube) {
        overhangs_at_most(hedge.ranks.keys(), cube, limited.max_overhang)
      }
    } by {
      overhang.none_exceeds(limited, hedge.ranks.keys(), cube)
    }
  }
}

pub fn Hedge.has(self, cube: Cube) -> Bool { @ranks.has(cube) }
pub fn Hedge.size(self) -> Size { @ranks.size }
pub fn Hedge.max_overhang(self) -> MaxOverhang? { @overhangs?.max_overhang }

pub fn Hedge.piece_count(self) -> Int {
  // It counts a list that has one cube from each piece.
  claim result == roots_of(self).size and has_one_per_piece(roots_of(self), @cubes())

  proof one_root_per_piece(self)
  @ranks.count((_, rank) => rank == 0)
}

spec fn roots_of(hedge: Hedge) -> [Cube] {
  claim result.all_distinct(root => root)
  claim every cube: Cube { result.has(cube) == (hedge.ranks.get(cube) == 0) }
  claim result.size == hedge.ranks.entry_list().count(entry => entry.value == 0)

  hedge.ranks.entry_list().filter(entry => entry.value == 0).map(entry => entry.key)
}

// Whether the samples are one cube from each piece.
spec fn has_one_per_piece(samples: [Cube], cubes: [Cube]) -> Bool {
  (every sample in samples { cubes.has(sample) })
    and (every cube in cubes {
      any sample in samples { are_joined(cubes, cube, sample) }
    })
    and every j in 0..samples.size {
      every i in 0..j { not are_joined(cubes, samples[i], samples[j]) }
    }
}

pub fn Hedge.cubes(self) -> List<Cube> {
  claim every cube: Cube { result.has(cube) == @has(cube) }

  @ranks.keys()
}

// Whether the cube would be held up if it were added to the hedge.
pub spec fn can_hold(hedge: Hedge, cube: Cube) -> Bool {
  cube.z == 0 or any other: Cube { hedge.has(other) and touches(other, cube) }
}

// Grows up from the ground into as much of the room as it can reach. A piece's root is the first of
// its ground cubes in the room's order.
pub fn Hedge.grow(room: Set<Cube>) -> Hedge {
  claim result.max_overhang() is none
  claim every cube: Cube {
    if result.has(cube) { room.has(cube) }
  }

  claim every cube in room {
    if can_hold(result, cube) { result.has(cube) }
  }

  var ranks = Map<Cube, Size>()
  for root in room {
    // Each piece is grown in full, so a cube that's still free is joined to no earlier root.
    invariant has_roots_apart(ranks, room.keys())

    if root.z == 0 and not ranks.has(root) {
      prove every other: Cube {
        if are_joined(room.keys(), root, other) { not ranks.has(other) }
      } by {
        if ranks.has(other) {
          ways.joined_within(room.keys(), root, other, cube => ranks.has(cube))
        }
      }

      prove every other: Cube {
        if are_joined(room.keys(), other, root) { are_joined(room.keys(), root, other) }
      } by {
        ways.joined_both_ways(room.keys(), other, root)
      }

      grow_piece(edit ranks, root, room)
    }
  }

  proof roots_stay_apart(ranks, room.keys(), ranks)
  Hedge { ranks }
}

// Grows into just the cubes of the room that are within the overhang limit.
pub fn Hedge.grow_within(room: Set<Cube>, max_overhang: MaxOverhang) -> Hedge {
  proved require every cube in room { cube.z >= 0 }
  claim result.max_overhang() == max_overhang
  claim every cube: Cube {
    result.has(cube) == overhangs_at_most(room.keys(), cube, max_overhang)
  }

  overhangs = Overhangs(room, max_overhang)
  grown = Hedge.grow(room.filter(cube => overhangs.has(cube)))
  prove every cube: Cube {
    if overhangs.has(cube) { grown.has(cube) }
  } by {
    ways.borne_within(room.keys(), cube, max_overhang, max_overhang, other => grown.has(other))
  }

  Hedge { ..grown, overhangs }
}

spec fn is_sound(ranks: Map<Cube, Size>, room: Set<Cube>) -> Bool {
  every cube, rank in ranks { room.has(cube) and is_held(ranks, cube, rank) }
}

spec fn has_spread(ranks: Map<Cube, Size>, cube: Cube, room: Set<Cube>) -> Bool {
  every other in room {
    if touches(cube, other) { ranks.has(other) }
  }
}

// A breadth-first search, so a cube's rank is its distance from the root.
fn grow_piece(edit ranks: Map<Cube, Size>, root: Cube, room: Set<Cube>) {
  proved require root.z == 0 and room.has(root) and not ranks.has(root)
  proved require is_sound(ranks, room) and every cube, _ in ranks { has_spread(ranks, cube, room) }
  claim is_sound(ranks, room) and every cube, _ in ranks { has_spread(ranks, cube, room) }
  claim ranks.has(root) and every cube, _ in old ranks { ranks.has(cube) }
  claim every cube: Cube {
    if ranks.get(cube) == 0 { cube == root or (old ranks).get(cube) == 0 }
  }

  ranks[root] = 0
  var queue: List<Cube> = [root], done = 0
  while done < queue.size {
    invariant is_sound(ranks, room) and every cube in queue { ranks.has(cube) }
    invariant every cube, _ in ranks { queue[done..].has(cube) or has_spread(ranks, cube, room) }

    sprout(edit ranks, queue[done], room, edit queue)
    done += 1
  }
}

// Grows into the free room around one cube, and adds the new cubes to the queue.
fn sprout(edit ranks: Map<Cube, Size>, tip: Cube, room: Set<Cube>, edit queue: List<Cube>) {
  proved require is_sound(ranks, room) and ranks.has(tip)
  claim is_sound(ranks, room) and has_spread(ranks, tip, room)
  claim every cube: Cube {
    if ranks.get(cube) == 0 { (old ranks).get(cube) == 0 }
  }

  claim (old queue).is_prefix_of(queue)
  claim every cube: Cube {
    ranks.has(cube) == ((old ranks).has(cube) or queue[old queue.size..].has(cube))
  }

  rank = ranks[tip]
  neighbors = tip.neighbors()
  for done, neighbor in neighbors {
    invariant is_sound(ranks, room) and ranks.get(tip) == rank
    invariant (old queue).is_prefix_of(queue)
    invariant every cube: Cube {
      ranks.has(cube) == ((old ranks).has(cube) or queue[old queue.size..].has(cube))
    }

    invariant every cube in neighbors[..done] {
      if room.has(cube) { ranks.has(cube) }
    }

    if room.has(neighbor) and not ranks.has(neighbor) {
      ranks[neighbor] = rank + 1
      queue.push(neighbor)
    }
  }
}

// Whether `after` is `before` with just this cube taken out, if `is_cut`, or else has the same
// cubes.
pub spec fn differs_by_cut(before: Hedge, after: Hedge, cube: Cube, is_cut: Bool) -> Bool {
  every other: Cube {
    after.has(other) == (before.has(other) and not (is_cut and other == cube))
  }
}

// Whether any two cubes that were in one piece, and that are both left, are still in one piece.
pub spec fn splits_no_piece(before: Hedge, after: Hedge) -> Bool {
  every a: Cube {
    every b: Cube {
      if after.has(a) and after.has(b) and are_joined(before.cubes(), a, b) {
        are_joined(after.cubes(), a, b)
      }
    }
  }
}

// Removes the cube if each of its neighbors has something else of a lower rank to hold on to, and
// the overhang limit allows it. That's quick to tell, but it misses a cube that could go if the
// ranks were worked out again.
pub fn Hedge.cut_if_loose(edit self, cube: Cube) -> Bool {
  claim differs_by_cut(old self, self, cube, result) and splits_no_piece(old self, self)
  claim @max_overhang() == (old self).max_overhang()

  if not @has(cube) { return false }
  for neighbor in cube.neighbors() {
    if @has(neighbor) and not @is_held_without(neighbor, lost => lost == cube) { return false }
  }

  // So nothing is held by this cube alone.
  prove every held, rank in @ranks {
    rank == 0
      or any other, lower in @ranks { other != cube and touches(held, other) and lower < rank }
  }

  if not cut_from_overhangs(edit @overhangs, cube) { return false }
  @ranks.swap_remove(cube)
  proof roots_stay_apart(old @ranks, (old @ranks).keys(), @ranks)
  proof pigeonhole(roots_of(self), root => root, roots_of(old self))
  proof a_split_adds_a_root(old self, self, cube)
  true
}

// Returns false, and cuts nothing, if another cube would overhang too far. The cut can't be undone,
// so this has to be the last thing that could keep the cube.
fn cut_from_overhangs(edit overhangs: Overhangs?, cube: Cube) -> Bool {
  claim overhangs?.max_overhang == (old overhangs)?.max_overhang
  claim if old overhangs is some(before) and overhangs is some(after) {
    every other: Cube {
      after.has(other) == (before.has(other) and not (result and other == cube))
    }
  }

  if edit overhangs is some(limited) { limited.cut_if_rest_holds(cube) } else { true }
}

fn Hedge.is_held_without(self, cube: Cube, is_lost: fn(Cube) -> Bool) -> Bool {
  require @has(cube)

  rank = @ranks[cube]
  rank == 0
    or cube.neighbors()
      .any(other => not is_lost(other) and @ranks.get(other) is some(lower) and lower < rank)
}

// Removes the cube unless that would leave another floating or overhanging too far, or split a
// piece in two. Only the branch that it held up is grown again, for its new ranks.
pub fn Hedge.cut_if_rest_stands(edit self, cube: Cube) -> Bool {
  claim differs_by_cut(old self, self, cube, result) and splits_no_piece(old self, self)
  claim @max_overhang() == (old self).max_overhang()

  rank = @ranks.get(cube) else return false

  // The overhang limit is asked first, since it keeps long loops in the hedge, which are slow to
  // search. It can't make its cut yet, because the search may still find that the cube has to stay.
  if edit @overhangs is some(limited) and not limited.would_hold_without(cube) { return false }

  if rank > 0 and cube.neighbors().any(neighbor => @hangs_from(neighbor, cube)) { return false }

  branch = @branch_of(cube)
  regrown = @regrow(branch, cube)
  if not branch.all(other => other == cube or regrown.has(other)) { return false }
  if not cut_from_overhangs(edit @overhangs, cube) { return false }

  @ranks.swap_remove(cube)
  for other, new_rank in regrown { @ranks[other] = new_rank }
  proof regrowth_stands(old self, cube, branch, regrown, @ranks)
  proof regrowth_adds_no_root(old self, cube, branch, regrown, self)
  proof a_split_adds_a_root(old self, self, cube)
  true
}

// Whether the branch is a part of the stem's piece, and the rest of the hedge stands without it.
spec fn is_branch(hedge: Hedge, stem: Cube, branch: Set<Cube>) -> Bool {
  branch.has(stem)
    and (every cube in branch {
      hedge.has(cube) and root_of(hedge, cube) == root_of(hedge, stem)
    })
    and every cube, rank in hedge.ranks {
      branch.has(cube) or rank == 0 or any other, lower in hedge.ranks {
        touches(cube, other) and lower < rank and not branch.has(other)
      }
    }
}

// Returns the stem, and each cube whose ranks only lead down through it.
fn Hedge.branch_of(self, stem: Cube) -> Set<Cube> {
  proved require @has(stem)
  claim is_branch(self, stem, result)

  var branch = Set.of([stem]), tips: List<Cube> = [stem]
  while tips.pop() is some(tip) {
    invariant branch.has(stem) and every cube in tips { branch.has(cube) }
    invariant every cube in branch { @has(cube) and root_of(self, cube) == root_of(self, stem) }
    invariant every cube, rank in @ranks {
      branch.has(cube) or rank == 0 or any other, lower in @ranks {
        touches(cube, other) and lower < rank and (not branch.has(other) or tips.has(other))
      }
    }

    neighbors = tip.neighbors()
    for done, neighbor in neighbors {
      invariant branch.has(stem) and branch.has(tip) and every cube in tips { branch.has(cube) }
      invariant every cube in branch { @has(cube) and root_of(self, cube) == root_of(self, stem) }
      invariant every cube, rank in @ranks {
        branch.has(cube) or rank == 0 or neighbors[done..].has(cube) or any other, lower in @ranks {
          touches(cube, other) and lower < rank and (not branch.has(other) or tips.has(other))
        }
      }

      if @has(neighbor)
          and not branch.has(neighbor)
          and not @is_held_without(neighbor, lost => branch.has(lost)) {
        proof neighbors_share_a_root(self, tip, neighbor)
        branch.add(neighbor)
        tips.push(neighbor)
      }
    }
  }

  branch
}

// A cube's rank once the branch has been replaced by what has regrown of it.
fn Hedge.new_rank(self, branch: Set<Cube>, regrown: Map<Cube, Size>, cube: Cube) -> Size? {
  if branch.has(cube) { regrown.get(cube) } else { @ranks.get(cube) }
}

// Whether each regrown cube is held without the stem. A root that's cut may have one successor.
spec fn is_regrowth(hedge: Hedge, stem: Cube, branch: Set<Cube>, regrown: Map<Cube, Size>) -> Bool {
  every cube, rank in regrown {
    branch.has(cube)
      and cube != stem
      and if rank == 0 {
        cube.z == 0
          and hedge.ranks.get(stem) == 0
          and every other, its_rank in regrown { its_rank > 0 or other == cube }
      } else {
        any other: Cube {
          touches(cube, other)
            and hedge.new_rank(branch, regrown, other) is some(lower)
            and lower < rank
        }
      }
  }
}

// Returns new ranks for as much of the branch as stays in its piece without the stem.
fn Hedge.regrow(self, branch: Set<Cube>, stem: Cube) -> Map<Cube, Size> {
  proved require @has(stem)
  claim is_regrowth(self, stem, branch, result)

  var regrown = Map<Cube, Size>(), queue = branch.keys(), done = 0
  if @ranks[stem] == 0 and queue.first_where(cube => cube != stem and cube.z == 0) is some(root) {
    regrown[root] = 0
  }

  while done < queue.size {
    invariant is_regrowth(self, stem, branch, regrown)

    cube = queue[done]
    done += 1
    if cube == stem or not branch.has(cube) or regrown.has(cube) { continue }
    neighbors = cube.neighbors()
    lowest = neighbors.filter_map(other => @new_rank(branch, regrown, other)).min() else continue
    regrown[cube] = lowest + 1
    queue.extend(neighbors)
  }

  regrown
}

// Whether the only way from `start` to its root leads through `stem`. Most such twigs are short, so
// this spares most cubes the cost of growing their branch again. It looks nearby first, since in
// the solid parts that a low overhang limit leaves, a way around the stem is close by.
fn Hedge.hangs_from(self, start: Cube, stem: Cube) -> Bool {
  require @has(stem)

  if not @has(start) { return false }
  stem_rank = @ranks[stem]
  var seen = Set.of([stem, start]), tips = Deque.of([start])
  while tips.pop_front() is some(tip) {
    if @ranks[tip] <= stem_rank { return false }
    for cube in tip.neighbors() {
      if @has(cube) and not seen.has(cube) {
        seen.add(cube)
        tips.push_back(cube)
      }
    }
  }

  true
}
