// Lemmas about a hedge's pieces and their roots.
part of hedge

proof fn roots_stay_apart(ranks: Map<Cube, Size>, room: [Cube], fewer: Map<Cube, Size>) {
  require has_roots_apart(ranks, room)
  require every cube, rank in fewer { room.has(cube) and ranks.get(cube) == rank }
  claim has_roots_apart(fewer, fewer.keys())

  prove every a: Cube {
    every b: Cube {
      if are_joined(fewer.keys(), a, b) { are_joined(room, a, b) }
    }
  }
}

spec fn root_of(hedge: Hedge, cube: Cube) -> Cube {
  claim if hedge.ranks.get(cube) == 0 { result == cube }

  way_down(hedge, cube).last() else cube
}

proof fn is_joined_to_root(hedge: Hedge, cube: Cube) {
  require hedge.has(cube)
  claim hedge.ranks.get(root_of(hedge, cube)) == 0
    and are_joined(hedge.ranks.keys(), cube, root_of(hedge, cube))

  ways.joins(hedge.ranks.keys(), Way { steps: way_down(hedge, cube) }, cube, root_of(hedge, cube))
}

proof fn one_root_per_piece(hedge: Hedge) {
  claim has_one_per_piece(roots_of(hedge), hedge.ranks.keys())

  prove every cube in hedge.ranks.keys() {
    roots_of(hedge).has(root_of(hedge, cube))
      and are_joined(hedge.ranks.keys(), cube, root_of(hedge, cube))
  } by {
    is_joined_to_root(hedge, cube)
  }
}

proof fn roots_tell_pieces(hedge: Hedge, a: Cube, b: Cube) {
  require hedge.has(a) and hedge.has(b)
  claim are_joined(hedge.ranks.keys(), a, b) == (root_of(hedge, a) == root_of(hedge, b))

  spec cubes = hedge.ranks.keys()
  spec a_root = root_of(hedge, a)
  spec b_root = root_of(hedge, b)

  // Each of the two is joined to its own root.
  is_joined_to_root(hedge, a)
  is_joined_to_root(hedge, b)

  if a_root == b_root {
    // Go down from a to the root, and back up to b.
    ways.joined_both_ways(cubes, b, b_root)
    ways.joined_through(cubes, a, a_root, b)
  } else if are_joined(cubes, a, b) {
    // This would join two roots, which a hedge never does.
    ways.joined_both_ways(cubes, a, a_root)
    ways.joined_through(cubes, a, b, b_root)
    ways.joined_through(cubes, a_root, a, b_root)
  }
}

proof fn neighbors_share_a_root(hedge: Hedge, a: Cube, b: Cube) {
  require hedge.has(a) and hedge.has(b) and touches(a, b)
  claim root_of(hedge, a) == root_of(hedge, b)

  ways.touching_joins(hedge.ranks.keys(), a, b)
  roots_tell_pieces(hedge, a, b)
}

// With a branch's new ranks in place of its old ones, the ranks are still those of a hedge.
proof fn regrowth_stands(
  before: Hedge,
  stem: Cube,
  branch: Set<Cube>,
  regrown: Map<Cube, Size>,
  ranks: Map<Cube, Size>,
) {
  require is_branch(before, stem, branch) and is_regrowth(before, stem, branch, regrown)
  require every cube: Cube { ranks.get(cube) == before.new_rank(branch, regrown, cube) }
  claim every cube, rank in ranks { is_held(ranks, cube, rank) }
  claim has_roots_apart(ranks, ranks.keys())

  prove every cube, rank in ranks { is_held(ranks, cube, rank) } by {
    prove before.new_rank(branch, regrown, cube) == rank
    if branch.has(cube) {
      prove rank == 0 or any other: Cube {
        touches(cube, other) and ranks.get(other) is some(lower) and lower < rank
      }
    } else {
      prove every other, lower in before.ranks { branch.has(other) or ranks.get(other) == lower }
    }
  }

  prove every cube in ranks.keys() { before.ranks.keys().has(cube) }

  prove every a: Cube {
    every b: Cube {
      if ranks.get(a) == 0 and ranks.get(b) == 0 and are_joined(ranks.keys(), a, b) { a == b }
    }
  } by {
    if are_joined(ranks.keys(), a, b) {
      ways.joined_among_more(ranks.keys(), before.ranks.keys(), a, b)
      roots_tell_pieces(before, a, b)
    }
  }
}

// Each root is an old one, or else the one that takes the stem's place.
proof fn regrowth_adds_no_root(
  before: Hedge,
  stem: Cube,
  branch: Set<Cube>,
  regrown: Map<Cube, Size>,
  after: Hedge,
) {
  require is_branch(before, stem, branch) and is_regrowth(before, stem, branch, regrown)
  require every cube: Cube {
    after.ranks.get(cube) == before.new_rank(branch, regrown, cube)
  }

  claim roots_of(after).size <= roots_of(before).size

  prove every root in roots_of(after) {
    before.has(root) and root_of(before, root) == if branch.has(root) { stem } else { root }
  }

  pigeonhole(roots_of(after), root => root_of(before, root), roots_of(before))
}

// A cut that leaves no more roots than there were splits no piece.
proof fn a_split_adds_a_root(before: Hedge, after: Hedge, cut: Cube) {
  require before.has(cut) and differs_by_cut(before, after, cut, true)
  require roots_of(after).size <= roots_of(before).size
  claim splits_no_piece(before, after)

  spec had = before.ranks.keys()
  prove every a: Cube {
    every b: Cube {
      if after.has(a) and after.has(b) and are_joined(had, a, b) {
        are_joined(after.ranks.keys(), a, b)
      }
    }
  } by {
    if had.first_where(other => touches(cut, other)) is some(neighbor) {
      joined_if_no_piece_is_lost(before, after, cut, neighbor, a, b)
    } else {
      joined_without_a_lone_cube(before, after, cut, a, b)
    }
  }
}

proof fn joined_without_a_lone_cube(before: Hedge, after: Hedge, cut: Cube, a: Cube, b: Cube) {
  require differs_by_cut(before, after, cut, true)
  require every other in before.ranks.keys() { not touches(cut, other) }
  require after.has(a) and are_joined(before.ranks.keys(), a, b)
  claim are_joined(after.ranks.keys(), a, b)

  prove every way: Way {
    if way.leads(a, b) and every step in way.steps { before.ranks.keys().has(step) } {
      are_joined(after.ranks.keys(), a, b)
    }
  } by {
    prove every i in 1..way.steps.size {
      before.has(way.steps[i - 1]) and touches(way.steps[i], way.steps[i - 1])
    }

    prove every i in 0..way.steps.size { way.steps[i] != cut }
    prove every step in way.steps { after.ranks.keys().has(step) }
    ways.joins(after.ranks.keys(), way, a, b)
  }
}

// One cube that's left of the piece that had this root. For `a`'s piece, that's
// `a`.
spec fn heir_of(before: Hedge, cut: Cube, neighbor: Cube, a: Cube, root: Cube) -> Cube {
  if root == root_of(before, a) { a } else if root == cut { neighbor } else { root }
}

// Each old piece has an heir in a new piece of its own. That uses up the new pieces, so `b` shares
// one with an heir, which can only be `a`.
proof fn joined_if_no_piece_is_lost(
  before: Hedge,
  after: Hedge,
  cut: Cube,
  neighbor: Cube,
  a: Cube,
  b: Cube,
) {
  require before.has(cut) and differs_by_cut(before, after, cut, true)
  require roots_of(after).size <= roots_of(before).size
  require before.has(neighbor) and touches(cut, neighbor)
  require after.has(a) and after.has(b) and are_joined(before.ranks.keys(), a, b)
  claim are_joined(after.ranks.keys(), a, b)

  ways.touching_joins(before.ranks.keys(), cut, neighbor)
  roots_tell_pieces(before, cut, neighbor)
  roots_tell_pieces(before, a, b)
  roots_tell_pieces(after, a, b)
  prove every cube: Cube {
    if after.has(cube) {
      roots_of(after).has(root_of(after, cube))
        and root_of(before, root_of(after, cube)) == root_of(before, cube)
    }
  } by {
    new_root_is_in_old_piece(before, after, cube)
  }

  prove every root in roots_of(before) { root_of(before, root) == root }
  prove every root in roots_of(before) {
    after.has(heir_of(before, cut, neighbor, a, root))
      and root_of(before, heir_of(before, cut, neighbor, a, root)) == root
  }

  pigeonhole(
    roots_of(before),
    root => root_of(after, heir_of(before, cut, neighbor, a, root)),
    roots_of(after),
  )
  prove roots_of(after).has(root_of(after, b))
}

proof fn new_root_is_in_old_piece(before: Hedge, after: Hedge, cube: Cube) {
  require after.has(cube) and every other: Cube {
    if after.has(other) { before.has(other) }
  }

  claim after.ranks.get(root_of(after, cube)) == 0
  claim root_of(before, root_of(after, cube)) == root_of(before, cube)

  ways.joined_among_more(after.ranks.keys(), before.ranks.keys(), cube, root_of(after, cube))
  roots_tell_pieces(before, cube, root_of(after, cube))
}
