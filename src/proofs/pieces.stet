// Lemmas about a hedge's pieces and their roots.
part of hedge

proof fn roots_stay_apart(ranks: Map<Cube, Size>, room: [Cube], fewer: Map<Cube, Size>) {
  require has_roots_apart(ranks, room)
  require every cube, rank in fewer { room.has(cube) and ranks.get(cube) == rank }
  claim has_roots_apart(fewer, fewer.keys())

  prove every a: Cube {
    every b: Cube {
      if are_joined(fewer.keys(), a, b) { are_joined(room, a, b) }
    }
  } by {
    ways.joined_among_more(fewer.keys(), room, a, b)
  }
}

spec fn root_of(hedge: Hedge, cube: Cube) -> Cube { way_down(hedge, cube).last() else cube }

proof fn is_joined_to_root(hedge: Hedge, cube: Cube) {
  require hedge.has(cube)
  claim hedge.ranks.get(root_of(hedge, cube)) == 0
    and are_joined(hedge.ranks.keys(), cube, root_of(hedge, cube))

  ways.joins(hedge.ranks.keys(), Way { steps: way_down(hedge, cube) }, cube, root_of(hedge, cube))
}

proof fn one_root_per_piece(hedge: Hedge) {
  claim has_one_per_piece(roots_of(hedge), hedge.ranks.keys())

  prove every cube in hedge.ranks.keys() {
    roots_of(hedge).has(root_of(hedge, cube))
      and are_joined(hedge.ranks.keys(), cube, root_of(hedge, cube))
  } by {
    is_joined_to_root(hedge, cube)
  }
}
