// Short ways for tests to write drawings and cubes.
import ./cubes { Cube }
import ./plan { Drawings }
import ./silhouette { Silhouette }

// A / separates the rows.
pub fn drawn(rows: Str) -> Silhouette { silhouette.parse(rows.replace("/", "\n")) }

pub fn two(front: Str, side: Str) -> Drawings {
  Drawings { front: drawn(front), side: drawn(side), top: none }
}

pub fn three(front: Str, side: Str, top: Str) -> Drawings {
  Drawings { front: drawn(front), side: drawn(side), top: drawn(top) }
}

pub fn cubes_at(places: [(Int, Int, Int)]) -> Set<Cube> {
  Set.of(places.map(((x, y, z)) => Cube { x, y, z }))
}
