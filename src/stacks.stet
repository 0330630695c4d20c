// Sets of cubes as bits, so that the search can handle 64 cubes above one another at once.
import ./bits { is_set }
import ./cubes { Block, Cube, View, touches }
import ./template { Placement, Template, fits, is_inside }
import ./ways { is_directly_on }

// Some of the cubes over one square of the ground, in one tier of 64 layers. A step down can lead
// to tier -1, and the upper bound keeps each cube's z in an Int.
pub data Stack { x: Int, y: Int, tier: Int, word: u64 } where -1 <= tier <= 1 << 56

pub spec fn Stack.has(self, cube: Cube) -> Bool {
  @spans(cube) and is_set(@word, cube.z - 64 * @tier)
}

pub spec fn Stack.spans(self, cube: Cube) -> Bool {
  cube.x == @x and cube.y == @y and cube.z.floor_div(64) == @tier
}

// Returns where a step sideways or down can lead.
pub inline fn Stack.steps(self) -> [Stack; 6] {
  claim every cube: Cube {
    (any step in result { step.has(cube) }) == any from: Cube {
      @has(from) and touches(from, cube) and not is_directly_on(cube, from)
    }
  } by {
    spec beside = Cube { x: @x, y: @y, z: cube.z }
    prove @has(beside) == is_set(@word, cube.z - 64 * @tier)
    if cube.z < Int.max_value() {
      spec above = Cube { ..cube, z: cube.z + 1 }
      prove @has(above) == (result[4].has(cube) or result[5].has(cube))
    }
  }

  [
    Stack { ..self, x: @x - 1 },
    Stack { ..self, x: @x + 1 },
    Stack { ..self, y: @y - 1 },
    Stack { ..self, y: @y + 1 },
    Stack { ..self, word: bits.lowered(@word) },
    Stack { ..self, tier: @tier - 1, word: if bits.has(@word, 0) { bits.only(63) } else { 0 } },
  ]
}

// Returns where a step straight up can lead, in the next tier.
pub inline fn Stack.step_up(self) -> Stack {
  claim every cube: Cube { result.has(cube) == (@bears(cube) and not @spans(cube)) }

  Stack { ..self, tier: @tier + 1, word: if bits.has(@word, 63) { bits.only(0) } else { 0 } }
}

// Whether the cube is directly on one of the stack's.
pub spec fn Stack.bears(self, cube: Cube) -> Bool {
  cube.x == @x and cube.y == @y and is_set(@word, cube.z - 1 - 64 * @tier)
}

// Some of a block's cubes.
pub type Solid { block: Block, words: Words }
  claim every cube: Cube {
    tier = cube.z.floor_div(64)
    has_word(@block, cube.x, cube.y, tier) or word_in(@words, cube.x, cube.y, tier) == 0
  }

// A word for each tier, y and x.
type Words = List<List<List<u64>>>

// A step may lead out of the block, where there are no cubes.
inline fn word_in(words: Words, x: Int, y: Int, tier: Int) -> u64 {
  words.get(tier)?.get(y)?.get(x) else 0
}

fn tier_count(block: Block) -> Size { block.height.ceil_div(64) }

spec fn has_word(block: Block, x: Int, y: Int, tier: Int) -> Bool {
  0 <= x < block.width and 0 <= y < block.depth and 0 <= tier < tier_count(block)
}

inline fn Solid.new(block: Block, word_at: fn(Int, Int, Int) -> u64) -> Solid {
  words = List.filled_by(tier_count(block), tier => {
    List.filled_by(block.depth, y => List.filled_by(block.width, x => word_at(x, y, tier)))
  })

  Solid { block, words }
}

inline fn Solid.word(self, x: Int, y: Int, tier: Int) -> u64 { word_in(@words, x, y, tier) }

pub inline fn Solid.has(self, cube: Cube) -> Bool {
  bits.has(@word(cube.x, cube.y, cube.z.floor_div(64)), cube.z.floor_mod(64))
}

pub fn Solid.fitting(template: Template) -> Solid {
  claim every cube: Cube { result.has(cube) == fits(template, cube) }

  front = Solid.inside(template.placements[0], Block { ..template.block, depth: 1 })
  side = Solid.inside(template.placements[1], Block { ..template.block, width: 1 })

  // A view can't tell the cubes in one line apart.
  prove every cube: Cube {
    fits(template, cube)
      == (front.has(Cube { ..cube, y: 0 })
        and side.has(Cube { ..cube, x: 0 })
        and (template.placements.size == 2
          or is_inside(template.placements[2], Cube { ..cube, z: 0 })))
  }

  Solid(template.block, (x, y, tier) => {
    is_cut = template.placements.get(2) is some(top) and not top.covers(Cube { x, y, z: 0 })
    if is_cut { 0 } else { bits.both(front.word(x, 0, tier), side.word(0, y, tier)) }
  })
}

fn Solid.inside(placement: Placement, block: Block) -> Solid {
  claim every cube: Cube {
    result.has(cube) == (block.has(cube) and is_inside(placement, cube))
  }

  Solid(block, (x, y, tier) => stack_inside(placement, block, x, y, tier).word)
}

fn stack_inside(placement: Placement, block: Block, x: Int, y: Int, tier: Int) -> Stack {
  claim result.x == x and result.y == y and result.tier == tier
  claim every cube: Cube {
    result.has(cube)
      == (result.spans(cube) and cube.z < block.height and is_inside(placement, cube))
  }

  var stack = Stack { x, y, tier, word: 0 }
  for at in 0..min(64, block.height - 64 * tier) {
    invariant every cube: Cube {
      stack.has(cube)
        == (stack.spans(cube) and cube.z < 64 * tier + at and is_inside(placement, cube))
    }

    if placement.covers(Cube { x, y, z: 64 * tier + at }) {
      stack.word = bits.either(stack.word, bits.only(at))
    }
  }

  stack
}

pub fn Solid.without(self, other: Solid) -> Solid {
  claim every cube: Cube { result.has(cube) == (@has(cube) and not other.has(cube)) }

  Solid(@block, (x, y, tier) => bits.without(@word(x, y, tier), other.word(x, y, tier)))
}

// Presses the cubes flat along the view, so that the coordinate that it hides is 0.
pub fn Solid.flattened(self, view: View) -> Solid {
  claim every flat: Cube {
    if view.along_of(flat) == 0 {
      result.has(flat) == any cube: Cube { @has(cube) and view.spot_of(cube) == view.spot_of(flat) }
    }
  }

  // Each bit is a cube.
  prove every x in 0..@block.width {
    every y in 0..@block.depth {
      every tier in 0..tier_count(@block) {
        every at: Int {
          if is_set(@word(x, y, tier), at) { @has(Cube { x, y, z: 64 * tier + at }) }
        }
      }
    }
  }

  match view {
    :front => Solid(Block { ..@block, depth: 1 }, (x, _, tier) => {
      bits.union(@block.depth, y => @word(x, y, tier))
    })
    :side => Solid(Block { ..@block, width: 1 }, (_, y, tier) => {
      bits.union(@block.width, x => @word(x, y, tier))
    })
    :top => Solid(Block { ..@block, height: 1 }, (x, y, _) => {
      column = bits.union(tier_count(@block), tier => @word(x, y, tier))
      if bits.is_empty(column) { 0 } else { bits.only(0) }
    })
  }
}

// Takes out the seeds and the cubes straight above them in their tier, and returns those.
pub inline fn Solid.take_upward(edit self, seeds: Stack) -> Stack {
  claim every cube: Cube { result.spans(cube) == seeds.spans(cube) }
  claim every cube: Cube {
    result.has(cube)
      == ((old self).has(cube) and seeds.spans(cube) and (seeds.has(cube) or result.bears(cube)))
  }

  claim every cube: Cube {
    @has(cube) == ((old self).has(cube) and not result.has(cube))
  }

  had = @word(seeds.x, seeds.y, seeds.tier)
  word = bits.climb(seeds.word, had)
  if word != 0 {
    @words[seeds.tier][seeds.y][seeds.x] = bits.without(had, word)
  }

  Stack { ..seeds, word }
}
