// What the hedge may grow to, as `--overhang` and `--height` say.
import ./cubes { Cube }

// The most that any cube may overhang.
pub type MaxOverhang = Int where it >= 0

// The most layers that the hedge may have.
pub type MaxHeight = Int where it >= 1

// A bound that's none rules nothing out.
pub data Bounds { max_overhang: MaxOverhang? = none, max_height: MaxHeight? = none }

// The first layer has a z of 0.
pub spec fn is_too_high(cube: Cube, bounds: Bounds) -> Bool {
  bounds.max_height is some(layers) and cube.z >= layers
}
