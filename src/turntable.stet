// The animation: one full turn, which slows to a stop at each reveal and ends where it began.
import shading { mix, sin, smoothstep }
import ./camera { Pose, quarter_turn }
import ./cubes { View }

// With at most this many, every frame's number has four digits.
pub type FrameCount = Int where 1 <= it <= 1000

// A pose, and the number of frames that it's held for.
pub data Still { pose: Pose, frames: FrameCount }

// A move from one reveal to the next. It takes as long as `quarters` quarter turns.
data Leg { from: View, to: View, quarters: Int }

const legs_without_top: List<Leg> = [
  Leg { from: :front, to: :side, quarters: 1 },
  Leg { from: :side, to: :front, quarters: 3 },
]

const legs_with_top: List<Leg> = [
  Leg { from: :front, to: :side, quarters: 1 },
  Leg { from: :side, to: :top, quarters: 3 },
  Leg { from: :top, to: :front, quarters: 1 },
]

// A quarter turn takes `turn` steps, and each reveal is held for `pause` frames.
pub fn stills(has_top: Bool, turn: FrameCount, pause: FrameCount) -> List<Still> {
  var all = List<Still>()
  for leg in if has_top { legs_with_top } else { legs_without_top } {
    all.push(Still { pose: Pose.revealing(leg.from), frames: pause })
    steps = leg.quarters * turn
    for step in 1..steps {
      all.push(Still { pose: leg.pose_at(F32(step) / F32(steps)), frames: 1 })
    }
  }

  all
}

// Between reveals the camera rises by this angle, to show that the hedge is solid.
const rise = F32(0.4)

// `time` goes from 0 to 1 along the leg.
fn Leg.pose_at(self, time: F32) -> Pose {
  (start, end) = (Pose.revealing(@from), Pose.revealing(@to))
  end_yaw = if end.yaw < start.yaw { end.yaw + 4 * quarter_turn } else { end.yaw }
  done = smoothstep(0, 1, time)
  left = 1 - done
  Pose {
    yaw: mix(start.yaw, end_yaw, done),
    pitch: start.pitch * left * left
      + end.pitch * done * done
      + rise * sin(done * 2 * quarter_turn),
    reveal: 1 - smoothstep(0, 0.3, min(done, left) * F32(@quarters)),
  }
}
