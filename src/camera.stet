// Where the viewer stands. The camera has no perspective, so that each cube fills just one square.
import math { pi }
import shading { Vec3, cos, sin, vec3 }
import ./cubes { View }

pub const quarter_turn = F32(pi) / 2

// The angles are in radians. `yaw` goes round from the front toward the side, and `pitch` goes up.
// `reveal` rises from 0 to 1 as a silhouette comes into line.
pub data Pose { yaw: F32, pitch: F32, reveal: F32 }

pub fn Pose.revealing(view: View) -> Pose {
  match view {
    :front => Pose { yaw: 0, pitch: 0, reveal: 1 }
    :side => Pose { yaw: quarter_turn, pitch: 0, reveal: 1 }
    :top => Pose { yaw: 0, pitch: quarter_turn, reveal: 1 }
  }
}

// The directions of the picture's edges and of the line of sight, in the hedge's coordinates.
pub data Camera { right: Vec3, up: Vec3, forward: Vec3 }

pub fn Pose.camera(self) -> Camera {
  right = vec3(cos(@yaw), sin(@yaw), 0)
  forward = vec3(-sin(@yaw) * cos(@pitch), cos(@yaw) * cos(@pitch), -sin(@pitch))
  Camera { right, up: right.cross(forward), forward }
}
