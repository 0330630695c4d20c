// Draws the hedge on its turntable, as a PPM picture.
import parallel
import shading { Rgb, Vec2, Vec3, cos, fract, sin, smoothstep, srgb, vec2, vec3 }
import ./camera { Camera, Pose, quarter_turn }
import ./cubes { Cube }
import ./rays { Grid, Hit, Ray }
import ./sculpture { Sculpture }

// The width and height of a picture, in pixels.
pub type PictureSize = Int where 16 <= it <= 4096

// Only the hedge is green, so that its outline is never in doubt.
const dark_leaf = srgb(0x2c6b2a)
const light_leaf = srgb(0x79b843)
const paving = srgb(0xe9d9c0)
const terracotta = srgb(0xc0714c)
const high_sky = srgb(0xbcd6f0)
const low_sky = srgb(0xfdf3e4)

// `hub` is the middle of the turntable's top. The block rises by `height` above that, and the rim
// reaches `rim_height` below it.
pub type Scene { grid: Grid, hub: Vec3, radius: F32, rim_height: F32, height: F32 }

pub fn Scene.new(sculpture: Sculpture) -> Scene {
  claim every cube: Cube { result.grid.has(cube) == sculpture.hedge.has(cube) }

  block = sculpture.template.block
  cubes = sculpture.hedge.cubes()
  hub = vec3(F32(block.width) / 2, F32(block.depth) / 2, 0)
  var reach = max(hub.x, hub.y)
  for cube in cubes {
    far_corner = (center_of(cube) - hub).xy().abs() + vec2(0.5, 0.5)
    reach = max(reach, far_corner.length())
  }

  radius = reach * 1.04
  Scene {
    grid: Grid(block, cubes),
    hub,
    radius,
    rim_height: radius / 12,
    height: F32(block.height),
  }
}

fn center_of(cube: Cube) -> Vec3 {
  vec3(F32(cube.x) + 0.5, F32(cube.y) + 0.5, F32(cube.z) + 0.5)
}

// What's the same for every pixel of a picture. `span` is half its width, measured in cubes.
data Shot { camera: Camera, center: Vec3, span: F32, sun: Vec3 }

fn Scene.shot(self, pose: Pose) -> Shot {
  camera = pose.camera()
  half_height = (@height + @rim_height) / 2
  half_extent = half_height * cos(pose.pitch) + @radius * sin(pose.pitch)

  // The sun stays with the viewer, so it's the hedge that seems to turn. For a reveal it swings
  // round behind the viewer, which hides the shadows and lets the cubes merge into one picture.
  slant = (camera.up * 0.9 - camera.right * 0.7) * (1 - 0.94 * pose.reveal)
  Shot {
    camera,
    center: @hub + vec3(0, 0, half_height - @rim_height),
    span: max(@radius, half_extent) * 1.08,
    sun: (slant - camera.forward).normalize_or_zero(),
  }
}

pub fn Scene.picture(self, pose: Pose, size: PictureSize) -> List<u8> {
  shot = @shot(pose)
  rows = parallel.filled_by(size, row => {
    var bytes = List<u8>()
    for column in 0..size {
      color = @pixel(shot, vec2(F32(column), F32(row)), F32(size)).to_srgb()
      for level in [color.r, color.g, color.b] {
        bytes.push(u8((level * 255 + 0.5).to_int_clamped(0, 255)))
      }
    }

    bytes
  })

  var ppm = copy "P6\n{size} {size}\n255\n".bytes
  for row in rows { ppm.extend(row) }
  ppm
}

// Four samples in a tilted square smooth the edges.
const samples = [vec2(0.375, 0.125), vec2(0.875, 0.375), vec2(0.625, 0.875), vec2(0.125, 0.625)]

fn Scene.pixel(self, shot: Shot, corner: Vec2, size: F32) -> Rgb {
  camera = shot.camera
  start = shot.center - camera.forward * (@radius + @height + @rim_height)
  sky = high_sky.mix(low_sky, corner.y / size)
  var total = shading.black
  for sample in samples {
    offset = ((corner + sample) * (2 / size) - vec2(1, 1)) * shot.span
    origin = start + camera.right * offset.x - camera.up * offset.y
    total += @color_along(Ray { origin, direction: camera.forward }, shot.sun) else sky
  }

  total * 0.25
}

// The camera is never below the turntable's top, so the turntable can't hide a cube.
fn Scene.color_along(self, ray: Ray, sun: Vec3) -> Rgb? {
  if @grid.first_hit(ray) is some(hit) {
    point = ray.at(hit.distance)
    return leaf_color(point, hit.normal) * @light(point, hit.normal, sun) * @openness(hit, point)
  }

  (point, normal) = try @turntable_hit(ray)
  @turntable_color(point, normal) * @light(point, normal, sun)
}

fn Scene.light(self, point: Vec3, normal: Vec3, sun: Vec3) -> F32 {
  from_sky = 0.4 + 0.1 * normal.z
  facing = normal.dot(sun)
  is_lit =
    facing > 0 and @grid.first_hit(Ray { origin: point + normal * 0.01, direction: sun }) is none
  if is_lit { from_sky + 0.62 * facing } else { from_sky }
}

// Darkens a face toward each edge where another cube stands over it.
fn Scene.openness(self, hit: Hit, point: Vec3) -> F32 {
  outside = cube_around(center_of(hit.cube) + hit.normal)
  var openness = F32(1)
  for cube in outside.neighbors() {
    if cube != hit.cube and (cube.z < 0 or @grid.has(cube)) {
      gap = (point - center_of(cube)).max_abs_component() - 0.5
      openness *= 0.55 + 0.45 * smoothstep(0, 0.8, gap)
    }
  }

  openness
}

fn cube_around(point: Vec3) -> Cube {
  corner = point.map(shading.floor)
  Cube { x: corner.x.to_int_clamped(), y: corner.y.to_int_clamped(), z: corner.z.to_int_clamped() }
}

// Covers each face with small leaves, in rows that are staggered like tiles.
fn leaf_color(point: Vec3, normal: Vec3) -> Rgb {
  flat = if normal.x != 0 {
    vec2(point.y, point.z)
  } else if normal.y != 0 {
    point.xz()
  } else {
    point.xy()
  }

  tilted = flat.rotate(shading.direction(0.6)) * 2.6
  wavy = tilted + vec2(shading.noise(tilted), shading.noise(tilted + vec2(31, 17))) * 0.7
  leaf = cube_around(Vec3.of(wavy, point.dot(normal) + 0.5))
  tone = shading.random(leaf.x * 7919 + leaf.y * 104_729 + leaf.z * 31)
  edge = (wavy.map(fract) - vec2(0.5, 0.5)).length()
  dark_leaf.mix(light_leaf, (0.25 + 0.75 * tone) * (1 - 0.7 * smoothstep(0.3, 0.7, edge)))
}

// Returns where the ray meets the turntable's top or its rim, and the normal there.
fn Scene.turntable_hit(self, ray: Ray) -> (Vec3, Vec3)? {
  if ray.direction.z < 0 {
    on_top = ray.at(-ray.origin.z / ray.direction.z)
    if (on_top - @hub).xy().length() <= @radius { return (on_top, vec3(0, 0, 1)) }
  }

  from_hub = (ray.origin - @hub).xy()
  heading = try ray.direction.xy().normalize()
  half_chord_squared = @radius * @radius - from_hub.cross(heading).powi(2)
  if half_chord_squared < 0 { return none }
  level_distance = -from_hub.dot(heading) - half_chord_squared.sqrt()
  on_rim = ray.at(level_distance / ray.direction.xy().length())
  if not (-@rim_height <= on_rim.z <= 0) { return none }
  (on_rim, Vec3.of((on_rim - @hub).xy() * (1 / @radius), 0))
}

// The bricks around the edge show that the table is turning.
fn Scene.turntable_color(self, point: Vec3, normal: Vec3) -> Rgb {
  from_hub = (point - @hub).xy() * (1 / @radius)
  if normal.z > 0 and from_hub.length() < 0.93 {
    return paving * (0.88 + 0.12 * shading.noise(from_hub * 70))
  }

  bricks = (from_hub.y.atan2(from_hub.x) / quarter_turn + 2) * 10
  if fract(bricks) < 0.06 { return paving * 0.8 }
  terracotta * (0.8 + 0.35 * shading.random(bricks.to_int_clamped()))
}
