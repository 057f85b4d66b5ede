// The part of the world that the window shows. Places are in cells, with y running down.
import shading { Camera2d, Vec2, vec2 }
import ./grid { columns, rows, whole }

// The middle of the bedrock, on which the sun's arch stands.
pub const origin = vec2(F32(columns / 2), F32(rows))

const least_size = vec2(230, 310)

// A tall window shows more sky, and more of the foreground, where the controls are.
pub fn camera(aspect: F32) -> Camera2d {
  height = max(least_size.y, least_size.x / aspect)
  foreground = 48 + (height - least_size.y) * 0.4
  Camera2d {
    top_left: origin + vec2(-height * aspect / 2, foreground - height),
    size: vec2(height * aspect, height),
  }
}

// The camera for a field that's been panned this many columns to the left.
pub fn panned(fixed: Camera2d, pan: F32) -> Camera2d {
  Camera2d { ..fixed, top_left: fixed.top_left + vec2(pan, 0) }
}

// The field's ends are joined, so a wide window shows it more than once. This is the camera again
// for each lap of it, and one more on each side, for whatever sticks out past an end.
pub fn laps(shown: Camera2d) -> List<Camera2d> {
  first = whole(shown.top_left.x / F32(columns)) - 1
  last = whole((shown.top_left.x + shown.size.x) / F32(columns)) + 1
  List.filled_by(last - first + 1, k => Camera2d {
    ..shown,
    top_left: shown.top_left - vec2(F32((first + k) * columns), 0),
  })
}

// The place for a point that runs from (0, 0) to (1, 1) across the window.
pub fn place_of(camera: Camera2d, uv: Vec2) -> Vec2 { camera.top_left + uv * camera.size }

// Whether a point of the window is below the bedrock's line.
pub fn is_foreground(camera: Camera2d, uv: Vec2) -> Bool { place_of(camera, uv).y > F32(rows) }

pub fn uv_of(camera: Camera2d, place: Vec2) -> Vec2 { (place - camera.top_left) / camera.size }
