// The part of the world that the window shows.
import shading { Camera2d, vec2 }

// The whole scene, in a window whose width over its height is `aspect`. The view's height is
// negative, since the world's y runs up.
pub fn whole_view(aspect: F32) -> Camera2d {
  height = max(130, 150 / aspect)
  Camera2d { top_left: vec2(-0.5 * aspect, 0.8) * height, size: vec2(aspect, -1) * height }
}
