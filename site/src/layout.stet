// Measures the room that the window and site/style.css leave for the picture.
import browser
import graphics
import ./camera { Clearing }

// Sizes the canvas to the window, and returns its width over its height.
pub fn fit(canvas: HTMLCanvasElement) -> F32 {
  graphics.resize_to_display(canvas)
  F32(max(canvas.width, 1)) / F32(max(canvas.height, 1))
}

// In an upright window the words are above the tree, and the style sheet keeps `.troubles` the
// lowest of them, even when it's empty. Sideways, they keep to the corners and the controls to one
// row, so the camera can ignore them.
pub fn clearing_of(canvas: HTMLCanvasElement) -> Clearing {
  if canvas.width > canvas.height { return Clearing {} }

  words = document.query_selector(".troubles") else return Clearing {}
  controls = document.query_selector("footer") else return Clearing {}
  height = max(canvas.get_bounding_client_rect().height, 1.0)
  Clearing {
    top: F32(words.get_bounding_client_rect().bottom / height),
    bottom: F32(controls.get_bounding_client_rect().top / height),
  }
}
