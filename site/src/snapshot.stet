// Save picture, which draws the world again off the screen and downloads that.
import browser
import graphics { Texture }
import ./art/picture
import ./camera { Camera }
import ./sight { Sight }
import ./world { World }

const width = 1920
const height = 1200

pub var has_failed = false

pub fn save_picture(seed: u32, seen: Sight) {
  download(picture.still(seen, camera_on(seen.world).view(), width, height), "goats-{seed}.png")
}

fn camera_on(world: World) -> Camera {
  aspect = F32(width) / F32(height)
  Camera { shot: camera.widest_shot(aspect, world.reach()), aspect }
}

action download(still: Texture, name: Text) {
  overlap if running

  @has_failed = false
  png = await png_of(await still.read()) catch _ {
    @has_failed = true
    return
  }

  Files.download(Files.from_bytes(name, "image/png", png))
}

fn png_of(pixels: [u32]) -> List<u8> {
  canvas = OffscreenCanvas(width, height)
  pen = canvas.get_context("2d") else panic("a new canvas has a 2D context")
  pen.put_image_data(
    ImageData(Uint8ClampedArray(Uint32Array(pixels).buffer), width, sh: height),
    0,
    0,
  )
  blob = await canvas.convert_to_blob(type: "image/png")
  (await blob.array_buffer()).list()
}
