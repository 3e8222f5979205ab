// Paints one moment of a race, from the back to the front.
import browser
import ../rules/race { Race }
import ../rules/vector { Vector }
import ./camera { Camera }
import ./shapes { Pen }
import ./sky
import ./supports
import ./wall

pub type Easel { pub readonly pen: Pen, bricks: CanvasPattern }

pub fn Easel.on(canvas: HTMLCanvasElement) -> Easel? {
  pen = try canvas.get_context("2d", alpha: false)
  Easel { pen, bricks: try wall.lay_bricks(pen) }
}

// Sizes the canvas for the camera, and leaves the pen measuring in the wall's units.
pub fn Easel.frame(self, camera: Camera, pixel_ratio: F64) {
  canvas = @pen.canvas
  width = (camera.size.x * pixel_ratio).to_int_clamped()
  height = (camera.size.y * pixel_ratio).to_int_clamped()
  if canvas.width != width { canvas.width = width }
  if canvas.height != height { canvas.height = height }

  scale = camera.scale * pixel_ratio
  origin = camera.to_screen(Vector {}) * pixel_ratio
  @pen.set_transform(scale, 0, 0, scale, origin.x, origin.y)
  @pen.line_cap = :round
  @pen.line_join = :round
}

pub fn Easel.paint(self, race: Race, camera: Camera) {
  corner = camera.to_wall(Vector {})
  width = camera.size.x / camera.scale
  sky.paint(@pen, race.tick, corner, width)
  wall.paint(@pen, @bricks, corner.x, width)
  wall.paint_paving(@pen, corner.x, width)
  sky.paint_cat(@pen, race.tick)
  supports.paint(@pen, race.trellis)
}
