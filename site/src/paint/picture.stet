// Paints one moment of a race, from the back to the front.
import browser
import ../rules/courtyard
import ../rules/scene { Scene }
import ../rules/vector { Vector }
import ./camera { Camera }
import ./light
import ./shapes { Color, Pen, block, placed }
import ./sky
import ./supports
import ./vines
import ./wall

const bricks_top = -6.0
const bricks_height = courtyard.height - bricks_top

pub type Easel {
  pub readonly pen: Pen,
  bricks: CanvasPattern,
  shade_sheet: OffscreenCanvasRenderingContext2D,
}

pub fn Easel.on(canvas: HTMLCanvasElement) -> Easel? {
  pen = try canvas.get_context("2d", alpha: false)
  Easel { pen, bricks: try wall.lay_bricks(pen), shade_sheet: try light.new_shade_sheet() }
}

// Sizes the canvas for the camera, and leaves the pen measuring in the wall's units.
pub fn Easel.frame(self, camera: Camera, pixel_ratio: F64) {
  canvas = @pen.canvas
  width = (camera.size.x * pixel_ratio).to_int_clamped()
  height = (camera.size.y * pixel_ratio).to_int_clamped()
  if canvas.width != width { canvas.width = width }
  if canvas.height != height { canvas.height = height }

  scale = camera.scale * pixel_ratio
  origin = camera.to_screen(Vector {}) * pixel_ratio
  @pen.set_transform(scale, 0, 0, scale, origin.x, origin.y)
  @pen.line_cap = :round
  @pen.line_join = :round
}

pub fn Easel.paint(self, scene: Scene, camera: Camera) {
  corner = camera.to_wall(Vector {})
  width = camera.size.x / camera.scale
  sky.paint(@pen, scene.tick, corner, width)
  wall.paint(@pen, @bricks, corner.x, width)
  @on_bricks(corner.x, width, () => {
    block(
      @pen,
      corner.x,
      bricks_top,
      width,
      bricks_height,
      Color(0xb4401e).css(opacity: 0.35 * sky.dusk(scene.tick)),
    )
    light.paint_shade(@pen, @shade_sheet, scene.daylight)
    light.paint_patch(@pen, scene.tick)
  })

  wall.paint_paving(@pen, corner.x, width)
  sky.paint_cat(@pen, scene.tick)

  for figure in scene.figures {
    vines.paint_sprigs(@pen, figure, scene.tick)
    vines.paint_stem(@pen, figure)
  }

  supports.paint(@pen, scene.trellis)
  for figure in scene.figures {
    vines.paint_stem(@pen, figure, only_in_front: true)
    wall.paint_pot(@pen, figure.plant.stem[0].at)
  }

  for figure in scene.figures { vines.paint_leaves(@pen, figure.plant, scene.daylight) }
  @on_bricks(corner.x, width, () => light.paint_beams(@pen, scene.daylight))
  for figure in scene.figures { vines.paint_flowers(@pen, figure, scene.tick) }
  for figure in scene.figures { vines.paint_tip(@pen, figure) }
}

// Light and shade only show on the bricks.
fn Easel.on_bricks(self, left: F64, width: F64, paint: fn()) {
  placed(@pen, Vector {}, () => {
    @pen.begin_path()
    @pen.rect(left, bricks_top, width, bricks_height)
    @pen.clip()
    paint()
  })
}
