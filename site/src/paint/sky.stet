// What's above the wall: the sky, the sun, the neighbors' roofs and a cat.
import browser
import ../rules/courtyard
import ../rules/vector { Vector }
import ./shapes { Color, Pen, disc, glow, placed, silhouette }

const roofs =
  "M0 0V-38L70 -74L140 -38V-20H190Q186 -90 204 -132Q222 -90 218 -20H232Q230 -70 243 -100"
    + "Q256 -70 254 -20H420V-44H450L480 -62H560V-84H576V-62H610L640 -44V-20H720Q716 -62 756 -60"
    + "Q776 -92 812 -66Q856 -70 850 -20H930V0Z"

const cloud = "M0 0Q0 -20 26 -18Q38 -44 70 -30Q96 -40 108 -16Q138 -18 136 0Z"

const cat = "M-34 0Q-40 -26 -12 -29Q8 -31 18 -21L19 -37L28 -29H34L43 -37L45 -20Q48 -4 36 0Z"
  + "M-32 -8Q-50 -4 -46 20Q-44 30 -38 28Q-44 4 -28 0Z"

// This is 0 until the afternoon is well on, and 1 at sunset.
pub fn dusk(tick: Int) -> F64 { (F64(tick) / F64(courtyard.sunset)).powi(3) }

pub fn paint(pen: Pen, tick: Int, corner: Vector, width: F64) {
  if corner.y > 0.0 { return }
  air = pen.create_linear_gradient(0, -240, 0, -20)
  air.add_color_stop(0, Color(0x5fa8dd).mixed(Color(0x55509c), dusk(tick)).css())
  air.add_color_stop(1, Color(0xd9eef2).mixed(Color(0xffa060), dusk(tick)).css())
  pen.fill_style = air
  pen.fill_rect(corner.x, corner.y, width, -corner.y)

  paint_sun(pen, tick)
  for index in -3..4 {
    x = 430.0 * F64(index) + 2.0 * courtyard.seconds(tick)
    y = -105.0 - 22.0 * F64(index.floor_mod(3))
    placed(pen, Vector { x, y }, () => silhouette(pen, cloud, "#ffffff70"))
  }

  haze = Color(0x86a8ae).mixed(Color(0x7d5878), dusk(tick)).css()
  for index in -3..4 {
    placed(pen, Vector { x: 930.0 * F64(index) - 130.0 }, () => silhouette(pen, roofs, haze))
  }
}

fn paint_sun(pen: Pen, tick: Int) {
  direction = courtyard.toward_sun(tick)
  center = Vector { x: courtyard.middle.x + 560.0 * direction.x, y: 90.0 + 230.0 * direction.y }
  color = Color(0xfff6cf).mixed(Color(0xffc56b), dusk(tick))
  glow(pen, center, 170.0, color, 0.85)
  disc(pen, center, 30.0, color.mixed(Color(0xffffff), 0.5).css())
}

// The cat keeps to the warm stones over the sun patch.
pub fn paint_cat(pen: Pen, tick: Int) {
  placed(pen, Vector { x: courtyard.patch(tick).x + 70.0, y: -26.0 }, () => {
    silhouette(pen, cat, "#3b3038")
    silhouette(pen, "M23 -17q3 4 7 0q-3 2 -7 0M34 -17q3 4 7 0q-3 2 -7 0", "#f5dfb0")
  })
}
