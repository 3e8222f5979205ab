// The player's guides: their sweep, the route that it would lead to, and the way to the patch.
import browser
import math { tau }
import ../rules/shoot { Shoot }
import ../rules/support { Support }
import ../rules/sweep { Forecast, Sweep }
import ../rules/vector { Vector }
import ./camera { Camera }
import ./shapes { Color, Pen, disc, glow, ink, placed, silhouette, trace_line }

const route_color = "#2563ff"

pub fn paint(pen: Pen, shoot: Shoot, sweep: Sweep, trellis: [Support]) {
  circle = sweep.circle(shoot.hold.at)
  disc(pen, circle.center, circle.radius, "#ffffff26")

  // The circle is dashed until the tip is really going round it.
  if shoot.activity != :circling { pen.set_line_dash([5, 8]) }
  ink(pen, 5.0, "#1a245070")
  ink(pen, 2.4, "#ffffff")
  pen.set_line_dash(List<F64>())
  if shoot.forecast(sweep, trellis) is some(forecast) { paint_route(pen, forecast) }
  if shoot.catches.is_empty() { paint_name_tag(pen, shoot.hold.at) }
}

fn paint_name_tag(pen: Pen, anchor: Vector) {
  placed(pen, anchor - Vector { x: 66.0 }, () => {
    silhouette(pen, "M-12 -13H16L30 0L16 13H-12A13 13 0 0 1 -12 -13Z", route_color)
    write(pen, "You", "#ffffff")
  })
}

// The tag is as large on any screen, however small the wall is there.
pub fn paint_pot_marker(pen: Pen, rim: Vector, camera: Camera) {
  pen.begin_path()
  pen.arc(rim.x, rim.y + 18.0, 70, 0, tau)
  ink(pen, 7.0 / camera.scale, "#ffffff")
  ink(pen, 3.6 / camera.scale, route_color)
  placed(pen, rim - Vector { y: 52.0 }, () => {
    pen.scale(1.0 / camera.scale, 1.0 / camera.scale)
    pen.translate(0, -30)
    silhouette(
      pen,
      "M-16 -15H16A15 15 0 0 1 16 15H10L0 27L-10 15H-16A15 15 0 0 1 -16 -15Z",
      route_color,
    )
    write(pen, "You", "#ffffff")
  })
}

// A ring marks the catch, and an arrow runs from there to the end of the support.
fn paint_route(pen: Pen, forecast: Forecast) {
  (from, to) = (forecast.hold.at, forecast.end)
  back = (from - to).with_length(8.0)
  pen.begin_path()
  pen.arc(from.x, from.y, 8, 0, tau)
  if from.distance_to(to) > 20.0 {
    trace_line(pen, from - back, to)
    for side in [-0.8, 0.8] { trace_line(pen, to + back + back.turned_left() * side, to) }
  }

  ink(pen, 7.0, "#ffffff")
  ink(pen, 3.6, route_color)
}

// While the sun patch is above the top of the screen, a marker there shows where to head.
pub fn paint_signpost(pen: Pen, patch: Vector, camera: Camera) {
  corner = camera.to_wall(Vector {})
  if patch.y > corner.y { return }
  x = patch.x.clamp(corner.x + 60.0, camera.to_wall(camera.size).x - 60.0)
  placed(pen, Vector { x, y: corner.y + 32.0 }, () => {
    glow(pen, Vector { y: -60.0 }, 170.0, Color(0xffe58a), 0.9)
    silhouette(
      pen,
      "M-40 -13H-9L0 -25L9 -13H40A13 13 0 0 1 40 13H-40A13 13 0 0 1 -40 -13Z",
      "#fff3ad",
    )
    write(pen, "Sun patch", "#5f4220")
  })
}

fn write(pen: Pen, text: Str, color: Str) {
  pen.fill_style = color
  pen.font = "bold 16px system-ui, sans-serif"
  pen.text_align = :center
  pen.fill_text(text, 0, 6)
}
