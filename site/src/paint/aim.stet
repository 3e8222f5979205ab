// The player's sweep, and the route that it would lead to.
import browser
import math { tau }
import ../rules/shoot { Shoot }
import ../rules/support { Support }
import ../rules/sweep { Forecast, Sweep }
import ./shapes { Pen, disc, ink, trace_line }

const route_color = "#2563ff"

pub fn paint(pen: Pen, shoot: Shoot, sweep: Sweep, trellis: [Support]) {
  circle = sweep.circle(shoot.hold.at)
  disc(pen, circle.center, circle.radius, "#ffffff26")

  // The circle is dashed until the tip is really going round it.
  if shoot.activity != :circling { pen.set_line_dash([5, 8]) }
  ink(pen, 5.0, "#1a245070")
  ink(pen, 2.4, "#ffffff")
  pen.set_line_dash(List<F64>())
  if shoot.forecast(sweep, trellis) is some(forecast) { paint_route(pen, forecast) }
}

// A ring marks the catch, and an arrow runs from there to the end of the support.
fn paint_route(pen: Pen, forecast: Forecast) {
  (from, to) = (forecast.hold.at, forecast.end)
  back = (from - to).with_length(8.0)
  pen.begin_path()
  pen.arc(from.x, from.y, 8, 0, tau)
  if from.distance_to(to) > 20.0 {
    trace_line(pen, from - back, to)
    for side in [-0.8, 0.8] { trace_line(pen, to + back + back.turned_left() * side, to) }
  }

  ink(pen, 7.0, "#ffffff")
  ink(pen, 3.6, route_color)
}
