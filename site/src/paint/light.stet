// Sunlight and shade. Both are painted from the very rays that feed the vines.
import browser
import math { tau }
import ../rules/courtyard
import ../rules/daylight { Daylight }
import ../rules/rays { extent, lane_width, ray_length }
import ../rules/vector { Vector }
import ./shapes { Color, Pen, disc, glow, ink, placed, trace_line }

const sheet_width = extent / lane_width
const sheet_height = (extent + ray_length).ceil_div(lane_width)
const rays_per_beam = 17
const beam_speed = 2
const beam_length = 130

// Shade is painted on a small sheet, with one pixel for each lane. Stretching it softens its edges.
pub fn new_shade_sheet() -> OffscreenCanvasRenderingContext2D? {
  OffscreenCanvas(sheet_width, sheet_height).get_context("2d")
}

// A ray that feeds a leaf leaves the rest of its path a little darker.
pub fn paint_shade(pen: Pen, sheet: OffscreenCanvasRenderingContext2D, daylight: Daylight) {
  sheet.clear_rect(0, 0, sheet_width, sheet_height)
  sheet.fill_style = "rgb(32 24 68 / 0.14)"
  for ray, stop in daylight.stops {
    blade = stop else continue
    (from, to) = (blade.depth / lane_width, rays.landing_of(ray) / lane_width)
    sheet.fill_rect(rays.across_of(ray) / lane_width, from, 1, to - from)
  }

  sun = daylight.sun
  placed(pen, sun.point(-F64(lane_width) / 2.0, 0.0), () => {
    pen.rotate((-sun.direction).lean().to_radians())
    pen.draw_image(sheet.canvas, 0, 0, sheet_width * lane_width, sheet_height * lane_width)
  })
}

// Beams slide down some of the rays, and glint on the leaves that they feed.
pub fn paint_beams(pen: Pen, daylight: Daylight) {
  var glints = List<Vector>()
  pen.begin_path()
  for ray in 0..daylight.stops.size by rays_per_beam {
    landing = rays.landing_of(ray)
    leaf_depth = daylight.stops[ray]?.depth
    tail = landing - ray_length + (daylight.sun.tick * beam_speed + ray * ray * 11) % ray_length
    head = min(tail + beam_length, leaf_depth else landing)
    if head <= tail { continue }
    across = F64(rays.across_of(ray))
    front = daylight.sun.point(across, F64(head))
    trace_line(pen, daylight.sun.point(across, F64(tail)), front)
    if leaf_depth == head { glints.push(front) }
  }

  ink(pen, 6.0, "#ffe68a2c")
  for glint in glints { disc(pen, glint, 2.2, "#fffbd0e0") }
}

pub fn paint_patch(pen: Pen, tick: Int) {
  radius = courtyard.patch_half_width
  placed(pen, courtyard.patch(tick), () => {
    pen.scale(1, courtyard.patch_half_height / radius)
    glow(pen, Vector {}, radius * 2.6, Color(0xffd76a), 0.75)
    glow(pen, Vector {}, radius * 1.06, Color(0xfff3ad), 0.8, core: 0.8)
    pen.begin_path()
    pen.arc(0, 0, radius, 0, tau)
    pen.set_line_dash([2, 14])
    pen.line_dash_offset = F64(tick) * -0.3
    ink(pen, 4.0, "#ffffff")
  })
}
