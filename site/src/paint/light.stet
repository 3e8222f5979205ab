// Sunlight and shade. Both are painted from the very rays that feed the vines.
import browser
import math { tau }
import ../rules/courtyard
import ../rules/daylight { Daylight }
import ../rules/rays { extent, lane_width, ray_length }
import ../rules/vector { Vector }
import ./shapes { Color, Pen, glow, ink, placed, trace_line }

const sheet_width = extent / lane_width
const sheet_height = (extent + ray_length).ceil_div(lane_width)
const rays_per_mote = 11
const mote_speed = 3
const mote_length = 26

// Shade is painted on a small sheet, with one pixel for each lane. Stretching it softens its edges.
pub fn new_shade_sheet() -> OffscreenCanvasRenderingContext2D? {
  OffscreenCanvas(sheet_width, sheet_height).get_context("2d")
}

// A ray that feeds a leaf leaves the rest of its path a little darker.
pub fn paint_shade(pen: Pen, sheet: OffscreenCanvasRenderingContext2D, daylight: Daylight) {
  sheet.clear_rect(0, 0, sheet_width, sheet_height)
  sheet.fill_style = "rgb(32 24 68 / 0.14)"
  for ray, stop in daylight.stops {
    blade = stop else continue
    (from, to) = (blade.depth / lane_width, rays.landing_of(ray) / lane_width)
    sheet.fill_rect(rays.across_of(ray) / lane_width, from, 1, to - from)
  }

  sun = daylight.sun
  placed(pen, sun.point(-F64(lane_width) / 2.0, 0.0), () => {
    pen.rotate((-sun.direction).lean().to_radians())
    pen.draw_image(sheet.canvas, 0, 0, sheet_width * lane_width, sheet_height * lane_width)
  })
}

// Streaks of light slide down some of the rays, and go out where those stop.
pub fn paint_motes(pen: Pen, daylight: Daylight) {
  pen.begin_path()
  for ray in 0..daylight.stops.size by rays_per_mote {
    landing = rays.landing_of(ray)
    tail = landing - ray_length + (daylight.sun.tick * mote_speed + ray * ray * 7) % ray_length
    head = min(tail + mote_length, daylight.stops[ray]?.depth else landing)
    if head <= tail { continue }
    across = F64(rays.across_of(ray))
    trace_line(pen, daylight.sun.point(across, F64(tail)), daylight.sun.point(across, F64(head)))
  }

  ink(pen, 1.8, "#fff3b870")
}

pub fn paint_patch(pen: Pen, tick: Int) {
  radius = courtyard.patch_half_width
  placed(pen, courtyard.patch(tick), () => {
    pen.scale(1, courtyard.patch_half_height / radius)
    glow(pen, Vector {}, radius * 2.6, Color(0xffd76a), 0.75)
    glow(pen, Vector {}, radius * 1.06, Color(0xfff3ad), 0.8, core: 0.8)
    pen.begin_path()
    pen.arc(0, 0, radius, 0, tau)
    pen.set_line_dash([2, 14])
    pen.line_dash_offset = F64(tick) * -0.3
    ink(pen, 4.0, "#ffffff")
  })
}
