// Bamboo canes, and strings between nails.
import browser
import ../rules/support { Support }
import ../rules/vector { Vector }
import ./shapes { Pen, disc, ink, trace_line }

const joint_spacing = 27.0

pub fn paint(pen: Pen, trellis: [Support]) {
  for support in trellis {
    pen.begin_path()
    trace_line(pen, support.foot, support.top)
    match support.kind {
      :cane => paint_cane(pen, support)
      :string => paint_string(pen, support)
    }
  }
}

fn paint_cane(pen: Pen, cane: Support) {
  ink(pen, 7.5, "#5f4220")
  ink(pen, 4.8, "#ecd08a")

  span = cane.top - cane.foot
  across = span.turned_left().with_length(3.2)
  pen.begin_path()
  for joint in 0..(span.length() / joint_spacing).round().to_int_clamped() {
    center = cane.foot + span.with_length((F64(joint) + 0.4) * joint_spacing)
    trace_line(pen, center - across, center + across)
  }

  ink(pen, 1.6, "#5f4220")
}

fn paint_string(pen: Pen, string: Support) {
  ink(pen, 4.0, "#4b2f1e80")
  ink(pen, 2.0, "#fff8e8")
  for nail in [string.foot, string.top] {
    disc(pen, nail, 4.0, "#463c3a")
    disc(pen, nail - Vector { x: 1.0, y: 1.0 }, 1.4, "#bdb5ad")
  }
}
