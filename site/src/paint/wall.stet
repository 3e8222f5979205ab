// The courtyard itself: bricks, coping stones, paving, and a window and a door off to the sides.
import browser
import random
import ../rules/courtyard
import ../rules/vector { Vector }
import ./shapes { Color, Pen, block, disc, ink, placed, silhouette, trace_line }

// The tile is drawn at twice its size on the wall, so that it stays sharp.
const brick_width = 112
const brick_height = 44
const bricks_across = 12
const bricks_down = 24

// Makes a tile of bricks, which is done once since it never changes.
pub fn lay_bricks(pen: Pen) -> CanvasPattern? {
  tile = OffscreenCanvas(brick_width * bricks_across, brick_height * bricks_down)
  trowel = try tile.get_context("2d")
  trowel.fill_style = "#d3b08f"
  trowel.fill_rect(0, 0, tile.width, tile.height)
  var rng = random.new(1)
  for row in 0..bricks_down {
    shades = List.filled_by(bricks_across, _ => rng.float() * rng.float())
    for column in 0..=bricks_across {
      trowel.fill_style =
        Color(0xcda07a).mixed(Color(0xb87c5c), shades[column % bricks_across]).css()
      x = column * brick_width - row % 2 * brick_width / 2
      trowel.begin_path()
      trowel.round_rect(x + 2, row * brick_height + 2, brick_width - 4, brick_height - 4, 5)
      trowel.fill()
    }
  }

  for _ in 0..5000 {
    trowel.fill_style = if rng.chance(0.5) { "#fff3e020" } else { "#5a301814" }
    trowel.fill_rect(rng.below(tile.width), rng.below(tile.height), rng.between(2, 9), 3)
  }

  pen.create_pattern(tile, "repeat")
}

pub fn paint(pen: Pen, bricks: CanvasPattern, left: F64, width: F64) {
  placed(pen, Vector {}, () => {
    pen.scale(0.5, 0.5)
    pen.fill_style = bricks
    pen.fill_rect(2.0 * left, -20, 2.0 * width, 2.0 * courtyard.height + 24.0)
  })

  block(pen, left, -8.0, width, 10.0, "#4a2a2040")
  paint_stones(pen, left, width, -26.0, 20.0, "#e8d8bd")
  placed(pen, Vector { x: -190.0, y: 430.0 }, () => paint_window(pen))
  placed(pen, Vector { x: courtyard.width + 190.0, y: courtyard.height }, () => paint_door(pen))
}

pub fn paint_paving(pen: Pen, left: F64, width: F64) {
  block(pen, left, courtyard.height, width, 2000.0, "#5d554f")
  paint_stones(pen, left, width, courtyard.height, 42.0, "#857a6d")
}

fn paint_stones(pen: Pen, left: F64, width: F64, top: F64, height: F64, color: Str) {
  block(pen, left, top, width, height, color)
  pen.begin_path()
  var x = (left / 120.0).floor() * 120.0
  while x < left + width {
    trace_line(pen, Vector { x, y: top + 1.0 }, Vector { x, y: top + height - 1.0 })
    x += 120.0
  }

  ink(pen, 2.0, "#40281830")
}

fn paint_window(pen: Pen) {
  silhouette(pen, "M-66 110V-50A66 66 0 0 1 66 -50V110H80V126H-80V110Z", "#e8d8bd")
  silhouette(pen, "M-52 104V-50A52 52 0 0 1 52 -50V104Z", "#33454f")
  silhouette(pen, "M-52 40L40 -83L52 -56L-52 84Z", "#ffffff18")
  silhouette(pen, "M-3 -102h6V104h-6ZM-52 -44h104v6h-104ZM-52 28h104v6h-104Z", "#e8d8bd")
  for x in [-116.0, 68.0] {
    block(pen, x, -60.0, 48.0, 168.0, "#5b8f8c")
    for slat in 0..13 {
      block(pen, x + 7.0, -51.0 + 12.0 * F64(slat), 34.0, 5.0, "#40706f")
    }
  }
}

fn paint_door(pen: Pen) {
  silhouette(pen, "M-112 0V-290A112 112 0 0 1 112 -290V0Z", "#e8d8bd")
  silhouette(pen, "M-92 0V-290A92 92 0 0 1 92 -290V0Z", "#5b8f8c")
  silhouette(pen, "M-48 0V-368h3V0ZM-1 0V-382h3V0ZM45 0V-368h3V0Z", "#40706f")
  silhouette(pen, "M92 -290H10l-12 6l12 6H92ZM92 -80H10l-12 6l12 6H92Z", "#33393b")
  disc(pen, Vector { x: -68.0, y: -170.0 }, 9.0, "#e5c072")
}

pub fn paint_pot(pen: Pen, rim: Vector) {
  placed(pen, rim, () => {
    silhouette(pen, "M-33 12H33L24 62H-24Z", "#b0552f")
    silhouette(pen, "M-33 12H33L24 62H10L18 24H-31Z", "#00000024")
    silhouette(pen, "M-38 4H38V19H-38Z", "#cb6d42")
  })
}
